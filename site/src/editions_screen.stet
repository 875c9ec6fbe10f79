// The list of editions.
import extra/data_table { DataTable }
import ../../src/account
import ../../src/editions
import ./buttons { AddButton }
import ./edition_forms { NewEdition }
import ./layout { Shell }

view EditionsScreen() at "/editions" in Shell {
  live me = await Server.account.me()
  live listed = await Server.editions.list()
  live columns = [
    data_table.column("details.title", "Book", also_shows: ["details.name"]),
    data_table.column("details.isbn", "ISBN"),
    data_table.column("picture_count", "Pictures"),
  ]
  live table = data_table.table(@listed, row => row.id, @columns, default_sort: "details.title")
  var is_adding = false

  <title>"Editions"</title>
  <header>
    <hgroup>
      <h1>"Editions"</h1>
      <p>"Open one to choose its pictures, or to see whether it can be printed."</p>
    </hgroup>
    if @me.may.has(:manage_printing) {
      <AddButton on.click={@is_adding = true}>"Add an edition"</AddButton>
    }
  </header>
  <DataTable table={@table} label="All editions" empty="There are no editions yet.">
    view cell(row, field) {
      match field {
        "details.title" => <div class="two-lines">
          <a class="row-link" href="/editions/{row.id}">{row.details.title}</a>
          <small>{row.details.name}</small>
        </div>
        else => "{@table.cell_text(row, field)}"
      }
    }
  </DataTable>
  if @is_adding { <NewEdition on.close={@is_adding = false}/> }
}
