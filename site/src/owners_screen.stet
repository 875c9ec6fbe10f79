// The list of owners, with those who have to be asked soonest at the top.
import locale
import extra/data_table { DataTable }
import ../../src/account
import ../../src/requests { Progress }
import ./buttons { AddButton }
import ./layout { Shell }
import ./owner_forms { NewOwner }

view OwnersScreen() at "/owners" in Shell {
  live me = await Server.account.me()
  live listed = await Server.requests.summaries()
  live columns = [
    data_table.column("owner.details.name", "Owner", also_shows: ["owner.details.contact"]),
    data_table.column("progress", "Request", cell_class: "card-top", searchable: false),
    data_table.column("needed_by", "Needed by"),
    data_table.column("blocking_count", "Blocking pictures"),
    data_table.column("picture_count", "All pictures"),
  ]
  live table = data_table.table(@listed, row => row.owner.id, @columns, default_sort: "needed_by")
  var is_adding = false

  <title>"Owners"</title>
  <header>
    <hgroup>
      <h1>"Owners"</h1><p>"Who holds the rights to each picture, and who has to be asked."</p>
    </hgroup>
    if @me.may.has(:manage_rights) {
      <AddButton on.click={@is_adding = true}>"Add an owner"</AddButton>
    }
  </header>
  <DataTable table={@table} label="All owners" empty="No owners are listed yet.">
    view cell(row, field) {
      match field {
        "owner.details.name" => <div class="two-lines">
          <a class="row-link" href="/owners/{row.owner.id}">{row.owner.details.name}</a>
          <small>{row.owner.details.contact}</small>
        </div>
        "progress" => <ProgressBadge progress={row.progress}/>
        "needed_by" => if row.needed_by is some(date) { "{locale.date(date)}" }
        else => "{@table.cell_text(row, field)}"
      }
    }
  </DataTable>
  if @is_adding { <NewOwner on.close={@is_adding = false}/> }
}

view ProgressBadge(progress: Progress) {
  match progress {
    :to_ask => <span class="badge warning">"Not asked yet"</span>
    :asked => <span class="badge primary">"Asked"</span>
    :nothing_needed => <span class="muted">"None needed"</span>
  }
}
