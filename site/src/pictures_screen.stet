// The catalog of pictures.
import extra/data_table { DataTable }
import ../../src/account
import ../../src/register
import ./buttons { AddButton }
import ./layout { Shell }
import ./license_parts { StatusBadge }
import ./picture_forms { NewPicture }
import ./picture_parts { PictureLink }

view PicturesScreen() at "/pictures" in Shell {
  live me = await Server.account.me()
  live listed = await Server.register.by_picture()
  live columns = [
    data_table.column("picture.details.title", "Picture", cell_class: "wrap", also_shows: [
      "picture.details.number",
    ]),
    data_table.column("picture.owner", "Owner", filter: true),
    data_table.column("best", "Best license", cell_class: "card-top"),
    data_table.column("edition_count", "Editions"),
  ]
  live table = data_table.table(@listed, row => row.picture.id, @columns)
  var is_adding = false

  <title>"Pictures"</title>
  <header>
    <hgroup><h1>"Pictures"</h1><p>"Every picture that an edition can use."</p></hgroup>
    if @me.may.has(:manage_rights) {
      <AddButton on.click={@is_adding = true}>"Add a picture"</AddButton>
    }
  </header>
  <DataTable table={@table} label="Catalog" empty="No pictures are listed yet.">
    view cell(row, field) {
      match field {
        "picture.details.title" => <PictureLink picture={row.picture} fills_row={true}>
          {row.picture.details.number}
        </PictureLink>
        "best" => if row.best is some(status) {
          <StatusBadge status={status}/>
        } else {
          <span class="badge danger">"No license"</span>
        }
        else => "{@table.cell_text(row, field)}"
      }
    }
  </DataTable>
  if @is_adding { <NewPicture on.close={@is_adding = false}/> }
}
