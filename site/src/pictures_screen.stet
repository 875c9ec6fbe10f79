// The catalog of pictures.
import extra/data_table { DataTable }
import ../../src/account
import ../../src/pictures
import ./buttons { AddButton }
import ./layout { Shell }
import ./picture_forms { NewPicture }
import ./picture_parts { PictureLink }

view PicturesScreen() at "/pictures" in Shell {
  live me = await Server.account.me()
  live listed = await Server.pictures.list()
  live columns = [
    data_table.column("details.title", "Picture", also_shows: ["details.number"]),
    data_table.column("owner", "Owner", filter: true),
  ]
  live table = data_table.table(@listed, row => row.id, @columns)
  var is_adding = false

  <title>"Pictures"</title>
  <header>
    <hgroup><h1>"Pictures"</h1><p>"Every picture that an edition can use."</p></hgroup>
    if @me.may.has(:manage_rights) {
      <AddButton on.click={@is_adding = true}>"Add a picture"</AddButton>
    }
  </header>
  <DataTable table={@table} label="Catalog" empty="No pictures are listed yet.">
    view cell(row, field) {
      match field {
        "details.title" => <PictureLink picture={row} fills_row={true}>
          {row.details.number}
        </PictureLink>
        else => "{@table.cell_text(row, field)}"
      }
    }
  </DataTable>
  if @is_adding { <NewPicture on.close={@is_adding = false}/> }
}
