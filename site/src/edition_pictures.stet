// An edition's pictures, and the dialog in which more are chosen.
import icons { Icon }
import extra/data_table { DataTable }
import widgets/dialog
import widgets/toasts
import ../../src/editions
import ../../src/pictures { PictureCard }
import ./buttons { AddButton }
import ./picture_parts { PictureLink, Thumbnail }

fn picture_columns() -> List<data_table.Column> {
  [
    data_table.column("details.title", "Picture", cell_class: "wrap", also_shows: [
      "details.number",
    ]),
    data_table.column("owner", "Owner", filter: true),
    data_table.actions_column("Changes"),
  ]
}

// This is outside the view, so that Undo still works after they've gone to another tab.
action remove(edition_id: Text, picture: PictureCard) {
  overlap if running

  await Server.editions.remove_picture(edition_id, picture.id)
  if await toasts.show_with_button("Removed “{picture.details.title}”", "Undo") {
    await Server.editions.add_pictures(edition_id, [picture.id])
  }
}

pub view EditionPictures(edition_id: Text, chosen: List<PictureCard>, may_edit: Bool) {
  live table = data_table.table(chosen, picture => picture.id, picture_columns())
  var is_choosing = false

  <DataTable table={@table} label="Chosen pictures" empty="No pictures have been chosen yet.">
    view buttons() {
      if may_edit {
        <AddButton on.click={@is_choosing = true}>"Choose pictures"</AddButton>
      }
    }
    view cell(picture, field) {
      match field {
        "details.title" => <PictureLink picture={picture}>{picture.details.number}</PictureLink>
        "actions" => if may_edit {
          <button
            class="ghost icon"
            aria-label="Remove {picture.details.title}"
            on.click={remove(edition_id, picture)}
          >
            <Icon name={icons.x}/>
          </button>
        }
        else => "{@table.cell_text(picture, field)}"
      }
    }
  </DataTable>
  if @is_choosing {
    <Chooser edition_id={edition_id} chosen={chosen} on.close={@is_choosing = false}/>
  }
}

// Each picture is added as it's picked, since a table forgets its ticked rows at the next search.
// Its row stays, so that a double click can't add the one below.
view Chooser(edition_id: Text, chosen: [PictureCard], on.close) {
  live catalog = Server.pictures.list()
  live chosen_ids = Set.of(chosen.map(picture => copy picture.id))
  live table = data_table.table(@catalog, picture => picture.id, picture_columns())

  <dialog.Dialog class="chooser" aria-label="Pictures to add" on.close={on.close()}>
    <h2>"Pictures to add"</h2>
    <DataTable
      table={@table}
      label="Catalog"
      empty="Rights staff haven't listed any pictures yet."
      style.height="48vh"
    >
      view cell(picture, field) {
        match field {
          "details.title" => <div class="picture-link">
            <Thumbnail picture={picture}/>{picture.details.title}
          </div>
          "actions" if @chosen_ids.has(picture.id) => <span
            class="chosen"
            role="img"
            aria-label="In this edition"
          >
            <Icon name={icons.check}/>
          </span>
          "actions" => <button
            class="icon"
            aria-label="Add {picture.details.title}"
            on.click={await Server.editions.add_pictures(edition_id, [picture.id])}
          >
            <Icon name={icons.plus}/>
          </button>
          else => "{@table.cell_text(picture, field)}"
        }
      }
    </DataTable>
    <footer class="heading">
      <p class="muted" role="status">
        "This edition has {chosen.size.with_noun("picture", "pictures")}."
      </p>
      <button class="primary" on.click={on.close()}>"Done"</button>
    </footer>
  </dialog.Dialog>
}
