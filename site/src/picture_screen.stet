// One picture.
import calls
import router
import ../../src/account
import ../../src/pictures { PictureCard }
import ./buttons { DeleteButton, EditButton, confirm_delete }
import ./layout { Shell }
import ./picture_forms { PictureEditor }
import ./picture_parts { Thumbnail }
import ./wording

view PictureScreen(id: Text) at "/pictures/{id}" in Shell {
  live me = await Server.account.me()
  live picture = await Server.pictures.one(id)
  live may_edit = @me.may.has(:manage_rights)

  <title>{@picture.details.title}</title>
  <header>
    <hgroup>
      <h1>{@picture.details.title}</h1>
      <p>
        "{wording.kind(@picture.details.kind)} owned by "
        <a href="/owners/{@picture.owner_id}">{@picture.owner}</a>
      </p>
    </hgroup>
    if @may_edit { <PictureButtons picture={@picture}/> }
  </header>
  <div class="with-aside">
    <aside class="stack">
      <div class="preview"><Thumbnail picture={@picture}/></div>
      <dl class="facts">
        <div><dt>"Credit line"</dt><dd>{wording.credit(@picture)}</dd></div>
        if not @picture.details.number.is_blank() {
          <div><dt>"Owner's catalog number"</dt><dd>{@picture.details.number}</dd></div>
        }
      </dl>
    </aside>
  </div>
}

view PictureButtons(picture: PictureCard) {
  live decision = calls.deciding_on(picture)
  var is_editing = false

  <EditButton label="Edit picture" on.click={@is_editing = true}/>
  <DeleteButton
    label="Delete picture"
    on.click={
      if await confirm_delete("“{picture.details.title}”") {
        await Server.pictures.delete(@decision.seen)
        router.replace("/pictures")
      }
    }
  />
  if @is_editing {
    <PictureEditor picture={picture} on.close={@is_editing = false}/>
  }
}
