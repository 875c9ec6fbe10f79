// One edition.
import calls
import icons { Icon }
import router
import ../../src/account
import ../../src/editions { EditionCard }
import ./buttons { DeleteButton, EditButton, confirm_delete }
import ./edition_forms { EditionEditor, NewEdition }
import ./edition_pictures { EditionPictures }
import ./layout { Shell }
import ./wording

view EditionScreen(id: Text) at "/editions/{id}" in Shell {
  live me = await Server.account.me()
  live edition = await Server.editions.one(id)
  live chosen = await Server.editions.pictures_of(id)
  live may_edit = @me.may.has(:manage_printing)

  <title>{wording.edition(@edition)}</title>
  <header>
    <hgroup>
      <h1>{@edition.details.title}</h1>
      <p>
        {@edition.details.name}
        if not @edition.details.isbn.is_blank() { " · ISBN {@edition.details.isbn}" }
      </p>
    </hgroup>
    if @may_edit { <EditionButtons edition={@edition}/> }
  </header>
  <EditionPictures edition_id={id} chosen={@chosen} may_edit={@may_edit}/>
}

view EditionButtons(edition: EditionCard) {
  live decision = calls.deciding_on(edition)
  var is_editing = false
  var is_copying = false

  <button class="ghost" on.click={@is_copying = true}>
    <Icon name={icons.copy_plus}/>"Start a new edition from this one"
  </button>
  <EditButton label="Edit edition" on.click={@is_editing = true}/>
  <DeleteButton
    label="Delete edition"
    on.click={
      if await confirm_delete(wording.edition(edition)) {
        await Server.editions.delete(@decision.seen)
        router.replace("/editions")
      }
    }
  />
  if @is_editing {
    <EditionEditor edition={edition} on.close={@is_editing = false}/>
  }
  if @is_copying {
    <NewEdition based_on={edition} on.close={@is_copying = false}/>
  }
}
