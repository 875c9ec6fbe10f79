// One picture.
import calls
import router
import ../../src/account
import ../../src/editions
import ../../src/licenses { Standing }
import ../../src/pictures { PictureCard }
import ../../src/register { Use }
import ./buttons { AddButton, DeleteButton, EditButton, confirm_delete }
import ./layout { Shell }
import ./license_forms { NewLicense }
import ./license_panel { LicensePanel }
import ./picture_forms { PictureEditor }
import ./picture_preview { Preview, PreviewEditor }
import ./wording

view PictureScreen(id: Text) at "/pictures/{id}" in Shell {
  live me = await Server.account.me()
  live picture = await Server.pictures.one(id)
  live standings = await Server.licenses.of_picture(id)
  live uses = await Server.register.uses_of(id)
  live used_in = await Server.editions.using(id)
  live may_edit = @me.may.has(:manage_rights)

  <title>{@picture.details.title}</title>
  <header>
    <hgroup>
      <h1>{@picture.details.title}</h1>
      <p>
        "{wording.kind(@picture.details.kind)} owned by "
        <a href="/owners/{@picture.owner_id}">{@picture.owner}</a>
      </p>
    </hgroup>
    if @may_edit {
      <PictureButtons picture={@picture} has_licenses={not @standings.is_empty()}/>
    }
  </header>
  <div class="with-aside">
    <Licenses picture={@picture} standings={@standings} uses={@uses} may_edit={@may_edit}/>
    <aside class="stack">
      if @may_edit { <PreviewEditor picture={@picture}/> } else { <Preview picture={@picture}/> }
      <dl class="facts">
        <div><dt>"Credit line"</dt><dd>{wording.credit(@picture.details, @picture.owner)}</dd></div>
        if not @picture.details.number.is_blank() {
          <div><dt>"Owner's catalog number"</dt><dd>{@picture.details.number}</dd></div>
        }
        <div class="used-in">
          <dt>"Used in"</dt>
          if @used_in.is_empty() { <dd>"No edition yet"</dd> }
          for edition in @used_in {
            <dd><a href="/editions/{edition.id}">{wording.edition(edition)}</a></dd>
          }
        </div>
      </dl>
    </aside>
  </div>
}

view Licenses(picture: PictureCard, standings: [Standing], uses: [Use], may_edit: Bool) {
  var is_adding = false

  <div class="stack">
    <div class="heading">
      <h2>"Licenses"</h2>
      if may_edit {
        <AddButton on.click={@is_adding = true}>"Enter a license"</AddButton>
      }
    </div>
    if standings.is_empty() {
      <p class="empty">"This picture has no license yet, so it blocks any edition that uses it."</p>
    }
    for standing in standings key standing.license.id {
      <LicensePanel
        standing={standing}
        uses={uses.filter(it => it.license_id == standing.license.id)}
        may_edit={may_edit}
      />
    }
  </div>
  if @is_adding {
    <NewLicense picture={picture} on.close={@is_adding = false}/>
  }
}

view PictureButtons(picture: PictureCard, has_licenses: Bool) {
  live decision = calls.deciding_on(picture)
  var is_editing = false

  <div class="row tools">
    <EditButton label="Edit picture" on.click={@is_editing = true}/>
    <DeleteButton
      label="Delete picture"
      on.click={
        if await confirm_delete("“{picture.details.title}”") {
          await Server.pictures.delete(@decision.seen)
          router.replace("/pictures")
        }
      }
    />
  </div>
  if @is_editing {
    <PictureEditor picture={picture} has_licenses={has_licenses} on.close={@is_editing = false}/>
  }
}
