// One owner, with the runs that are waiting for them.
import calls
import icons { Icon }
import router
import ../../src/account
import ../../src/agreements
import ../../src/owners { OwnerCard }
import ../../src/pictures { PictureCard }
import ../../src/requests { Holdup, OwnerReport }
import ./blockers { AskedBadge, BlockerList, Contact }
import ./buttons { DeleteButton, EditButton, confirm_delete }
import ./layout { Shell }
import ./letter { LetterDialog }
import ./owner_agreements { NewAgreementButton, OwnerAgreements }
import ./owner_forms { OwnerEditor }
import ./picture_forms { NewPicture }
import ./picture_parts { PictureLink }
import ./wording

view OwnerScreen(id: Text) at "/owners/{id}" in Shell {
  live me = await Server.account.me()
  live report = await Server.requests.of_owner(id)
  live granted = await Server.agreements.of_owner(id)
  live may_edit = @me.may.has(:manage_rights)

  <title>{@report.owner.details.name}</title>
  <header>
    <hgroup><h1>{@report.owner.details.name}</h1><Contact owner={@report.owner}/></hgroup>
    if @may_edit {
      <OwnerButtons owner={@report.owner}/>
      <NewAgreementButton report={@report}/>
      if not @report.holdups.is_empty() { <LetterButton report={@report} sender={@me.name}/> }
    }
  </header>
  <div class="stack">
    <h2>"Runs that are waiting for them"</h2>
    if @report.holdups.is_empty() {
      <p class="empty">"None of their pictures is blocking a run."</p>
    }
    for holdup in @report.holdups { <HoldupPanel holdup={holdup}/> }
  </div>
  <OwnerAgreements granted={@granted}/>
  <TheirPictures owner={@report.owner} owned={@report.pictures} may_edit={@may_edit}/>
}

view TheirPictures(owner: OwnerCard, owned: [PictureCard], may_edit: Bool) {
  var is_adding = false

  <section class="stack">
    <div class="heading">
      <h2>"Their pictures"</h2>
      if may_edit {
        <button on.click={@is_adding = true}><Icon name={icons.plus}/>"Add a picture"</button>
      }
    </div>
    if owned.is_empty() { <p class="empty">"None are listed yet."</p> }
    <div class="picture-grid">
      for picture in owned {
        <PictureLink picture={picture}>{picture.details.number}</PictureLink>
      }
    </div>
  </section>
  if @is_adding {
    <NewPicture owner={owner} on.close={@is_adding = false}/>
  }
}

view HoldupPanel(holdup: Holdup) {
  <article class="panel">
    <header class="heading">
      <div class="two-lines">
        <a href="/runs/{holdup.run_id}">{wording.printing(holdup.printing)}</a>
        <small>{wording.edition(holdup.edition)}</small>
      </div>
      <AskedBadge at={holdup.group.asked_at}/>
    </header>
    <BlockerList blockers={holdup.group.blockers} printing={holdup.printing}/>
  </article>
}

view LetterButton(report: OwnerReport, sender: Str) {
  live decision = calls.deciding_on(report.request)
  var is_open = false

  <button class="primary" on.click={@is_open = true}>
    <Icon name={icons.mail}/>"Write to them"
  </button>
  if @is_open {
    <LetterDialog
      report={report}
      sender={sender}
      on.sent={await Server.requests.mark_asked(@decision.seen)}
      on.close={@is_open = false}
    />
  }
}

view OwnerButtons(owner: OwnerCard) {
  live decision = calls.deciding_on(owner)
  var is_editing = false

  <div class="row tools">
    <EditButton label="Edit owner" on.click={@is_editing = true}/>
    <DeleteButton
      label="Delete owner"
      on.click={
        if await confirm_delete(owner.details.name) {
          await Server.owners.delete(@decision.seen)
          router.replace("/owners")
        }
      }
    />
  </div>
  if @is_editing {
    <OwnerEditor owner={owner} on.close={@is_editing = false}/>
  }
}
