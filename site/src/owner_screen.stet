// One owner, with the runs that are waiting for them.
import calls
import icons { Icon }
import router
import ../../src/account
import ../../src/agreements
import ../../src/owners { OwnerCard }
import ../../src/pictures { PictureCard }
import ../../src/requests { OwnerReport, WaitingRun }
import ../../src/verdicts { Blocker }
import ./blockers { AskedBadge, BlockerList, Contact }
import ./buttons { DeleteButton, EditButton, confirm_delete }
import ./layout { Shell }
import ./letter { LetterDialog }
import ./owner_agreements { NewAgreementButton, OwnerAgreements }
import ./owner_forms { OwnerEditor }
import ./pages { Paged }
import ./picture_forms { NewPicture }
import ./picture_parts { PictureLink }
import ./wording

view OwnerScreen(id: Text) at "/owners/{id}" in Shell {
  live me = await Server.account.me()
  live report = await Server.requests.of_owner(id)
  live granted = await Server.agreements.of_owner(id)
  live may_edit = @me.may.has(:manage_rights)

  <title>{@report.owner.details.name}</title>
  <header>
    <hgroup><h1>{@report.owner.details.name}</h1><Contact owner={@report.owner}/></hgroup>
    if @may_edit {
      <OwnerButtons owner={@report.owner}/>
      <NewAgreementButton report={@report}/>
      if not @report.waiting.is_empty() { <LetterButton report={@report} sender={@me.name}/> }
    }
  </header>
  <div class="stack">
    <h2>"Runs that are waiting for them"</h2>
    if @report.waiting.is_empty() {
      <p class="empty">"None of their pictures is blocking a run."</p>
    }
    <Paged items={@report.waiting} label="Runs">
      view page(runs) {
        for run in runs { <WaitingRunPanel run={run} blockers={@report.blockers}/> }
      }
    </Paged>
  </div>
  <OwnerAgreements granted={@granted}/>
  <TheirPictures owner={@report.owner} owned={@report.pictures} may_edit={@may_edit}/>
}

view TheirPictures(owner: OwnerCard, owned: [PictureCard], may_edit: Bool) {
  var is_adding = false

  <section class="stack">
    <div class="heading">
      <h2>"Their pictures"</h2>
      if may_edit {
        <button on.click={@is_adding = true}><Icon name={icons.plus}/>"Add a picture"</button>
      }
    </div>
    if owned.is_empty() { <p class="empty">"None are listed yet."</p> }
    <Paged items={owned} label="Their pictures" page_size={60}>
      view page(showing) {
        <div class="picture-grid">
          for picture in showing {
            <PictureLink picture={picture}>{picture.details.number}</PictureLink>
          }
        </div>
      }
    </Paged>
  </section>
  if @is_adding {
    <NewPicture owner={owner} on.close={@is_adding = false}/>
  }
}

view WaitingRunPanel(run: WaitingRun, blockers: [Blocker]) {
  <article class="panel">
    <header class="heading">
      <div class="two-lines">
        <a href="/runs/{run.run_id}">{wording.printing(run.printing)}</a>
        <small>{wording.edition(run.edition)}</small>
      </div>
      <AskedBadge at={run.asked_at}/>
    </header>
    <Paged items={run.blocked_by} label="Pictures">
      view page(positions) {
        <BlockerList blockers={positions.map(at => copy blockers[at])} printing={run.printing}/>
      }
    </Paged>
  </article>
}

view LetterButton(report: OwnerReport, sender: Str) {
  live decision = calls.deciding_on(report.request)
  var is_open = false

  <button class="primary" on.click={@is_open = true}>
    <Icon name={icons.mail}/>"Write to them"
  </button>
  if @is_open {
    <LetterDialog
      report={report}
      sender={sender}
      on.sent={await Server.requests.mark_asked(@decision.seen)}
      on.close={@is_open = false}
    />
  }
}

view OwnerButtons(owner: OwnerCard) {
  live decision = calls.deciding_on(owner)
  var is_editing = false

  <div class="row tools">
    <EditButton label="Edit owner" on.click={@is_editing = true}/>
    <DeleteButton
      label="Delete owner"
      on.click={
        if await confirm_delete(owner.details.name) {
          await Server.owners.delete(@decision.seen)
          router.replace("/owners")
        }
      }
    />
  </div>
  if @is_editing {
    <OwnerEditor owner={owner} on.close={@is_editing = false}/>
  }
}
