// The dialogs that enter an agreement, amend one, and add pictures to one.
import editing { Draft }
import router
import widgets/dialog
import ../../src/agreements { AgreementCard, AgreementReport }
import ../../src/requests { OwnerReport }
import ../../src/rows { LicenseDetails }
import ./forecast { AdditionForecast, AmendmentForecast, EntryForecast }
import ./forms { FormButtons, FormDialog }
import ./license_forms { LicenseFields }
import ./picture_ticks { PictureTicks, blocking_ids, ticked_among }
import ./wording

view WideDialog(title: Str, children: view(), on.close) {
  <dialog.Dialog class="agreement-dialog" aria-label={title} on.close={on.close()}>
    <h2>{title}</h2>
    <div class="side-by-side">children()</div>
  </dialog.Dialog>
}

pub view NewAgreement(report: OwnerReport, on.close) {
  var draft = Draft<LicenseDetails>.blank()
  var ticked = blocking_ids(report)
  live picture_ids = ticked_among(report.pictures, @ticked)

  <WideDialog title="New agreement with {report.owner.details.name}" on.close={on.close()}>
    <PictureTicks offered={report.pictures} blocking={blocking_ids(report)} ticked={edit @ticked}/>
    <form
      edits={edit @draft}
      key={report.owner.id}
      on.submit={
        id = await Server.agreements.add(report.owner.id, @picture_ids, form)
        router.push("/agreements/{id}")
        on.close()  // or it would call the new licenses twins until their screen has come
      }
    >
      <LicenseFields license={edit @draft} is_agreement={true}/>
      <EntryForecast
        owner_id={report.owner.id}
        picture_ids={@picture_ids}
        details={@draft.value()}
      />
      <FormButtons submit="Add" on.cancel={on.close()}/>
    </form>
  </WideDialog>
}

pub view AgreementEditor(agreement: AgreementCard, on.close) {
  var draft = Draft.of(agreement.details)

  <FormDialog title="Agreement {agreement.details.reference}" on.close={on.close()}>
    <form
      edits={edit @draft}
      key={agreement.id}
      on.submit={
        await Server.agreements.amend(agreement.id, form)
        on.close()
      }
    >
      <LicenseFields license={edit @draft} is_agreement={true}/>
      <AmendmentForecast id={agreement.id} details={@draft.value()}/>
      <FormButtons submit="Save" on.cancel={on.close()}/>
    </form>
  </FormDialog>
}

pub view MorePictures(report: AgreementReport, on.add: List<Text>, on.close) {
  live found = Server.requests.of_owner(report.agreement.owner_id)

  <WideDialog title="Add pictures to {report.agreement.details.reference}" on.close={on.close()}>
    if @found is some(grantor) {
      <MorePicturesForm
        report={report}
        grantor={grantor}
        on.add={await on.add(value)}
        on.close={on.close()}
      />
    } else {
      <p class="muted" role="status">{@found.failure?.message else "Finding their pictures…"}</p>
    }
  </WideDialog>
}

view MorePicturesForm(report: AgreementReport, grantor: OwnerReport, on.add: List<Text>, on.close) {
  var ticked = blocking_ids(grantor)
  live included = Set.of(report.entries.map(it => copy it.picture.id))
  live offered = grantor.pictures.filter(it => not @included.has(it.id))
  live picture_ids = ticked_among(@offered, @ticked)
  live terms = report.agreement.details.terms

  <PictureTicks offered={@offered} blocking={blocking_ids(grantor)} ticked={edit @ticked}/>
  <form
    on.submit={
      await on.add(@picture_ids)
      on.close()
    }
  >
    <p>
      "Each gets its own license for {wording.copies(@terms.copy_limit)}: {@terms.territory.in_words()}, {wording.period(@terms)}."
    </p>
    <AdditionForecast id={report.agreement.id} picture_ids={@picture_ids}/>
    <FormButtons submit="Add" on.cancel={on.close()}/>
  </form>
}
