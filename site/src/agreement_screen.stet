// One agreement, with where each of its pictures stands.
import calls
import fields
import router
import extra/data_table { DataTable }
import widgets/dialog
import ../../src/account
import ../../src/agreements { AgreementCard, AgreementReport, AgreementSummary }
import ../../src/licenses { Status }
import ../../src/pictures { PictureCard }
import ./agreement_forms { AgreementEditor, MorePictures }
import ./buttons { AddButton, DeleteButton, confirm_delete }
import ./deal_note { AgreementDeal }
import ./layout { Shell }
import ./license_parts { CopiesMeter, StatusBadge, copies_left, status_options }
import ./picture_parts { PictureLink }
import ./wording

view AgreementScreen(id: Text) at "/agreements/{id}" in Shell {
  live me = await Server.account.me()
  live report = await Server.agreements.one(id)
  live agreement = @report.agreement
  live terms = @agreement.details.terms
  live may_edit = @me.may.has(:manage_rights)

  <title>"Agreement {@agreement.details.reference}"</title>
  <header>
    <hgroup>
      <h1>"Agreement {@agreement.details.reference}"</h1>
      <p>"Granted by " <a href="/owners/{@agreement.owner_id}">{@report.owner}</a></p>
    </hgroup>
    if @may_edit {
      <AgreementButtons agreement={@agreement} picture_count={@report.entries.size}/>
    }
  </header>
  if @agreement.is_withdrawn {
    <p class="alert danger" role="status">"This agreement is withdrawn, so it clears no runs."</p>
  }
  <div class="card stack agreement">
    <dl class="facts across">
      <div><dt>"Countries"</dt><dd>{@terms.territory.in_words()}</dd></div>
      <div><dt>"Dates"</dt><dd>{wording.period(@terms)}</dd></div>
      <div><dt>"Limit"</dt><dd>"{wording.copies(@terms.copy_limit)} of each picture"</dd></div>
    </dl>
    if @may_edit { <AgreementDeal agreement={@agreement}/> }
  </div>
  <AgreedPictures report={@report} may_edit={@may_edit}/>
}

view AgreementButtons(agreement: AgreementCard, picture_count: Int) {
  live decision = calls.deciding_on(agreement)
  var is_amending = false

  fn withdraw() {
    question = "Withdraw {agreement.details.reference}?"
    detail =
      "None of its licenses will clear more runs. Those that are already recorded will stand."
    if await dialog.confirm(question, detail: detail, accept: "Withdraw it") {
      await Server.agreements.set_withdrawn(@decision.seen, true)
    }
  }

  <div class="row tools">
    <button class="ghost" on.click={@is_amending = true}>"Amend"</button>
    if agreement.is_withdrawn {
      <button class="ghost" on.click={await Server.agreements.set_withdrawn(@decision.seen, false)}>
        "Reinstate"
      </button>
    } else {
      <button class="ghost" on.click={await withdraw()}>"Withdraw"</button>
    }
    <DeleteAgreement summary={AgreementSummary { agreement, picture_count }}/>
  </div>
  if @is_amending {
    <AgreementEditor agreement={agreement} on.close={@is_amending = false}/>
  }
}

view DeleteAgreement(summary: AgreementSummary) {
  live decision = calls.deciding_on(summary)

  fn delete() {
    AgreementSummary { agreement, picture_count } = copy summary
    count = picture_count.with_noun("license", "licenses")
    if await confirm_delete("{agreement.details.reference} and its {count}") {
      await Server.agreements.delete(@decision.seen)
      router.replace("/owners/{agreement.owner_id}")
    }
  }

  <DeleteButton label="Delete agreement" on.click={await delete()}/>
}

// `note` is the small print under the title.
data AgreedRow { id: Text, picture: PictureCard, note: Text, status: Status, left: Int }

AgreedRow is fields.Fields

fn note_on(picture: PictureCard, grantor_id: Str) -> Text {
  number = picture.details.number
  if picture.owner_id == grantor_id { return number }
  if number.is_blank() { "now {picture.owner}" } else { "{number} · now {picture.owner}" }
}

view AgreedPictures(report: AgreementReport, may_edit: Bool) {
  live limit = report.agreement.details.terms.copy_limit
  live rows = report.entries.map(it => AgreedRow {
    id: it.standing.license.id,
    picture: it.picture,
    note: note_on(it.picture, report.agreement.owner_id),
    status: it.standing.status,
    left: copies_left(it.standing),
  })

  live columns = [
    data_table.column("picture.details.title", "Picture", cell_class: "wrap", also_shows: ["note"]),
    data_table.column("status", "Status", options: status_options(), cell_class: "card-top"),
    data_table.column("left", "Copies"),
  ]
  live table = data_table.table(@rows, row => row.id, @columns, default_sort: "left")

  <div class="stack">
    <div class="heading">
      <h2>{@rows.size.with_noun("picture", "pictures")}</h2>
      if may_edit { <AddPicturesButton report={report}/> }
    </div>
    <DataTable table={@table} label="Pictures in this agreement" empty="It has no pictures left.">
      view cell(row, field) {
        match field {
          "picture.details.title" => <PictureLink picture={row.picture} fills_row={true}>
            {row.note}
          </PictureLink>
          "status" => <StatusBadge status={row.status}/>
          else => <CopiesMeter left={row.left} limit={@limit}/>
        }
      }
    </DataTable>
  </div>
}

view AddPicturesButton(report: AgreementReport) {
  live decision = calls.deciding_on(report.agreement)
  var is_adding = false

  if not report.agreement.is_withdrawn {
    <AddButton on.click={@is_adding = true}>"Add pictures"</AddButton>
  }
  if @is_adding {
    <MorePictures
      report={report}
      on.add={await Server.agreements.add_pictures(@decision.seen, value)}
      on.close={@is_adding = false}
    />
  }
}
