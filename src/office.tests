// The people in a scene, the steps that they take on the server, and the values that they enter.
// A scene's first day is 2027-03-01.
//
// A step such as `amend` is sent by whoever's job it is. One such as `amending` only returns the
// call, as a screen that was opened now would make it, to be sent later or by someone else.
import calls { Edit, ExportCall, Seen }
import codec
import time { Date }
import server/scenarios {
  Checkpoint, TestClient, anonymous, as_user, becomes_true, checkpoint, last_as_reply, wait,
}
import ../share/terms { Copies, Printing, Terms, Territory }
import ./account
import ./agreements { AgreementCard, AgreementReport, AgreementSummary }
import ./deliveries { FigureCount }
import ./editions
import ./forecasts { Forecast }
import ./ledger
import ./licenses { LicenseCard, Standing }
import ./owners
import ./people
import ./pictures { PictureForm }
import ./previews { Image }
import ./printed_runs
import ./register
import ./requests
import ./reset
import ./roles { Role }
import ./rows {
  EditionDetails, LicenseDetails, Line, Name, OwnerDetails, PictureDetails, Reason, Reference,
  Title,
}
import ./run_reports
import ./runs { RunCard }

// ## People

// Returns someone whom the admin has invited, and their account's id.
pub fn invited(name: Str, role: Role = :reader, shown_as: Str? = none) -> (TestClient, Text) {
  (admin, since) = (signed_in("admin"), checkpoint())
  admin.send(Server.people.invite(shown_as else name, "{name}@example.com", role))
  anonymous().send(Server.reset.set_password(mailed_code(name, since), "a-password"))
  (signed_in(name), id_of(admin, name))
}

pub fn id_of(staff: TestClient, name: Str) -> Text {
  everyone = staff.send(Server.people.list())
  copy (everyone.first_where(it => it.email == "{name}@example.com") else panic("not listed")).id
}

// The settings in `play` add an admin, who is `signed_in("admin")`.
pub fn signed_in(name: Str) -> TestClient {
  signing_in = Server.account.sign_in("{name}@example.com", "a-password")
  as_user(name).with_login(anonymous().post_call(signing_in))
}

// Returns the code in the newest mail to them, which starts with a link that ends in it.
pub fn mailed_code(name: Str, since: Checkpoint) -> Text {
  to_them: Text = "MAIL {name.lower_ascii()}@example.com"
  expect becomes_true(20s, () => not since.outgoing_calls(to_them).is_empty())
  line = copy last_as_reply(since.outgoing_calls(to_them)).body.lines()[0]
  Text(line.cut('#').1 else panic("the mail has no link"))
}

// Rita is on the rights staff, and Ed is a production editor.
pub data Office { rita: TestClient, ed: TestClient }

pub fn Office.new() -> Office {
  Office { rita: invited("rita", :rights).0, ed: invited("ed", :editor).0 }
}

// Waits until that hour in UTC, and signs them in again, since a long wait ends their sessions.
pub fn Office.wait_until(edit self, date: Str, hour: Duration = 9h) {
  now = Moment.checked_from_ms(checkpoint().at) else panic("that's the server's time")
  wait(day(date).start_of_day() + hour - now, jumps: 1)
  self = Office { rita: signed_in("rita"), ed: signed_in("ed") }
}

// ## Owners and pictures

pub fn Office.owner(self, name: Name) -> Text {
  @rita.send(Server.owners.add(OwnerDetails { name }))
}

pub fn Office.picture(self, title: Title, owner_id: Text, number: Line = "") -> Text {
  details = PictureDetails { title, number }
  @rita.send(Server.pictures.add(PictureForm { details, owner_id }))
}

pub fn Office.sell(self, picture_id: Str, buyer_id: Text) {
  picture = @rita.send(Server.pictures.one(picture_id))
  was = PictureForm { details: picture.details, owner_id: picture.owner_id }
  change = Edit.of(was, PictureForm { ..was, owner_id: buyer_id })
  _ = @rita.send(Server.pictures.update(picture_id, change))
}

// Rita sends the letter that the owner's screen offers.
pub fn Office.write_to(self, owner_id: Str) {
  request = @rita.send(Server.requests.of_owner(owner_id)).request
  @rita.send(Server.requests.mark_asked(Seen.of(request)))
}

// ## Licenses

pub fn Office.license(self, picture_id: Str, reference: Reference, terms: Terms) -> Text {
  @rita.send(Server.licenses.add(picture_id, LicenseDetails { reference, terms }))
}

pub fn Office.amend(self, license_id: Str, details: LicenseDetails) {
  _ = @rita.send(@amending(license_id, details))
}

pub fn Office.amending(
  self,
  license_id: Str,
  details: LicenseDetails,
) -> ExportCall<LicenseDetails> {
  Server.licenses.amend(license_id, Edit.of(@seen_license(license_id).value.details, details))
}

pub fn Office.set_withdrawn(self, license_id: Str, is_withdrawn: Bool) {
  @rita.send(Server.licenses.set_withdrawn(@seen_license(license_id), is_withdrawn))
}

pub fn Office.separate(self, license_id: Str) {
  @rita.send(Server.licenses.separate(@seen_license(license_id)))
}

pub fn Office.seen_license(self, license_id: Str) -> Seen<LicenseCard> {
  Seen.of(@licenses().first_where(it => it.id == license_id) else panic("it isn't on file"))
}

// Every license, in the order of entry.
pub fn Office.licenses(self) -> List<LicenseCard> {
  @ed.send(Server.register.list()).map(it => copy it.standing.license)
}

// The picture's only license.
pub fn Office.license_of(self, picture_id: Str) -> LicenseCard {
  [only] = @ed.send(Server.licenses.of_picture(picture_id)) else panic("it hasn't just one")
  only.license
}

// Each license's count, in the order of entry.
pub fn Office.copies_used(self) -> List<Int> {
  @ed.send(Server.register.list()).map(it => it.standing.copies_used)
}

// What each license has left, in the order of entry.
pub fn Office.copies_left(self) -> List<Int> {
  @ed.send(Server.register.list()).map(it => left_of(it.standing))
}

fn left_of(standing: Standing) -> Int {
  standing.license.details.terms.copy_limit - standing.copies_used
}

// ## Agreements

pub fn Office.add_to_agreement(self, agreement_id: Str, picture_ids: List<Text>) {
  @rita.send(Server.agreements.add_pictures(@seen_agreement(agreement_id), picture_ids))
}

pub fn Office.amend_agreement(self, agreement_id: Str, details: LicenseDetails) {
  _ = @rita.send(@amending_agreement(agreement_id, details))
}

pub fn Office.amending_agreement(
  self,
  agreement_id: Str,
  details: LicenseDetails,
) -> ExportCall<LicenseDetails> {
  was = @report_on(agreement_id).agreement.details
  Server.agreements.amend(agreement_id, Edit.of(was, details))
}

pub fn Office.set_agreement_withdrawn(self, agreement_id: Str, is_withdrawn: Bool) {
  @rita.send(Server.agreements.set_withdrawn(@seen_agreement(agreement_id), is_withdrawn))
}

pub fn Office.seen_agreement(self, agreement_id: Str) -> Seen<AgreementCard> {
  Seen.of(@report_on(agreement_id).agreement)
}

pub fn Office.report_on(self, agreement_id: Str) -> AgreementReport {
  @ed.send(Server.agreements.one(agreement_id))
}

// Each picture's title and copies left, in the agreement's order.
pub fn Office.copies_left_in(self, agreement_id: Str) -> List<(Text, Int)> {
  @report_on(agreement_id).entries.map(it => (Text(it.picture.details.title), left_of(it.standing)))
}

// The ids of the runs that would be cleared, and of those that would be blocked.
pub fn changed_by(shown: Forecast) -> (List<Text>, List<Text>) {
  :accepted(found) = shown else panic("it would be refused")
  (found.cleared.map(it => copy it.run_id), found.blocked.map(it => copy it.run_id))
}

// An outsider tries the calls about an agreement that two_worlds can't make up by itself.
pub fn try_to_change(outsider: TestClient, owner_id: Text, id: Text, picture_id: Text) {
  agreement = AgreementCard { id, owner_id, details: nl_9(), is_withdrawn: false }
  summary = AgreementSummary { agreement, picture_count: 3 }
  _ = outsider.post_call(Server.agreements.add_pictures(Seen.of(agreement), [picture_id]))
  _ = outsider.post_call(Server.agreements.delete(Seen.of(summary)))
}

// ## Editions

pub fn Office.edition(self, title: Title, picture_ids: List<Text>) -> Text {
  id = @ed.send(Server.editions.add(none, EditionDetails { title, name: "1st edition" }))
  @add_to_edition(id, picture_ids)
  id
}

pub fn Office.add_to_edition(self, edition_id: Str, picture_ids: List<Text>) {
  @ed.send(Server.editions.add_pictures(edition_id, picture_ids))
}

pub fn Office.remove_from_edition(self, edition_id: Str, picture_id: Str) {
  @ed.send(Server.editions.remove_picture(edition_id, picture_id))
}

// ## Runs

pub fn Office.propose(self, edition_id: Str, printing: Printing) -> Text {
  @ed.send(Server.runs.propose(edition_id, printing))
}

pub fn Office.record(self, edition_id: Str, printing: Printing) -> Text {
  id = @propose(edition_id, printing)
  @ed.send(@recording(id))
  id
}

pub fn Office.recording(self, run_id: Str) -> ExportCall<()> {
  report = @ed.send(Server.run_reports.one(run_id))
  covered = if report.finding is :proposal(verdict) { verdict.covered } else { [] }
  Server.ledger.record(Seen.of(report.order), covered.map(it => copy it.license.id))
}

pub fn Office.canceling(self, run_id: Str, reason: Reason = "Postponed") -> ExportCall<()> {
  Server.ledger.cancel(@seen_run(run_id), reason)
}

pub fn Office.settling(self, run_id: Str, reason: Reason = "Paid for") -> ExportCall<()> {
  Server.printed_runs.settle(@seen_run(run_id), reason)
}

pub fn Office.deliver(self, run_id: Str, copies: Copies, after: Int = 0) {
  @rita.send(delivering(run_id, copies, after: after))
}

// The call from a form that was opened when the run had that many figures.
pub fn delivering(run_id: Str, copies: Copies, after: Int = 0) -> ExportCall<()> {
  Server.deliveries.enter(Seen.of(FigureCount { run_id, count: after }), copies)
}

pub fn Office.seen_run(self, run_id: Str) -> Seen<RunCard> {
  Seen.of(@ed.send(Server.run_reports.one(run_id)).order.run)
}

// Every run's status, in the order that they were proposed.
pub fn Office.statuses(self) -> List<runs.Status> {
  @ed.send(Server.runs.list()).map(it => it.status)
}

// ## Values

pub fn day(text: Str) -> Date { Date.parse(text) else panic("that isn't a date") }

pub fn for_2027(copy_limit: Copies) -> Terms {
  Terms {
    territory: :worldwide,
    first_day: day("2027-01-01"),
    last_day: day("2027-12-31"),
    copy_limit,
  }
}

pub fn in_june(copies: Copies) -> Printing {
  Printing { country: :canada, date: day("2027-06-01"), copies }
}

pub fn for_2030(copy_limit: Copies = 1_000, territory: Territory = :worldwide) -> Terms {
  Terms { territory, first_day: day("2030-01-01"), last_day: day("2030-12-31"), copy_limit }
}

pub fn nl_9(terms: Terms = for_2030()) -> LicenseDetails {
  LicenseDetails { reference: "NL-9", terms }
}

pub fn in_kenya(copies: Copies, date: Str = "2030-06-01") -> Printing {
  Printing { country: :kenya, date: day(date), copies }
}

// A PNG of one pixel.
pub fn small_image() -> Image {
  encoded = "iVBORw0KGgoAAAANSUhEUgAAAAEAAAABCAYAAAAfFcSJAAAADUlEQVR42mNk+M9QDwADhgGAWjR9awAAAABJRU5ErkJggg=="
  bytes = codec.from_base64(encoded) else panic("that's base64")
  calls.Upload { client_file_name: "fox.png", client_content_type: "image/png", bytes }
}
