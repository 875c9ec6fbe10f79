// The people and the catalog that most scenes start from. A scene's first day is 2027-03-01.
import calls { Edit, ExportCall, Seen }
import codec
import time { Date }
import server/scenarios {
  Checkpoint, TestClient, anonymous, as_user, becomes_true, checkpoint, last_as_reply, wait,
}
import ../share/terms { Copies, Printing, Terms, Territory }
import ./account
import ./agreements { AgreementCard, AgreementSummary }
import ./deliveries { Figures }
import ./editions
import ./forecasts { Forecast }
import ./ledger
import ./licenses { Standing }
import ./owners
import ./people
import ./pictures { PictureForm }
import ./previews { Image }
import ./requests
import ./reset
import ./roles { Role }
import ./rows {
  EditionDetails, LicenseDetails, Name, OwnerDetails, PictureDetails, Reason, Reference, Title,
}
import ./run_reports
import ./runs { RunCard }
import ./printed_runs
import ./register

// ## People

// Returns someone whom the admin has invited, and their account's id.
pub fn invited(name: Str, role: Role = :reader, shown_as: Str? = none) -> (TestClient, Text) {
  (admin, since) = (signed_in("admin"), checkpoint())
  admin.send(Server.people.invite(shown_as else name, "{name}@example.com", role))
  anonymous().send(Server.reset.set_password(mailed_code(name, since), "a-password"))
  (signed_in(name), id_of(admin, name))
}

pub fn id_of(staff: TestClient, name: Str) -> Text {
  everyone = staff.send(Server.people.list())
  copy (everyone.first_where(it => it.email == "{name}@example.com") else panic("not listed")).id
}

// The settings in `play` add an admin, who is `signed_in("admin")`.
pub fn signed_in(name: Str) -> TestClient {
  signing_in = Server.account.sign_in("{name}@example.com", "a-password")
  as_user(name).with_login(anonymous().post_call(signing_in))
}

// Returns the code in the newest mail to them, which starts with that or with a link that ends in
// it.
pub fn mailed_code(name: Str, since: Checkpoint) -> Text {
  to_them: Text = "MAIL {name.lower_ascii()}@example.com"
  expect becomes_true(20s, () => not since.outgoing_calls(to_them).is_empty())
  line = copy last_as_reply(since.outgoing_calls(to_them)).body.lines()[0]
  Text(line.cut('#').1 else line)
}

// Rita is on the rights staff, and Ed is a production editor.
pub data Office { rita: TestClient, ed: TestClient }

pub fn Office.new() -> Office {
  Office { rita: invited("rita", :rights).0, ed: invited("ed", :editor).0 }
}

// Waits until that hour in UTC, and signs them in again, since a long wait ends their sessions.
pub fn Office.wait_until(edit self, date: Str, hour: Duration = 9h) {
  now = Moment.checked_from_ms(checkpoint().at) else panic("that's the server's time")
  wait(day(date).start_of_day() + hour - now, jumps: 1)
  self = Office { rita: signed_in("rita"), ed: signed_in("ed") }
}

// ## Steps

pub fn Office.owner(self, name: Name) -> Text {
  @rita.send(Server.owners.add(OwnerDetails { name }))
}

pub fn Office.picture(self, title: Title, owner_id: Text) -> Text {
  @rita.send(Server.pictures.add(PictureForm { details: PictureDetails { title }, owner_id }))
}

pub fn Office.sell(self, picture_id: Str, buyer_id: Text) {
  picture = @rita.send(Server.pictures.one(picture_id))
  was = PictureForm { details: picture.details, owner_id: picture.owner_id }
  change = Edit.of(was, PictureForm { ..was, owner_id: buyer_id })
  _ = @rita.send(Server.pictures.update(picture_id, change))
}

pub fn Office.license(self, picture_id: Str, reference: Reference, terms: Terms) -> Text {
  @rita.send(Server.licenses.add(picture_id, LicenseDetails { reference, terms }))
}

pub fn Office.edition(self, title: Title, picture_ids: List<Text>) -> Text {
  id = @ed.send(Server.editions.add(none, EditionDetails { title, name: "1st edition" }))
  @add_to_edition(id, picture_ids)
  id
}

pub fn Office.add_to_edition(self, edition_id: Str, picture_ids: List<Text>) {
  @ed.send(Server.editions.add_pictures(edition_id, picture_ids))
}

pub fn Office.remove_from_edition(self, edition_id: Str, picture_id: Str) {
  @ed.send(Server.editions.remove_picture(edition_id, picture_id))
}

pub fn Office.propose(self, edition_id: Str, printing: Printing) -> Text {
  @ed.send(Server.runs.propose(edition_id, printing))
}

pub fn Office.record(self, edition_id: Str, printing: Printing) -> Text {
  id = @propose(edition_id, printing)
  @ed.send(@recording(id))
  id
}

// The call that the run's screen would make, as it's shown now.
pub fn Office.recording(self, run_id: Str) -> ExportCall<()> {
  report = @ed.send(Server.run_reports.one(run_id))
  covered = if report.finding is :proposal(verdict) { verdict.covered } else { [] }
  Server.ledger.record(Seen.of(report.order), covered.map(it => copy it.license.id))
}

pub fn Office.seen_run(self, run_id: Str) -> Seen<RunCard> {
  Seen.of(@ed.send(Server.run_reports.one(run_id)).order.run)
}

pub fn Office.canceling(self, run_id: Str, reason: Reason = "Postponed") -> ExportCall<()> {
  Server.ledger.cancel(@seen_run(run_id), reason)
}

pub fn Office.settling(self, run_id: Str, reason: Reason = "Paid for") -> ExportCall<()> {
  Server.printed_runs.settle(@seen_run(run_id), reason)
}

pub fn Office.deliver(self, run_id: Str, copies: Copies, after: Int = 0) {
  @rita.send(delivering(run_id, copies, after: after))
}

// The call from a form that was opened when the run had that many figures.
pub fn delivering(run_id: Str, copies: Copies, after: Int = 0) -> ExportCall<()> {
  Server.deliveries.enter(Seen.of(Figures { run_id, count: after }), copies)
}

// Rita sends the letter that the owner's screen offers.
pub fn Office.write_to(self, owner_id: Str) {
  request = @rita.send(Server.requests.of_owner(owner_id)).request
  @rita.send(Server.requests.mark_asked(Seen.of(request)))
}

// Each license's count, in the order of entry.
pub fn Office.copies_used(self) -> List<Int> {
  @ed.send(Server.register.list()).map(it => it.standing.printed)
}

// What each license has left, in the order of entry.
pub fn Office.copies_left(self) -> List<Int> {
  @ed.send(Server.register.list()).map(it => left_of(it.standing))
}

pub fn left_of(standing: Standing) -> Int {
  standing.license.details.terms.copy_limit - standing.printed
}

// Every run's status, in the order that they were proposed.
pub fn Office.statuses(self) -> List<runs.Status> {
  @ed.send(Server.runs.list()).map(it => it.status)
}

// The ids of the runs that would be cleared, and of those that would be blocked.
pub fn changed_by(shown: Forecast) -> (List<Text>, List<Text>) {
  :accepted(found) = shown else panic("it would be refused")
  (found.cleared.map(it => copy it.run_id), found.blocked.map(it => copy it.run_id))
}

// An outsider tries the calls about an agreement that two_worlds can't make up by itself.
pub fn try_to_change(outsider: TestClient, owner_id: Text, id: Text, picture_id: Text) {
  agreement = AgreementCard { id, owner_id, details: nl_9(), is_withdrawn: false }
  summary = AgreementSummary { agreement, picture_count: 3 }
  _ = outsider.post_call(Server.agreements.add_pictures(Seen.of(agreement), [picture_id]))
  _ = outsider.post_call(Server.agreements.delete(Seen.of(summary)))
}

// ## Values

pub fn day(text: Str) -> Date { Date.parse(text) else panic("that isn't a date") }

pub fn for_2027(copy_limit: Copies) -> Terms {
  Terms {
    territory: :worldwide,
    first_day: day("2027-01-01"),
    last_day: day("2027-12-31"),
    copy_limit,
  }
}

pub fn in_june(copies: Copies) -> Printing {
  Printing { country: :canada, date: day("2027-06-01"), copies }
}

pub fn for_2030(copy_limit: Copies = 1_000, territory: Territory = :worldwide) -> Terms {
  Terms { territory, first_day: day("2030-01-01"), last_day: day("2030-12-31"), copy_limit }
}

pub fn nl_9(terms: Terms = for_2030()) -> LicenseDetails {
  LicenseDetails { reference: "NL-9", terms }
}

pub fn in_kenya(copies: Copies, date: Str = "2030-06-01") -> Printing {
  Printing { country: :kenya, date: day(date), copies }
}

// A PNG of one pixel.
pub fn small_image() -> Image {
  encoded = "iVBORw0KGgoAAAANSUhEUgAAAAEAAAABCAYAAAAfFcSJAAAADUlEQVR42mNk+M9QDwADhgGAWjR9awAAAABJRU5ErkJggg=="
  bytes = codec.from_base64(encoded) else panic("that's base64")
  calls.Upload { client_file_name: "fox.png", client_content_type: "image/png", bytes }
}
