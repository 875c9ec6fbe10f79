// The people and the catalog that most scenes start from. A scene's first day is 2027-03-01.
import calls { Edit, ExportCall, Seen }
import time { Date }
import server/scenarios { TestClient }
import ../share/terms { Copies, Printing, Terms }
import ./editions
import ./ledger
import ./licenses
import ./owners
import ./people { invited }
import ./pictures { PictureForm }
import ./requests
import ./rows {
  EditionDetails, LicenseDetails, Name, OwnerDetails, PictureDetails, Reference, Title,
}
import ./run_reports
import ./runs

// Rita is on the rights staff, and Ed is a production editor.
pub data Office { rita: TestClient, ed: TestClient }

pub fn Office.new() -> Office {
  Office { rita: invited("rita", :rights).0, ed: invited("ed", :editor).0 }
}

pub fn Office.owner(self, name: Name) -> Text {
  @rita.send(Server.owners.add(OwnerDetails { name }))
}

pub fn Office.picture(self, title: Title, owner_id: Text) -> Text {
  @rita.send(Server.pictures.add(PictureForm { details: PictureDetails { title }, owner_id }))
}

pub fn Office.sell(self, picture_id: Str, buyer_id: Text) {
  picture = @rita.send(Server.pictures.one(picture_id))
  was = PictureForm { details: picture.details, owner_id: picture.owner_id }
  change = Edit.of(was, PictureForm { ..was, owner_id: buyer_id })
  _ = @rita.send(Server.pictures.update(picture_id, change))
}

pub fn Office.license(self, picture_id: Str, reference: Reference, terms: Terms) -> Text {
  @rita.send(Server.licenses.add(picture_id, LicenseDetails { reference, terms }))
}

pub fn Office.edition(self, title: Title, picture_ids: List<Text>) -> Text {
  id = @ed.send(Server.editions.add(none, EditionDetails { title, name: "1st edition" }))
  @ed.send(Server.editions.add_pictures(id, picture_ids))
  id
}

pub fn Office.propose(self, edition_id: Str, printing: Printing) -> Text {
  @ed.send(Server.runs.propose(edition_id, printing))
}

pub fn Office.record(self, edition_id: Str, printing: Printing) -> Text {
  id = @propose(edition_id, printing)
  @ed.send(@recording(id))
  id
}

// The call that the run's screen would make, as it's shown now.
pub fn Office.recording(self, run_id: Str) -> ExportCall<()> {
  report = @ed.send(Server.run_reports.one(run_id))
  covered = if report.finding is :proposal(verdict) { verdict.covered } else { [] }
  Server.ledger.record(Seen.of(report.order), covered.map(it => copy it.license.id))
}

// Rita sends the letter that the owner's screen offers.
pub fn Office.write_to(self, owner_id: Str) {
  request = @rita.send(Server.requests.of_owner(owner_id)).request
  @rita.send(Server.requests.mark_asked(Seen.of(request)))
}

// Every run's status, in the order that they were proposed.
pub fn Office.statuses(self) -> List<runs.Status> {
  @ed.send(Server.runs.list()).map(it => it.status)
}

pub fn day(text: Str) -> Date { Date.parse(text) else panic("that isn't a date") }

pub fn for_2027(copy_limit: Copies) -> Terms {
  Terms {
    territory: :worldwide,
    first_day: day("2027-01-01"),
    last_day: day("2027-12-31"),
    copy_limit,
  }
}

pub fn in_june(copies: Copies) -> Printing {
  Printing { country: :canada, date: day("2027-06-01"), copies }
}
