// The catalog that the scenes about agreements start from. North Light owns Volcano, Glacier and
// Delta, and Harbor owns Reef.
import calls { Edit, ExportCall, Seen }
import server/scenarios { TestClient }
import ../share/terms { Copies, Printing, Terms }
import ./agreements { AgreementCard, AgreementReport, AgreementSummary }
import ./licenses { LicenseCard }
import ./office { Office, day }
import ./register
import ./rows { LicenseDetails }

pub data NorthLight {
  office: Office,
  id: Text,
  harbor: Text,
  volcano: Text,
  glacier: Text,
  delta: Text,
  reef: Text,
}

pub fn NorthLight.new() -> NorthLight {
  office = Office()
  (id, harbor) = (office.owner("North Light"), office.owner("Harbor"))
  (volcano, glacier) = (office.picture("Volcano", id), office.picture("Glacier", id))
  (delta, reef) = (office.picture("Delta", id), office.picture("Reef", harbor))
  NorthLight { office, id, harbor, volcano, glacier, delta, reef }
}

pub fn for_2030(copy_limit: Copies = 1_000) -> Terms {
  Terms {
    territory: :worldwide,
    first_day: day("2030-01-01"),
    last_day: day("2030-12-31"),
    copy_limit,
  }
}

pub fn nl_9(terms: Terms = for_2030()) -> LicenseDetails {
  LicenseDetails { reference: "NL-9", terms }
}

pub fn in_kenya(copies: Copies, date: Str = "2030-06-01") -> Printing {
  Printing { country: :kenya, date: day(date), copies }
}

pub fn NorthLight.all_three(self) -> List<Text> { [@volcano, @glacier, @delta] }

pub fn NorthLight.entering(self, picture_ids: List<Text>) -> ExportCall<Text> {
  Server.agreements.add(@id, picture_ids, nl_9())
}

pub fn NorthLight.enter(self, picture_ids: List<Text>) -> Text {
  @office.rita.send(@entering(picture_ids))
}

pub fn NorthLight.add_to(self, agreement_id: Str, picture_ids: List<Text>) {
  seen = Seen.of(@report(agreement_id).agreement)
  @office.rita.send(Server.agreements.add_pictures(seen, picture_ids))
}

pub fn NorthLight.amend(self, agreement_id: Str, details: LicenseDetails) {
  change = Edit.of(@report(agreement_id).agreement.details, details)
  _ = @office.rita.send(Server.agreements.amend(agreement_id, change))
}

pub fn NorthLight.separate(self, picture_id: Str) {
  @office.rita.send(Server.licenses.separate(Seen.of(@license_of(picture_id))))
}

pub fn NorthLight.set_withdrawn(self, agreement_id: Str, is_withdrawn: Bool) {
  seen = Seen.of(@report(agreement_id).agreement)
  @office.rita.send(Server.agreements.set_withdrawn(seen, is_withdrawn))
}

pub fn NorthLight.set_withdrawn_alone(self, picture_id: Str, is_withdrawn: Bool) {
  @office.rita.send(Server.licenses.set_withdrawn(Seen.of(@license_of(picture_id)), is_withdrawn))
}

// Records a run of a new edition that has just this picture.
pub fn NorthLight.record(self, picture_id: Text, printing: Printing) -> Text {
  @office.record(@office.edition("A book", [picture_id]), printing)
}

pub fn NorthLight.report(self, agreement_id: Str) -> AgreementReport {
  @office.ed.send(Server.agreements.one(agreement_id))
}

// Each picture's title and copies left, in the agreement's order.
pub fn NorthLight.copies_left(self, agreement_id: Str) -> List<(Text, Int)> {
  @report(agreement_id).entries.map(
    it => (
      Text(it.picture.details.title),
      it.standing.license.details.terms.copy_limit - it.standing.printed,
    )
  )
}

// Every license, in the order of entry.
pub fn NorthLight.licenses(self) -> List<LicenseCard> {
  @office.ed.send(Server.register.list()).map(it => copy it.standing.license)
}

pub fn NorthLight.license_of(self, picture_id: Str) -> LicenseCard {
  [only] = @office.ed.send(Server.licenses.of_picture(picture_id)) else panic("it hasn't just one")
  only.license
}

// An outsider tries the calls about an agreement that two_worlds can't make up by itself.
pub fn try_to_change(outsider: TestClient, owner_id: Text, id: Text, picture_id: Text) {
  agreement = AgreementCard { id, owner_id, details: nl_9(), is_withdrawn: false }
  summary = AgreementSummary { agreement, picture_count: 3 }
  _ = outsider.post_call(Server.agreements.add_pictures(Seen.of(agreement), [picture_id]))
  _ = outsider.post_call(Server.agreements.delete(Seen.of(summary)))
}
