// The small catalogs that several files' scenes start from.
import calls { Edit, ExportCall, Seen }
import ../share/terms { Printing, Terms }
import ./agreements { AgreementReport }
import ./licenses { LicenseCard }
import ./office { Office, for_2027, left_of, nl_9 }
import ./register
import ./rows { LicenseDetails }

// North Light owns Volcano, Glacier and Delta, and Harbor owns Reef. None has a license yet.
pub data NorthLight {
  office: Office,
  id: Text,
  harbor: Text,
  volcano: Text,
  glacier: Text,
  delta: Text,
  reef: Text,
}

pub fn NorthLight.new() -> NorthLight {
  office = Office()
  (id, harbor) = (office.owner("North Light"), office.owner("Harbor"))
  (volcano, glacier) = (office.picture("Volcano", id), office.picture("Glacier", id))
  (delta, reef) = (office.picture("Delta", id), office.picture("Reef", harbor))
  NorthLight { office, id, harbor, volcano, glacier, delta, reef }
}

pub fn NorthLight.all_three(self) -> List<Text> { [@volcano, @glacier, @delta] }

pub fn NorthLight.entering(self, picture_ids: List<Text>) -> ExportCall<Text> {
  Server.agreements.add(@id, picture_ids, nl_9())
}

pub fn NorthLight.enter(self, picture_ids: List<Text>) -> Text {
  @office.rita.send(@entering(picture_ids))
}

pub fn NorthLight.add_to(self, agreement_id: Str, picture_ids: List<Text>) {
  seen = Seen.of(@report(agreement_id).agreement)
  @office.rita.send(Server.agreements.add_pictures(seen, picture_ids))
}

pub fn NorthLight.amend(self, agreement_id: Str, details: LicenseDetails) {
  change = Edit.of(@report(agreement_id).agreement.details, details)
  _ = @office.rita.send(Server.agreements.amend(agreement_id, change))
}

pub fn NorthLight.separate(self, picture_id: Str) {
  @office.rita.send(Server.licenses.separate(Seen.of(@license_of(picture_id))))
}

pub fn NorthLight.set_withdrawn(self, agreement_id: Str, is_withdrawn: Bool) {
  seen = Seen.of(@report(agreement_id).agreement)
  @office.rita.send(Server.agreements.set_withdrawn(seen, is_withdrawn))
}

pub fn NorthLight.set_withdrawn_alone(self, picture_id: Str, is_withdrawn: Bool) {
  @office.rita.send(Server.licenses.set_withdrawn(Seen.of(@license_of(picture_id)), is_withdrawn))
}

// Records a run of a new edition that has just this picture.
pub fn NorthLight.record(self, picture_id: Text, printing: Printing) -> Text {
  @office.record(@office.edition("A book", [picture_id]), printing)
}

pub fn NorthLight.report(self, agreement_id: Str) -> AgreementReport {
  @office.ed.send(Server.agreements.one(agreement_id))
}

// Each picture's title and copies left, in the agreement's order.
pub fn NorthLight.copies_left(self, agreement_id: Str) -> List<(Text, Int)> {
  @report(agreement_id).entries.map(it => (Text(it.picture.details.title), left_of(it.standing)))
}

// Every license, in the order of entry.
pub fn NorthLight.licenses(self) -> List<LicenseCard> {
  @office.ed.send(Server.register.list()).map(it => copy it.standing.license)
}

pub fn NorthLight.license_of(self, picture_id: Str) -> LicenseCard {
  [only] = @office.ed.send(Server.licenses.of_picture(picture_id)) else panic("it hasn't just one")
  only.license
}

// Two editions share a picture, whose license allows 1,000 copies.
pub data SharedFox { office: Office, fox: Text, license: Text, biology: Text, oceans: Text }

pub fn SharedFox.new() -> SharedFox {
  office = Office()
  fox = office.picture("Fox", office.owner("Polar"))
  license = office.license(fox, "F-1", for_2027(1_000))
  (biology, oceans) = (office.edition("Biology", [copy fox]), office.edition("Oceans", [copy fox]))
  SharedFox { office, fox, license, biology, oceans }
}

pub fn SharedFox.amend(self, terms: Terms) {
  was = copy @office.rita.send(Server.licenses.of_picture(@fox))[0].license.details
  _ = @office.rita.send(Server.licenses.amend(@license, Edit.of(was, LicenseDetails {
    ..was,
    terms,
  })))
}
