// The small catalogs that several files' scenes start from. Their steps are in office.tests.
import calls { ExportCall }
import ../share/terms { Printing }
import ./agreements
import ./office { Office, for_2027, nl_9 }

// North Light owns Volcano, Glacier and Delta, and Harbor owns Reef. None has a license yet.
pub data NorthLight {
  office: Office,
  id: Text,
  harbor: Text,
  volcano: Text,
  glacier: Text,
  delta: Text,
  reef: Text,
}

pub fn NorthLight.new() -> NorthLight {
  office = Office()
  (id, harbor) = (office.owner("North Light"), office.owner("Harbor"))
  (volcano, glacier) = (office.picture("Volcano", id), office.picture("Glacier", id))
  (delta, reef) = (office.picture("Delta", id), office.picture("Reef", harbor))
  NorthLight { office, id, harbor, volcano, glacier, delta, reef }
}

pub fn NorthLight.all_three(self) -> List<Text> { [@volcano, @glacier, @delta] }

// The call that enters North Light's agreement NL-9 for these pictures.
pub fn NorthLight.entering(self, picture_ids: List<Text>) -> ExportCall<Text> {
  Server.agreements.add(@id, picture_ids, nl_9())
}

pub fn NorthLight.enter(self, picture_ids: List<Text>) -> Text {
  @office.rita.send(@entering(picture_ids))
}

// Records a run of a new edition that has just this picture.
pub fn NorthLight.record_alone(self, picture_id: Text, printing: Printing) -> Text {
  @office.record(@office.edition("A book", [picture_id]), printing)
}

// Two editions share a picture, whose license allows 1,000 copies.
pub data SharedFox { office: Office, fox: Text, license: Text, biology: Text, oceans: Text }

pub fn SharedFox.new() -> SharedFox {
  office = Office()
  fox = office.picture("Fox", office.owner("Polar"))
  license = office.license(fox, "F-1", for_2027(1_000))
  (biology, oceans) = (office.edition("Biology", [copy fox]), office.edition("Oceans", [copy fox]))
  SharedFox { office, fox, license, biology, oceans }
}
