// A small publisher's catalog, for taking screenshots and for tests that need busy screens.
import email { Email }
import ../share/countries { Country, european_union }
import ../share/terms { Copies, Printing, Terms, Territory }
import ./editions
import ./office { Office, day }
import ./owners
import ./pictures { PictureForm }
import ./rows { EditionDetails, Line, Name, OwnerDetails, PictureDetails, PictureKind, Title }

// `fox` has two licenses, and is one of the pictures that block the run `blocked`.
pub data SamplePress {
  office: Office,
  agency: Text,
  fox: Text,
  biology: Text,
  blocked: Text,
  cleared: Text,
  recorded: Text,
}

pub fn SamplePress.new() -> SamplePress {
  office = Office()
  agency = owner(office, "Northlight Images", "Ingrid Solberg", "rights@northlight.example")
  museum = owner(office, "Harwick Museum of Science", "Tom Okafor", "pictures@harwick.example")
  artist = owner(office, "Marisol Vega", "", "studio@vega.example")

  fox = picture(office, agency, "Arctic fox in winter coat", :photograph, "NL-48211")
  reef = picture(office, agency, "Bleached coral, Lizard Island", :photograph, "NL-30977")
  delta = picture(office, agency, "The Lena delta from orbit", :map, "NL-11650")
  finches = picture(office, museum, "Galápagos finches, 1845 plate", :artwork, "HM 1922.14")
  cell = picture(office, artist, "Cutaway of a plant cell", :illustration, "")
  cycle = picture(office, artist, "The carbon cycle", :diagram, "")

  _ = office.license(fox, "NL-2291", until("2029-12-31", :only([:canada, :united_states]), 50_000))
  _ = office.license(
    fox,
    "NL-2304",
    until("2027-04-30", :only([:ireland, :united_kingdom]), 20_000),
  )
  _ = office.license(reef, "NL-2292", until("2030-06-30", :worldwide, 32_000))
  _ = office.license(delta, "NL-2410", until("2031-12-31", :worldwide, 100_000))
  _ = office.license(finches, "HM/26/118", until("2033-01-31", :worldwide, 250_000))
  _ = office.license(
    cell,
    "Invoice 74",
    until("2028-08-31", :only([:canada, :united_states]), 60_000),
  )
  _ = office.license(cell, "Invoice 81", until("2028-08-31", :only(european_union), 25_000))

  biology = edition(office, "Living Systems", "4th edition", [fox, reef, finches, cell])
  earth = edition(office, "Our Changing Earth", "2nd edition", [fox, delta])
  science = edition(office, "Science Foundations", "Grade 7", [delta, finches, cycle])
  recorded = office.record(biology, run(:united_states, "2027-03-15", 30_000))
  _ = office.record(earth, run(:canada, "2027-04-06", 8_500))
  _ = office.propose(science, run(:kenya, "2027-08-02", 40_000))
  blocked = office.propose(biology, run(:united_kingdom, "2027-06-14", 12_000))
  cleared = office.propose(earth, run(:united_states, "2027-05-10", 9_000))
  SamplePress { office, agency, fox, biology, blocked, cleared, recorded }
}

fn owner(office: Office, name: Name, contact: Line, address: Str) -> Text {
  office.rita.send(Server.owners.add(OwnerDetails { name, contact, email: Email.read(address) }))
}

fn picture(office: Office, owner_id: Text, title: Title, kind: PictureKind, number: Line) -> Text {
  details = PictureDetails { title, kind, number }
  office.rita.send(Server.pictures.add(PictureForm { details, owner_id }))
}

fn edition(office: Office, title: Title, name: Name, picture_ids: List<Text>) -> Text {
  id = office.ed.send(Server.editions.add(none, EditionDetails { title, name }))
  office.add_to_edition(id, picture_ids)
  id
}

fn until(last_day: Str, territory: Territory, copy_limit: Copies) -> Terms {
  Terms { territory, first_day: day("2026-01-01"), last_day: day(last_day), copy_limit }
}

fn run(country: Country, date: Str, copies: Copies) -> Printing {
  Printing { country, date: day(date), copies }
}
