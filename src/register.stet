// The register of licenses, and where their copies have gone.
import csv
import fields
import server/backend { Now, Request, User }
import server/http
import server/sheets
import ../share/terms { Copies, Printing }
import ./editions { EditionCard }
import ./licenses { Standing, Status }
import ./pictures { PictureCard }
import ./rows
import ./runs
import ./state { database, State }

pub data Entry { picture: PictureCard, standing: Standing }

pub fn entry_for(db: State, license_id: Str, now: Moment) -> Entry {
  Entry {
    picture: pictures.card(db, licenses.saved(db, license_id).picture_id),
    standing: licenses.standing(db, license_id, now),
  }
}

fn entries(db: State, now: Moment) -> List<Entry> {
  db.licenses.all().keys().map(id => entry_for(db, id, now))
}

export query list(_user: User, db: State, now: Now) -> List<Entry> { entries(db, now) }

// `best` is the status of the picture's most useful license, if it has any.
pub data LicensedPicture { picture: PictureCard, best: Status?, edition_count: Int }

pub LicensedPicture is fields.Fields

export query by_picture(_user: User, db: State, now: Now) -> List<LicensedPicture> {
  pictures.cards(db, db.pictures.all().keys()).map(picture => LicensedPicture {
    picture,
    best: licenses.standings(db, picture.id, now).first()?.status,
    edition_count: db.editions.count_by(it => it.picture, picture.id),
  })
}

// A canceled run has given back what it `counts_as`.
pub data Use {
  key run_id: Text,
  license_id: Text,
  edition: EditionCard,
  printing: Printing,
  counts_as: Copies,
  is_canceled: Bool,
}

export query uses_of(_user: User, db: State, picture_id: Text) -> List<Use> {
  var uses = List<Use>()
  for license_id in licenses.ids_for(db, picture_id) {
    for row in db.charges.all_with_key(it => it.license, license_id) {
      (run_id, charge) = (row.key().0, row.value())
      edition = editions.card(db, runs.saved(db, run_id).edition_id)
      uses.push(Use {
        run_id,
        license_id,
        edition,
        printing: charge.printing,
        counts_as: rows.counts_as(charge.printing, charge.delivered),
        is_canceled: charge.is_canceled,
      })
    }
  }

  uses.sorted_by(it => it.printing.date)
}

// ## As a spreadsheet

const headings: List<Text> = [
  "Owner", "Picture", "Reference", "Countries", "First day", "Last day", "Limit", "Recorded",
  "Withdrawn",
]

pub fn download(_caller: http.SignedIn<Text>, request: Request) -> http.Response {
  now = Clock.now()
  database.read(request, db => {
    var sheet = csv.Writer.for_people(',', [:words, :words, :words, :words])
    sheet.write_row(headings)
    listed = entries(db, now) catch _ {
      panic("the invariants keep each picture and owner on file")
    }

    for entry in listed { sheet.write_row(cells(entry)) }
    sheets.download("licenses.csv", sheet)
  })
}

fn cells(entry: Entry) -> List<Text> {
  license = entry.standing.license
  terms = license.details.terms
  [
    entry.picture.owner,
    entry.picture.details.title,
    license.details.reference,
    terms.territory.in_words(),
    "{terms.first_day}",
    "{terms.last_day}",
    "{terms.copy_limit}",
    "{entry.standing.copies_used}",
    if license.is_withdrawn { "yes" } else { "no" },
  ]
}
