// The rows that the server saves. A row's `details` are the part that people type, and a form shows
// the message that follows each `where`.
import email { Email }
import json { Json }
import server/backend_uploads { SavedFile }
import ../share/terms { Copies, Printing, Terms }
import ./calendar

pub type Name = Text
  where not it.is_blank() and it.char_count() <= 100, "Enter a name of up to 100 characters."

pub type Title = Text
  where not it.is_blank() and it.char_count() <= 200, "Enter a title of up to 200 characters."

pub type Line = Text where it.char_count() <= 200, "Keep this to 200 characters."

pub data OwnerDetails { name: Name, contact: Line = "", email: Email? = none }

// Permission to use one picture in one run. Earlier releases saved no `run_id`, so one of theirs
// counts for any run with that printing.
pub data Want { picture_id: Text, printing: Printing, run_id: Text? = none }

pub data Asking { at: Moment, wants: List<Want> }

pub fn Asking.pictures_for(self, run_id: Text?, printing: Printing) -> Set<Text> {
  var ids = Set<Text>()
  for want in @wants {
    if want.printing == printing and (want.run_id is none or want.run_id == run_id) {
      ids.add(want.picture_id)
    }
  }

  ids
}

// Whoever holds the rights to some pictures, such as an agency, a museum or a photographer.
pub data Owner { details: OwnerDetails, last_asked: Asking? = none }

pub type PictureKind = photograph | illustration | artwork | map | diagram

// `number` is what the picture goes by in its owner's catalog.
pub data PictureDetails {
  title: Title,
  kind: PictureKind = :photograph,
  number: Line = "",
  credit: Line = "",
}

// `version` goes in the image's address, so that a browser fetches one that has been replaced.
pub data Preview { version: Text, file: SavedFile }

pub data Picture { owner_id: Text, details: PictureDetails, preview: Preview? = none }

pub type Reference = Text
  where not it.is_blank() and it.char_count() <= 60, "Enter a reference of up to 60 characters."

// `reference` leads to the paperwork, such as a contract or an invoice.
pub data LicenseDetails { reference: Reference, terms: Terms }

// One contract for many pictures. `owner_id` granted it, whoever has bought those since.
pub data Agreement { owner_id: Text, details: LicenseDetails, is_withdrawn: Bool = false }

// A license that `is_withdrawn_alone` stays so when its agreement is reinstated.
pub data Membership { agreement_id: Text, is_withdrawn_alone: Bool = false }

// `is_withdrawn` is true whether it was withdrawn alone or with its agreement.
pub data License {
  picture_id: Text,
  details: LicenseDetails,
  is_withdrawn: Bool = false,
  membership: Membership? = none,
}

pub fn License.agreement_id(self) -> Text? { @membership?.agreement_id }

pub type Notes = Text where it.char_count() <= 2_000, "Keep the notes to 2,000 characters."

// A fee is kept as it was agreed, since it may be a sum in any currency, a rate or a swap.
pub data DealDetails { fee: Line = "", notes: Notes = "" }

pub data Deal { details: DealDetails }

// `name` tells it from the book's other editions, as "3rd edition" does.
pub data EditionDetails { title: Title, name: Name, isbn: Line = "" }

pub data Edition { details: EditionDetails, picture_ids: List<Text> = [] }

// Who did something, and when.
pub data Stamp { user_id: Text, at: Moment }

pub type Reason = Text
  where not it.is_blank() and it.char_count() <= 500, "Give a reason of up to 500 characters."

pub data Cancellation { stamp: Stamp, reason: Reason }

pub data Run {
  edition_id: Text,
  printing: Printing,
  proposed: Stamp,
  recorded: Stamp? = none,
  canceled: Cancellation? = none,
} where canceled is none or recorded is not none

pub type Stage = proposed | recorded | canceled

pub fn Run.stage(self) -> Stage {
  if @canceled is not none { return :canceled }
  if @recorded is none { :proposed } else { :recorded }
}

// The app can't tell whether the books exist, so it takes them to once the date has passed.
pub fn Run.is_printed(self, now: Moment) -> Bool {
  // The rules and the code both call this, so they'd agree on a mistake in it.
  claim result
    == (@recorded is not none and @canceled is none and calendar.has_passed(@printing.date, now))

  @stage() == :recorded and calendar.has_passed(@printing.date, now)
}

pub type Cause = picture_added | license_withdrawn

// A warning about one picture, on a recorded run. It has the title too, since the picture may go.
pub data Warning { key picture_id: Text, cause: Cause, title: Text }

pub Warning is Json  // Everyone who is signed in may see all of it.

pub data Settlement { stamp: Stamp, reason: Reason }

// One figure for how many copies of a run the printer delivered.
pub data Delivery { copies: Copies, stamp: Stamp }

// What a run counts as against each of its licenses, or what it gave back if it's canceled.
pub fn counts_as(ordered: Printing, newest_figure: Copies?) -> Copies {
  newest_figure else ordered.copies
}

// One picture's part in a recorded run, which counts against one license. `owner_name` is as it was
// at recording, and is none if an earlier release did that. `delivered` is the run's newest figure.
pub data Charge {
  license_id: Text,
  printing: Printing,
  is_canceled: Bool = false,
  owner_name: Text? = none,
  delivered: Copies? = none,
}

pub fn Charge.copies(self) -> Int {
  // The invariants and the refunds both count by this, so they'd agree on a mistake in it.
  claim if @is_canceled { result == 0 } else { result == (@delivered else @printing.copies) }

  if @is_canceled { 0 } else { counts_as(@printing, @delivered) }
}

// The limit on copies is for all of a license's charges together, so it isn't tested here.
pub fn Charge.is_within(self, terms: Terms) -> Bool {
  // The invariants and the code both call this, so they'd agree on a mistake in it.
  claim result
    == (@is_canceled
      or (terms.first_day <= @printing.date <= terms.last_day
        and if terms.territory is :only(countries) { countries.has(@printing.country) }))

  @is_canceled
    or (terms.territory.includes(@printing.country)
      and terms.first_day <= @printing.date <= terms.last_day)
}
