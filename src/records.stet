// What was recorded for a run, and whether anything since has put it in doubt.
import extra/text_order
import ./calendar
import ./editions
import ./licenses { LicenseCard }
import ./pictures { PictureCard }
import ./rows { Run }
import ./state { State }

pub data Permission { picture: PictureCard, license: LicenseCard }

pub fn permissions(db: State, run_id: Str) -> List<Permission> {
  var found = db.charges.all().under(run_id).to_list().map(((key, charge)) => Permission {
    picture: pictures.card(db, key.1),
    license: licenses.card(db, charge.license_id),
  })

  text_order.sort_by(edit found, it => it.picture.details.title)
  found
}

// Each holds the picture's title.
pub type Doubt = picture_added(Text) | license_withdrawn(Text)

// A recorded run stands whatever happens next, so until it's printed, people need to be warned.
pub fn doubts(db: State, run_id: Str, run: Run, now: Moment) -> List<Doubt> {
  if run.stage() != :recorded or calendar.has_passed(run.printing.date, now) { return [] }

  var found = List<Doubt>()
  for picture_id in editions.saved(db, run.edition_id).picture_ids {
    title = pictures.saved(db, picture_id).details.title
    match db.charges.get((run_id, picture_id)) {
      none => found.push(:picture_added(title))
      some(charge) => if licenses.saved(db, charge.license_id).is_withdrawn {
        found.push(:license_withdrawn(title))
      }
    }
  }

  found
}
