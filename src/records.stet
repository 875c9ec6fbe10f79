// What was recorded for a run, and whether anything since has put it in doubt.
import extra/text_order
import ./calendar
import ./editions
import ./indexes
import ./licenses { LicenseCard }
import ./pictures { PictureCard }
import ./rows { Charge, Run }
import ./state { State }

// `owner` is as they were named at recording. `owner_now` is today's owner, if that's another name.
pub data Permission { picture: PictureCard, license: LicenseCard, owner: Text, owner_now: Text? }

fn permission(db: State, picture_id: Str, charge: Charge) -> Permission {
  picture = pictures.card(db, picture_id)
  owner = charge.owner_name else picture.owner
  is_same = owner == picture.owner or indexes.name_key(owner) == indexes.name_key(picture.owner)
  Permission {
    picture,
    license: licenses.card(db, charge.license_id),
    owner,
    owner_now: if is_same { none } else { some(picture.owner) },
  }
}

pub fn permissions(db: State, run_id: Str) -> List<Permission> {
  var found =
    db.charges.all().under(run_id).to_list().map(((key, charge)) => permission(db, key.1, charge))
  text_order.sort_by(edit found, it => it.picture.details.title)
  found
}

// Each holds the picture's title.
pub type Doubt = picture_added(Text) | license_withdrawn(Text)

spec fn is_charged_to_withdrawn(db: State, run_id: Str, picture_id: Str) -> Bool {
  charge = db.charges.row((run_id, picture_id)) else return false
  db.licenses.row(charge.license_id)?.is_withdrawn == true
}

spec fn has_withdrawn_license(db: State, run_id: Str) -> Bool {
  any picture_id: Text { is_charged_to_withdrawn(db, run_id, picture_id) }
}

spec fn has_uncleared_picture(db: State, run_id: Str, edition_id: Str) -> Bool {
  edition = db.editions.row(edition_id) else return false
  any picture_id in edition.picture_ids { db.charges.row((run_id, picture_id)) is none }
}

// A recorded run stands whatever happens next, so until it's printed, people need to be warned.
pub fn doubts(db: State, run_id: Str, run: Run, now: Moment) -> List<Doubt> {
  spec needs_warning = run.stage() == :recorded
    and not calendar.has_passed(run.printing.date, now)
    and (has_withdrawn_license(db, run_id) or has_uncleared_picture(db, run_id, run.edition_id))
  claim if succeeds { (result.size > 0) == needs_warning }

  if run.stage() != :recorded or calendar.has_passed(run.printing.date, now) { return [] }
  withdrawals(db, run_id) + additions(db, run_id, run.edition_id)
}

// This goes by the charges, since a run keeps a picture that has left its edition.
fn withdrawals(db: State, run_id: Str) -> List<Doubt> {
  claim if succeeds { (result.size > 0) == has_withdrawn_license(db, run_id) }

  keys = db.charges.keys_in(:under(run_id))
  var found = List<Doubt>()
  for done, key in keys {
    invariant (found.size > 0)
      == any i in 0..done { is_charged_to_withdrawn(db, run_id, keys[i].1) }

    charge = db.charges.get((run_id, key.1)) else panic("its key was just listed")
    if licenses.saved(db, charge.license_id).is_withdrawn {
      found.push(:license_withdrawn(pictures.saved(db, key.1).details.title))
    }
  }

  found
}

fn additions(db: State, run_id: Str, edition_id: Str) -> List<Doubt> {
  claim if succeeds {
    (result.size > 0) == has_uncleared_picture(db, run_id, edition_id)
  }

  added = editions.saved(db, edition_id).picture_ids.filter(id => not db.charges.has((run_id, id)))
  added.map(id => Doubt.picture_added(pictures.saved(db, id).details.title))
}
