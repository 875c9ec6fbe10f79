// What was recorded for a run, and whether anything since gives it a warning.
import extra/text_order
import ./editions
import ./indexes
import ./licenses { LicenseCard }
import ./pictures { PictureCard }
import ./rows { Cause, Charge, Run, Warning }
import ./state { State }

// `owner` is as they were named at recording. `owner_now` is today's owner, if that's another name.
pub data Permission { picture: PictureCard, license: LicenseCard, owner: Text, owner_now: Text? }

fn permission(db: State, picture_id: Str, charge: Charge) -> Permission {
  claim if succeeds {
    result.owner == (charge.owner_name else result.picture.owner)
  }

  picture = pictures.card(db, picture_id)
  owner = charge.owner_name else picture.owner
  is_same = owner == picture.owner or indexes.name_key(owner) == indexes.name_key(picture.owner)
  Permission {
    picture,
    license: licenses.card(db, charge.license_id),
    owner,
    owner_now: if is_same { none } else { some(picture.owner) },
  }
}

pub fn permissions(db: State, run_id: Str) -> List<Permission> {
  var found =
    db.charges.all().under(run_id).to_list().map(((key, charge)) => permission(db, key.1, charge))
  text_order.sort_by(edit found, it => it.picture.details.title)
  found
}

// ## What the claims mean

spec fn is_charged_to_withdrawn(db: State, run_id: Str, picture_id: Str) -> Bool {
  charge = db.charges.row((run_id, picture_id)) else return false
  db.licenses.row(charge.license_id)?.is_withdrawn == true
}

spec fn is_uncleared(db: State, run_id: Str, edition_id: Str, picture_id: Str) -> Bool {
  edition = db.editions.row(edition_id) else return false
  edition.picture_ids.has(picture_id) and db.charges.row((run_id, picture_id)) is none
}

// Whether the rows, as they are now, give this cause for a warning about this picture.
spec fn has_cause(db: State, run_id: Str, edition_id: Str, picture_id: Str, cause: Cause) -> Bool {
  match cause {
    :license_withdrawn => is_charged_to_withdrawn(db, run_id, picture_id)
    :picture_added => is_uncleared(db, run_id, edition_id, picture_id)
  }
}

spec fn lists(found: [Warning], picture_id: Str, cause: Cause) -> Bool {
  any it in found { it.picture_id == picture_id and it.cause == cause }
}

// The list has just the warnings that the rows now give.
pub spec fn are_current(found: [Warning], db: State, run_id: Str, edition_id: Str) -> Bool {
  every picture_id: Text {
    every cause: Cause {
      lists(found, picture_id, cause) == has_cause(db, run_id, edition_id, picture_id, cause)
    }
  }
}

pub spec fn is_warned(db: State, run_id: Str, run: Run, picture_id: Str, cause: Cause) -> Bool {
  if db.kept_warnings.row(run_id) is some(kept) { return lists(kept, picture_id, cause) }
  has_cause(db, run_id, run.edition_id, picture_id, cause)
}

// A run whose date has passed neither gains nor loses a warning, unless it's canceled. An
// invariant keeps its edition on file.
pub spec fn warnings_outlast_the_date(before: State, after: State, now: Moment) -> Bool {
  every id: Text {
    if before.runs.row(id) is some(run)
        and run.is_printed(now)
        and after.runs.row(id) == run
        and before.editions.row(run.edition_id) is not none {
      every picture_id: Text {
        every cause: Cause {
          is_warned(after, id, run, picture_id, cause)
            == is_warned(before, id, run, picture_id, cause)
        }
      }
    }
  }
}

// ## Warnings

// A recorded run stands whatever happens next, so people need to be warned.
pub fn warnings(db: State, run_id: Str, run: Run) -> List<Warning> {
  claim if succeeds {
    every picture_id: Text {
      every cause: Cause {
        lists(result, picture_id, cause)
          == (run.stage() == :recorded
            and db.settlements.row(run_id) is none
            and is_warned(db, run_id, run, picture_id, cause))
      }
    }
  }

  if run.stage() != :recorded or db.settlements.has(run_id) { return [] }
  kept_warnings(db, run_id) else current_warnings(db, run_id, run.edition_id)
}

// They have today's titles, as the rest of a record does, unless a picture has been deleted.
pub fn kept_warnings(db: State, run_id: Str) -> List<Warning>? {
  kept = try db.kept_warnings.get(run_id)
  kept.map(it => Warning {
    ..it,
    title: db.pictures.get(it.picture_id)?.details.title else it.title,
  })
}

pub fn current_warnings(db: State, run_id: Str, edition_id: Str) -> List<Warning> {
  claim if succeeds { are_current(result, db, run_id, edition_id) }

  withdrawals(db, run_id) + additions(db, run_id, edition_id)
}

// This goes by the charges, since a run keeps a picture that has left its edition.
fn withdrawals(db: State, run_id: Str) -> List<Warning> {
  claim if succeeds {
    every picture_id: Text {
      every cause: Cause {
        lists(result, picture_id, cause)
          == (cause == :license_withdrawn and is_charged_to_withdrawn(db, run_id, picture_id))
      }
    }
  }

  keys = db.charges.keys_in(:under(run_id))
  var found = List<Warning>()
  for done, key in keys {
    invariant every it in found {
      it.cause == :license_withdrawn and is_charged_to_withdrawn(db, run_id, it.picture_id)
    }

    invariant every i in 0..done {
      if is_charged_to_withdrawn(db, run_id, keys[i].1) {
        lists(found, keys[i].1, :license_withdrawn)
      }
    }

    charge = db.charges.get((run_id, key.1)) else panic("its key was just listed")
    if licenses.saved(db, charge.license_id).is_withdrawn {
      found.push(warning_about(db, key.1, :license_withdrawn))
    }
  }

  found
}

fn additions(db: State, run_id: Str, edition_id: Str) -> List<Warning> {
  claim if succeeds {
    every picture_id: Text {
      every cause: Cause {
        lists(result, picture_id, cause)
          == (cause == :picture_added and is_uncleared(db, run_id, edition_id, picture_id))
      }
    }
  }

  added = editions.saved(db, edition_id).picture_ids.filter(id => not db.charges.has((run_id, id)))
  added.map(id => warning_about(db, id, :picture_added))
}

fn warning_about(db: State, picture_id: Str, cause: Cause) -> Warning {
  Warning { picture_id, cause, title: pictures.saved(db, picture_id).details.title }
}
