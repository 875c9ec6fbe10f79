// How many copies of a recorded run the printer delivered. A run counts as its newest figure.
import calls { Seen }
import server/backend { Tx }
import ../share/terms { Copies }
import ./access
import ./licenses
import ./pictures
import ./rows { Charge, Delivery }
import ./runs
import ./state { State, stamp }

// What someone goes by when they enter a figure. Figures are only ever added, so their number shows
// a colleague's, even if it repeats an earlier one.
pub data FigureCount { run_id: Text, count: Int }

export mutation enter(edit db: State, edit tx: Tx, seen: Seen<FigureCount>, copies: Copies) {
  spec run_id = seen.value.run_id
  spec earlier = (old db).deliveries.row(run_id) else []

  // Nothing else stops a figure, neither a date nor a withdrawal.
  claim succeeds
    == (access.may(old tx.role, :manage_rights)
      and (old db).runs.row(run_id)?.stage() == :recorded
      and seen.value.count == earlier.size
      and every key: (Text, Text) {
        if key.0 == run_id { has_room(old db, key, copies) }
      })

  // The figure that was sent follows the earlier ones, and no other run gets one.
  claim db.deliveries.differs_only_at(old db.deliveries, run_id)
  claim if succeeds {
    db.deliveries.row(run_id) is some(all)
      and all.size == earlier.size + 1
      and all[earlier.size].copies == copies
  }

  // It changes no run, picture, license, warning or settlement.
  claim identical(db, State {
    ..old db,
    deliveries: db.deliveries,
    charges: db.charges,
    copies_used: db.copies_used,
  })

  claim if succeeds {
    every key: (Text, Text) {
      if key.0 == run_id {
        is_recounted(old db, db, key, copies)
      } else {
        db.charges.row(key) == (old db).charges.row(key)
      }
    }
  }

  access.permit(tx.role, :manage_rights)
  id = seen.value.run_id
  run = runs.saved(db, id)
  if run.canceled is not none { fail calls.invalid("This run has been canceled.") }
  if run.recorded is none { fail calls.invalid("This run hasn't been recorded.") }
  var figures = db.deliveries.get(id) else []
  seen.check_unchanged(
    FigureCount { run_id: id, count: figures.size },
    message: "Nothing was saved, since someone else has entered a figure for this run.",
  )

  keys = db.charges.keys_in(:under(id))
  check_room(db, keys, copies)
  figures.push(Delivery { copies, stamp: stamp(tx) })
  db.deliveries.put(id, figures)
  for done, key in keys {
    invariant every i in 0..done { is_recounted(old db, db, keys[i], copies) }
    invariant every other: (Text, Text) {
      keys[..done].has(other) or db.charges.row(other) == (old db).charges.row(other)
    }

    invariant every license_id: Text {
      if db.licenses.row(license_id) is some(license)
          and not keys[..done].has((id, license.picture_id)) {
        db.copies_used.row(license_id) == (old db).copies_used.row(license_id)
      }
    }

    invariant every license_id: Text {
      db.copies_used.row(license_id) == (old db).copies_used.row(license_id)
        or (db.licenses.row(license_id) is some(license)
          and (db.copies_used.row(license_id) else 0) <= license.details.terms.copy_limit)
    }

    prove has_room(old db, key, copies)
    recount(edit db, key, copies)
  }
}

// With that many copies in place of this charge's, its license would be within its limit.
spec fn has_room(db: State, key: (Text, Text), copies: Copies) -> Bool {
  charge = db.charges.row(key) else return true
  license = db.licenses.row(charge.license_id) else return false
  (db.copies_used.row(charge.license_id) else 0) - charge.copies() + copies
    <= license.details.terms.copy_limit
}

spec fn is_recounted(before: State, after: State, key: (Text, Text), copies: Copies) -> Bool {
  charge = before.charges.row(key) else return after.charges.row(key) is none
  after.charges.row(key) == Charge { ..charge, delivered: copies }
}

fn check_room(db: State, keys: [(Text, Text)], copies: Copies) {
  claim succeeds == every key in keys { has_room(db, key, copies) }

  var faults = List<Text>()
  for done, key in keys {
    invariant faults.is_empty() == every i in 0..done { has_room(db, keys[i], copies) }

    if fault(db, key, copies) is some(why) { faults.push(why) }
  }

  if not faults.is_empty() { fail refusal_for(faults) }
}

// Says so if this charge's license hasn't room for that many copies of its run.
fn fault(db: State, key: (Text, Text), copies: Copies) -> Text? {
  claim (succeeds and result is none) == has_room(db, key, copies)

  charge = db.charges.get(key) else panic("its key was just listed")
  room = licenses.grant(db, charge.license_id).copies_left() + charge.copies()
  if copies <= room { return none }
  title = pictures.saved(db, key.1).details.title
  reference = licenses.saved(db, charge.license_id).details.reference
  "“{title}”: license {reference} allows this run up to {room.with_commas()}."
}

fn refusal_for(faults: [Text]) -> calls.CallError {
  calls.invalid(
    "Nothing was saved, since no license may go over its limit. If the figure is right, ask for "
      + "more copies and amend the limit first.\n{faults.join("\n")}"
  )
}

fn recount(edit db: State, key: (Text, Text), copies: Copies) {
  charge = db.charges.get(key) else panic("its key was just listed")

  // A proof starts from any rows at all, so it needs to be told what the invariants keep true.
  license = db.licenses.get(charge.license_id) else panic("an invariant keeps it on file")
  if charge.is_canceled
      or license.picture_id != key.1
      or not charge.is_within(license.details.terms) {
    panic("the invariants keep a recorded run's charges standing, and within their licenses")
  }

  used = db.copies_used.get(charge.license_id) else 0
  db.copies_used.put(charge.license_id, used - charge.copies() + copies)
  db.charges.put(key, Charge { ..charge, delivered: copies })
}
