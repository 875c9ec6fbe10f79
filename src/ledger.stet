// Recording a run, which charges its copies to one license for each picture, and canceling one.
import calls { Seen }
import server/backend { Tx }
import ../share/refusals
import ../share/terms { Printing }
import ./access
import ./editions
import ./pictures
import ./rows { Cancellation, Charge, Reason, Run }
import ./runs { RunCard }
import ./state { State, stamp }
import ./verdicts

// An editor records a run of the pictures that they saw. The licenses are sent beside this, so that
// a refusal can name the picture, and a colleague's run only stops theirs if it changes a license.
pub data Order { run: RunCard, picture_ids: List<Text> }

pub fn order(db: State, run_id: Str) -> Order {
  edition = editions.saved(db, runs.saved(db, run_id).edition_id)
  Order { run: runs.card(db, run_id), picture_ids: edition.picture_ids }
}

// Mutations take effect one at a time, so no other run can take these copies between the check and
// the charge. If any picture is blocked, none of the charges is saved. `license_ids` are the
// licenses that the editor was shown.
export mutation record(edit db: State, edit tx: Tx, seen: Seen<Order>, license_ids: List<Text>) {
  spec printing = seen.value.run.printing

  spec is_recordable = access.may(old tx.role, :manage_printing)
    and is_current(old db, seen.value)
    and verdicts.is_cleared(old db, seen.value.picture_ids, printing, old tx.now)
    and every picture_id in seen.value.picture_ids {
      has_choice_among(old db, picture_id, printing, license_ids)
    }

  // Nothing else stops a run. An invariant keeps a picture from being in an edition twice.
  claim if succeeds { is_recordable }
  claim if is_recordable and seen.value.picture_ids.all_distinct(it => it) { succeeds }

  // Each picture is charged to the very license that a verdict shows for it.
  claim if succeeds {
    every picture_id in seen.value.picture_ids {
      is_charged_as_shown(old db, db, seen.value.run.id, picture_id, printing)
    }
  }

  // However old their screen was, nothing is charged to a license that wasn't on it.
  claim if succeeds {
    every key: (Text, Text) {
      if db.charges.row(key) is some(charged) and (old db).charges.row(key) is none {
        license_ids.has(charged.license_id)
      }
    }
  }

  // Each charge keeps the name that its picture's owner has now.
  claim if succeeds {
    every picture_id in seen.value.picture_ids {
      names_owner(old db, db, seen.value.run.id, picture_id)
    }
  }

  // No other picture or run is charged.
  claim if succeeds {
    every key: (Text, Text) {
      db.charges.row(key) == (old db).charges.row(key)
        or (key.0 == seen.value.run.id and seen.value.picture_ids.has(key.1))
    }
  }

  access.permit(tx.role, :manage_printing)
  id = seen.value.run.id
  run = runs.proposal(db, id)
  seen.check_unchanged(order(db, id))
  runs.check_date(run.printing, tx.now)

  picture_ids = editions.saved(db, run.edition_id).picture_ids
  if picture_ids.is_empty() { fail calls.invalid("Choose the edition's pictures first.") }
  db.runs.put(id, Run { ..run, recorded: stamp(tx) })
  shown = Set.of(license_ids)
  for done, picture_id in picture_ids {
    invariant every i in 0..done { db.charges.row((id, picture_ids[i])) is not none }
    invariant every i in 0..done {
      is_charged_as_shown(old db, db, id, picture_ids[i], printing)
    }

    invariant every key: (Text, Text) {
      db.charges.row(key) == (old db).charges.row(key) or (key.0 == id and picture_ids.has(key.1))
    }

    invariant every i in 0..done {
      has_choice_among(old db, picture_ids[i], printing, license_ids)
    }

    invariant every i in 0..done { names_owner(old db, db, id, picture_ids[i]) }
    invariant every key: (Text, Text) {
      if db.charges.row(key) is some(charged) and (old db).charges.row(key) is none {
        license_ids.has(charged.license_id)
      }
    }

    invariant every i in 0..done { db.pictures.row(picture_ids[i]) is not none }
    invariant every license_id: Text {
      if db.licenses.row(license_id) is some(license)
          and not picture_ids[..done].has(license.picture_id) {
        db.copies_used.row(license_id) == (old db).copies_used.row(license_id)
      }
    }

    prove if not picture_ids[..done].has(picture_id) {
      every license_id: Text {
        verdicts.saved_grant(db, picture_id, license_id)
          == verdicts.saved_grant(old db, picture_id, license_id)
      }
    }

    charge(edit db, id, picture_id, run.printing, shown)
  }
}

// The run is still a proposal, and neither it nor its edition's pictures have changed.
spec fn is_current(db: State, seen: Order) -> Bool {
  run = db.runs.row(seen.run.id) else return false
  run.recorded is none
    and seen.run.stage == :proposed
    and seen.run.printing == run.printing
    and db.editions.row(run.edition_id)?.picture_ids == seen.picture_ids
    and verdicts.are_on_file(db, seen.picture_ids)
}

spec fn has_choice_among(db: State, picture_id: Str, printing: Printing, ids: [Text]) -> Bool {
  any id in ids { verdicts.is_first_choice(db, picture_id, printing, id) }
}

pub spec fn is_charged_as_shown(
  before: State,
  after: State,
  run_id: Str,
  picture_id: Str,
  printing: Printing,
) -> Bool {
  charged = after.charges.row((run_id, picture_id)) else return false
  not charged.is_canceled
    and charged.printing == printing
    and verdicts.is_first_choice(before, picture_id, printing, charged.license_id)
}

spec fn names_owner(before: State, after: State, run_id: Str, picture_id: Str) -> Bool {
  picture = before.pictures.row(picture_id) else return false
  after.charges.row((run_id, picture_id))?.owner_name
    == before.owners.row(picture.owner_id)?.details.name
}

fn charge(edit db: State, run_id: Str, picture_id: Str, printing: Printing, shown: Set<Text>) {
  claim succeeds
    == ((old db).pictures.row(picture_id) is not none and any id: Text {
      shown.has(id) and verdicts.is_first_choice(old db, picture_id, printing, id)
    })

  claim if succeeds {
    is_charged_as_shown(old db, db, run_id, picture_id, printing)
      and names_owner(old db, db, run_id, picture_id)
      and db.charges.row((run_id, picture_id)) is some(charged)
      and shown.has(charged.license_id)
  }

  grant = verdicts.subject(db, picture_id).license_for(printing) else {
    title = pictures.saved(db, picture_id).details.title
    fail calls.invalid("Nothing was recorded, since no license now covers this run for “{title}”.")
  }

  if not shown.has(grant.license_id) {
    fail calls.invalid(refusals.license_swapped(pictures.saved(db, picture_id).details.title))
  }

  owner_name = pictures.owner_name(db, picture_id)
  db.charges.insert((run_id, picture_id), Charge {
    license_id: grant.license_id,
    printing,
    owner_name,
  })

  db.copies_used.put(grant.license_id, grant.copies_used + printing.copies)
}

export mutation cancel(edit db: State, edit tx: Tx, seen: Seen<RunCard>, reason: Reason) {
  // No other run gives its copies back.
  claim every other: Text {
    other == seen.value.id or db.runs.row(other) == (old db).runs.row(other)
  }

  id = seen.value.id
  run = runs.saved(db, id)
  access.permit_cancel(tx.role, run.printing.date, db.deliveries.has(id), tx.now)
  if run.canceled is not none { fail calls.invalid("This run has already been canceled.") }
  if run.recorded is none { fail calls.invalid("This run hasn't been recorded.") }
  seen.check_unchanged(runs.card(db, id))

  db.runs.put(id, Run { ..run, canceled: Cancellation { stamp: stamp(tx), reason } })
  keys = db.charges.keys_in(:under(id))
  for done, key in keys {
    invariant every i in 0..done { db.charges.row(keys[i])?.is_canceled == true }
    invariant every other: (Text, Text) {
      db.charges.row(other) == (old db).charges.row(other)
        or (other.0 == id
          and (old db).charges.row(other) is some(was)
          and db.charges.row(other) == Charge { ..was, is_canceled: true })
    }

    refund(edit db, key)
  }

  // The loop has left no charge of this run behind.
  prove every key: (Text, Text) {
    if key.0 == id and db.charges.row(key) is some(charged) { charged.is_canceled }
  }
}

fn refund(edit db: State, key: (Text, Text)) {
  charged = db.charges.get(key) else panic("its key was just listed")
  used = db.copies_used.get(charged.license_id) else 0
  db.copies_used.put(charged.license_id, used - charged.copies())
  db.charges.put(key, Charge { ..charged, is_canceled: true })
}
