// Once a run's date has passed, it keeps the warnings that it had then. A job saves them, but it
// can be late. So each change that could alter them saves them first, and until one of those has,
// the rows still give the same answer.
import calls { Seen }
import server/backend { Tx }
import server/saved_state
import ./access
import ./records
import ./rows { Reason, Settlement }
import ./runs { RunCard }
import ./state { State, stamp }

// Without this job, each list of runs would check the pictures of every run ever printed.
pub fn keep_for_every_run(edit db: State, edit tx: saved_state.Tx) {
  keep_all(edit db, db.runs.all().keys(), tx.now) catch _ {
    panic("the invariants keep a run's edition, pictures and licenses on file")
  }
}

// Call this before changing an edition's pictures.
pub fn keep_for_edition(edit db: State, edition_id: Str, now: Moment) {
  keep_all(edit db, db.runs.all_with_key(it => it.edition, edition_id).keys(), now)
}

// Call this before withdrawing or reinstating a license.
pub fn keep_for_license(edit db: State, license_id: Str, now: Moment) {
  keys = db.charges.all_with_key(it => it.license, license_id).keys()
  keep_all(edit db, keys.map(key => copy key.0), now)
}

// Call this before withdrawing or reinstating an agreement. It covers every run, which is quicker
// than going through the charges of thousands of licenses.
pub fn keep_for_agreement(edit db: State, now: Moment) {
  keep_all(edit db, db.runs.all().keys(), now)
}

spec fn is_kept_if_printed(db: State, id: Str, now: Moment) -> Bool {
  if db.runs.row(id) is some(run) and run.is_printed(now) { db.kept_warnings.row(id) is not none }
}

// All that's new is the warnings of some printed runs, just as the rows gave them.
spec fn only_keeps(before: State, after: State, now: Moment) -> Bool {
  identical(after, State { ..before, kept_warnings: after.kept_warnings }) and every id: Text {
    after.kept_warnings.row(id) == before.kept_warnings.row(id)
      or (before.kept_warnings.row(id) is none
        and after.kept_warnings.row(id) is some(kept)
        and before.runs.row(id) is some(run)
        and run.is_printed(now)
        and records.are_current(kept, before, id, run.edition_id))
  }
}

fn keep_all(edit db: State, run_ids: [Text], now: Moment) {
  claim only_keeps(old db, db, now)
  claim if succeeds {
    every id in run_ids { is_kept_if_printed(db, id, now) }
  }

  for done, id in run_ids {
    invariant only_keeps(old db, db, now)
    invariant every i in 0..done { is_kept_if_printed(db, run_ids[i], now) }

    run = db.runs.get(id) else panic("the invariants keep a charge's run on file")
    if run.is_printed(now) and not db.kept_warnings.has(id) {
      db.kept_warnings.insert(id, records.current_warnings(db, id, run.edition_id))
    }
  }
}

export mutation settle(edit db: State, edit tx: Tx, seen: Seen<RunCard>, reason: Reason) {
  // It changes no run, picture, license or count.
  claim identical(db, State {
    ..old db,
    kept_warnings: db.kept_warnings,
    settlements: db.settlements,
  })

  claim db.settlements.differs_only_at(old db.settlements, seen.value.id)
  claim if succeeds { db.settlements.row(seen.value.id)?.reason == reason }

  access.permit(tx.role, :manage_rights)
  id = seen.value.id
  run = runs.saved(db, id)
  if db.settlements.has(id) { fail calls.invalid("This run has already been settled.") }
  seen.check_unchanged(runs.card(db, id))
  if records.warnings(db, id, run).is_empty() {
    fail calls.invalid("This run has nothing to settle.")
  }

  if not run.is_printed(tx.now) {
    fail calls.invalid("A run can't be settled until its print date has passed.")
  }

  keep_all(edit db, [id], tx.now)
  db.settlements.insert(id, Settlement { stamp: stamp(tx), reason })
}
