// Once a run's date has passed, it keeps the warnings that it had then. Nothing is saved at that
// moment, since the server may be down. They're saved just before the first change that could alter
// them, and until then the rows still give the same answer.
import ./records
import ./state { State }

// Call this before changing an edition's pictures.
pub fn keep_for_edition(edit db: State, edition_id: Str, now: Moment) {
  keep_all(edit db, db.runs.all_with_key(it => it.edition, edition_id).keys(), now)
}

// Call this before withdrawing or reinstating a license.
pub fn keep_for_license(edit db: State, license_id: Str, now: Moment) {
  keys = db.charges.all_with_key(it => it.license, license_id).keys()
  keep_all(edit db, keys.map(key => copy key.0), now)
}

fn keep_all(edit db: State, run_ids: [Text], now: Moment) {
  for id in run_ids {
    run = db.runs.get(id) else panic("the invariants keep a charge's run on file")
    if run.is_printed(now) and not db.kept_doubts.has(id) {
      db.kept_doubts.insert(id, records.current_doubts(db, id, run.edition_id))
    }
  }
}
