// Print runs, and proposing them. A proposal reserves nothing, and is judged afresh whenever it's
// shown.
import calls { Seen }
import server/backend { Now, Tx, User }
import ../share/terms { Printing }
import ./access
import ./calendar
import ./editions { EditionCard }
import ./records
import ./rows { Cause, Run, Stage }
import ./state { State, stamp }
import ./verdicts

// What someone goes by when they decide something about a run.
pub data RunCard { key id: Text, printing: Printing, stage: Stage }

// These are in order, with the ones that need attention first. `in_doubt` is the name that's sent
// for a recorded run that has warnings, which the page shows as "Look again".
pub type Status = in_doubt | blocked | date_passed | no_pictures | cleared | recorded | canceled

pub data ListedRun { run: RunCard, edition: EditionCard, status: Status, owners_to_ask: List<Text> }

pub fn saved(db: State, id: Str) -> Run {
  db.runs.get(id) else fail calls.not_found("That run isn't on file. It may have been deleted.")
}

pub fn card(db: State, id: Str) -> RunCard {
  run = saved(db, id)
  RunCard { id, printing: run.printing, stage: run.stage() }
}

table status_for(outcome: verdicts.Outcome) -> Status {
  :cleared     => :cleared
  :blocked     => :blocked
  :no_pictures => :no_pictures
  :date_passed => :date_passed
}

pub fn status(db: State, id: Str, run: Run, now: Moment) -> Status {
  spec picture_ids = db.editions.row(run.edition_id)?.picture_ids else []
  claim if succeeds {
    (result == :cleared)
      == (run.recorded is none and verdicts.is_cleared(db, picture_ids, run.printing, now))
  }

  claim if succeeds {
    (result == :in_doubt)
      == (run.stage() == :recorded and db.settlements.row(id) is none and any picture_id: Text {
        any cause: Cause { records.is_warned(db, id, run, picture_id, cause) }
      })
  }

  match run.stage() {
    :proposed =>
      status_for(verdicts.outcome(verdicts.subjects(db, run.edition_id), run.printing, now))
    :recorded => {
      warnings = records.warnings(db, id, run)
      prove if warnings.first() is some(it) {
        records.is_warned(db, id, run, it.picture_id, it.cause)
      }

      if warnings.is_empty() { :recorded } else { :in_doubt }
    }
    :canceled => :canceled
  }
}

// Nobody needs to be asked about a run that's recorded, or that it's too late for.
pub fn owners_to_ask(db: State, id: Str, run: Run, now: Moment) -> List<verdicts.OwnerToAsk> {
  if run.stage() != :proposed or calendar.has_passed(run.printing.date, now) { return [] }
  verdicts.owners_to_ask(db, verdicts.subjects(db, run.edition_id), id, run.printing)
}

fn listed(db: State, id: Str, now: Moment) -> ListedRun {
  run = saved(db, id)
  ListedRun {
    run: card(db, id),
    edition: editions.card(db, run.edition_id),
    status: status(db, id, run, now),
    owners_to_ask: owners_to_ask(db, id, run, now).map(it => Text(it.owner.details.name)),
  }
}

export query list(_user: User, db: State, now: Now) -> List<ListedRun> {
  db.runs.all().keys().map(id => listed(db, id, now))
}

export query of_edition(_user: User, db: State, now: Now, edition_id: Text) -> List<ListedRun> {
  db.runs.all_with_key(it => it.edition, edition_id).keys().map(id => listed(db, id, now))
}

export mutation propose(edit db: State, edit tx: Tx, edition_id: Text, printing: Printing) -> Text {
  access.permit(tx.role, :manage_printing)
  _ = editions.saved(db, edition_id)
  check_date(printing, tx.now)
  id = tx.new_id()
  db.runs.insert(id, Run { edition_id, printing, proposed: stamp(tx) })
  id
}

export mutation revise(edit db: State, edit tx: Tx, seen: Seen<RunCard>, printing: Printing) {
  access.permit(tx.role, :manage_printing)
  id = seen.value.id
  run = proposal(db, id)
  seen.check_unchanged(card(db, id))
  check_date(printing, tx.now)
  db.runs.put(id, Run { ..run, printing, proposed: stamp(tx) })
}

export mutation drop(edit db: State, edit tx: Tx, seen: Seen<RunCard>) {
  access.permit(tx.role, :manage_printing)
  id = seen.value.id
  _ = proposal(db, id)
  seen.check_unchanged(card(db, id))
  db.runs.remove(id)
}

// Returns the run if it's still only proposed.
pub fn proposal(db: State, id: Str) -> Run {
  run = saved(db, id)
  if run.recorded is not none { fail calls.invalid("This run has already been recorded.") }
  run
}

pub fn check_date(printing: Printing, now: Moment) {
  if calendar.has_passed(printing.date, now) {
    fail calls.invalid("That print date has passed. Choose today or a later one.", field: "date")
  }
}
