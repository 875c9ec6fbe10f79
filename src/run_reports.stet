// Everything that one run's screen shows.
import server/backend { Now, User }
import ./access
import ./account
import ./editions { EditionCard }
import ./ledger { Order }
import ./records { Permission }
import ./rows { Doubt, Run, Stage, Stamp }
import ./runs
import ./state { State }
import ./verdicts { Verdict }

pub data Step { stage: Stage, name: Text, at: Moment }

pub data Record {
  permissions: List<Permission>,
  doubts: List<Doubt>,
  is_printed: Bool,
  why_canceled: Text?,
}

pub type Finding = proposal(Verdict) | record(Record)

pub data RunReport {
  order: Order,
  edition: EditionCard,
  steps: List<Step>,
  finding: Finding,
  may_cancel: Bool,
}

export query one(user: User, db: State, now: Now, id: Text) -> RunReport {
  run = runs.saved(db, id)
  RunReport {
    order: ledger.order(db, id),
    edition: editions.card(db, run.edition_id),
    steps: steps(db, run),
    finding: finding(db, id, run, now),
    may_cancel: run.stage() == :recorded and access.may_cancel(user.role, run.printing.date, now),
  }
}

fn finding(db: State, id: Str, run: Run, now: Moment) -> Finding {
  if run.stage() == :proposed {
    return :proposal(verdicts.judge(db, run.edition_id, id, run.printing, now))
  }

  :record(Record {
    permissions: records.permissions(db, id),
    doubts: records.doubts(db, id, run),
    is_printed: run.is_printed(now),
    why_canceled: run.canceled.map(it => Text(it.reason)),
  })
}

fn steps(db: State, run: Run) -> List<Step> {
  var taken: List<Step> = [step(db, :proposed, run.proposed)]
  if run.recorded is some(stamp) { taken.push(step(db, :recorded, stamp)) }
  if run.canceled is some(cancellation) { taken.push(step(db, :canceled, cancellation.stamp)) }
  taken
}

fn step(db: State, stage: Stage, stamp: Stamp) -> Step {
  Step { stage, name: account.name_of(db, stamp.user_id), at: stamp.at }
}
