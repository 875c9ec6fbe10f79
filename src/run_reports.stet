// Everything that one run's screen shows.
import json { Json }
import server/backend { Now, User }
import ../share/terms { Copies }
import ./access
import ./account
import ./editions { EditionCard }
import ./ledger { Order }
import ./records { Permission }
import ./rows { Run, Stage, Stamp, Warning }
import ./runs
import ./state { State }
import ./verdicts { Verdict }

pub data Step { stage: Stage, name: Text, at: Moment }

// The warnings that were settled, and who settled them, when and why.
pub data Settled { warnings: List<Warning>, name: Text, at: Moment, reason: Text }

// A reply keeps the name that warnings were first sent under, here and in a Record.
pub Settled is Json { warnings as "doubts" }

// A delivered figure, and who entered it and when.
pub data Figure { copies: Copies, name: Text, at: Moment }

// `counts_as` is what canceling gives back, or gave back. `figures` has the oldest first.
pub data Record {
  counts_as: Copies,
  figures: List<Figure>,
  permissions: List<Permission>,
  warnings: List<Warning>,
  is_printed: Bool,
  settled: Settled?,
  why_canceled: Text?,
}

pub Record is Json { warnings as "doubts" }

pub type Finding = proposal(Verdict) | record(Record)

pub data RunReport {
  order: Order,
  edition: EditionCard,
  steps: List<Step>,
  finding: Finding,
  may_cancel: Bool,
  may_settle: Bool,
  may_enter_figure: Bool,
}

export query one(user: User, db: State, now: Now, id: Text) -> RunReport {
  run = runs.saved(db, id)
  found = finding(db, id, run, now)
  needs_settling = found is :record(record) and record.is_printed and not record.warnings.is_empty()
  RunReport {
    order: ledger.order(db, id),
    edition: editions.card(db, run.edition_id),
    steps: steps(db, run),
    finding: found,
    may_cancel: run.stage() == :recorded
      and access.may_cancel(user.role, run.printing.date, db.deliveries.has(id), now),
    may_settle: needs_settling and access.may(user.role, :manage_rights),
    may_enter_figure: run.stage() == :recorded and access.may(user.role, :manage_rights),
  }
}

fn finding(db: State, id: Str, run: Run, now: Moment) -> Finding {
  if run.stage() == :proposed {
    return :proposal(verdicts.judge(db, run.edition_id, id, run.printing, now))
  }

  :record(Record {
    counts_as: rows.counts_as(run.printing, db.newest_figure(id)),
    figures: figures(db, id),
    permissions: records.permissions(db, id),
    warnings: records.warnings(db, id, run),
    is_printed: run.is_printed(now),
    settled: settled(db, id),
    why_canceled: run.canceled.map(it => Text(it.reason)),
  })
}

fn figures(db: State, id: Str) -> List<Figure> {
  (db.deliveries.get(id) else []).map(it => Figure {
    copies: it.copies,
    name: account.name_of(db, it.stamp.user_id),
    at: it.stamp.at,
  })
}

fn settled(db: State, id: Str) -> Settled? {
  settlement = try db.settlements.get(id)
  Settled {
    warnings: records.kept_warnings(db, id) else panic("a rule keeps a settled run's warnings"),
    name: account.name_of(db, settlement.stamp.user_id),
    at: settlement.stamp.at,
    reason: settlement.reason,
  }
}

fn steps(db: State, run: Run) -> List<Step> {
  var taken: List<Step> = [step(db, :proposed, run.proposed)]
  if run.recorded is some(stamp) { taken.push(step(db, :recorded, stamp)) }
  if run.canceled is some(cancellation) { taken.push(step(db, :canceled, cancellation.stamp)) }
  taken
}

fn step(db: State, stage: Stage, stamp: Stamp) -> Step {
  Step { stage, name: account.name_of(db, stamp.user_id), at: stamp.at }
}
