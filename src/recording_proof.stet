// A run's screen and its recording take separate paths, and this proves that they agree. Nothing
// calls it.
import calls { Seen }
import server/backend { Tx, User }
import ../share/terms { Printing }
import ./invariants
import ./ledger
import ./roles { Role }
import ./run_reports
import ./state { State }
import ./verdicts

// An editor opens a proposal, and records it before anything else has changed. That works just when
// it was shown as cleared, and each picture is then charged to the license that was shown for it.
pub fn recording_follows_the_verdict(
  edit db: State,
  edit tx: Tx,
  viewer: User,
  run_id: Text,
) -> ProofOnly<Bool> fails nothing {
  claim result

  if tx.role != Role.editor.rank() and tx.role != Role.admin.rank() { return proof_only(true) }
  report = run_reports.one(viewer, db, tx.now, run_id) catch _ { return proof_only(true) }
  :proposal(verdict) = report.finding else return proof_only(true)

  // An invariant rules this out.
  if invariants.has_repeats(report.order.picture_ids) { return proof_only(true) }

  spec before = db
  license_ids = verdict.covered.map(it => copy it.license.id)
  ledger.record(edit db, edit tx, Seen.of(report.order), license_ids) catch _ {
    return proof_only(verdict.outcome != :cleared)
  }

  prove every shown in verdict.covered {
    ledger.is_charged_as_shown(before, db, run_id, shown.picture.id, verdict.printing)
      and verdicts.is_first_choice(before, shown.picture.id, verdict.printing, shown.license.id)
  }

  prove every shown in verdict.covered {
    db.charges.row((run_id, shown.picture.id))?.license_id == shown.license.id
  } by {
    choice_is_unique(before, shown.picture.id, verdict.printing, shown.license.id)
  }

  proof_only(
    verdict.outcome == :cleared and every shown in verdict.covered {
      db.charges.row((run_id, shown.picture.id)) is some(charged)
        and charged.license_id == shown.license.id
        and charged.printing == verdict.printing
        and not charged.is_canceled
    }
  )
}

proof fn choice_is_unique(db: State, picture_id: Str, printing: Printing, license_id: Str) {
  require verdicts.is_first_choice(db, picture_id, printing, license_id)
  claim every other: Text {
    if verdicts.is_first_choice(db, picture_id, printing, other) { other == license_id }
  }
}
