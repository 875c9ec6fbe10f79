// How licenses, runs and their charges may change. state.stet names each of these, and tests it
// after every change.
import server/saved_state { Tx }
import ./access
import ./calendar
import ./rows { Charge, Run }
import ./state { State }
import ./twins

// This isn't an invariant, since earlier releases saved twins.
pub fn no_twins_are_made(before: State, after: State) -> Bool {
  after.licenses.all_changes(before.licenses, (id, was, now) => {
    license = now else return true
    twins.namesakes(after, license).all(other_id => {
      other_id == id
        or not twins.are_twins(license, after.licenses.get(other_id))
        or twins.are_twins(was, before.licenses.get(other_id))
    })
  })
}

pub fn agreements_keep_their_owners(before: State, after: State) -> Bool {
  after.agreements.all_changes(before.agreements, (_, was, now) => {
    was is none or now is none or was?.owner_id == now?.owner_id
  })
}

// The invariants add that each charge is for the whole run, and is within its license's terms.
pub fn only_cleared_runs_are_recorded(before: State, after: State) -> Bool {
  every_picture_is_charged = after.runs.all_changes(before.runs, (id, was, now) => {
    run = now else return true
    if run.recorded is none or was?.recorded is not none { return true }
    edition = after.editions.get(run.edition_id) else return false
    not edition.picture_ids.is_empty()
      and edition.picture_ids.all(picture_id => after.charges.has((id, picture_id)))
  })

  every_picture_is_charged
    and after.charges.all_new_values(
      before.charges,
      charge => charge.license_id,
      id => after.licenses.get(id)?.is_withdrawn == false,
    )
}

pub fn runs_are_recorded_in_time(before: State, after: State, tx: Tx) -> Bool {
  after.runs.all_changes(before.runs, (_, was, now) => {
    run = now else return true
    if run.recorded is none or was?.recorded is not none { return true }
    run.recorded == state.stamp(tx) and not calendar.has_passed(run.printing.date, tx.now)
  })
}

pub fn records_are_kept(before: State, after: State) -> Bool {
  runs_are_kept = after.runs.all_changes(before.runs, (_, was, now) => {
    was?.recorded is none or is_cancellation(was, now)
  })

  runs_are_kept and after.charges.all_changes(before.charges, (key, was, now) => {
    charge = was else return before.runs.get(key.0)?.recorded is none
    now == Charge { ..charge, is_canceled: true }
      or now == Charge { ..charge, delivered: after.newest_figure(key.0) }
  })
}

pub fn cancellations_are_allowed(before: State, after: State, tx: Tx) -> Bool {
  after.runs.all_changes(before.runs, (id, was, now) => {
    run = now else return true
    run.canceled == was?.canceled
      or (run.canceled?.stamp == state.stamp(tx)
        and access.may_cancel(tx.role, run.printing.date, before.deliveries.has(id), tx.now))
  })
}

// Those books exist, whatever the date. This doesn't ask access.may_cancel, so as to catch its
// slips.
pub fn delivered_runs_are_left_to_rights(before: State, after: State, tx: Tx) -> Bool {
  access.may(tx.role, :manage_rights) or after.runs.all_changes(before.runs, (id, was, now) => {
    now?.canceled == was?.canceled or not before.deliveries.has(id)
  })
}

pub fn warnings_are_kept(before: State, after: State, tx: Tx) -> Bool {
  after.kept_warnings.all_changes(before.kept_warnings, (id, was, _) => {
    was is none and before.runs.get(id) is some(run) and run.is_printed(tx.now)
  })
}

pub fn settlements_are_allowed(before: State, after: State, tx: Tx) -> Bool {
  after.settlements.all_changes(before.settlements, (id, was, now) => {
    was is none
      and now?.stamp == state.stamp(tx)
      and access.may(tx.role, :manage_rights)
      and before.runs.get(id) is some(run)
      and run.is_printed(tx.now)
      and after.kept_warnings.get(id) is some(kept)
      and not kept.is_empty()
  })
}

pub fn figures_are_only_added(before: State, after: State, tx: Tx) -> Bool {
  after.deliveries.all_changes(before.deliveries, (id, was, now) => {
    figures = now else return false
    newest = figures.last() else return false
    figures[..figures.size - 1] == (was else [])
      and newest.stamp == state.stamp(tx)
      and access.may(tx.role, :manage_rights)
      and before.runs.get(id)?.stage() == :recorded
  })
}

// Whether a recorded run has been canceled, and is otherwise as it was.
pub fn is_cancellation(was: Run?, now: Run?) -> Bool {
  now is some(run) and run.canceled is not none and was == Run { ..run, canceled: none }
}
