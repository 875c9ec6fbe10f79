// How the saved rows may change, and who may change them. Each subject has a function that names
// its rules, which state.stet calls after every change, and then their conditions.
//
// `keeps_rule` refuses a change that breaks a rule. The `proved require` that follows never runs,
// and has `stet prove` show that no mutation or job could. `guard_rule` only refuses.
import server/saved_state { Tx }
import ./access
import ./calendar
import ./records
import ./rows { Charge, Run }
import ./state { State }
import ./twins

// ## Roles

pub fn check_roles(before: State, after: State, edit tx: Tx) {
  tx.guard_rule("only an admin can set someone else's name", may_change_names(before, after, tx))

  kept_rights_role = tx.keeps_rule(
    "only rights staff change owners, pictures, licenses and agreements",
    may_change_rights(before, after, tx),
  )
  proved require kept_rights_role

  kept_editor_role = tx.keeps_rule(
    "only production editors change editions, and propose and record runs",
    may_change_printing(before, after, tx),
  )
  proved require kept_editor_role
}

fn may_change_names(before: State, after: State, tx: Tx) -> Bool {
  only_own_name =
    after.names.all_changes(before.names, (member_id, _, _) => member_id == tx.user_id)
  only_own_name or access.may(tx.role, :manage_people)
}

fn may_change_rights(before: State, after: State, tx: Tx) -> Bool {
  rights_are_same = after.owners.all_changes(before.owners, (_, _, _) => false)
    and after.pictures.all_changes(before.pictures, (_, _, _) => false)
    and after.licenses.all_changes(before.licenses, (_, _, _) => false)
    and after.agreements.all_changes(before.agreements, (_, _, _) => false)
    and after.deals.all_changes(before.deals, (_, _, _) => false)
  rights_are_same or access.may(tx.role, :manage_rights)
}

// Canceling a run has rules of its own, below.
fn may_change_printing(before: State, after: State, tx: Tx) -> Bool {
  printing_is_same = after.editions.all_changes(before.editions, (_, _, _) => false)
    and after.runs.all_changes(before.runs, (_, was, now) => is_cancellation(was, now))
  printing_is_same or access.may(tx.role, :manage_printing)
}

// ## Licenses and agreements

pub fn check_licenses(before: State, after: State, edit tx: Tx) {
  kept_no_twins =
    tx.keeps_rule("no new pair of licenses are twins", no_twins_are_made(before, after))
  proved require kept_no_twins

  kept_same_grantor = tx.keeps_rule(
    "an agreement stays with the owner who granted it",
    agreements_keep_their_owners(before, after),
  )
  proved require kept_same_grantor
}

// This isn't an invariant, since earlier releases saved twins.
fn no_twins_are_made(before: State, after: State) -> Bool {
  after.licenses.all_changes(before.licenses, (id, was, now) => {
    license = now else return true
    twins.namesakes(after, license).all(other_id => {
      other_id == id
        or not twins.are_twins(license, after.licenses.get(other_id))
        or twins.are_twins(was, before.licenses.get(other_id))
    })
  })
}

fn agreements_keep_their_owners(before: State, after: State) -> Bool {
  after.agreements.all_changes(before.agreements, (_, was, now) => {
    was is none or now is none or was?.owner_id == now?.owner_id
  })
}

// ## Recording

pub fn check_recording(before: State, after: State, edit tx: Tx) {
  kept_only_cleared = tx.keeps_rule(
    "a run is only recorded with a license for every picture",
    only_cleared_runs_are_recorded(before, after),
  )
  proved require kept_only_cleared

  kept_recorded_in_time = tx.keeps_rule(
    "a run is recorded in its recorder's name, before its date has passed",
    runs_are_recorded_in_time(before, after, tx),
  )
  proved require kept_recorded_in_time

  kept_records_fixed = tx.keeps_rule(
    "a recorded run can only be given a figure or be canceled",
    records_are_kept(before, after),
  )
  proved require kept_records_fixed
}

// The invariants add that each charge is for the whole run, and is within its license's terms.
fn only_cleared_runs_are_recorded(before: State, after: State) -> Bool {
  every_picture_is_charged = after.runs.all_changes(before.runs, (id, was, now) => {
    run = now else return true
    if run.recorded is none or was?.recorded is not none { return true }
    edition = after.editions.get(run.edition_id) else return false
    not edition.picture_ids.is_empty()
      and edition.picture_ids.all(picture_id => after.charges.has((id, picture_id)))
  })

  every_picture_is_charged
    and after.charges.all_new_values(
      before.charges,
      charge => charge.license_id,
      id => after.licenses.get(id)?.is_withdrawn == false,
    )
}

fn runs_are_recorded_in_time(before: State, after: State, tx: Tx) -> Bool {
  after.runs.all_changes(before.runs, (_, was, now) => {
    run = now else return true
    if run.recorded is none or was?.recorded is not none { return true }
    run.recorded == state.stamp(tx) and not calendar.has_passed(run.printing.date, tx.now)
  })
}

fn records_are_kept(before: State, after: State) -> Bool {
  runs_are_kept = after.runs.all_changes(before.runs, (_, was, now) => {
    was?.recorded is none or is_cancellation(was, now)
  })

  runs_are_kept and after.charges.all_changes(before.charges, (key, was, now) => {
    charge = was else return before.runs.get(key.0)?.recorded is none
    now == Charge { ..charge, is_canceled: true }
      or now == Charge { ..charge, delivered: after.newest_figure(key.0) }
  })
}

// Whether a recorded run has been canceled, and is otherwise as it was.
fn is_cancellation(was: Run?, now: Run?) -> Bool {
  now is some(run) and run.canceled is not none and was == Run { ..run, canceled: none }
}

// ## Canceling

pub fn check_canceling(before: State, after: State, edit tx: Tx) {
  kept_cancel_if_delivered = tx.keeps_rule(
    "only rights staff cancel a run that has a delivered figure",
    delivered_runs_are_left_to_rights(before, after, tx),
  )
  proved require kept_cancel_if_delivered

  kept_who_cancels = tx.keeps_rule(
    "only rights staff cancel a run, or an editor until its date has passed",
    cancellations_are_allowed(before, after, tx),
  )
  proved require kept_who_cancels
}

// Those books exist, whatever the date. The next rule says so too, by way of access.may_cancel.
// This one doesn't ask that, so as to catch its slips.
fn delivered_runs_are_left_to_rights(before: State, after: State, tx: Tx) -> Bool {
  access.may(tx.role, :manage_rights) or after.runs.all_changes(before.runs, (id, was, now) => {
    now?.canceled == was?.canceled or not before.deliveries.has(id)
  })
}

fn cancellations_are_allowed(before: State, after: State, tx: Tx) -> Bool {
  after.runs.all_changes(before.runs, (id, was, now) => {
    run = now else return true
    run.canceled == was?.canceled
      or (run.canceled?.stamp == state.stamp(tx)
        and access.may_cancel(tx.role, run.printing.date, before.deliveries.has(id), tx.now))
  })
}

// ## Delivered figures

pub fn check_figures(before: State, after: State, edit tx: Tx) {
  kept_figures_only_added = tx.keeps_rule(
    "only rights staff enter a figure, for a recorded run, and none is changed or removed",
    figures_are_only_added(before, after, tx),
  )
  proved require kept_figures_only_added
}

fn figures_are_only_added(before: State, after: State, tx: Tx) -> Bool {
  after.deliveries.all_changes(before.deliveries, (id, was, now) => {
    figures = now else return false
    newest = figures.last() else return false
    figures[..figures.size - 1] == (was else [])
      and newest.stamp == state.stamp(tx)
      and access.may(tx.role, :manage_rights)
      and before.runs.get(id)?.stage() == :recorded
  })
}

// ## Warnings

pub fn check_warnings(before: State, after: State, edit tx: Tx) {
  kept_warnings_fixed = tx.keeps_rule(
    "a run's warnings are saved once its date has passed, and then never change",
    warnings_are_kept(before, after, tx),
  )
  proved require kept_warnings_fixed

  kept_who_settles = tx.keeps_rule(
    "only rights staff settle a run's warnings, once, and after its date has passed",
    settlements_are_allowed(before, after, tx),
  )
  proved require kept_who_settles

  // This fails for a change that doesn't save the warnings first, or saves the wrong ones.
  if not tx.skips_proof {
    proved require records.warnings_outlast_the_date(before, after, tx.now)
  }
}

fn warnings_are_kept(before: State, after: State, tx: Tx) -> Bool {
  after.kept_warnings.all_changes(before.kept_warnings, (id, was, _) => {
    was is none and before.runs.get(id) is some(run) and run.is_printed(tx.now)
  })
}

fn settlements_are_allowed(before: State, after: State, tx: Tx) -> Bool {
  after.settlements.all_changes(before.settlements, (id, was, now) => {
    was is none
      and now?.stamp == state.stamp(tx)
      and access.may(tx.role, :manage_rights)
      and before.runs.get(id) is some(run)
      and run.is_printed(tx.now)
      and after.kept_warnings.get(id) is some(kept)
      and not kept.is_empty()
  })
}
