// What the server saves, and the rules that it follows. Rows are held in memory, and each change is
// synced to a log on disk before the reply is sent.
import server/members
import server/private_rows { Private }
import server/saved_state
import server/store
import ../share/terms { Copies }
import ./access
import ./indexes {
  AgreementIndexes, ChargeIndexes, EditionIndexes, LicenseIndexes, OwnerIndexes, PictureIndexes,
  RunIndexes,
}
import ./invariants
import ./records
import ./roles { Role }
import ./rows {
  Agreement, Charge, Deal, Delivery, Edition, License, Name, Owner, Picture, Run, Settlement, Stamp,
  Warning,
}
import ./rules

pub type State {
  // By user id. Show these to others, and not email addresses.
  pub names: store.Table<Text, Name> = store.Table(),
  pub owners: store.Table<Text, Owner, store.InMemory, OwnerIndexes> = store.Table(),
  pub pictures: store.Table<Text, Picture, store.InMemory, PictureIndexes> = store.Table(),
  pub licenses: store.Table<Text, License, store.InMemory, LicenseIndexes> = store.Table(),
  pub agreements: store.Table<Text, Agreement, store.InMemory, AgreementIndexes> = store.Table(),
  pub deals: store.Table<Text, Private<Deal>> = store.Table(),  // by license or agreement id
  pub editions: store.Table<Text, Edition, store.InMemory, EditionIndexes> = store.Table(),
  pub runs: store.Table<Text, Run, store.InMemory, RunIndexes> = store.Table(),

  // By run id and picture id, so a picture has at most one license in a run.
  pub charges: store.Table<(Text, Text), Charge, store.InMemory, ChargeIndexes> = store.Table(),

  // By license id, its count: the sum of its charges, whether or not those runs are printed yet.
  pub copies_used: store.Table<Text, Size> = store.Table(),

  // By run id, the warnings that a run had when its date passed (see printed_runs.stet).
  pub kept_warnings: store.Table<Text, List<Warning>> = store.Table(),
  pub settlements: store.Table<Text, Settlement> = store.Table(),     // by run id
  pub deliveries: store.Table<Text, List<Delivery>> = store.Table(),  // by run id, oldest first
}

// The data on disk keeps the names that these tables were first saved under.
pub State is store.Tables {
  copies_used as "printed"
  kept_warnings as "kept_doubts"
}

pub fn State.charges_to(self, license_id: Str) -> List<Charge> {
  @charges.all_with_key(it => it.license, license_id).values()
}

pub fn State.licenses_in(self, agreement_id: Str) -> List<Text> {
  @licenses.all_with_key(it => it.agreement, agreement_id).keys()
}

pub fn State.newest_figure(self, run_id: Str) -> Copies? {
  try @deliveries.read(run_id, figures => figures.last()?.copies)
}

pub fn stamp(tx: saved_state.Tx) -> Stamp { Stamp { user_id: tx.user_id, at: tx.now } }

pub const database = saved_state.Database<State>.new()

// Users sign in with an email address that they've shown is theirs. Their session is in a cookie.
pub const store_options: saved_state.Options = saved_state.Options {
  members: members.Options {
    token_transport: :cookie,
    names: :confirmed_emails,
    // So that an admin who leaves can be removed by another.
    top_role: Role.admin.rank(),
  },
}

pub State is saved_state.Stored {
  keeps_members = true
  keeps_jobs = true
  keeps_files = true
  staff_role = Role.admin.rank()  // The lowest rank for an export that takes `Staff`.

  // This runs after every change, whichever mutation, job or sign-up made it. If a rule is broken,
  // nothing is saved.
  fn rules(before: State, after: State, edit tx: saved_state.Tx) {
    State {
      names,
      owners,
      pictures,
      licenses,
      agreements,
      deals,
      editions,
      runs,
      charges: _,
      copies_used: _,
      kept_warnings: _,
      settlements: _,
      deliveries: _,
    } = after

    only_own_name = names.all_changes(before.names, (member_id, _, _) => member_id == tx.user_id)
    tx.guard_rule(
      "only an admin can set someone else's name",
      only_own_name or access.may(tx.role, :manage_people),
    )

    rights_are_same = owners.all_changes(before.owners, (_, _, _) => false)
      and pictures.all_changes(before.pictures, (_, _, _) => false)
      and licenses.all_changes(before.licenses, (_, _, _) => false)
      and agreements.all_changes(before.agreements, (_, _, _) => false)
      and deals.all_changes(before.deals, (_, _, _) => false)
    kept_rights = tx.keeps_rule(
      "only rights staff change owners, pictures, licenses and agreements",
      rights_are_same or access.may(tx.role, :manage_rights),
    )
    proved require kept_rights

    kept_contracts =
      tx.keeps_rule("no new pair of licenses are twins", rules.no_twins_are_made(before, after))
    proved require kept_contracts

    kept_grantors = tx.keeps_rule(
      "an agreement stays with the owner who granted it",
      rules.agreements_keep_their_owners(before, after),
    )
    proved require kept_grantors

    printing_is_same = editions.all_changes(before.editions, (_, _, _) => false)
      and runs.all_changes(before.runs, (_, was, now) => rules.is_cancellation(was, now))
    kept_printing = tx.keeps_rule(
      "only production editors change editions, and propose and record runs",
      printing_is_same or access.may(tx.role, :manage_printing),
    )
    proved require kept_printing

    kept_clearance = tx.keeps_rule(
      "a run is only recorded with a license for every picture",
      rules.only_cleared_runs_are_recorded(before, after),
    )
    proved require kept_clearance

    kept_time = tx.keeps_rule(
      "a run is recorded in its recorder's name, before its date has passed",
      rules.runs_are_recorded_in_time(before, after, tx),
    )
    proved require kept_time

    kept_records = tx.keeps_rule(
      "a recorded run can only be given a figure or be canceled",
      rules.records_are_kept(before, after),
    )
    proved require kept_records

    kept_deliveries = tx.keeps_rule(
      "only rights staff cancel a run that has a delivered figure",
      rules.delivered_runs_are_left_to_rights(before, after, tx),
    )
    proved require kept_deliveries

    kept_cancellations = tx.keeps_rule(
      "only rights staff cancel a run, or an editor until its date has passed",
      rules.cancellations_are_allowed(before, after, tx),
    )
    proved require kept_cancellations

    kept_warnings = tx.keeps_rule(
      "a run's warnings are saved once its date has passed, and then never change",
      rules.warnings_are_kept(before, after, tx),
    )
    proved require kept_warnings

    kept_settlements = tx.keeps_rule(
      "only rights staff settle a run's warnings, once, and after its date has passed",
      rules.settlements_are_allowed(before, after, tx),
    )
    proved require kept_settlements

    kept_figures = tx.keeps_rule(
      "only rights staff enter a figure, for a recorded run, and none is changed or removed",
      rules.figures_are_only_added(before, after, tx),
    )
    proved require kept_figures

    // This fails for a change that doesn't save the warnings first, or saves the wrong ones.
    if not tx.skips_proof {
      proved require records.warnings_outlast_the_date(before, after, tx.now)

      // No change relies on the invariant's guard to keep it from reaching only some licenses.
      proved require if invariants.agreements_hold(before) { invariants.agreements_hold(after) }

      // Nor to keep a figure from reaching only some of a run's charges.
      proved require if invariants.charges_hold(before) { invariants.charges_hold(after) }
    }
  }

  // These run after every change too, and a release tests them on the rows that it starts with.
  fn invariants(before: State, after: State, edit checks: saved_state.Checks) {
    kept_owners = checks.keeps_rule(
      "a picture's owner is on file",
      invariants.pictures_have_owners(before, after),
    )
    proved require kept_owners

    kept_pictures = checks.keeps_rule(
      "a license's picture is on file",
      invariants.licenses_have_pictures(before, after),
    )
    proved require kept_pictures

    kept_grantors = checks.keeps_rule(
      "an agreement's owner is on file",
      invariants.agreements_have_owners(before, after),
    )
    proved require kept_grantors

    kept_choices = checks.keeps_rule(
      "an edition's pictures are on file",
      invariants.editions_have_pictures(before, after),
    )
    proved require kept_choices

    kept_counts = checks.keeps_rule(
      "a picture counts once in an edition",
      invariants.pictures_count_once(before, after),
    )
    proved require kept_counts

    kept_editions =
      checks.keeps_rule("a run's edition is on file", invariants.runs_have_editions(before, after))
    proved require kept_editions

    kept_charges = checks.keeps_rule(
      "a charge is for the whole of a recorded run",
      invariants.charges_match_runs(before, after),
    )
    proved require kept_charges

    kept_refunds = checks.keeps_rule(
      "a canceled run has given back all of its copies",
      invariants.canceled_runs_hold_no_copies(before, after),
    )
    proved require kept_refunds

    kept_terms = checks.keeps_rule(
      "a recorded run is within its licenses' countries and dates",
      invariants.charges_are_within_terms(before, after),
    )
    proved require kept_terms

    kept_totals = checks.keeps_rule(
      "a license's total is the sum of its charges",
      invariants.totals_add_up(before, after),
    )
    proved require kept_totals

    kept_limits = checks.keeps_rule(
      "a license's copies never exceed its limit",
      invariants.totals_are_within_limits(before, after),
    )
    proved require kept_limits

    kept_runs =
      checks.keeps_rule("a figure's run is recorded", invariants.figures_have_runs(before, after))
    proved require kept_runs

    checks.guard_rule(
      "a run is charged at its newest figure",
      invariants.charges_follow_figures(before, after),
    )

    are_in_step = invariants.licenses_follow_agreements(before, after)
    checks.guard_rule(
      "a license has its agreement's reference and terms, and is withdrawn with it",
      are_in_step,
    )

    prove if checks.have_passed() { are_in_step }

    // Whatever is saved, or found at a start, has every license in step with its agreement.
    proved require if invariants.agreements_hold(before) and checks.have_passed() {
      invariants.agreements_hold(after)
    }

    // And every charge in step with its run.
    proved require if invariants.charges_hold(before) and checks.have_passed() {
      invariants.charges_hold(after)
    }
  }
}
