// What the server saves, and the rules that it follows. Rows are held in memory, and each change is
// synced to a log on disk before the reply is sent.
import server/members
import server/private_rows { Private }
import server/saved_state
import server/store
import ../share/terms { Copies }
import ./indexes {
  AgreementIndexes, ChargeIndexes, EditionIndexes, LicenseIndexes, OwnerIndexes, PictureIndexes,
  RunIndexes,
}
import ./invariants
import ./roles { Role }
import ./rows {
  Agreement, Charge, Deal, Delivery, Edition, License, Name, Owner, Picture, Run, Settlement, Stamp,
  Warning,
}
import ./rules

pub type State {
  // By user id. Show these to others, and not email addresses.
  pub names: store.Table<Text, Name> = store.Table(),
  pub owners: store.Table<Text, Owner, store.InMemory, OwnerIndexes> = store.Table(),
  pub pictures: store.Table<Text, Picture, store.InMemory, PictureIndexes> = store.Table(),
  pub licenses: store.Table<Text, License, store.InMemory, LicenseIndexes> = store.Table(),
  pub agreements: store.Table<Text, Agreement, store.InMemory, AgreementIndexes> = store.Table(),
  pub deals: store.Table<Text, Private<Deal>> = store.Table(),  // by license or agreement id
  pub editions: store.Table<Text, Edition, store.InMemory, EditionIndexes> = store.Table(),
  pub runs: store.Table<Text, Run, store.InMemory, RunIndexes> = store.Table(),

  // By run id and picture id, so a picture has at most one license in a run.
  pub charges: store.Table<(Text, Text), Charge, store.InMemory, ChargeIndexes> = store.Table(),

  // By license id, its count: the sum of its charges, whether or not those runs are printed yet.
  pub copies_used: store.Table<Text, Size> = store.Table(),

  // By run id, the warnings that a run had when its date passed (see printed_runs.stet).
  pub kept_warnings: store.Table<Text, List<Warning>> = store.Table(),
  pub settlements: store.Table<Text, Settlement> = store.Table(),     // by run id
  pub deliveries: store.Table<Text, List<Delivery>> = store.Table(),  // by run id, oldest first
}

// The data on disk keeps the names that these tables were first saved under.
pub State is store.Tables {
  copies_used as "printed"
  kept_warnings as "kept_doubts"
}

pub fn State.charges_to(self, license_id: Str) -> List<Charge> {
  @charges.all_with_key(it => it.license, license_id).values()
}

pub fn State.licenses_in(self, agreement_id: Str) -> List<Text> {
  @licenses.all_with_key(it => it.agreement, agreement_id).keys()
}

pub fn State.newest_figure(self, run_id: Str) -> Copies? {
  try @deliveries.read(run_id, figures => figures.last()?.copies)
}

pub fn stamp(tx: saved_state.Tx) -> Stamp { Stamp { user_id: tx.user_id, at: tx.now } }

pub const database = saved_state.Database<State>.new()

// Users sign in with an email address that they've shown is theirs. Their session is in a cookie.
pub const store_options: saved_state.Options = saved_state.Options {
  members: members.Options {
    token_transport: :cookie,
    names: :confirmed_emails,
    // So that an admin who leaves can be removed by another.
    top_role: Role.admin.rank(),
  },
}

pub State is saved_state.Stored {
  keeps_members = true
  keeps_jobs = true
  keeps_files = true
  staff_role = Role.admin.rank()  // The lowest rank for an export that takes `Staff`.

  // This runs after every change, whichever mutation or job made it. If a rule is broken, nothing
  // is saved.
  fn rules(before: State, after: State, edit tx: saved_state.Tx) {
    // A new table won't compile until it's listed here, as a reminder to give it rules.
    State {
      names: _,
      owners: _,
      pictures: _,
      licenses: _,
      agreements: _,
      deals: _,
      editions: _,
      runs: _,
      charges: _,
      copies_used: _,
      kept_warnings: _,
      settlements: _,
      deliveries: _,
    } = after

    rules.check_roles(before, after, edit tx)
    rules.check_licenses(before, after, edit tx)
    rules.check_recording(before, after, edit tx)
    rules.check_canceling(before, after, edit tx)
    rules.check_figures(before, after, edit tx)
    rules.check_warnings(before, after, edit tx)

    // No change reaches only some of an agreement's licenses, or of a run's charges, so none relies
    // on the two invariants that are guards.
    if not tx.skips_proof {
      proved require if invariants.agreements_hold(before) { invariants.agreements_hold(after) }
      proved require if invariants.charges_hold(before) { invariants.charges_hold(after) }
    }
  }

  // These run after every change too, and a release tests them on the rows that it starts with.
  fn invariants(before: State, after: State, edit checks: saved_state.Checks) {
    invariants.check_catalog(before, after, edit checks)
    invariants.check_charges(before, after, edit checks)
    invariants.check_counts(before, after, edit checks)
    invariants.check_figures(before, after, edit checks)

    // This is last, since the proof about charges isn't found if it comes after this one's guard.
    invariants.check_agreements(before, after, edit checks)

    // Whatever is saved, or found at a start, has every license in step with its agreement.
    proved require if invariants.agreements_hold(before) and checks.have_passed() {
      invariants.agreements_hold(after)
    }

    // And every charge in step with its run.
    proved require if invariants.charges_hold(before) and checks.have_passed() {
      invariants.charges_hold(after)
    }
  }
}
