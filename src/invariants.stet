// What has to be true of all the saved rows together. It's laid out as rules.stet is, and each
// condition looks at just the rows that a change has touched. At a release's start, that's all.
//
// Two invariants, about figures and about agreements, use `guard_rule`. A proof starts from any
// rows at all, and a change only keeps those two if they were true before it. So each is also
// stated of every row, by `charges_hold` and `agreements_hold`, and state.stet has those proved
// instead.
import server/saved_state { Checks }
import ../share/terms { Copies }
import ./rows { License }
import ./state { State }

// ## The catalog
// A row that names another can be broken from either end, so each of those takes two tests.

pub fn check_catalog(before: State, after: State, edit checks: Checks) {
  kept_picture_owners =
    checks.keeps_rule("a picture's owner is on file", pictures_have_owners(before, after))
  proved require kept_picture_owners

  kept_license_pictures =
    checks.keeps_rule("a license's picture is on file", licenses_have_pictures(before, after))
  proved require kept_license_pictures

  kept_edition_pictures =
    checks.keeps_rule("an edition's pictures are on file", editions_have_pictures(before, after))
  proved require kept_edition_pictures

  kept_no_repeats =
    checks.keeps_rule("a picture counts once in an edition", pictures_count_once(before, after))
  proved require kept_no_repeats

  kept_run_editions =
    checks.keeps_rule("a run's edition is on file", runs_have_editions(before, after))
  proved require kept_run_editions
}

fn pictures_have_owners(before: State, after: State) -> Bool {
  after.pictures.all_new_values(before.pictures, it => it.owner_id, id => after.owners.has(id))
    and after.owners.all_changes(before.owners, (id, _, owner) => {
      owner is not none or after.pictures.count_by(it => it.owner, id) == 0
    })
}

fn licenses_have_pictures(before: State, after: State) -> Bool {
  after.licenses.all_new_values(before.licenses, it => it.picture_id, id => after.pictures.has(id))
    and after.pictures.all_changes(before.pictures, (id, _, picture) => {
      picture is not none or after.licenses.count_by(it => it.picture, id) == 0
    })
}

fn editions_have_pictures(before: State, after: State) -> Bool {
  only_listed_are_added = after.editions.all_changes(before.editions, (_, was, now) => {
    edition = now else return true
    edition.picture_ids.all(
      id => after.pictures.has(id) or (was is some(earlier) and earlier.picture_ids.has(id))
    )
  })

  only_listed_are_added and after.pictures.all_changes(before.pictures, (id, _, picture) => {
    picture is not none or after.editions.count_by(it => it.picture, id) == 0
  })
}

// A proof starts from any rows at all, so it has to let off an edition that was already wrong. A
// release's start treats every edition as new, and lets off none.
fn pictures_count_once(before: State, after: State) -> Bool {
  after.editions.all_changes(before.editions, (_, was, now) => {
    edition = now else return true
    not has_repeats(edition.picture_ids)
      or (was is some(earlier) and has_repeats(earlier.picture_ids))
  })
}

pub fn has_repeats(ids: [Text]) -> Bool {
  claim result == not ids.all_distinct(it => it)

  var seen = Set<Text>()
  for done, id in ids {
    invariant every other: Text { seen.has(other) == ids[..done].has(other) }

    if seen.has(id) { return true }
    seen.add(id)
  }

  false
}

fn runs_have_editions(before: State, after: State) -> Bool {
  after.runs.all_new_values(before.runs, it => it.edition_id, id => after.editions.has(id))
    and after.editions.all_changes(before.editions, (id, _, edition) => {
      edition is not none or after.runs.count_by(it => it.edition, id) == 0
    })
}

// ## Charges

pub fn check_charges(before: State, after: State, edit checks: Checks) {
  kept_whole_runs = checks.keeps_rule(
    "a charge is for the whole of a recorded run",
    charges_match_runs(before, after),
  )
  proved require kept_whole_runs

  kept_refunds = checks.keeps_rule(
    "a canceled run has given back all of its copies",
    canceled_runs_hold_no_copies(before, after),
  )
  proved require kept_refunds

  kept_within_terms = checks.keeps_rule(
    "a recorded run is within its licenses' countries and dates",
    charges_are_within_terms(before, after),
  )
  proved require kept_within_terms
}

fn charges_match_runs(before: State, after: State) -> Bool {
  after.charges.all_changes(before.charges, (key, was, now) => {
    charge = now else return true
    run = after.runs.get(key.0) else return false
    run.stage() == (if charge.is_canceled { :canceled } else { :recorded })
      and (charge.printing == was?.printing or charge.printing == run.printing)
  })
}

// The one above only looks at the charges that changed, so it would miss one that's left behind.
fn canceled_runs_hold_no_copies(before: State, after: State) -> Bool {
  after.runs.all_changes(before.runs, (id, _, now) => {
    now?.canceled is none or after.charges.all().under(id).values().all(it => it.is_canceled)
  })
}

fn charges_are_within_terms(before: State, after: State) -> Bool {
  new_charges_fit = after.charges.all_changes(before.charges, (key, _, now) => {
    charge = now else return true
    if charge.is_canceled { return true }
    license = after.licenses.get(charge.license_id) else return false
    license.picture_id == key.1 and charge.is_within(license.details.terms)
  })

  new_charges_fit and after.licenses.all_changes(before.licenses, (id, was, now) => {
    earlier = was else return true
    license = now else return after.charges.count_by(it => it.license, id) == 0
    terms = license.details.terms
    license.picture_id == earlier.picture_id
      and (terms == earlier.details.terms
        or after.charges_to(id).all(charge => charge.is_within(terms)))
  })
}

// ## A license's count

pub fn check_counts(before: State, after: State, edit checks: Checks) {
  kept_sums =
    checks.keeps_rule("a license's total is the sum of its charges", totals_add_up(before, after))
  proved require kept_sums

  kept_limits = checks.keeps_rule(
    "a license's copies never exceed its limit",
    totals_are_within_limits(before, after),
  )
  proved require kept_limits
}

fn totals_add_up(before: State, after: State) -> Bool {
  after.charges.totals_match(
    before.charges,
    key: charge => charge.license_id,
    amount: charge => charge.copies(),
    totals: after.copies_used,
    totals_before: before.copies_used,
    total: total => total,
  )
}

// This can be broken by raising a total, or by lowering a limit.
fn totals_are_within_limits(before: State, after: State) -> Bool {
  raised_totals_fit = after.copies_used.all_changes(before.copies_used, (id, was, now) => {
    (now else 0) <= (was else 0) or is_within_limit(after, id)
  })

  raised_totals_fit and after.licenses.all_changes(before.licenses, (id, was, now) => {
    limit_of(now) >= limit_of(was) or is_within_limit(after, id)
  })
}

fn limit_of(license: License?) -> Int {
  if license is some(found) { found.details.terms.copy_limit } else { 0 }
}

fn is_within_limit(db: State, license_id: Str) -> Bool {
  (db.copies_used.get(license_id) else 0) <= limit_of(db.licenses.get(license_id))
}

// ## Delivered figures

pub fn check_figures(before: State, after: State, edit checks: Checks) {
  kept_figure_runs =
    checks.keeps_rule("a figure's run is recorded", figures_have_runs(before, after))
  proved require kept_figure_runs

  checks.guard_rule("a run is charged at its newest figure", charges_follow_figures(before, after))
}

fn figures_have_runs(before: State, after: State) -> Bool {
  after.deliveries.all_changes(before.deliveries, (id, _, _) => {
    after.runs.get(id)?.recorded is not none
  })
}

fn charges_follow_figures(before: State, after: State) -> Bool {
  changed_charges_follow = after.charges.all_changes(before.charges, (key, _, now) => {
    now is none or now?.delivered == after.newest_figure(key.0)
  })

  changed_charges_follow and after.deliveries.all_changes(before.deliveries, (id, _, _) => {
    newest = after.newest_figure(id)
    after.charges.all().under(id).values().all(it => it.delivered == newest)
  })
}

// This doesn't ask State.newest_figure, or a mistake there would change the rule with the code.
pub spec fn last_figure(db: State, run_id: Str) -> Copies? {
  figures = db.deliveries.row(run_id) else return none
  if figures.size == 0 { none } else { some(figures[figures.size - 1].copies) }
}

// Each charge says just what its run and that run's figures do, and no proposal has a figure.
pub spec fn charges_hold(db: State) -> Bool {
  (every key: (Text, Text) {
    if db.charges.row(key) is some(charge) {
      db.runs.row(key.0) is some(run)
        and run.recorded is not none
        and charge.is_canceled == (run.canceled is not none)
        and charge.printing == run.printing
        and charge.delivered == last_figure(db, key.0)
    }
  })
    and every id: Text {
      if db.deliveries.row(id) is not none { db.runs.row(id)?.recorded is not none }
    }
}

pub proof fn charges_hold_on_a_new_server() { claim charges_hold(State {}) }

// A license's total is the sum of its charges' copies. So it's the sum of its runs that aren't
// canceled, each at its newest figure, or at the copies ordered if it has none.
pub proof fn a_charge_counts_as_its_run(db: State, key: (Text, Text)) {
  require charges_hold(db)
  claim if db.charges.row(key) is some(charge) {
    db.runs.row(key.0) is some(run)
      and charge.copies()
        == if run.canceled is none { last_figure(db, key.0) else run.printing.copies } else { 0 }
  }
}

// ## Agreements

pub fn check_agreements(before: State, after: State, edit checks: Checks) {
  kept_agreement_owners =
    checks.keeps_rule("an agreement's owner is on file", agreements_have_owners(before, after))
  proved require kept_agreement_owners

  are_in_step = licenses_follow_agreements(before, after)
  checks.guard_rule(
    "a license has its agreement's reference and terms, and is withdrawn with it",
    are_in_step,
  )

  // A step for the prover, which otherwise doesn't find that the rows at a start have
  // `agreements_hold`. It never runs.
  prove if checks.have_passed() { are_in_step }
}

fn agreements_have_owners(before: State, after: State) -> Bool {
  after.agreements.all_new_values(before.agreements, it => it.owner_id, id => after.owners.has(id))
    and after.owners.all_changes(before.owners, (id, _, owner) => {
      owner is not none or after.agreements.count_by(it => it.owner, id) == 0
    })
}

fn licenses_follow_agreements(before: State, after: State) -> Bool {
  after.licenses.all_changes(before.licenses, (_, _, now) => follows_its_agreement(after, now))
    and after.agreements.all_changes(before.agreements, (id, _, _) => {
      after.licenses_in(id).all(it => follows_its_agreement(after, after.licenses.get(it)))
    })
}

fn follows_its_agreement(db: State, found: License?) -> Bool {
  license = found else return true
  membership = license.membership else return true
  agreement = db.agreements.get(membership.agreement_id) else return false
  license.details == agreement.details
    and license.is_withdrawn == (agreement.is_withdrawn or membership.is_withdrawn_alone)
}

// Every license in an agreement has its reference and terms, and is withdrawn just when that is, or
// it was withdrawn alone.
pub spec fn agreements_hold(db: State) -> Bool {
  every id: Text {
    if db.licenses.row(id) is some(license) and license.membership is some(membership) {
      db.agreements.row(membership.agreement_id) is some(agreement)
        and license.details == agreement.details
        and license.is_withdrawn == (agreement.is_withdrawn or membership.is_withdrawn_alone)
    }
  }
}

pub proof fn agreements_hold_on_a_new_server() { claim agreements_hold(State {}) }
