// Proves that no query tells an editor or a reader anything about the fee or notes of a license
// or an agreement. Nothing calls it.
import server/backend { User }
import server/private_rows { Private }
import ../share/terms { Printing }
import ./account
import ./agreements
import ./deals
import ./editions
import ./forecasts
import ./licenses
import ./owners
import ./pictures
import ./register
import ./requests
import ./roles { Role }
import ./rows { Deal, LicenseDetails }
import ./run_reports
import ./runs
import ./state { State }
import ./verdicts

// Every query that's given the saved rows. Add a case for each new one.
pub type Query =
  | account_me
  | agreements_of_owner
  | agreements_one
  | deals_of_agreement
  | deals_of_license
  | editions_list
  | editions_one
  | editions_pictures_of
  | editions_using
  | forecasts_of_addition
  | forecasts_of_amendment
  | forecasts_of_entry
  | licenses_of_picture
  | owners_cards
  | pictures_list
  | pictures_one
  | register_list
  | register_by_picture
  | register_uses_of
  | requests_summaries
  | requests_of_owner
  | run_reports_one
  | runs_list
  | runs_of_edition
  | verdicts_try_run

// Entering, changing or removing a fee and its notes makes no difference to any reply or refusal,
// unless the user is on the rights staff or is an admin.
pub fn hidden_deal_changes_no_reply(
  edit db: State,
  license_or_agreement_id: Text,
  deal: Private<Deal>?,
  user: User,
  now: Moment,
  query: Query,
  id: Text,
  ids: List<Text>,
  details: LicenseDetails,
  printing: Printing,
) -> ProofOnly<Bool> fails nothing {
  claim result

  // This doesn't ask access.stet, or a mistake there would change the rule along with the code.
  if user.role == Role.rights.rank() or user.role == Role.admin.rank() { return proof_only(true) }

  before = copy db
  if deal is some(row) {
    db.deals.put(license_or_agreement_id, row)
  } else {
    db.deals.remove(license_or_agreement_id)
  }

  match query {
    :account_me => agree(before, db, it => account.me(user, it))
    :agreements_of_owner => agree(before, db, it => agreements.of_owner(user, it, id))
    :agreements_one => agree(before, db, it => agreements.one(user, it, now, id))
    :deals_of_agreement => agree(before, db, it => deals.of_agreement(user, it, id))
    :deals_of_license => agree(before, db, it => deals.of_license(user, it, id))
    :editions_list => agree(before, db, it => editions.list(user, it))
    :editions_one => agree(before, db, it => editions.one(user, it, id))
    :editions_pictures_of => agree(before, db, it => editions.pictures_of(user, it, id))
    :editions_using => agree(before, db, it => editions.using(user, it, id))
    :forecasts_of_addition => agree(before, db, it => forecasts.of_addition(user, it, now, id, ids))
    :forecasts_of_amendment =>
      agree(before, db, it => forecasts.of_amendment(user, it, now, id, details))
    :forecasts_of_entry =>
      agree(before, db, it => forecasts.of_entry(user, it, now, id, ids, details))
    :licenses_of_picture => agree(before, db, it => licenses.of_picture(user, it, now, id))
    :owners_cards => agree(before, db, it => owners.cards(user, it))
    :pictures_list => agree(before, db, it => pictures.list(user, it))
    :pictures_one => agree(before, db, it => pictures.one(user, it, id))
    :register_list => agree(before, db, it => register.list(user, it, now))
    :register_by_picture => agree(before, db, it => register.by_picture(user, it, now))
    :register_uses_of => agree(before, db, it => register.uses_of(user, it, id))
    :requests_summaries => agree(before, db, it => requests.summaries(user, it, now))
    :requests_of_owner => agree(before, db, it => requests.of_owner(user, it, now, id))
    :run_reports_one => agree(before, db, it => run_reports.one(user, it, now, id))
    :runs_list => agree(before, db, it => runs.list(user, it, now))
    :runs_of_edition => agree(before, db, it => runs.of_edition(user, it, now, id))
    :verdicts_try_run => agree(before, db, it => verdicts.try_run(user, it, now, id, printing))
  }
}

fn agree<T, E>(first: State, second: State, ask: fn(State) -> T fails E) -> ProofOnly<Bool> {
  (from_first, from_second) = (outcome(first, ask), outcome(second, ask))
  proof_only(identical(from_first, from_second))
}

type Outcome<T, E> = replied(T) | refused(E)

fn outcome<T, E>(db: State, ask: fn(State) -> T fails E) -> Outcome<T, E> {
  :replied(ask(db) catch refusal { return :refused(refusal) })
}
