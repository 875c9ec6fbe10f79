// The licenses that pictures are used under.
import calls { Edit, Seen }
import json { Json }
import time
import server/backend { Now, Tx, User }
import ../share/terms { Terms }
import ./access
import ./calendar
import ./clearance { Grant }
import ./pictures
import ./printed_runs
import ./rows { License, LicenseDetails }
import ./state { State }
import ./twins

// What someone goes by when they withdraw or delete a license.
pub data LicenseCard {
  key id: Text,
  details: LicenseDetails,
  is_withdrawn: Bool,
  agreement_id: Text? = none,
}

// These are in order, from the most useful to the least.
pub type Status = in_force | running_low | ending_soon | not_started | used_up | ended | withdrawn

pub data Standing {
  license: LicenseCard,
  copies_used: Int,
  status: Status,
  is_entered_twice: Bool,
  is_agreement_withdrawn: Bool,
}

// A reply keeps the name that the count was first sent under.
pub Standing is Json { copies_used as "printed" }

// It takes about this long to renew a license.
const days_of_warning = 90

pub fn saved(db: State, id: Str) -> License {
  db.licenses.get(id) else fail calls.not_found("That license isn't on file.")
}

pub fn card(db: State, id: Str) -> LicenseCard {
  license = saved(db, id)
  LicenseCard {
    id,
    details: license.details,
    is_withdrawn: license.is_withdrawn,
    agreement_id: license.agreement_id(),
  }
}

pub fn grant(db: State, id: Str) -> Grant {
  license = saved(db, id)
  Grant {
    license_id: id,
    terms: license.details.terms,
    is_withdrawn: license.is_withdrawn,
    copies_used: db.copies_used.get(id) else 0,
  }
}

// They come in the order that they were entered.
pub fn ids_for(db: State, picture_id: Str) -> List<Text> {
  db.licenses.all_with_key(it => it.picture, picture_id).keys()
}

fn status(granted: Grant, now: Moment) -> Status {
  terms = granted.terms
  if granted.is_withdrawn { return :withdrawn }
  if calendar.has_passed(terms.last_day, now) { return :ended }
  if granted.copies_left() <= 0 { return :used_up }
  if not calendar.has_begun(terms.first_day, now) { return :not_started }
  if time.days_between(time.date(now), terms.last_day) <= days_of_warning { return :ending_soon }
  if granted.copies_left() <= terms.copy_limit / 10 { :running_low } else { :in_force }
}

fn is_agreement_withdrawn(db: State, license: License) -> Bool {
  license.agreement_id() is some(id) and db.agreements.read(id, it => it.is_withdrawn) == true
}

pub fn standing(db: State, id: Str, now: Moment) -> Standing {
  (license, granted) = (saved(db, id), grant(db, id))
  Standing {
    license: card(db, id),
    copies_used: granted.copies_used,
    status: status(granted, now),
    is_entered_twice: twins.is_entered_twice(db, id, license),
    is_agreement_withdrawn: is_agreement_withdrawn(db, license),
  }
}

// The most useful comes first.
pub fn standings(db: State, picture_id: Str, now: Moment) -> List<Standing> {
  ids_for(db, picture_id).map(id => standing(db, id, now)).sorted_by(it => Int(it.status))
}

export query of_picture(_user: User, db: State, now: Now, picture_id: Text) -> List<Standing> {
  standings(db, picture_id, now)
}

export mutation add(
  edit db: State,
  edit tx: Tx,
  picture_id: Text,
  details: LicenseDetails,
) -> Text {
  access.permit(tx.role, :manage_rights)
  _ = pictures.saved(db, picture_id)
  (id, license) = (tx.new_id(), License { picture_id, details })
  twins.check_none_is_made(db, id, license)
  db.licenses.insert(id, license)
  id
}

export mutation amend(
  edit db: State,
  edit tx: Tx,
  id: Text,
  change: Edit<LicenseDetails>,
) -> LicenseDetails {
  access.permit(tx.role, :manage_rights)
  var license = saved(db, id)
  if license.membership is not none {
    fail calls.invalid(
      "This license is in an agreement. Amend the agreement, or separate this first."
    )
  }

  license.details = change.over(license.details)
  rewrite(edit db, id, license)
  license.details
}

// Saves a license with new details, if the rules for amending allow them.
pub fn rewrite(edit db: State, id: Str, license: License) {
  claim identical(db, State { ..old db, licenses: db.licenses })
  claim db.licenses.differs_only_at(old db.licenses, id)
  claim db.licenses.row(id) == if succeeds { some(license) } else { (old db).licenses.row(id) }
  claim twins.none_are_made(old db, db)
  claim if succeeds { still_cover(db, id, license.details.terms) }

  twins.check_none_is_made(db, id, license)
  check_still_covers(db, id, license.details.terms)
  db.licenses.put(id, license)
}

pub spec fn still_cover(db: State, id: Str, terms: Terms) -> Bool {
  (db.copies_used.row(id) else 0) <= terms.copy_limit and every key: (Text, Text) {
    if db.charges.row(key) is some(charge) and charge.license_id == id { charge.is_within(terms) }
  }
}

fn check_still_covers(db: State, id: Str, terms: Terms) {
  claim succeeds == still_cover(db, id, terms)

  used = db.copies_used.get(id) else 0
  if terms.copy_limit < used {
    fail calls.invalid(
      "{used.with_commas()} copies are already recorded under this license.",
      field: "terms.copy_limit",
    )
  }

  if db.charges_to(id).first_where(charge => not charge.is_within(terms)) is some(charge) {
    run = "{charge.printing.country.in_sentence()} on {charge.printing.date}"
    fail calls.invalid("A run in {run} is recorded under this license, so it has to stay covered.")
  }
}

export mutation set_withdrawn(
  edit db: State,
  edit tx: Tx,
  seen: Seen<LicenseCard>,
  is_withdrawn: Bool,
) {
  access.permit(tx.role, :manage_rights)
  id = seen.value.id
  seen.check_unchanged(card(db, id))
  var license = saved(db, id)
  if is_agreement_withdrawn(db, license) {
    fail calls.invalid(
      "This license's agreement is withdrawn. Reinstate that, or separate this first."
    )
  }

  printed_runs.keep_for_license(edit db, id, tx.now)
  license.is_withdrawn = is_withdrawn
  if edit license.membership is some(membership) { membership.is_withdrawn_alone = is_withdrawn }
  db.licenses.put(id, license)
}

export mutation separate(edit db: State, edit tx: Tx, seen: Seen<LicenseCard>) {
  // It becomes a single license, and all else is as it was.
  claim identical(db, State { ..old db, licenses: db.licenses })
  claim db.licenses.differs_only_at(old db.licenses, seen.value.id)
  claim if succeeds {
    (old db).licenses.row(seen.value.id) is some(was)
      and db.licenses.row(seen.value.id) == License { ..was, membership: none }
  }

  access.permit(tx.role, :manage_rights)
  id = seen.value.id
  seen.check_unchanged(card(db, id))
  license = saved(db, id)
  if license.membership is none { fail calls.invalid("This license isn't in an agreement.") }
  db.licenses.put(id, License { ..license, membership: none })
}

export mutation delete(edit db: State, edit tx: Tx, seen: Seen<LicenseCard>) {
  access.permit(tx.role, :manage_rights)
  id = seen.value.id
  seen.check_unchanged(card(db, id))
  remove(edit db, id, "Runs have been recorded under this license. Withdraw it instead.")
}

// Even a canceled run keeps its license on file.
pub fn is_unused(db: State, id: Str) -> Bool {
  not db.copies_used.has(id) and db.charges.count_by(it => it.license, id) == 0
}

pub fn remove(edit db: State, id: Str, refusal_if_used: Str) {
  if not is_unused(db, id) { fail calls.invalid(refusal_if_used) }

  db.licenses.remove(id)
  db.deals.remove(id)
}
