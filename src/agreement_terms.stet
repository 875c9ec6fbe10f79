// Gives an agreement's terms to its pictures' licenses. Entering and amending go on past a picture
// that's at fault, so as to name them all, and then fail, which undoes the whole change.
import calls
import ../share/countries { Country }
import ../share/terms { Terms }
import ./licenses
import ./owners
import ./pictures
import ./rows { Agreement, License, LicenseDetails, Membership }
import ./state { State }
import ./twins

pub fn saved_agreement(db: State, id: Str) -> Agreement {
  db.agreements.get(id) else fail calls.not_found("That agreement isn't on file.")
}

// ## What the claims mean

// Licenses are only entered or amended, by the rules for one, and none is withdrawn or reinstated.
spec fn is_fair(before: State, after: State) -> Bool {
  twins.none_are_made(before, after) and every id: Text {
    if before.licenses.row(id) is some(was) {
      after.licenses.row(id) is some(now)
        and now.picture_id == was.picture_id
        and now.is_withdrawn == was.is_withdrawn
        and (now == was or licenses.still_cover(before, id, now.details.terms))
    }
  }
}

spec fn is_amended(before: State, after: State, id: Str, details: LicenseDetails) -> Bool {
  was = before.licenses.row(id) else return false
  after.licenses.row(id) == License { ..was, details }
}

// Each license that has changed was in no agreement, and is now in this one, for one of these
// pictures.
spec fn only_joins(before: State, after: State, agreement_id: Str, picture_ids: [Text]) -> Bool {
  every id: Text {
    after.licenses.row(id) == before.licenses.row(id)
      or (before.licenses.row(id)?.membership is none
        and after.licenses.row(id) is some(license)
        and license.membership
          == Membership { agreement_id, is_withdrawn_alone: license.is_withdrawn }
        and license.details == before.agreements.row(agreement_id)?.details
        and picture_ids.has(license.picture_id)
        and before.pictures.row(license.picture_id)?.owner_id
          == before.agreements.row(agreement_id)?.owner_id)
  }
}

spec fn includes(db: State, agreement_id: Str, picture_id: Str) -> Bool {
  any id: Text {
    db.licenses.row(id) is some(it)
      and it.picture_id == picture_id
      and it.agreement_id() == agreement_id
  }
}

// ## Amending

pub fn amend(edit db: State, agreement_id: Str, details: LicenseDetails) {
  claim identical(db, State { ..old db, agreements: db.agreements, licenses: db.licenses })
  claim db.agreements.differs_only_at(old db.agreements, agreement_id)
  claim is_fair(old db, db)
  claim if succeeds {
    (old db).agreements.row(agreement_id) is some(was)
      and db.agreements.row(agreement_id) == Agreement { ..was, details }
  }

  // It reaches all of the agreement's licenses, and no others.
  claim if succeeds {
    every id: Text {
      if (old db).licenses.row(id)?.membership?.agreement_id == agreement_id {
        is_amended(old db, db, id, details)
      } else {
        db.licenses.row(id) == (old db).licenses.row(id)
      }
    }
  }

  db.agreements.put(agreement_id, Agreement { ..saved_agreement(db, agreement_id), details })
  var faults = List<Text>()
  ids = db.licenses_in(agreement_id)
  spec start = db
  for done, id in ids {
    invariant identical(db, State { ..start, licenses: db.licenses })
    invariant is_fair(start, db)
    invariant every other: Text {
      ids[..done].has(other) or db.licenses.row(other) == start.licenses.row(other)
    }

    invariant if faults.is_empty() {
      every i in 0..done { is_amended(start, db, ids[i], details) }
    }

    license = licenses.saved(db, id)
    licenses.rewrite(edit db, id, License { ..license, details: copy details }) catch refusal {
      faults.push(fault(db, license.picture_id, refusal.message))
    }
  }

  if not faults.is_empty() { fail refusal_for(faults) }
}

// ## Adding pictures

// `new_id` gives the id for a picture's license, if it needs a new one.
pub fn enter(
  edit db: State,
  id: Str,
  agreement: Agreement,
  picture_ids: [Text],
  new_id: fn(Str) -> Text,
) {
  _ = owners.card(db, agreement.owner_id)
  db.agreements.insert(id, agreement)
  extend_to(edit db, id, picture_ids, new_id)
}

pub fn extend_to(edit db: State, agreement_id: Str, picture_ids: [Text], new_id: fn(Str) -> Text) {
  claim identical(db, State { ..old db, licenses: db.licenses })
  claim is_fair(old db, db) and only_joins(old db, db, agreement_id, picture_ids)
  claim if succeeds {
    db.agreements.row(agreement_id)?.is_withdrawn == false
      and every picture_id in picture_ids { includes(db, agreement_id, picture_id) }
  }

  if saved_agreement(db, agreement_id).is_withdrawn {
    fail calls.invalid("This agreement is withdrawn, so no picture can be added.")
  }

  if picture_ids.is_empty() { fail calls.invalid("Tick at least one picture.") }
  var faults = List<Text>()
  for done, picture_id in picture_ids {
    invariant identical(db, State { ..old db, licenses: db.licenses })
    invariant is_fair(old db, db)
    invariant only_joins(old db, db, agreement_id, picture_ids)
    invariant if faults.is_empty() {
      every i in 0..done { includes(db, agreement_id, picture_ids[i]) }
    }

    include(edit db, agreement_id, picture_id, new_id(picture_id)) catch refusal {
      faults.push(fault(db, picture_id, refusal.message))
    }
  }

  if not faults.is_empty() { fail refusal_for(faults) }
}

fn include(edit db: State, agreement_id: Str, picture_id: Str, new_id: Str) {
  claim identical(db, State { ..old db, licenses: db.licenses })
  claim is_fair(old db, db)
  claim only_joins(old db, db, agreement_id, [picture_id])
  claim if succeeds { includes(db, agreement_id, picture_id) }

  agreement = saved_agreement(db, agreement_id)
  if pictures.saved(db, picture_id).owner_id != agreement.owner_id {
    fail calls.invalid("This picture belongs to {pictures.owner_name(db, picture_id)}.")
  }

  fresh = License {
    picture_id,
    details: agreement.details,
    membership: Membership { agreement_id },
  }

  if license_to_join(db, fresh) is some(id) {
    is_withdrawn = licenses.saved(db, id).is_withdrawn
    membership = Membership { agreement_id, is_withdrawn_alone: is_withdrawn }
    licenses.rewrite(edit db, id, License { ..fresh, is_withdrawn, membership })
  } else {
    db.licenses.insert(new_id, fresh)
  }
}

// Which license joins in place of `fresh`, if any. It fails if `fresh` has a twin that couldn't.
fn license_to_join(db: State, fresh: License) -> Text? {
  claim if succeeds and result is none {
    every id: Text { not twins.are_twins(fresh, db.licenses.row(id)) }
  }

  claim if succeeds and result is some(id) {
    db.licenses.row(id) is some(single)
      and single.membership is none
      and twins.are_twins(fresh, single)
      and are_same(single.details.terms, fresh.details.terms)
  }

  ids = twins.namesakes(db, fresh).filter(id => twins.are_twins(fresh, db.licenses.get(id)))
  for id in ids {
    twin = licenses.saved(db, id)
    if twin.membership is not none or not are_same(twin.details.terms, fresh.details.terms) {
      fail calls.invalid(why_it_cannot_join(twin, fresh))
    }
  }

  // The ids are in the order of entry.
  ids.first_where(id => not licenses.saved(db, id).is_withdrawn) else ids.first()
}

// Countries may be listed in any order.
fn are_same(one: Terms, other: Terms) -> Bool {
  Terms { ..one, territory: other.territory } == other
    and Country.all.all(it => one.territory.includes(it) == other.territory.includes(it))
}

// ## Refusals

fn why_it_cannot_join(twin: License, fresh: License) -> Text {
  copies = twin.details.terms.copy_limit.with_noun("copy", "copies")
  match twin.agreement_id() {
    none => "This picture already has {twins.described(twin)} for {copies}, which is a twin on other terms."
    some(id) if id == fresh.agreement_id() => "This picture is already in this agreement."
    some(_) =>
      "This picture already has {twins.described(twin)}, which is a twin in another agreement."
  }
}

// Titles needn't be unique, so this gives the owner's number too.
fn fault(db: State, picture_id: Str, why: Str) -> Text {
  details = db.pictures.get(picture_id)?.details else return "A deleted picture: {why}"
  number = if details.number.is_blank() { "" } else { " ({details.number})" }
  "“{details.title}”{number}: {why}"
}

fn refusal_for(faults: [Text]) -> calls.CallError {
  count = faults.size.with_noun("picture", "pictures")
  calls.invalid("This can't be saved, because of {count}.\n{faults.join("\n")}")
}
