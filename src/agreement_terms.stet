// Gives an agreement's terms to its pictures' licenses. These functions go on past a picture that's
// at fault, so as to name them all, and then fail, which undoes the whole change.
import calls
import ../share/countries { Country }
import ../share/terms { Terms }
import ./agreements
import ./licenses
import ./owners
import ./pictures
import ./rows { Agreement, License, LicenseDetails, Membership }
import ./state { State }
import ./twins

pub fn amend(edit db: State, agreement_id: Str, details: LicenseDetails) {
  db.agreements.put(agreement_id, Agreement { ..agreements.saved(db, agreement_id), details })
  var faults = List<Text>()
  for id in db.licenses_in(agreement_id) {
    license = licenses.saved(db, id)
    licenses.rewrite(edit db, id, License { ..license, details: copy details }) catch refusal {
      faults.push(fault(db, license.picture_id, refusal.message))
    }
  }

  if not faults.is_empty() { fail refusal_for(faults) }
}

// `new_id` gives the id for a picture's license, if it needs a new one.
pub fn enter(
  edit db: State,
  id: Str,
  agreement: Agreement,
  picture_ids: [Text],
  new_id: fn(Str) -> Text,
) {
  _ = owners.card(db, agreement.owner_id)
  db.agreements.insert(id, agreement)
  extend_to(edit db, id, picture_ids, new_id)
}

pub fn extend_to(edit db: State, agreement_id: Str, picture_ids: [Text], new_id: fn(Str) -> Text) {
  if agreements.saved(db, agreement_id).is_withdrawn {
    fail calls.invalid("This agreement is withdrawn, so no picture can be added.")
  }

  if picture_ids.is_empty() { fail calls.invalid("Tick at least one picture.") }
  var faults = List<Text>()
  for picture_id in picture_ids {
    include(edit db, agreement_id, picture_id, new_id(picture_id)) catch refusal {
      faults.push(fault(db, picture_id, refusal.message))
    }
  }

  if not faults.is_empty() { fail refusal_for(faults) }
}

fn include(edit db: State, agreement_id: Str, picture_id: Str, new_id: Str) {
  agreement = agreements.saved(db, agreement_id)
  if pictures.saved(db, picture_id).owner_id != agreement.owner_id {
    fail calls.invalid("This picture belongs to {pictures.owner_name(db, picture_id)}.")
  }

  fresh = License {
    picture_id,
    details: agreement.details,
    membership: Membership { agreement_id },
  }

  if license_to_join(db, fresh) is some(id) {
    is_withdrawn = licenses.saved(db, id).is_withdrawn
    membership = Membership { agreement_id, is_withdrawn_alone: is_withdrawn }
    licenses.rewrite(edit db, id, License { ..fresh, is_withdrawn, membership })
  } else {
    db.licenses.insert(new_id, fresh)
  }
}

// Which license joins in place of `fresh`, if any. It fails if `fresh` has a twin that couldn't.
fn license_to_join(db: State, fresh: License) -> Text? {
  ids = twins.namesakes(db, fresh).filter(id => twins.are_twins(fresh, db.licenses.get(id)))
  for id in ids {
    twin = licenses.saved(db, id)
    if twin.membership is not none or not are_same(twin.details.terms, fresh.details.terms) {
      fail calls.invalid(why_it_cannot_join(twin, fresh))
    }
  }

  // The ids are in the order of entry.
  ids.first_where(id => not licenses.saved(db, id).is_withdrawn) else ids.first()
}

// Countries may be listed in any order.
fn are_same(one: Terms, other: Terms) -> Bool {
  Terms { ..one, territory: other.territory } == other
    and Country.all.all(it => one.territory.includes(it) == other.territory.includes(it))
}

// ## Refusals

fn why_it_cannot_join(twin: License, fresh: License) -> Text {
  copies = twin.details.terms.copy_limit.with_noun("copy", "copies")
  match twin.agreement_id() {
    none => "This picture already has {twins.described(twin)} for {copies}, which is a twin on other terms."
    some(id) if id == fresh.agreement_id() => "This picture is already in this agreement."
    some(_) =>
      "This picture already has {twins.described(twin)}, which is a twin in another agreement."
  }
}

// Titles needn't be unique, so this gives the owner's number too.
fn fault(db: State, picture_id: Str, why: Str) -> Text {
  details = db.pictures.get(picture_id)?.details else return "A deleted picture: {why}"
  number = if details.number.is_blank() { "" } else { " ({details.number})" }
  "“{details.title}”{number}: {why}"
}

fn refusal_for(faults: [Text]) -> calls.CallError {
  count = faults.size.with_noun("picture", "pictures")
  calls.invalid("This can't be saved, because of {count}.\n{faults.join("\n")}")
}
