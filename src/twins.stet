// Twins are two licenses that look like one contract entered twice, which would double its copies.
import calls
import time { Date }
import ../share/countries { Country }
import ../share/terms { Terms }
import ./indexes
import ./references
import ./rows { License }
import ./state { State }

spec fn includes(terms: Terms, country: Country) -> Bool {
  if terms.territory is :only(countries) { countries.has(country) } else { true }
}

spec fn lasts_through(terms: Terms, day: Date) -> Bool { terms.first_day <= day <= terms.last_day }

spec fn share_a_country(one: Terms, other: Terms) -> Bool {
  any country: Country { includes(one, country) and includes(other, country) }
}

proof fn try_country(one: Terms, other: Terms, country: Country) {
  claim if includes(one, country) and includes(other, country) { share_a_country(one, other) }
}

fn overlap(one: Terms, other: Terms) -> Bool {
  claim result
    == (share_a_country(one, other)
      and any day: Date { lasts_through(one, day) and lasts_through(other, day) })

  proof try_country(one, other, if other.territory is :only(listed) { listed[0] } else { :kenya })
  one.first_day <= other.last_day and other.first_day <= one.last_day and match one.territory {
    :worldwide => true
    :only(countries) => countries.any(country => other.territory.includes(country))
  }
}

// Withdrawn licenses count too. One that isn't on file has no twin.
pub fn are_twins(one: License?, other: License?) -> Bool {
  (some(first), some(second)) = (one, other) else return false
  first.picture_id == second.picture_id
    and overlap(first.details.terms, second.details.terms)
    and references.comparison_key(first.details.reference)
      == references.comparison_key(second.details.reference)
}

// The ids of the picture's licenses that have this one's reference, which may include its own.
pub fn namesakes(db: State, license: License) -> List<Text> {
  claim every id: Text {
    if are_twins(license, db.licenses.row(id)) { result.has(id) }
  }

  db.licenses.all_with_key(it => it.reference, indexes.reference_key(license)).keys()
}

// Withdrawing either twin mends the pair.
pub fn is_entered_twice(db: State, id: Str, license: License) -> Bool {
  claim result
    == (not license.is_withdrawn and any other_id: Text {
      other = db.licenses.row(other_id)
      other_id != id and other?.is_withdrawn == false and are_twins(license, other)
    })

  not license.is_withdrawn and namesakes(db, license).any(other_id => {
    other = db.licenses.get(other_id) else panic("its key was just listed")
    other_id != id and not other.is_withdrawn and are_twins(license, other)
  })
}

spec fn is_new_twin(db: State, id: Str, license: License, other_id: Str) -> Bool {
  other = db.licenses.row(other_id)
  other_id != id and are_twins(license, other) and not are_twins(db.licenses.row(id), other)
}

pub spec fn none_are_made(before: State, after: State) -> Bool {
  every id: Text {
    every other_id: Text {
      if other_id != id and are_twins(after.licenses.row(id), after.licenses.row(other_id)) {
        are_twins(before.licenses.row(id), before.licenses.row(other_id))
      }
    }
  }
}

// Call this before saving `license` under `id`. Twins that are already saved can still be amended.
pub fn check_none_is_made(db: State, id: Str, license: License) {
  claim succeeds == every other_id: Text { not is_new_twin(db, id, license, other_id) }

  was = db.licenses.get(id)
  other_ids = namesakes(db, license)
  for done, other_id in other_ids {
    invariant every i in 0..done { not is_new_twin(db, id, license, other_ids[i]) }

    other = db.licenses.get(other_id) else panic("its key was just listed")
    if other_id != id and are_twins(license, other) and not are_twins(was, other) {
      fail calls.invalid(refusal(other), field: "reference")
    }
  }
}

fn refusal(on_file: License) -> Text {
  "This picture already has {described(on_file)}. "
    + "Amend that one, or use another reference for separate terms."
}

pub fn described(on_file: License) -> Text {
  terms = on_file.details.terms
  kind = if on_file.is_withdrawn { "the withdrawn license" } else { "license" }
  "{kind} {on_file.details.reference} "
    + "({terms.territory.in_words()}, {terms.first_day} to {terms.last_day})"
}
