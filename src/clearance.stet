// Decides whether a print run is cleared. These are plain functions, which know nothing of the
// store.
import time { Date }
import ../share/countries { Country }
import ../share/terms { Copies, Printing, Terms }

// A license as it stands. `copies_used` is its count, across every edition.
pub data Grant { license_id: Text, terms: Terms, is_withdrawn: Bool = false, copies_used: Size = 0 }

// One of an edition's pictures, with all of its licenses.
pub data Subject { picture_id: Text, owner_id: Text, grants: List<Grant> }

// This is the brief's rule, and the claims below hold the code to it.
pub spec fn covers(grant: Grant, printing: Printing) -> Bool {
  terms = grant.terms
  not grant.is_withdrawn
    and (if terms.territory is :only(countries) { countries.has(printing.country) } else { true })
    and terms.first_day <= printing.date
    and printing.date <= terms.last_day
    and grant.copies_used + printing.copies <= terms.copy_limit
}

pub spec fn is_covered(subject: Subject, printing: Printing) -> Bool {
  any grant in subject.grants { covers(grant, printing) }
}

// ## One license

// A way in which a license falls short of a run.
pub type Gap = withdrawn | country | not_started | ended | copies

pub fn Grant.copies_left(self) -> Int { @terms.copy_limit - @copies_used }

fn Grant.has_gap(self, gap: Gap, printing: Printing) -> Bool {
  match gap {
    :withdrawn => @is_withdrawn
    :country => not @terms.territory.includes(printing.country)
    :not_started => printing.date < @terms.first_day
    :ended => printing.date > @terms.last_day
    :copies => printing.copies > @copies_left()
  }
}

pub fn Grant.gaps(self, printing: Printing) -> List<Gap> {
  claim result.is_empty() == covers(self, printing)

  // Rights staff go by these when they ask an owner, so each is given just when it's true.
  claim result.has(:withdrawn) == @is_withdrawn
  claim result.has(:country)
    == (@terms.territory is :only(countries) and not countries.has(printing.country))
  claim result.has(:not_started) == (printing.date < @terms.first_day)
  claim result.has(:ended) == (printing.date > @terms.last_day)
  claim result.has(:copies) == (@copies_used + printing.copies > @terms.copy_limit)

  Gap.all.filter(gap => @has_gap(gap, printing))
}

// ## One picture

// Ids sort in the order that their licenses were entered.
pub spec fn are_in_order(grants: [Grant]) -> Bool {
  every j in 0..grants.size {
    every i in 0..j { grants[i].license_id < grants[j].license_id }
  }
}

pub spec fn is_preferred(chosen: Grant, other: Grant) -> Bool {
  chosen.terms.last_day < other.terms.last_day
    or (chosen.terms.last_day == other.terms.last_day and chosen.license_id <= other.license_id)
}

// Using the license that ends soonest leaves the longer ones' copies for later runs.
pub fn Subject.license_for(self, printing: Printing) -> Grant? {
  claim (result is not none) == is_covered(self, printing)
  claim if result is some(chosen) { @grants.has(chosen) and covers(chosen, printing) }
  claim if result is some(chosen) and are_in_order(@grants) {
    every other in @grants {
      if covers(other, printing) { is_preferred(chosen, other) }
    }
  }

  covering = @grants.filter(grant => grant.gaps(printing).is_empty())
  covering.min_by(grant => grant.terms.last_day)
}

// ## A whole edition

// Returns the license for each picture, in order, or none if the run isn't cleared.
pub fn clear(subjects: [Subject], printing: Printing) -> List<Grant>? {
  claim (result is not none)
    == (subjects.size > 0 and every subject in subjects { is_covered(subject, printing) })
  claim if result is some(chosen) {
    chosen.size == subjects.size and every i in 0..chosen.size {
      subjects[i].grants.has(chosen[i]) and covers(chosen[i], printing)
    }
  }

  // Whatever the terms are, no picture is printed if it has no license, or only withdrawn ones.
  claim every subject in subjects {
    if subject.grants.all(grant => grant.is_withdrawn) { result is none }
  }

  if subjects.is_empty() { return none }
  var licenses = List<Grant>()
  for subject in subjects { licenses.push(try subject.license_for(printing)) }
  licenses
}

// The pictures that one owner has to be asked about.
pub data Blockers { owner_id: Text, subjects: List<Subject> }

pub fn blockers(subjects: [Subject], printing: Printing) -> List<Blockers> {
  // Nobody is asked about a picture that isn't theirs, or that's already covered.
  claim every group in result {
    every subject in group.subjects {
      subject.owner_id == group.owner_id and not is_covered(subject, printing)
    }
  }

  claim every group in result {
    every subject in group.subjects { subjects.has(subject) }
  }

  // No blocking picture is left off the list.
  claim every subject in subjects {
    is_covered(subject, printing) or any group in result { group.subjects.has(subject) }
  }

  // An owner has one group, in which no picture is repeated.
  claim every i in 0..result.size {
    every j in 0..i { result[i].owner_id != result[j].owner_id }
  }

  claim every group in result {
    every id: Text {
      group.subjects.count(it => it.picture_id == id) <= subjects.count(it => it.picture_id == id)
    }
  }

  blocking = subjects.filter(subject => subject.license_for(printing) is none)
  owners_of(blocking).map(owner_id => Blockers {
    owner_id,
    subjects: blocking.filter(it => it.owner_id == owner_id),
  })
}

fn owners_of(subjects: [Subject]) -> List<Text> {
  claim every subject in subjects { result.has(subject.owner_id) }
  claim every i in 0..result.size {
    every j in 0..i { result[i] != result[j] }
  }

  var ids = List<Text>()
  for subject in subjects {
    if not ids.has(subject.owner_id) { ids.push(subject.owner_id) }
  }

  ids
}

// The size of the largest run that would be cleared, or 0 if none would.
pub fn most_copies(subjects: [Subject], country: Country, date: Date) -> Int {
  claim every copies: Copies {
    (copies <= result)
      == (subjects.size > 0
        and every subject in subjects { is_covered(subject, Printing { country, date, copies }) })
  }

  one_copy = Printing { country, date, copies: 1 }
  limits = subjects.map(subject => {
    usable = subject.grants.filter(grant => grant.gaps(one_copy).is_empty())
    usable.map(grant => grant.copies_left()).max() else 0
  })

  limits.min() else 0
}
