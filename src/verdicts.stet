// Puts the saved licenses to clearance.stet, and describes its answer for the page.
import server/backend { Now, User }
import ../share/terms { Copies, Printing }
import ./calendar
import ./clearance { Gap, Grant, Subject }
import ./editions
import ./licenses { LicenseCard }
import ./owners { OwnerCard }
import ./pictures { PictureCard }
import ./state { State }

pub data Shortfall { license: LicenseCard, copies_left: Int, gaps: List<Gap> }

// The license that comes closest to covering the run is first.
pub data Blocker { picture: PictureCard, shortfalls: List<Shortfall> }

// `asked_at` is none unless they've been asked about all of these pictures, for this very run.
pub data OwnerToAsk { owner: OwnerCard, blockers: List<Blocker>, asked_at: Moment? }

pub data Covered { picture: PictureCard, license: LicenseCard, left_after: Int }

pub type Outcome = cleared | blocked | no_pictures | date_passed

pub data Verdict {
  printing: Printing,
  outcome: Outcome,
  to_ask: List<OwnerToAsk>,
  covered: List<Covered>,
  most_copies: Int,
}

// ## What the claims mean
// These read the saved rows for themselves, and not by the index that the code uses.

pub spec fn saved_grant(db: State, picture_id: Str, license_id: Str) -> Grant? {
  license = try db.licenses.row(license_id)
  if license.picture_id != picture_id { return none }
  Grant {
    license_id,
    terms: license.details.terms,
    is_withdrawn: license.is_withdrawn,
    copies_used: db.copies_used.row(license_id) else 0,
  }
}

pub spec fn is_licensed(db: State, picture_id: Str, printing: Printing) -> Bool {
  any id: Text {
    saved_grant(db, picture_id, id) is some(grant) and clearance.covers(grant, printing)
  }
}

pub spec fn is_cleared(db: State, picture_ids: [Text], printing: Printing, now: Moment) -> Bool {
  picture_ids.size > 0
    and not calendar.has_passed(printing.date, now)
    and every id in picture_ids { is_licensed(db, id, printing) }
}

pub spec fn are_on_file(db: State, picture_ids: [Text]) -> Bool {
  every id in picture_ids { db.pictures.row(id) is not none }
}

// Of a picture's licenses that cover the run, it ends soonest, and on a tie was entered first.
pub spec fn is_first_choice(
  db: State,
  picture_id: Str,
  printing: Printing,
  license_id: Str,
) -> Bool {
  chosen = saved_grant(db, picture_id, license_id) else return false
  clearance.covers(chosen, printing) and every id: Text {
    if saved_grant(db, picture_id, id) is some(other) and clearance.covers(other, printing) {
      clearance.is_preferred(chosen, other)
    }
  }
}

// It has the picture's own owner, all of its licenses in order, and no other picture's.
spec fn is_as_saved(db: State, fetched: Subject) -> Bool {
  db.pictures.row(fetched.picture_id)?.owner_id == fetched.owner_id
    and clearance.are_in_order(fetched.grants)
    and (every grant in fetched.grants {
      saved_grant(db, fetched.picture_id, grant.license_id) == grant
    })
    and every id: Text {
      if saved_grant(db, fetched.picture_id, id) is some(grant) { fetched.grants.has(grant) }
    }
}

spec fn is_listed(groups: [OwnerToAsk], picture_id: Str) -> Bool {
  any group in groups {
    any it in group.blockers { it.picture.id == picture_id }
  }
}

// Each of the picture's licenses is shown, with that license's own gaps.
spec fn describes(listed: Blocker, blocking: Subject, printing: Printing) -> Bool {
  listed.picture.id == blocking.picture_id
    and listed.shortfalls.size == blocking.grants.size
    and every grant in blocking.grants {
      any it in listed.shortfalls {
        it.license.id == grant.license_id
          and it.gaps == grant.gaps(printing)
          and it.copies_left == grant.terms.copy_limit - grant.copies_used
      }
    }
}

spec fn has_exact_remainder(db: State, shown: Covered, printing: Printing) -> Bool {
  grant = saved_grant(db, shown.picture.id, shown.license.id) else return false
  grant.copies_used + printing.copies + shown.left_after == grant.terms.copy_limit
}

// ## Judging a run

pub fn subject(db: State, picture_id: Str) -> Subject {
  claim succeeds == (db.pictures.row(picture_id) is not none)
  claim if succeeds { result.picture_id == picture_id and is_as_saved(db, result) }

  Subject {
    picture_id,
    owner_id: pictures.saved(db, picture_id).owner_id,
    grants: licenses.ids_for(db, picture_id).map(id => licenses.grant(db, id)),
  }
}

pub fn subjects(db: State, edition_id: Str) -> List<Subject> {
  spec picture_ids = db.editions.row(edition_id)?.picture_ids else []
  claim if succeeds {
    result.size == picture_ids.size and every i in 0..result.size {
      result[i].picture_id == picture_ids[i] and is_as_saved(db, result[i])
    }
  }

  editions.saved(db, edition_id).picture_ids.map(id => subject(db, id))
}

pub fn outcome(chosen: [Subject], printing: Printing, now: Moment) -> Outcome {
  claim (result == :cleared)
    == (chosen.size > 0
      and not calendar.has_passed(printing.date, now)
      and every picture in chosen { clearance.is_covered(picture, printing) })
  claim (result == :date_passed) == calendar.has_passed(printing.date, now)
  claim (result == :no_pictures) == (chosen.size == 0 and result != :date_passed)

  if calendar.has_passed(printing.date, now) { return :date_passed }
  if clearance.clear(chosen, printing) is not none { return :cleared }
  if chosen.is_empty() { :no_pictures } else { :blocked }
}

// `run_id` is none for a run that hasn't been proposed.
pub fn judge(
  db: State,
  edition_id: Str,
  run_id: Text?,
  printing: Printing,
  now: Moment,
) -> Verdict {
  spec picture_ids = db.editions.row(edition_id)?.picture_ids else []
  claim if succeeds { are_on_file(db, picture_ids) and result.printing == printing }
  claim if succeeds {
    (result.outcome == :cleared) == is_cleared(db, picture_ids, printing, now)
  }

  // The page only lists the pictures of a run that's blocked.
  claim if succeeds and picture_ids.size > 0 and not calendar.has_passed(printing.date, now) {
    result.outcome is :cleared | :blocked
  }

  // Each picture that no license covers is listed under its owner, and no other is.
  claim if succeeds {
    every id in picture_ids {
      is_licensed(db, id, printing) or is_listed(result.to_ask, id)
    }
  }

  claim if succeeds {
    every group in result.to_ask {
      every it in group.blockers {
        picture_ids.has(it.picture.id)
          and not is_licensed(db, it.picture.id, printing)
          and db.pictures.row(it.picture.id)?.owner_id == group.owner.id
      }
    }
  }

  // What each of those lacks is worked out from its saved licenses.
  claim if succeeds {
    every group in result.to_ask {
      every it in group.blockers {
        any saved: Subject { is_as_saved(db, saved) and describes(it, saved, printing) }
      }
    }
  }

  // Each of the rest is shown with the license that ledger.record will charge.
  claim if succeeds {
    every id in picture_ids {
      if is_licensed(db, id, printing) {
        any it in result.covered { it.picture.id == id }
      }
    }
  }

  claim if succeeds {
    every it in result.covered {
      picture_ids.has(it.picture.id) and is_first_choice(db, it.picture.id, printing, it.license.id)
    }
  }

  // The figures that an editor plans the next run by are exact.
  claim if succeeds {
    every it in result.covered { has_exact_remainder(db, it, printing) }
  }

  claim if succeeds {
    every copies: Copies {
      (copies <= result.most_copies)
        == (picture_ids.size > 0
          and every id in picture_ids { is_licensed(db, id, Printing { ..printing, copies }) })
    }
  }

  chosen = subjects(db, edition_id)
  prove every it in chosen {
    every other: Printing {
      clearance.is_covered(it, other) == is_licensed(db, it.picture_id, other)
    }
  }

  Verdict {
    printing,
    outcome: outcome(chosen, printing, now),
    to_ask: owners_to_ask(db, chosen, run_id, printing),
    covered: chosen.filter_map(it => covered(db, it, printing)),
    most_copies: clearance.most_copies(chosen, printing.country, printing.date),
  }
}

// Anyone can ask what would happen. Nothing is saved.
export query try_run(
  _user: User,
  db: State,
  now: Now,
  edition_id: Text,
  printing: Printing,
) -> Verdict {
  spec picture_ids = db.editions.row(edition_id)?.picture_ids else []
  claim if succeeds {
    result.printing == printing
      and (result.outcome == :cleared) == is_cleared(db, picture_ids, printing, now)
  }

  judge(db, edition_id, none, printing, now)
}

pub fn owners_to_ask(
  db: State,
  chosen: [Subject],
  run_id: Text?,
  printing: Printing,
) -> List<OwnerToAsk> {
  claim if succeeds {
    every it in chosen {
      clearance.is_covered(it, printing) or is_listed(result, it.picture_id)
    }
  }

  claim if succeeds {
    every group in result {
      every listed in group.blockers {
        any it in chosen {
          describes(listed, it, printing)
            and it.owner_id == group.owner.id
            and not clearance.is_covered(it, printing)
        }
      }
    }
  }

  groups =
    clearance.blockers(chosen, printing).map(group => owner_to_ask(db, group, run_id, printing))
  groups.sorted_by(group => (-group.blockers.size, group.owner.details.name[..]))
}

fn owner_to_ask(
  db: State,
  group: clearance.Blockers,
  run_id: Text?,
  printing: Printing,
) -> OwnerToAsk {
  claim if succeeds {
    result.owner.id == group.owner_id
      and result.blockers.size == group.subjects.size
      and every i in 0..group.subjects.size {
        describes(result.blockers[i], group.subjects[i], printing)
      }
  }

  blockers = group.subjects.map(it => blocker(db, it, printing))
  picture_ids = group.subjects.map(it => copy it.picture_id)
  OwnerToAsk {
    owner: owners.card(db, group.owner_id),
    blockers,
    asked_at: owners.asked_at(db, group.owner_id, run_id, printing, picture_ids),
  }
}

fn blocker(db: State, blocking: Subject, printing: Printing) -> Blocker {
  claim if succeeds { describes(result, blocking, printing) }

  shortfalls = blocking.grants.map(grant => Shortfall {
    license: licenses.card(db, grant.license_id),
    copies_left: grant.copies_left(),
    gaps: grant.gaps(printing),
  })

  Blocker {
    picture: pictures.card(db, blocking.picture_id),
    shortfalls: shortfalls.sorted_by(it => (it.license.is_withdrawn, it.gaps.size)),
  }
}

fn covered(db: State, candidate: Subject, printing: Printing) -> Covered? {
  claim if succeeds {
    (result is not none) == clearance.is_covered(candidate, printing)
  }

  claim if succeeds and is_as_saved(db, candidate) {
    if result is some(it) {
      it.picture.id == candidate.picture_id
        and is_first_choice(db, it.picture.id, printing, it.license.id)
        and has_exact_remainder(db, it, printing)
    }
  }

  grant = try candidate.license_for(printing)
  Covered {
    picture: pictures.card(db, candidate.picture_id),
    license: licenses.card(db, grant.license_id),
    left_after: grant.copies_left() - printing.copies,
  }
}
