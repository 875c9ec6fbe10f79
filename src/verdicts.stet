// Puts the saved licenses to clearance.stet, and describes its answer for the page.
import server/backend { Now, User }
import ../share/terms { Printing }
import ./calendar
import ./clearance { Gap, Subject }
import ./editions
import ./licenses { LicenseCard }
import ./owners { OwnerCard }
import ./pictures { PictureCard }
import ./rows { Want }
import ./state { State }

pub data Shortfall { license: LicenseCard, copies_left: Int, gaps: List<Gap> }

// The license that comes closest to covering the run is first.
pub data Blocker { picture: PictureCard, shortfalls: List<Shortfall> }

pub fn Blocker.want(self, printing: Printing) -> Want { Want { picture_id: @picture.id, printing } }

// `asked_at` is none unless they've been asked about all of these pictures, for just such a run.
pub data OwnerToAsk { owner: OwnerCard, blockers: List<Blocker>, asked_at: Moment? }

pub data Covered { picture: PictureCard, license: LicenseCard, left_after: Int }

pub type Outcome = cleared | blocked | no_pictures | date_passed

pub data Verdict {
  printing: Printing,
  outcome: Outcome,
  to_ask: List<OwnerToAsk>,
  covered: List<Covered>,
  most_copies: Int,
}

pub fn subject(db: State, picture_id: Str) -> Subject {
  Subject {
    picture_id,
    owner_id: pictures.saved(db, picture_id).owner_id,
    grants: licenses.ids_for(db, picture_id).map(id => licenses.grant(db, id)),
  }
}

pub fn subjects(db: State, edition_id: Str) -> List<Subject> {
  editions.saved(db, edition_id).picture_ids.map(id => subject(db, id))
}

pub fn outcome(chosen: [Subject], printing: Printing, now: Moment) -> Outcome {
  claim (result == :cleared)
    == (chosen.size > 0
      and not calendar.has_passed(printing.date, now)
      and every picture in chosen { clearance.is_covered(picture, printing) })

  if calendar.has_passed(printing.date, now) { return :date_passed }
  if clearance.clear(chosen, printing) is not none { return :cleared }
  if chosen.is_empty() { :no_pictures } else { :blocked }
}

pub fn judge(db: State, edition_id: Str, printing: Printing, now: Moment) -> Verdict {
  chosen = subjects(db, edition_id)
  Verdict {
    printing,
    outcome: outcome(chosen, printing, now),
    to_ask: owners_to_ask(db, chosen, printing),
    covered: chosen.filter_map(it => covered(db, it, printing)),
    most_copies: clearance.most_copies(chosen, printing.country, printing.date),
  }
}

// Anyone can ask what would happen. Nothing is saved.
export query try_run(
  _user: User,
  db: State,
  now: Now,
  edition_id: Text,
  printing: Printing,
) -> Verdict {
  judge(db, edition_id, printing, now)
}

pub fn owners_to_ask(db: State, chosen: [Subject], printing: Printing) -> List<OwnerToAsk> {
  groups = clearance.blockers(chosen, printing).map(group => owner_to_ask(db, group, printing))
  groups.sorted_by(group => (-group.blockers.size, group.owner.details.name[..]))
}

fn owner_to_ask(db: State, group: clearance.Blockers, printing: Printing) -> OwnerToAsk {
  blockers = group.subjects.map(it => blocker(db, it, printing))
  last_asked = owners.saved(db, group.owner_id).last_asked
  is_asked = last_asked is some(asking) and blockers.all(it => asking.wants.has(it.want(printing)))
  OwnerToAsk {
    owner: owners.card(db, group.owner_id),
    blockers,
    asked_at: if is_asked { last_asked?.at } else { none },
  }
}

fn blocker(db: State, blocking: Subject, printing: Printing) -> Blocker {
  shortfalls = blocking.grants.map(grant => Shortfall {
    license: licenses.card(db, grant.license_id),
    copies_left: grant.copies_left(),
    gaps: grant.gaps(printing),
  })

  Blocker {
    picture: pictures.card(db, blocking.picture_id),
    shortfalls: shortfalls.sorted_by(it => (it.license.is_withdrawn, it.gaps.size)),
  }
}

fn covered(db: State, candidate: Subject, printing: Printing) -> Covered? {
  grant = try candidate.license_for(printing)
  Covered {
    picture: pictures.card(db, candidate.picture_id),
    license: licenses.card(db, grant.license_id),
    left_after: grant.copies_left() - printing.copies,
  }
}
