// What each owner has to be asked for, across all of the blocked runs.
import calls { Seen }
import fields
import time { Date }
import xxh
import server/backend { Now, Tx, User }
import ../share/terms { Printing }
import ./access
import ./editions { EditionCard }
import ./owners { OwnerCard }
import ./pictures { PictureCard }
import ./rows { Asking, Owner, Want }
import ./runs
import ./state { State }
import ./verdicts { Blocker, OwnerToAsk }

// One owner's part in blocking one run.
data Holdup { run_id: Text, edition: EditionCard, printing: Printing, group: OwnerToAsk }

// The soonest run comes first.
fn holdups(db: State, now: Moment) -> List<Holdup> {
  var found = List<Holdup>()
  for row in db.runs.all() {
    run = row.value()
    for group in runs.owners_to_ask(db, row.key(), run, now) {
      edition = editions.card(db, run.edition_id)
      found.push(Holdup { run_id: row.key(), edition, printing: run.printing, group })
    }
  }

  found.sorted_by(holdup => holdup.printing.date)
}

fn wants_in(held: [Holdup]) -> List<Want> {
  held.flat_map(it => it.group.blockers.map(blocker => Want {
    picture_id: blocker.picture.id,
    printing: it.printing,
    run_id: it.run_id,
  }))
}

// ## All of the owners

pub type Progress = to_ask | asked | nothing_needed

pub data OwnerSummary {
  owner: OwnerCard,
  progress: Progress,
  picture_count: Int,
  blocking_count: Int,
  needed_by: Date?,
}

pub OwnerSummary is fields.Fields

export query summaries(_user: User, db: State, now: Now) -> List<OwnerSummary> {
  held = holdups(db, now)
  db.owners
    .all_by(it => it.name)
    .keys()
    .map(id => summary(db, id, held.filter(it => it.group.owner.id == id)))
}

fn summary(db: State, owner_id: Str, held: [Holdup]) -> OwnerSummary {
  OwnerSummary {
    owner: owners.card(db, owner_id),
    progress: progress(held),
    picture_count: db.pictures.count_by(it => it.owner, owner_id),
    blocking_count: Set.of(wants_in(held).map(want => copy want.picture_id)).size,
    needed_by: held.first()?.printing.date,
  }
}

fn progress(held: [Holdup]) -> Progress {
  if held.is_empty() { return :nothing_needed }
  if held.any(it => it.group.asked_at is none) { :to_ask } else { :asked }
}

// ## One owner

// Stands for a letter, which can ask for too much to be sent back in a call. The checksum only has
// to notice a change.
pub data Request { owner_id: Text, checksum: Text }

fn request_for(owner_id: Str, wants: [Want]) -> Request {
  var hash = xxh.Xxh64()
  for want in wants {
    Printing { country, date, copies } = want.printing
    hash.add("{want.run_id else ""} {want.picture_id} {country.name} {date} {copies}\n")
  }

  Request { owner_id, checksum: "{hash.digest()}" }
}

// `blocked_by` has positions in the report's `blockers`.
pub data WaitingRun {
  key run_id: Text,
  edition: EditionCard,
  printing: Printing,
  asked_at: Moment?,
  blocked_by: List<Size>,
}

// A picture often blocks many runs in the same way, so `blockers` has each of those ways once.
pub data OwnerReport {
  owner: OwnerCard,
  pictures: List<PictureCard>,
  waiting: List<WaitingRun>,
  blockers: List<Blocker>,
  request: Request,
}

fn holdups_by(db: State, owner_id: Str, now: Moment) -> List<Holdup> {
  holdups(db, now).filter(it => it.group.owner.id == owner_id)
}

export query of_owner(_user: User, db: State, now: Now, owner_id: Text) -> OwnerReport {
  held = holdups_by(db, owner_id, now)
  var positions = Map<Blocker, Size>()
  waiting = held.map(it => WaitingRun {
    run_id: it.run_id,
    edition: it.edition,
    printing: it.printing,
    asked_at: it.group.asked_at,
    blocked_by: it.group.blockers.map(blocker => positions.get_or_insert(blocker, positions.size)),
  })

  OwnerReport {
    owner: owners.card(db, owner_id),
    pictures: pictures.cards(db, db.pictures.all_with_key(it => it.owner, owner_id).keys()),
    request: request_for(owner_id, wants_in(held)),
    waiting,
    blockers: positions.keys(),
  }
}

// The app sends nothing itself. This notes that someone has, so that editors know, and nobody asks
// twice.
export mutation mark_asked(edit db: State, edit tx: Tx, seen: Seen<Request>) {
  access.permit(tx.role, :manage_rights)
  owner_id = seen.value.owner_id
  owner = owners.saved(db, owner_id)
  wants = wants_in(holdups_by(db, owner_id, tx.now))
  seen.check_unchanged(request_for(owner_id, wants))
  db.owners.put(owner_id, Owner { ..owner, last_asked: Asking { at: tx.now, wants } })
}
