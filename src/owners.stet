// The people and organizations that own pictures.
import calls { Edit, Seen }
import server/backend { Tx, User }
import ../share/terms { Printing }
import ./access
import ./indexes
import ./rows { Owner, OwnerDetails }
import ./state { State }

pub data OwnerCard { key id: Text, details: OwnerDetails }

fn not_on_file() -> calls.CallError { calls.not_found("That owner isn't on file.") }

// This copies their last letter, which can be very long, so it's only for changing the row.
pub fn saved(db: State, id: Str) -> Owner { db.owners.get(id) else fail not_on_file() }

pub fn card(db: State, id: Str) -> OwnerCard {
  details = db.owners.read(id, owner => copy owner.details) else fail not_on_file()
  OwnerCard { id, details }
}

// When their last letter was sent, if it asked for all of these pictures for this run.
pub fn asked_at(
  db: State,
  id: Str,
  run_id: Text?,
  printing: Printing,
  picture_ids: [Text],
) -> Moment? {
  db.owners.read(id, owner => {
    asking = try owner.last_asked
    asked = asking.pictures_for(run_id, printing)
    if picture_ids.all(it => asked.has(it)) { some(asking.at) } else { none }
  }) else fail not_on_file()
}

export query cards(_user: User, db: State) -> List<OwnerCard> {
  db.owners.all_by(it => it.name).keys().map(id => card(db, id))
}

export mutation add(edit db: State, edit tx: Tx, details: OwnerDetails) -> Text {
  access.permit(tx.role, :manage_rights)
  id = tx.new_id()
  check_name(db, id, details.name)
  db.owners.insert(id, Owner { details })
  id
}

export mutation update(
  edit db: State,
  edit tx: Tx,
  id: Text,
  change: Edit<OwnerDetails>,
) -> OwnerDetails {
  access.permit(tx.role, :manage_rights)
  var owner = saved(db, id)
  owner.details = change.over(owner.details)
  check_name(db, id, owner.details.name)
  db.owners.put(id, owner)
  owner.details
}

export mutation delete(edit db: State, edit tx: Tx, seen: Seen<OwnerCard>) {
  access.permit(tx.role, :manage_rights)
  id = seen.value.id
  seen.check_unchanged(card(db, id))
  if db.pictures.count_by(it => it.owner, id) > 0 {
    fail calls.invalid("This owner still has pictures. Move or delete those first.")
  }

  if db.agreements.count_by(it => it.owner, id) > 0 {
    fail calls.invalid("This owner has granted an agreement, so it can't be deleted.")
  }

  db.owners.remove(id)
}

// Two spellings of one owner would split their blocking pictures into two groups.
fn check_name(db: State, id: Str, name: Str) {
  if db.owners.find(it => it.name, indexes.name_key(name)) is some((other_id, other))
      and other_id != id {
    fail calls.invalid("{other.details.name} is already listed.", field: "name")
  }
}
