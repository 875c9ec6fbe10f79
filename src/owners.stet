// The people and organizations that own pictures.
import calls { Edit, Seen }
import server/backend { Tx, User }
import ../share/terms { Printing }
import ./access
import ./indexes
import ./rows { Owner, OwnerDetails }
import ./state { State }

pub data OwnerCard { key id: Text, details: OwnerDetails }

pub fn saved(db: State, id: Str) -> Owner {
  db.owners.get(id) else fail calls.not_found("That owner isn't on file.")
}

pub fn card(db: State, id: Str) -> OwnerCard { OwnerCard { id, details: saved(db, id).details } }

// When their last letter was sent, if it asked for all of these pictures for this run.
pub fn asked_at(
  db: State,
  id: Str,
  run_id: Text?,
  printing: Printing,
  picture_ids: [Text],
) -> Moment? {
  asking = try saved(db, id).last_asked
  wants = asking.wants.filter(
    it => it.printing == printing and (it.run_id is none or it.run_id == run_id)
  )
  is_asked = picture_ids.all(picture_id => wants.any(it => it.picture_id == picture_id))
  if is_asked { asking.at } else { none }
}

export query cards(_user: User, db: State) -> List<OwnerCard> {
  db.owners.all_by(it => it.name).keys().map(id => card(db, id))
}

export mutation add(edit db: State, edit tx: Tx, details: OwnerDetails) -> Text {
  access.permit(tx.role, :manage_rights)
  id = tx.new_id()
  check_name(db, id, details.name)
  db.owners.insert(id, Owner { details })
  id
}

export mutation update(
  edit db: State,
  edit tx: Tx,
  id: Text,
  change: Edit<OwnerDetails>,
) -> OwnerDetails {
  access.permit(tx.role, :manage_rights)
  var owner = saved(db, id)
  owner.details = change.over(owner.details)
  check_name(db, id, owner.details.name)
  db.owners.put(id, owner)
  owner.details
}

export mutation delete(edit db: State, edit tx: Tx, seen: Seen<OwnerCard>) {
  access.permit(tx.role, :manage_rights)
  id = seen.value.id
  seen.check_unchanged(card(db, id))
  if db.pictures.count_by(it => it.owner, id) > 0 {
    fail calls.invalid("This owner still has pictures. Move or delete those first.")
  }

  db.owners.remove(id)
}

// Two spellings of one owner would split their blocking pictures into two groups.
fn check_name(db: State, id: Str, name: Str) {
  if db.owners.find(it => it.name, indexes.name_key(name)) is some((other_id, other))
      and other_id != id {
    fail calls.invalid("{other.details.name} is already listed.", field: "name")
  }
}
