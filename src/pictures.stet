// The catalog of pictures.
import calls { Edit, Seen }
import fields
import extra/text_order
import server/backend { Tx, User }
import ./access
import ./owners
import ./rows { Picture, PictureDetails }
import ./state { State }

pub data PictureCard {
  key id: Text,
  details: PictureDetails,
  owner_id: Text,
  owner: Text,
  preview_version: Text?,
}

pub PictureCard is fields.Fields

// `owner_id` is none until an owner has been chosen.
pub data PictureForm { details: PictureDetails, owner_id: Text? }

pub fn saved(db: State, id: Str) -> Picture {
  db.pictures.get(id) else fail calls.not_found("That picture isn't on file.")
}

pub fn card(db: State, id: Str) -> PictureCard {
  picture = saved(db, id)
  PictureCard {
    id,
    details: picture.details,
    owner_id: picture.owner_id,
    owner: owners.card(db, picture.owner_id).details.name,
    preview_version: picture.preview?.version,
  }
}

pub fn owner_name(db: State, id: Str) -> Text {
  db.owners.read(saved(db, id).owner_id, owner => Text(owner.details.name))
    else panic("an invariant keeps a picture's owner on file")
}

// They come in order of title.
pub fn cards(db: State, ids: [Text]) -> List<PictureCard> {
  var found = ids.map(id => card(db, id))
  text_order.sort_by(edit found, picture => picture.details.title)
  found
}

export query list(_user: User, db: State) -> List<PictureCard> {
  cards(db, db.pictures.all().keys())
}

export query one(_user: User, db: State, id: Text) -> PictureCard { card(db, id) }

export mutation add(edit db: State, edit tx: Tx, picture: PictureForm) -> Text {
  access.permit(tx.role, :manage_rights)
  (id, owner_id) = (tx.new_id(), chosen_owner(db, picture))
  db.pictures.insert(id, Picture { owner_id, details: picture.details })
  id
}

export mutation update(
  edit db: State,
  edit tx: Tx,
  id: Text,
  change: Edit<PictureForm>,
) -> PictureForm {
  access.permit(tx.role, :manage_rights)
  var picture = saved(db, id)
  typed = change.over(PictureForm { details: picture.details, owner_id: picture.owner_id })
  picture.details = typed.details
  picture.owner_id = chosen_owner(db, typed)
  db.pictures.put(id, picture)
  typed
}

export mutation delete(edit db: State, edit tx: Tx, seen: Seen<PictureCard>) {
  access.permit(tx.role, :manage_rights)
  id = seen.value.id
  seen.check_unchanged(card(db, id))
  if db.editions.count_by(it => it.picture, id) > 0 {
    fail calls.invalid("An edition uses this picture, so it can't be deleted.")
  }

  if db.licenses.count_by(it => it.picture, id) > 0 {
    fail calls.invalid("This picture still has licenses, so it can't be deleted.")
  }

  db.pictures.remove(id)
}

fn chosen_owner(db: State, picture: PictureForm) -> Text {
  if picture.owner_id is some(id) and db.owners.has(id) { return id }
  fail calls.invalid("Choose an owner from the list.", field: "owner_id")
}
