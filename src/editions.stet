// Editions, and the pictures that are chosen for them.
import calls { Edit, Seen }
import fields
import server/backend { Tx, User }
import ./access
import ./pictures { PictureCard }
import ./printed_runs
import ./rows { Edition, EditionDetails }
import ./state { State }

pub data EditionCard { key id: Text, details: EditionDetails, picture_count: Int }

pub EditionCard is fields.Fields

pub fn saved(db: State, id: Str) -> Edition {
  db.editions.get(id) else fail calls.not_found("That edition isn't on file.")
}

pub fn card(db: State, id: Str) -> EditionCard {
  edition = saved(db, id)
  EditionCard { id, details: edition.details, picture_count: edition.picture_ids.size }
}

export query list(_user: User, db: State) -> List<EditionCard> {
  db.editions.all().keys().map(id => card(db, id))
}

export query one(_user: User, db: State, id: Text) -> EditionCard { card(db, id) }

export query pictures_of(_user: User, db: State, id: Text) -> List<PictureCard> {
  pictures.cards(db, saved(db, id).picture_ids)
}

export query using(_user: User, db: State, picture_id: Text) -> List<EditionCard> {
  db.editions.all_with_key(it => it.picture, picture_id).keys().map(id => card(db, id))
}

// A new edition of a book usually starts with the pictures of the one before, which is `based_on`.
export mutation add(edit db: State, edit tx: Tx, based_on: Text?, details: EditionDetails) -> Text {
  access.permit(tx.role, :manage_printing)
  id = tx.new_id()
  db.editions.insert(id, Edition { details })
  if based_on is some(earlier_id) { include(edit db, id, saved(db, earlier_id).picture_ids) }
  id
}

export mutation update(
  edit db: State,
  edit tx: Tx,
  id: Text,
  change: Edit<EditionDetails>,
) -> EditionDetails {
  access.permit(tx.role, :manage_printing)
  var edition = saved(db, id)
  edition.details = change.over(edition.details)
  db.editions.put(id, edition)
  edition.details
}

// The page sends only what to add or remove, so two editors can choose pictures at the same time.
export mutation add_pictures(edit db: State, edit tx: Tx, id: Text, picture_ids: List<Text>) {
  access.permit(tx.role, :manage_printing)
  printed_runs.keep_for_edition(edit db, id, tx.now)
  include(edit db, id, picture_ids)
}

fn include(edit db: State, id: Str, picture_ids: [Text]) {
  var edition = saved(db, id)
  spec earlier = edition.picture_ids
  for picture_id in picture_ids {
    invariant every chosen in edition.picture_ids { earlier.has(chosen) or db.pictures.has(chosen) }
    invariant if earlier.all_distinct(it => it) { edition.picture_ids.all_distinct(it => it) }

    if not db.pictures.has(picture_id) {
      fail calls.invalid("One of those pictures has been deleted.")
    }

    if not edition.picture_ids.has(picture_id) { edition.picture_ids.push(picture_id) }
  }

  db.editions.put(id, edition)
}

export mutation remove_picture(edit db: State, edit tx: Tx, id: Text, picture_id: Text) {
  access.permit(tx.role, :manage_printing)
  printed_runs.keep_for_edition(edit db, id, tx.now)
  var edition = saved(db, id)
  edition.picture_ids.retain(other => other != picture_id)
  db.editions.put(id, edition)
}

export mutation delete(edit db: State, edit tx: Tx, seen: Seen<EditionCard>) {
  access.permit(tx.role, :manage_printing)
  id = seen.value.id
  seen.check_unchanged(card(db, id))
  if db.runs.count_by(it => it.edition, id) > 0 {
    fail calls.invalid("This edition has print runs, so it can't be deleted.")
  }

  db.editions.remove(id)
}
