// What has to be true of all the saved rows together. state.stet names each of these, and tests it
// on the rows that a change has touched.
import ./state { State }

// A reference can be broken from either end, so each takes two tests.
pub fn pictures_have_owners(before: State, after: State) -> Bool {
  after.pictures.all_new_values(before.pictures, it => it.owner_id, id => after.owners.has(id))
    and after.owners.all_changes(before.owners, (id, _, owner) => {
      owner is not none or after.pictures.count_by(it => it.owner, id) == 0
    })
}

pub fn licenses_have_pictures(before: State, after: State) -> Bool {
  after.licenses.all_new_values(before.licenses, it => it.picture_id, id => after.pictures.has(id))
    and after.pictures.all_changes(before.pictures, (id, _, picture) => {
      picture is not none or after.licenses.count_by(it => it.picture, id) == 0
    })
}

pub fn editions_have_pictures(before: State, after: State) -> Bool {
  only_listed_are_added = after.editions.all_changes(before.editions, (_, was, now) => {
    edition = now else return true
    edition.picture_ids.all(
      id => after.pictures.has(id) or (was is some(earlier) and earlier.picture_ids.has(id))
    )
  })

  only_listed_are_added and after.pictures.all_changes(before.pictures, (id, _, picture) => {
    picture is not none or after.editions.count_by(it => it.picture, id) == 0
  })
}

pub fn runs_have_editions(before: State, after: State) -> Bool {
  after.runs.all_new_values(before.runs, it => it.edition_id, id => after.editions.has(id))
    and after.editions.all_changes(before.editions, (id, _, edition) => {
      edition is not none or after.runs.count_by(it => it.edition, id) == 0
    })
}
