// How many copies of a recorded run the printer delivered. A run counts as its newest figure.
import calls { Seen }
import server/backend { Tx }
import ../share/terms { Copies }
import ./access
import ./licenses
import ./pictures
import ./rows { Charge, Delivery }
import ./runs
import ./state { State, stamp }

// What someone goes by when they enter a figure. Figures are only ever added, so their number shows
// a colleague's, even if it repeats an earlier one.
pub data Figures { run_id: Text, count: Int }

export mutation enter(edit db: State, edit tx: Tx, seen: Seen<Figures>, copies: Copies) {
  access.permit(tx.role, :manage_rights)
  id = seen.value.run_id
  run = runs.saved(db, id)
  if run.canceled is not none { fail calls.invalid("This run has been canceled.") }
  if run.recorded is none { fail calls.invalid("This run hasn't been recorded.") }
  var figures = db.deliveries.get(id) else []
  seen.check_unchanged(
    Figures { run_id: id, count: figures.size },
    message: "Nothing was saved, since someone else has entered a figure for this run.",
  )

  keys = db.charges.keys_in(:under(id))
  faults = keys.filter_map(key => fault(db, key, copies))
  if not faults.is_empty() { fail refusal_for(faults) }

  figures.push(Delivery { copies, stamp: stamp(tx) })
  db.deliveries.put(id, figures)
  for key in keys { recount(edit db, key, copies) }
}

// Says so if this charge's license hasn't room for that many copies of its run.
fn fault(db: State, key: (Text, Text), copies: Copies) -> Text? {
  charge = db.charges.get(key) else panic("its key was just listed")
  room = licenses.grant(db, charge.license_id).copies_left() + charge.copies()
  if copies <= room { return none }
  title = pictures.saved(db, key.1).details.title
  reference = licenses.saved(db, charge.license_id).details.reference
  "“{title}”: license {reference} allows this run up to {room.with_commas()}."
}

fn refusal_for(faults: [Text]) -> calls.CallError {
  calls.invalid(
    "Nothing was saved, since no license may go over its limit. If the figure is right, ask for "
      + "more copies and amend the limit first.\n{faults.join("\n")}"
  )
}

fn recount(edit db: State, key: (Text, Text), copies: Copies) {
  charge = db.charges.get(key) else panic("its key was just listed")
  printed = db.printed.get(charge.license_id) else 0
  db.printed.put(charge.license_id, printed - charge.copies() + copies)
  db.charges.put(key, Charge { ..charge, delivered: copies })
}
