// A small State, and the edits with which rules.tests and invariants.tests break its rules. The
// mutations never do, so nothing else would notice if a rule were weakened or removed.
import server/saved_state
import ../share/terms { Copies, Printing, Terms }
import ./office { for_2027, in_june }
import ./roles { Role }
import ./rows {
  Agreement, Cancellation, Charge, Delivery, Edition, EditionDetails, License, LicenseDetails,
  Membership, Owner, OwnerDetails, Picture, PictureDetails, Run, Stamp,
}
import ./state { State }

// The fox has a license for 100 copies, and a run of Biology has used 40 of them.
fn sample_state() -> State {
  var db = State {}
  db.owners.insert("polar", Owner { details: OwnerDetails { name: "Polar Archive" } })
  db.pictures.insert("fox", picture_of("polar"))
  db.licenses.insert("first", license_for("fox", for_2027(100)))
  db.pictures.insert("seal", picture_of("polar"))
  db.editions.insert("biology", edition_with(["fox"]))
  db.editions.insert("oceans", edition_with(["fox", "seal"]))
  db.runs.insert("planned", proposal_for("oceans"))
  db.runs.insert("done", Run { ..proposal_for("biology"), recorded: by_ann() })
  db.charges.insert(("done", "fox"), Charge { license_id: "first", printing: in_june(40) })
  db.copies_used.insert("first", 40)
  db
}

// ## Which rule an edit breaks

// Returns the name of the rule that this edit breaks when Ann makes it, or "" if it breaks none.
pub fn broken_by(role: Role, make_edit: fn(edit State)) -> Text {
  broken_after(_ => {}, role, make_edit)
}

// The same, once `prepare` has added to the sample.
pub fn broken_after(prepare: fn(edit State), role: Role, make_edit: fn(edit State)) -> Text {
  var before = sample_state()
  prepare(edit before)
  var after = copy before, tx = saved_state.fake_tx("ann", Moment.epoch(), role.rank())
  make_edit(edit after)
  saved_state.run_rules(before, after, edit tx)
  if tx.broken_rule is some(rule) { "{rule.text()}" } else { "" }
}

// Returns the rule that's broken by recording one more copy, and then making this edit.
pub fn broken_by_recording(make_edit: fn(edit State)) -> Text {
  broken_by(:admin, db => {
    force_record(edit db, in_june(1))
    make_edit(edit db)
  })
}

// The fox's license is in the agreement of a museum, which has sold it.
pub fn broken_in_agreement(make_edit: fn(edit State)) -> Text {
  broken_after(db => {
    db.owners.put("museum", Owner { details: OwnerDetails { name: "City Museum" } })
    db.agreements.put("pa", granted_by("museum"))
    _ = db.licenses.update("first", it => { it.membership = Membership { agreement_id: "pa" } })
  }, :rights, make_edit)
}

// ## Rows

pub fn by_ann() -> Stamp { Stamp { user_id: "ann", at: Moment.epoch() } }

pub fn picture_of(owner_id: Str) -> Picture {
  Picture { owner_id, details: PictureDetails { title: "A picture" } }
}

pub fn license_for(picture_id: Str, terms: Terms) -> License {
  License { picture_id, details: LicenseDetails { reference: "PA-1", terms } }
}

pub fn granted_by(owner_id: Str) -> Agreement {
  Agreement { owner_id, details: LicenseDetails { reference: "PA-1", terms: for_2027(100) } }
}

pub fn edition_with(take picture_ids: List<Text>) -> Edition {
  Edition { details: EditionDetails { title: "A book", name: "1st edition" }, picture_ids }
}

pub fn proposal_for(edition_id: Str) -> Run {
  Run { edition_id, printing: in_june(40), proposed: by_ann() }
}

pub fn recorded_run(printing: Printing) -> Run {
  Run { ..proposal_for("biology"), printing, recorded: by_ann() }
}

pub fn figure(copies: Copies, user_id: Str = "ann") -> Delivery {
  Delivery { copies, stamp: Stamp { ..by_ann(), user_id } }
}

// ## Edits

pub fn force_charge(edit db: State, run_id: Str, picture_id: Str, printing: Printing) {
  db.charges.insert((run_id, picture_id), Charge { license_id: "first", printing })
  db.copies_used.put("first", (db.copies_used.get("first") else 0) + printing.copies)
}

pub fn force_record(edit db: State, printing: Printing) {
  db.runs.put("new", recorded_run(printing))
  force_charge(edit db, "new", "fox", printing)
}

pub fn force_refund(edit db: State) {
  _ = db.charges.update(("done", "fox"), charge => { charge.is_canceled = true })
  db.copies_used.put("first", 0)
}

pub fn force_cancel(edit db: State) {
  canceled = Cancellation { stamp: by_ann(), reason: "A mistake" }
  db.runs.put("done", Run { ..recorded_run(in_june(40)), canceled })
  force_refund(edit db)
}

// The sample's recorded run then has a second picture.
pub fn add_seal(edit db: State) {
  db.licenses.insert("second", license_for("seal", for_2027(100)))
  db.charges.insert(("done", "seal"), Charge { license_id: "second", printing: in_june(40) })
  db.copies_used.insert("second", 40)
}

pub fn force_recount(edit db: State, delivered: Copies?) {
  _ = db.charges.update(("done", "fox"), charge => { charge.delivered = delivered })
  db.copies_used.put("first", delivered else 40)
}

pub fn force_figures(edit db: State, figures: [Delivery]) {
  db.deliveries.put("done", figures)
  force_recount(edit db, figures.last()?.copies)
}

// The sample's recorded run then counts as 42.
pub fn deliver(edit db: State) { force_figures(edit db, [figure(42)]) }
