// These break the rules about runs on purpose, starting from the sample in state.tests.
import ../share/terms { Copies, Printing, Terms }
import ./invariants
import ./office { day, for_2027, in_june }
import ./rows { Cancellation, Delivery, License, Settlement, Stamp, Warning }
import ./state { broken_after, broken_by, by_ann, edition_with, license_for, proposal_for }

fn recorded_run(printing: Printing) -> Run {
  Run { ..proposal_for("biology"), printing, recorded: by_ann() }
}

fn force_charge(edit db: State, run_id: Str, picture_id: Str, printing: Printing) {
  db.charges.insert((run_id, picture_id), Charge { license_id: "first", printing })
  db.copies_used.put("first", (db.copies_used.get("first") else 0) + printing.copies)
}

fn force_record(edit db: State, printing: Printing) {
  db.runs.put("new", recorded_run(printing))
  force_charge(edit db, "new", "fox", printing)
}

fn force_refund(edit db: State) {
  _ = db.charges.update(("done", "fox"), charge => { charge.is_canceled = true })
  db.copies_used.put("first", 0)
}

fn force_cancel(edit db: State) {
  canceled = Cancellation { stamp: by_ann(), reason: "A mistake" }
  db.runs.put("done", Run { ..recorded_run(in_june(40)), canceled })
  force_refund(edit db)
}

// Returns the rule that's broken by recording one more copy, and then making this edit.
fn broken_by_recording(make_edit: fn(edit State)) -> Text {
  broken_by(:admin, db => {
    force_record(edit db, in_june(1))
    make_edit(edit db)
  })
}

fn broken_by_amending(terms: Terms) -> Text {
  broken_by(:rights, db => db.licenses.put("first", license_for("fox", terms)))
}

test "a run is only recorded with a license for every picture" {
  rule = "a run is only recorded with a license for every picture"
  withdrawn = License { ..license_for("fox", for_2027(100)), is_withdrawn: true }
  expect broken_by_recording(_ => {}) == ""
  expect broken_by_recording(db => db.editions.put("biology", edition_with(["fox", "seal"])))
    == rule
  expect broken_by_recording(db => db.editions.put("biology", edition_with([]))) == rule
  expect broken_by_recording(db => db.licenses.put("first", withdrawn)) == rule
}

test "a run is recorded in its recorder's name, before its date has passed" {
  rule = "a run is recorded in its recorder's name, before its date has passed"
  by_bo = Run { ..recorded_run(in_june(1)), recorded: Stamp { ..by_ann(), user_id: "bo" } }
  past = Printing { ..in_june(1), date: day("1969-12-30") }
  expect broken_by_recording(db => db.runs.put("new", by_bo)) == rule
  expect broken_by(:editor, db => force_record(edit db, past)) == rule
}

test "a recorded run can only be canceled, and not by a reader" {
  rule = "a recorded run can only be given a figure or be canceled"
  expect broken_by(each(:editor, :rights), db => force_cancel(edit db)) == ""
  expect broken_by(:reader, db => force_cancel(edit db)).contains("only rights staff cancel")
  expect broken_by(:admin, db => db.runs.remove("done")) == rule
  expect broken_by(:admin, db => db.runs.put("done", recorded_run(in_june(39)))) == rule
  expect broken_by(:admin, db => {
    _ = db.charges.update(("done", "fox"), charge => { charge.owner_name = "Harbor" })
  }) == rule

  expect broken_by(:admin, db => {
    db.charges.remove(("done", "fox"))
    db.copies_used.put("first", 0)
  }) == rule
}

test "a run is canceled once, for good, and a recorded one gains no charge" {
  rule = "a recorded run can only be given a figure or be canceled"
  again = Cancellation { stamp: by_ann(), reason: "Another reason" }
  expect broken_after(force_cancel, :admin, db => db.runs.put("done", Run {
    ..recorded_run(in_june(40)),
    canceled: again,
  })) == rule

  expect broken_after(force_cancel, :admin, db => db.runs.put("done", recorded_run(in_june(40))))
    == rule
  expect broken_after(force_cancel, :admin, db => db.runs.remove("done")) == rule
  expect broken_by(:admin, add_seal) == rule
}

// The sample's recorded run is then one whose date has passed.
fn backdate(edit db: State) {
  _ = db.runs.update("done", run => { run.printing.date = day("1969-12-30") })
}

fn cancel_as(edit db: State, user_id: Str) {
  canceled = Cancellation { stamp: Stamp { ..by_ann(), user_id }, reason: "A mistake" }
  _ = db.runs.update("done", run => { run.canceled = canceled })
  force_refund(edit db)
}

test "a run is canceled in its canceler's name, and after its date only by rights staff" {
  rule = "only rights staff cancel a run, or an editor until its date has passed"
  expect broken_after(backdate, :rights, db => cancel_as(edit db, "ann")) == ""
  expect broken_after(backdate, :editor, db => cancel_as(edit db, "ann")) == rule
  expect broken_by(:rights, db => cancel_as(edit db, "bo")) == rule
}

// The sample's recorded run then had a warning when its date passed.
fn keep_warning(edit db: State) {
  backdate(edit db)
  db.kept_warnings.put("done", [
    Warning { picture_id: "seal", cause: :picture_added, title: "Seal" },
  ])
}

test "a run's warnings are saved once its date has passed, and then never change" {
  rule = "a run's warnings are saved once its date has passed, and then never change"
  expect broken_after(backdate, :editor, db => db.kept_warnings.put("done", [])) == ""
  expect broken_by(:admin, db => db.kept_warnings.put("done", [])) == rule
  expect broken_by(:admin, db => db.kept_warnings.put("planned", [])) == rule
  expect broken_after(keep_warning, :admin, db => db.kept_warnings.put("done", [])) == rule
  expect broken_after(keep_warning, :admin, db => db.kept_warnings.remove("done")) == rule
}

fn settle_as(edit db: State, user_id: Str) {
  db.settlements.put("done", Settlement { stamp: Stamp { ..by_ann(), user_id }, reason: "Paid" })
}

test "only rights staff settle a run's warnings, once, and after its date has passed" {
  rule = "only rights staff settle a run's warnings, once, and after its date has passed"
  expect broken_after(keep_warning, each(:rights, :admin), db => settle_as(edit db, "ann")) == ""
  expect broken_after(keep_warning, each(:reader, :editor), db => settle_as(edit db, "ann")) == rule
  expect broken_after(keep_warning, :rights, db => settle_as(edit db, "bo")) == rule

  expect broken_by_settling(db => settle_as(edit db, "bo")) == rule
  expect broken_by_settling(db => cancel_as(edit db, "ann")) == rule
  expect broken_by_settling(db => db.kept_warnings.put("done", [])) == rule
  expect broken_by_settling(db => db.runs.put("done", recorded_run(in_june(40)))) == rule
  expect broken_after(db => settle_as(edit db, "bo"), :admin, db => db.settlements.remove("done"))
    == rule
}

// Returns the rule that's broken by settling a run that had a warning, but was then edited so.
fn broken_by_settling(make_edit: fn(edit State)) -> Text {
  broken_after(
    db => {
      keep_warning(edit db)
      make_edit(edit db)
    },
    :rights,
    db => settle_as(edit db, "ann"),
  )
}

test "a charge is for the whole of a recorded run" {
  rule = "a charge is for the whole of a recorded run"
  expect broken_by(:editor, db => force_charge(edit db, "planned", "fox", in_june(40))) == rule
  expect broken_by(:editor, db => force_refund(edit db)) == rule
  expect broken_by_recording(db => db.runs.put("new", recorded_run(in_june(2)))) == rule
}

// The sample's recorded run then has a second picture.
fn add_seal(edit db: State) {
  db.licenses.insert("second", license_for("seal", for_2027(100)))
  db.charges.insert(("done", "seal"), Charge { license_id: "second", printing: in_june(40) })
  db.copies_used.insert("second", 40)
}

test "a canceled run has given back all of its copies" {
  expect broken_after(add_seal, :editor, force_cancel)
    == "a canceled run has given back all of its copies"

  is_total_lowered = each(true, false)
  broken = broken_after(add_seal, :editor, db => {
    force_cancel(edit db)
    _ = db.charges.update(("done", "seal"), charge => { charge.is_canceled = true })
    if is_total_lowered { db.copies_used.put("second", 0) }
  })

  expect broken == if is_total_lowered { "" } else { "a license's total is the sum of its charges" }
}

test "a recorded run is within its licenses' countries and dates" {
  rule = "a recorded run is within its licenses' countries and dates"
  expect broken_by_amending(Terms { ..for_2027(100), territory: :only([:peru]) }) == rule
  expect broken_by_amending(Terms { ..for_2027(100), first_day: day("2027-06-02") }) == rule
  expect broken_by(:editor, db => force_record(edit db, Printing {
    ..in_june(1),
    date: day("2028-01-01"),
  })) == rule

  expect broken_by_recording(db => force_charge(edit db, "new", "seal", in_june(1))) == rule
  expect broken_by(:rights, db => db.licenses.put("first", license_for("seal", for_2027(100))))
    == rule
  expect broken_by(:rights, db => db.licenses.remove("first")) == rule
}

test "a license's copies add up, and never exceed its limit" {
  rule = "a license's copies never exceed its limit"
  expect broken_by(:editor, db => force_record(edit db, in_june(60))) == ""
  expect broken_by(:editor, db => force_record(edit db, in_june(61))) == rule
  expect broken_by_amending(for_2027(40)) == "" and broken_by_amending(for_2027(39)) == rule
  expect broken_by(:admin, db => db.copies_used.put("first", 39)).contains("the sum of its charges")
}

// ## Delivered figures

fn figure(copies: Copies, user_id: Str = "ann") -> Delivery {
  Delivery { copies, stamp: Stamp { ..by_ann(), user_id } }
}

fn force_recount(edit db: State, delivered: Copies?) {
  _ = db.charges.update(("done", "fox"), charge => { charge.delivered = delivered })
  db.copies_used.put("first", delivered else 40)
}

fn force_figures(edit db: State, figures: [Delivery]) {
  db.deliveries.put("done", figures)
  force_recount(edit db, figures.last()?.copies)
}

// The sample's recorded run then counts as 42.
fn deliver(edit db: State) { force_figures(edit db, [figure(42)]) }

test "only rights staff enter a figure, for a recorded run, and none is changed or removed" {
  rule = "only rights staff enter a figure, for a recorded run, and none is changed or removed"
  expect broken_by(each(:rights, :admin), deliver) == ""
  expect broken_by(each(:reader, :editor), deliver) == rule
  expect broken_by(:rights, db => force_figures(edit db, [figure(42, "bo")])) == rule
  expect broken_by(:rights, db => db.deliveries.put("planned", [figure(42)])) == rule
  expect broken_after(force_cancel, :rights, db => db.deliveries.put("done", [figure(42)])) == rule

  expect broken_after(deliver, :rights, db => force_figures(edit db, [figure(42), figure(39)]))
    == ""
  expect broken_after(deliver, :admin, db => force_figures(edit db, [figure(39)])) == rule
  expect broken_after(deliver, :admin, db => force_figures(edit db, [figure(41), figure(39)]))
    == rule
  expect broken_after(deliver, :admin, db => force_figures(edit db, [])) == rule
  expect broken_after(deliver, :admin, db => db.deliveries.remove("done")) == rule
}

test "only rights staff cancel a run that has a delivered figure" {
  expect broken_after(deliver, each(:rights, :admin), force_cancel) == ""
  expect broken_after(deliver, :editor, force_cancel)
    == "only rights staff cancel a run that has a delivered figure"
}

test "a run is charged at its newest figure, within its licenses' limits" {
  rule = "a run is charged at its newest figure"
  expect broken_by(:rights, db => db.deliveries.put("done", [figure(42)])) == rule
  expect broken_after(add_seal, :rights, deliver) == rule
  expect broken_by_recording(db => {
    _ = db.charges.update(("new", "fox"), charge => { charge.delivered = 1 })
  }) == rule

  expect broken_after(deliver, :admin, db => force_recount(edit db, each(none, some(39))))
    == "a recorded run can only be given a figure or be canceled"
  expect broken_by(:rights, db => {
    deliver(edit db)
    db.copies_used.put("first", 40)
  }) == "a license's total is the sum of its charges"

  expect broken_by(:rights, db => force_figures(edit db, [figure(100)])) == ""
  expect broken_by(:rights, db => force_figures(edit db, [figure(101)]))
    == "a license's copies never exceed its limit"
}

// A change would break a rule before it got to this, so it's tested as a start would test it.
test "a figure's run is recorded" {
  var db = State {}
  db.deliveries.put("done", [figure(42)])
  expect not invariants.figures_have_runs(State {}, db)
  db.runs.put("done", proposal_for("biology"))
  expect not invariants.figures_have_runs(State {}, db)
  db.runs.put("done", recorded_run(in_june(40)))
  expect invariants.figures_have_runs(State {}, db)
}
