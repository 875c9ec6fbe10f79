// These break each rule on purpose, in the order of rules.stet.
import server/private_rows { Private }
import ../share/terms { Printing }
import ./office { day, for_2027, in_june }
import ./roles { Role }
import ./rows {
  Cancellation, Deal, DealDetails, License, LicenseDetails, Owner, OwnerDetails, Settlement, Stamp,
  Warning,
}
import ./sample_state {
  add_seal, broken_after, broken_by, broken_by_recording, broken_in_agreement, by_ann, deliver,
  edition_with, figure, force_cancel, force_figures, force_record, force_recount, force_refund,
  granted_by, license_for, picture_of, recorded_run,
}

// ## Roles

test "only an admin can set someone else's name" {
  expect broken_by(:reader, db => db.names.put("ann", "Ann")) == ""
  expect broken_by(:admin, db => db.names.put("bo", "Bo")) == ""
  expect broken_by(:rights, db => db.names.put("bo", "Bo")).contains("only an admin")
}

test "only rights staff change owners, pictures, licenses and agreements" {
  other: Role = each(:reader, :editor)
  museum = Owner { details: OwnerDetails { name: "City Museum" } }
  expect broken_by(:rights, db => db.owners.put("museum", museum)) == ""
  expect broken_by(other, db => db.owners.put("museum", museum)).contains("only rights staff")
  expect broken_by(other, db => db.pictures.put("owl", picture_of("polar"))).contains("only rights")
  larger = license_for("fox", for_2027(200))
  expect broken_by(other, db => db.licenses.put("first", larger)).contains("only rights staff")
  expect broken_by(:rights, db => db.agreements.put("pa", granted_by("polar"))) == ""
  expect broken_by(other, db => db.agreements.put("pa", granted_by("polar")))
    .contains("only rights")
  deal = Private("rights", Deal { details: DealDetails { fee: "$1" } })
  expect broken_by(:rights, db => db.deals.put("first", deal)) == ""
  expect broken_by(other, db => db.deals.put("first", deal)).contains("only rights staff")
}

test "only production editors change editions, and propose and record runs" {
  other: Role = each(:reader, :rights)
  expect broken_by(:editor, db => db.editions.put("oceans", edition_with([]))) == ""
  expect broken_by(other, db => db.editions.put("oceans", edition_with([])))
    .contains("only production")
  expect broken_by(other, db => db.runs.remove("planned")).contains("only production")
}

// ## Licenses and agreements

test "no new pair of licenses are twins" {
  rule = "no new pair of licenses are twins"
  twin = license_for("fox", for_2027(7))
  renamed = License { ..twin, details: LicenseDetails { ..twin.details, reference: "PA-2" } }
  expect broken_by(:rights, db => db.licenses.put("new", twin)) == rule
  expect broken_by(:rights, db => db.licenses.put("new", renamed)) == ""
  expect broken_after(
    db => db.licenses.put("new", renamed),
    :rights,
    db => db.licenses.put("new", twin),
  ) == rule

  // A pair that's already saved can change, but can't be joined by a third.
  for (id, broken) in [("old", ""), ("third", rule)] {
    expect broken_after(
      db => db.licenses.put("old", twin),
      :rights,
      db => db.licenses.put(id, license_for("fox", for_2027(8))),
    ) == broken
  }
}

test "an agreement stays with the owner who granted it" {
  expect broken_in_agreement(db => db.agreements.put("pa", granted_by("polar")))
    == "an agreement stays with the owner who granted it"
}

// ## Recording

test "a run is only recorded with a license for every picture" {
  rule = "a run is only recorded with a license for every picture"
  withdrawn = License { ..license_for("fox", for_2027(100)), is_withdrawn: true }
  expect broken_by_recording(_ => {}) == ""
  expect broken_by_recording(db => db.editions.put("biology", edition_with(["fox", "seal"])))
    == rule
  expect broken_by_recording(db => db.editions.put("biology", edition_with([]))) == rule
  expect broken_by_recording(db => db.licenses.put("first", withdrawn)) == rule
}

test "a run is recorded in its recorder's name, before its date has passed" {
  rule = "a run is recorded in its recorder's name, before its date has passed"
  by_bo = Run { ..recorded_run(in_june(1)), recorded: Stamp { ..by_ann(), user_id: "bo" } }
  past = Printing { ..in_june(1), date: day("1969-12-30") }
  expect broken_by_recording(db => db.runs.put("new", by_bo)) == rule
  expect broken_by(:editor, db => force_record(edit db, past)) == rule
}

test "a recorded run can only be canceled, and not by a reader" {
  rule = "a recorded run can only be given a figure or be canceled"
  expect broken_by(each(:editor, :rights), db => force_cancel(edit db)) == ""
  expect broken_by(:reader, db => force_cancel(edit db)).contains("only rights staff cancel")
  expect broken_by(:admin, db => db.runs.remove("done")) == rule
  expect broken_by(:admin, db => db.runs.put("done", recorded_run(in_june(39)))) == rule
  expect broken_by(:admin, db => {
    _ = db.charges.update(("done", "fox"), charge => { charge.owner_name = "Harbor" })
  }) == rule

  expect broken_by(:admin, db => {
    db.charges.remove(("done", "fox"))
    db.copies_used.put("first", 0)
  }) == rule
}

test "a run is canceled once, for good, and a recorded one gains no charge" {
  rule = "a recorded run can only be given a figure or be canceled"
  again = Cancellation { stamp: by_ann(), reason: "Another reason" }
  expect broken_after(force_cancel, :admin, db => db.runs.put("done", Run {
    ..recorded_run(in_june(40)),
    canceled: again,
  })) == rule

  expect broken_after(force_cancel, :admin, db => db.runs.put("done", recorded_run(in_june(40))))
    == rule
  expect broken_after(force_cancel, :admin, db => db.runs.remove("done")) == rule
  expect broken_by(:admin, add_seal) == rule
}

test "a charge can't be given any figure but its run's newest" {
  expect broken_after(deliver, :admin, db => force_recount(edit db, each(none, some(39))))
    == "a recorded run can only be given a figure or be canceled"
}

// ## Canceling

test "only rights staff cancel a run that has a delivered figure" {
  expect broken_after(deliver, each(:rights, :admin), force_cancel) == ""
  expect broken_after(deliver, :editor, force_cancel)
    == "only rights staff cancel a run that has a delivered figure"
}

// The sample's recorded run is then one whose date has passed.
fn backdate(edit db: State) {
  _ = db.runs.update("done", run => { run.printing.date = day("1969-12-30") })
}

fn cancel_as(edit db: State, user_id: Str) {
  canceled = Cancellation { stamp: Stamp { ..by_ann(), user_id }, reason: "A mistake" }
  _ = db.runs.update("done", run => { run.canceled = canceled })
  force_refund(edit db)
}

test "a run is canceled in its canceler's name, and after its date only by rights staff" {
  rule = "only rights staff cancel a run, or an editor until its date has passed"
  expect broken_after(backdate, :rights, db => cancel_as(edit db, "ann")) == ""
  expect broken_after(backdate, :editor, db => cancel_as(edit db, "ann")) == rule
  expect broken_by(:rights, db => cancel_as(edit db, "bo")) == rule
}

// ## Delivered figures

test "only rights staff enter a figure, for a recorded run, and none is changed or removed" {
  rule = "only rights staff enter a figure, for a recorded run, and none is changed or removed"
  expect broken_by(each(:rights, :admin), deliver) == ""
  expect broken_by(each(:reader, :editor), deliver) == rule
  expect broken_by(:rights, db => force_figures(edit db, [figure(42, "bo")])) == rule
  expect broken_by(:rights, db => db.deliveries.put("planned", [figure(42)])) == rule
  expect broken_after(force_cancel, :rights, db => db.deliveries.put("done", [figure(42)])) == rule

  expect broken_after(deliver, :rights, db => force_figures(edit db, [figure(42), figure(39)]))
    == ""
  expect broken_after(deliver, :admin, db => force_figures(edit db, [figure(39)])) == rule
  expect broken_after(deliver, :admin, db => force_figures(edit db, [figure(41), figure(39)]))
    == rule
  expect broken_after(deliver, :admin, db => force_figures(edit db, [])) == rule
  expect broken_after(deliver, :admin, db => db.deliveries.remove("done")) == rule
}

// ## Warnings

// The sample's recorded run then had a warning when its date passed.
fn keep_warning(edit db: State) {
  backdate(edit db)
  db.kept_warnings.put("done", [
    Warning { picture_id: "seal", cause: :picture_added, title: "Seal" },
  ])
}

test "a run's warnings are saved once its date has passed, and then never change" {
  rule = "a run's warnings are saved once its date has passed, and then never change"
  expect broken_after(backdate, :editor, db => db.kept_warnings.put("done", [])) == ""
  expect broken_by(:admin, db => db.kept_warnings.put("done", [])) == rule
  expect broken_by(:admin, db => db.kept_warnings.put("planned", [])) == rule
  expect broken_after(keep_warning, :admin, db => db.kept_warnings.put("done", [])) == rule
  expect broken_after(keep_warning, :admin, db => db.kept_warnings.remove("done")) == rule
}

fn settle_as(edit db: State, user_id: Str) {
  db.settlements.put("done", Settlement { stamp: Stamp { ..by_ann(), user_id }, reason: "Paid" })
}

test "only rights staff settle a run's warnings, once, and after its date has passed" {
  rule = "only rights staff settle a run's warnings, once, and after its date has passed"
  expect broken_after(keep_warning, each(:rights, :admin), db => settle_as(edit db, "ann")) == ""
  expect broken_after(keep_warning, each(:reader, :editor), db => settle_as(edit db, "ann")) == rule
  expect broken_after(keep_warning, :rights, db => settle_as(edit db, "bo")) == rule

  expect broken_by_settling(db => settle_as(edit db, "bo")) == rule
  expect broken_by_settling(db => cancel_as(edit db, "ann")) == rule
  expect broken_by_settling(db => db.kept_warnings.put("done", [])) == rule
  expect broken_by_settling(db => db.runs.put("done", recorded_run(in_june(40)))) == rule
  expect broken_after(db => settle_as(edit db, "bo"), :admin, db => db.settlements.remove("done"))
    == rule
}

// Returns the rule that's broken by settling a run that had a warning, but was then edited so.
fn broken_by_settling(make_edit: fn(edit State)) -> Text {
  broken_after(
    db => {
      keep_warning(edit db)
      make_edit(edit db)
    },
    :rights,
    db => settle_as(edit db, "ann"),
  )
}
