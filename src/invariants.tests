// These break each invariant on purpose, in the order of invariants.stet.
import ../share/terms { Printing, Terms }
import ./office { day, for_2027, in_june }
import ./rows { Agreement, LicenseDetails }
import ./sample_state {
  add_seal, broken_after, broken_by, broken_by_recording, broken_in_agreement, deliver,
  edition_with, figure, force_cancel, force_charge, force_figures, force_record, force_refund,
  granted_by, license_for, picture_of, proposal_for, recorded_run,
}

// ## The catalog

test "a picture's owner is on file" {
  rule = "a picture's owner is on file"
  expect broken_by(:rights, db => db.owners.remove("polar")) == rule
  expect broken_by(:rights, db => db.pictures.put("fox", picture_of("nobody"))) == rule
}

test "a license's picture is on file" {
  rule = "a license's picture is on file"
  expect broken_by(:rights, db => db.pictures.remove("fox")) == rule
  expect broken_by(:rights, db => db.licenses.put("new", license_for("owl", for_2027(1)))) == rule
}

test "an edition's pictures are on file" {
  rule = "an edition's pictures are on file"
  expect broken_by(:rights, db => db.pictures.remove("seal")) == rule
  expect broken_by(:editor, db => db.editions.put("oceans", edition_with(["owl"]))) == rule
}

test "a picture counts once in an edition" {
  expect broken_by(:editor, db => db.editions.put("oceans", edition_with(["fox", "seal", "fox"])))
    == "a picture counts once in an edition"
}

test "a run's edition is on file" {
  rule = "a run's edition is on file"
  expect broken_by(:editor, db => db.editions.remove("oceans")) == rule
  expect broken_by(:editor, db => db.runs.put("new", proposal_for("physics"))) == rule
}

// ## Charges

test "a charge is for the whole of a recorded run" {
  rule = "a charge is for the whole of a recorded run"
  expect broken_by(:editor, db => force_charge(edit db, "planned", "fox", in_june(40))) == rule
  expect broken_by(:editor, db => force_refund(edit db)) == rule
  expect broken_by_recording(db => db.runs.put("new", recorded_run(in_june(2)))) == rule
}

test "a canceled run has given back all of its copies" {
  expect broken_after(add_seal, :editor, force_cancel)
    == "a canceled run has given back all of its copies"

  is_total_lowered = each(true, false)
  broken = broken_after(add_seal, :editor, db => {
    force_cancel(edit db)
    _ = db.charges.update(("done", "seal"), charge => { charge.is_canceled = true })
    if is_total_lowered { db.copies_used.put("second", 0) }
  })

  expect broken == if is_total_lowered { "" } else { "a license's total is the sum of its charges" }
}

fn broken_by_amending(terms: Terms) -> Text {
  broken_by(:rights, db => db.licenses.put("first", license_for("fox", terms)))
}

test "a recorded run is within its licenses' countries and dates" {
  rule = "a recorded run is within its licenses' countries and dates"
  expect broken_by_amending(Terms { ..for_2027(100), territory: :only([:peru]) }) == rule
  expect broken_by_amending(Terms { ..for_2027(100), first_day: day("2027-06-02") }) == rule
  expect broken_by(:editor, db => force_record(edit db, Printing {
    ..in_june(1),
    date: day("2028-01-01"),
  })) == rule

  expect broken_by_recording(db => force_charge(edit db, "new", "seal", in_june(1))) == rule
  expect broken_by(:rights, db => db.licenses.put("first", license_for("seal", for_2027(100))))
    == rule
  expect broken_by(:rights, db => db.licenses.remove("first")) == rule
}

// ## A license's count

test "a license's copies add up, and never exceed its limit" {
  rule = "a license's copies never exceed its limit"
  expect broken_by(:editor, db => force_record(edit db, in_june(60))) == ""
  expect broken_by(:editor, db => force_record(edit db, in_june(61))) == rule
  expect broken_by_amending(for_2027(40)) == "" and broken_by_amending(for_2027(39)) == rule
  expect broken_by(:admin, db => db.copies_used.put("first", 39)).contains("the sum of its charges")
}

// ## Delivered figures

// A change would break a rule before it got to this, so it's tested as a start would test it.
test "a figure's run is recorded" {
  var db = State {}
  db.deliveries.put("done", [figure(42)])
  expect not figures_have_runs(State {}, db)
  db.runs.put("done", proposal_for("biology"))
  expect not figures_have_runs(State {}, db)
  db.runs.put("done", recorded_run(in_june(40)))
  expect figures_have_runs(State {}, db)
}

test "a run is charged at its newest figure, within its licenses' limits" {
  rule = "a run is charged at its newest figure"
  expect broken_by(:rights, db => db.deliveries.put("done", [figure(42)])) == rule
  expect broken_after(add_seal, :rights, deliver) == rule
  expect broken_by_recording(db => {
    _ = db.charges.update(("new", "fox"), charge => { charge.delivered = 1 })
  }) == rule

  expect broken_by(:rights, db => {
    deliver(edit db)
    db.copies_used.put("first", 40)
  }) == "a license's total is the sum of its charges"

  expect broken_by(:rights, db => force_figures(edit db, [figure(100)])) == ""
  expect broken_by(:rights, db => force_figures(edit db, [figure(101)]))
    == "a license's copies never exceed its limit"
}

// ## Agreements

test "an agreement's owner is on file" {
  rule = "an agreement's owner is on file"
  expect broken_by(:rights, db => db.agreements.put("pa", granted_by("nobody"))) == rule
  expect broken_in_agreement(db => db.owners.remove("museum")) == rule
}

test "a license has its agreement's reference and terms, and is withdrawn with it" {
  rule = "a license has its agreement's reference and terms, and is withdrawn with it"
  agreement = granted_by("museum")
  details = each(
    LicenseDetails { ..agreement.details, reference: "pa-1" },
    LicenseDetails { ..agreement.details, terms: for_2027(101) },
  )

  expect broken_in_agreement(db => {
    _ = db.licenses.update("first", it => { it.details = details })
  }) == rule

  expect broken_in_agreement(db => db.agreements.put("pa", Agreement { ..agreement, details }))
    == rule
  expect broken_in_agreement(db => {
    db.agreements.put("pa", Agreement { ..agreement, details })
    _ = db.licenses.update("first", it => { it.details = details })
  }) == ""

  withdrawn = Agreement { ..agreement, is_withdrawn: true }
  expect broken_in_agreement(db => db.agreements.put("pa", withdrawn)) == rule
  expect broken_in_agreement(db => {
    _ = db.licenses.update("first", it => { it.is_withdrawn = true })
  }) == rule

  expect broken_in_agreement(db => db.agreements.remove("pa")) == rule
}
