// These tests break each rule on purpose. The mutations never do, so nothing else would notice if a
// rule were weakened or removed.
import ../share/terms { Terms }
import ./office { for_2027, in_june }
import ./rows {
  DealDetails, EditionDetails, LicenseDetails, Membership, OwnerDetails, PictureDetails,
}

// The fox has a license for 100 copies, and a run of Biology has used 40 of them.
fn sample_state() -> State {
  var db = State {}
  db.owners.insert("polar", Owner { details: OwnerDetails { name: "Polar Archive" } })
  db.pictures.insert("fox", picture_of("polar"))
  db.licenses.insert("first", license_for("fox", for_2027(100)))
  db.pictures.insert("seal", picture_of("polar"))
  db.editions.insert("biology", edition_with(["fox"]))
  db.editions.insert("oceans", edition_with(["fox", "seal"]))
  db.runs.insert("planned", proposal_for("oceans"))
  db.runs.insert("done", Run { ..proposal_for("biology"), recorded: by_ann() })
  db.charges.insert(("done", "fox"), Charge { license_id: "first", printing: in_june(40) })
  db.copies_used.insert("first", 40)
  db
}

pub fn by_ann() -> Stamp { Stamp { user_id: "ann", at: Moment.epoch() } }

pub fn proposal_for(edition_id: Str) -> Run {
  Run { edition_id, printing: in_june(40), proposed: by_ann() }
}

pub fn edition_with(take picture_ids: List<Text>) -> Edition {
  Edition { details: EditionDetails { title: "A book", name: "1st edition" }, picture_ids }
}

pub fn license_for(picture_id: Str, terms: Terms) -> License {
  License { picture_id, details: LicenseDetails { reference: "PA-1", terms } }
}

fn picture_of(owner_id: Str) -> Picture {
  Picture { owner_id, details: PictureDetails { title: "A picture" } }
}

fn granted_by(owner_id: Str) -> Agreement {
  Agreement { owner_id, details: LicenseDetails { reference: "PA-1", terms: for_2027(100) } }
}

// Returns the name of the rule that this edit breaks when Ann makes it, or "" if it breaks none.
pub fn broken_by(role: Role, make_edit: fn(edit State)) -> Text {
  broken_after(_ => {}, role, make_edit)
}

// The same, once `prepare` has added to the sample.
pub fn broken_after(prepare: fn(edit State), role: Role, make_edit: fn(edit State)) -> Text {
  var before = sample_state()
  prepare(edit before)
  var after = copy before, tx = saved_state.fake_tx("ann", Moment.epoch(), role.rank())
  make_edit(edit after)
  saved_state.run_rules(before, after, edit tx)
  if tx.broken_rule is some(rule) { "{rule.text()}" } else { "" }
}

test "only an admin can set someone else's name" {
  expect broken_by(:reader, db => db.names.put("ann", "Ann")) == ""
  expect broken_by(:admin, db => db.names.put("bo", "Bo")) == ""
  expect broken_by(:rights, db => db.names.put("bo", "Bo")).contains("only an admin")
}

test "only rights staff change owners, pictures, licenses and agreements" {
  other: Role = each(:reader, :editor)
  museum = Owner { details: OwnerDetails { name: "City Museum" } }
  expect broken_by(:rights, db => db.owners.put("museum", museum)) == ""
  expect broken_by(other, db => db.owners.put("museum", museum)).contains("only rights staff")
  expect broken_by(other, db => db.pictures.put("owl", picture_of("polar"))).contains("only rights")
  larger = license_for("fox", for_2027(200))
  expect broken_by(other, db => db.licenses.put("first", larger)).contains("only rights staff")
  expect broken_by(:rights, db => db.agreements.put("pa", granted_by("polar"))) == ""
  expect broken_by(other, db => db.agreements.put("pa", granted_by("polar")))
    .contains("only rights")
  deal = Private("rights", Deal { details: DealDetails { fee: "$1" } })
  expect broken_by(:rights, db => db.deals.put("first", deal)) == ""
  expect broken_by(other, db => db.deals.put("first", deal)).contains("only rights staff")
}

test "a picture's owner is on file" {
  rule = "a picture's owner is on file"
  expect broken_by(:rights, db => db.owners.remove("polar")) == rule
  expect broken_by(:rights, db => db.pictures.put("fox", picture_of("nobody"))) == rule
}

test "a license's picture is on file" {
  rule = "a license's picture is on file"
  expect broken_by(:rights, db => db.pictures.remove("fox")) == rule
  expect broken_by(:rights, db => db.licenses.put("new", license_for("owl", for_2027(1)))) == rule
}

test "no new pair of licenses are twins" {
  rule = "no new pair of licenses are twins"
  twin = license_for("fox", for_2027(7))
  renamed = License { ..twin, details: LicenseDetails { ..twin.details, reference: "PA-2" } }
  expect broken_by(:rights, db => db.licenses.put("new", twin)) == rule
  expect broken_by(:rights, db => db.licenses.put("new", renamed)) == ""
  expect broken_after(
    db => db.licenses.put("new", renamed),
    :rights,
    db => db.licenses.put("new", twin),
  ) == rule

  // A pair that's already saved can change, but can't be joined by a third.
  for (id, broken) in [("old", ""), ("third", rule)] {
    expect broken_after(
      db => db.licenses.put("old", twin),
      :rights,
      db => db.licenses.put(id, license_for("fox", for_2027(8))),
    ) == broken
  }
}

test "an agreement stays with its owner, who is on file" {
  expect broken_by(:rights, db => db.agreements.put("pa", granted_by("nobody")))
    == "an agreement's owner is on file"
  expect broken_in_agreement(db => db.owners.remove("museum")) == "an agreement's owner is on file"
  expect broken_in_agreement(db => db.agreements.put("pa", granted_by("polar")))
    == "an agreement stays with the owner who granted it"
}

// The fox's license is in the agreement of a museum, which has sold it.
fn broken_in_agreement(make_edit: fn(edit State)) -> Text {
  broken_after(db => {
    db.owners.put("museum", Owner { details: OwnerDetails { name: "City Museum" } })
    db.agreements.put("pa", granted_by("museum"))
    _ = db.licenses.update("first", it => { it.membership = Membership { agreement_id: "pa" } })
  }, :rights, make_edit)
}

test "a license has its agreement's reference and terms, and is withdrawn with it" {
  rule = "a license has its agreement's reference and terms, and is withdrawn with it"
  agreement = granted_by("museum")
  details = each(
    LicenseDetails { ..agreement.details, reference: "pa-1" },
    LicenseDetails { ..agreement.details, terms: for_2027(101) },
  )

  expect broken_in_agreement(db => {
    _ = db.licenses.update("first", it => { it.details = details })
  }) == rule

  expect broken_in_agreement(db => db.agreements.put("pa", Agreement { ..agreement, details }))
    == rule
  expect broken_in_agreement(db => {
    db.agreements.put("pa", Agreement { ..agreement, details })
    _ = db.licenses.update("first", it => { it.details = details })
  }) == ""

  withdrawn = Agreement { ..agreement, is_withdrawn: true }
  expect broken_in_agreement(db => db.agreements.put("pa", withdrawn)) == rule
  expect broken_in_agreement(db => {
    _ = db.licenses.update("first", it => { it.is_withdrawn = true })
  }) == rule

  expect broken_in_agreement(db => db.agreements.remove("pa")) == rule
}

test "only production editors change editions, and propose and record runs" {
  other: Role = each(:reader, :rights)
  expect broken_by(:editor, db => db.editions.put("oceans", edition_with([]))) == ""
  expect broken_by(other, db => db.editions.put("oceans", edition_with([])))
    .contains("only production")
  expect broken_by(other, db => db.runs.remove("planned")).contains("only production")
}

test "an edition's pictures are on file" {
  rule = "an edition's pictures are on file"
  expect broken_by(:rights, db => db.pictures.remove("seal")) == rule
  expect broken_by(:editor, db => db.editions.put("oceans", edition_with(["owl"]))) == rule
}

test "a picture counts once in an edition" {
  expect broken_by(:editor, db => db.editions.put("oceans", edition_with(["fox", "seal", "fox"])))
    == "a picture counts once in an edition"
}

test "a run's edition is on file" {
  rule = "a run's edition is on file"
  expect broken_by(:editor, db => db.editions.remove("oceans")) == rule
  expect broken_by(:editor, db => db.runs.put("new", proposal_for("physics"))) == rule
}
