// Draws a few days of an office's work, and does it both on the server and in office_model.tests.
// After each step, every verdict, record and count has to be the same in both.
import calls { Edit, ExportCall, Seen }
import random
import time { Date }
import server/scenarios { kill, start, wait }
import ../share/terms { Printing, Terms, Territory }
import ./agreements { AgreementCard, AgreementSummary }
import ./forecasts { Forecast }
import ./ledger
import ./licenses { LicenseCard }
import ./main { play }
import ./office { Office, changed_by, delivering }
import ./office_model { Agreement, License, Model, Run }
import ./printed_runs
import ./records { Permission }
import ./register
import ./rows { Cause, LicenseDetails, Reference, Warning }
import ./run_reports
import ./runs { RunCard }
import ./verdicts { Verdict }

test "the server agrees with a plain model, over a mix of everyone's work" (seed: u64)
    with scenarios {
  set_time_limit(5m)
  play(() => {
    var desk = Desk(seed)
    for _ in 0..64 {
      desk.take_step()
      desk.compare()
    }
  })
}

test "and over a mix in which rights staff are busy with agreements" (seed: u64) with scenarios {
  set_time_limit(5m)
  play(() => {
    var desk = Desk(seed)
    for _ in 0..64 {
      if desk.dice.below(2) == 0 { desk.take_step() } else { desk.take_agreement_step() }
      desk.compare()
      desk.compare_agreements()
    }
  })
}

test "and over a mix in which runs are recorded and delivered back to back" (seed: u64)
    with scenarios {
  set_time_limit(5m)
  play(() => {
    var desk = Desk(seed)
    for _ in 0..48 {
      if desk.dice.below(2) == 0 { desk.take_step() } else { desk.take_delivery_step() }
      desk.compare()
      desk.compare_uses()
    }
  })
}

// A run's screen as it was when the run was proposed, and what the model says was on it.
type OldScreen {
  recording: ExportCall<()>,
  printing: Printing,
  picture_ids: List<Text>,
  licenses: List<(Text, Text)>,
}

// `old_screens` goes by run id.
type Desk {
  office: Office,
  model: Model,
  dice: random.Rng,
  old_screens: Map<Text, OldScreen> = Map(),
}

// Three editions share three pictures from two owners, and each picture has three licenses.
fn Desk.new(seed: u64) -> Desk {
  office = Office()
  var model = Model { today: march(1) }
  (polar, museum) = (office.owner("Polar"), office.owner("City Museum"))
  model.owner_names[polar] = "Polar"
  model.owner_names[museum] = "City Museum"
  for owner_id in [copy polar, museum, polar] {
    model.owner_ids[office.picture("A picture", owner_id)] = owner_id
  }

  ids = model.owner_ids.keys()
  for chosen in [ids[..2], ids[1..], ids[..]] {
    model.picture_ids[office.edition("A book", chosen)] = chosen
  }

  var desk = Desk { office, model, dice: random.new(seed) }
  for i in 0..9 { desk.add_license(ids[i % 3], references[i / 3]) }
  desk
}

// ## What's drawn
// Small numbers make it likely that a run falls on the very edge of a license.

const references: List<Reference> = ["A-1", "B 1", "C", " a \u{2013} 1", "b1\u{200b}", "A1", "D"]

fn march(number: Int) -> Date { Date.of(2027, 3, number) else panic("March has that day") }

fn Desk.one_of<T: Copy + Owned>(edit self, choices: [T]) -> T { choices[@dice.below(choices.size)] }

fn Desk.draw_terms(edit self) -> Terms {
  territories: List<Territory> = [:worldwide, :only([:canada]), :only([:peru, :canada])]
  Terms {
    territory: @one_of(territories),
    first_day: march(@one_of([1, 1, 2, 3])),
    last_day: march(@one_of([3, 4, 5])),
    copy_limit: 1 + @dice.below(8),
  }
}

fn Desk.draw_printing(edit self) -> Printing {
  Printing {
    country: if @dice.below(3) == 0 { :peru } else { :canada },
    date: march(@one_of([1, 2, 3, 3, 4])),
    copies: 1 + @dice.below(3),
  }
}

// ## The steps
// Most make their own calls. Office's would go by what the server shows, and these go by the model.

fn Desk.take_step(edit self) {
  if @model.runs.is_empty() { return @propose(@draw_printing()) }
  picture_id = @one_of(@model.owner_ids.keys())
  if @model.licenses.is_empty() { return @add_license(picture_id, references[0]) }

  (run_at, license_at) = (@dice.below(@model.runs.size), @dice.below(@model.licenses.size))
  match @dice.below(53) {
    0..=6 => @propose(@draw_printing())
    7..=11 => @record(@model.runs.size - 1)
    12..=14 => @record(run_at)
    15..=18 => @cancel(run_at)
    19 => @revise(run_at)
    20..=22 => @amend(license_at)
    23..=24 => @withdraw_or_restore(license_at)
    25 => @delete_license(license_at)
    26 => @add_license(picture_id, @one_of(references))
    27 | 42..=44 => @add_or_remove(picture_id)
    28 | 41 => @wait_a_day()
    29..=31 => @write_to_owner()
    32..=34 => @propose(copy @model.runs[run_at].printing)
    35..=38 => @record_from_old_screen(run_at)
    39..=40 => @sell(picture_id)
    45..=48 => @settle(run_at)
    49..=51 => @deliver(run_at)
    else => {
      kill()
      start([])
    }
  }
}

// Each refusal has to be the mutation's own, and not the 500 of a broken rule.
fn status_for(is_allowed: Bool) -> Int {
  if is_allowed { 200 } else { 400 }
}

fn Desk.propose(edit self, printing: Printing) {
  edition_id = @one_of(@model.picture_ids.keys())
  if printing.date < @model.today {
    expect @office.ed.post_call(Server.runs.propose(edition_id, printing)).status() == 400
  } else {
    run = Run { id: @office.propose(edition_id, printing), edition_id, printing }
    @old_screens[run.id] = OldScreen {
      recording: @office.recording(run.id),
      printing,
      picture_ids: @model.picture_ids.get(edition_id) else [],
      licenses: @model.licenses_shown(run),
    }

    @model.runs.push(run)
  }
}

fn seen_run(run: Run) -> Seen<RunCard> {
  Seen.of(RunCard { id: run.id, printing: run.printing, stage: run.stage })
}

fn Desk.revise(edit self, at: Int) {
  (printing, run) = (@draw_printing(), @model.runs[at])
  is_allowed = run.stage == :proposed and printing.date >= @model.today
  reply = @office.ed.post_call(Server.runs.revise(seen_run(run), printing))
  expect reply.status() == status_for(is_allowed)
  if is_allowed { @model.runs[at].printing = printing }
}

fn Desk.record(edit self, at: Int) {
  run = @model.runs[at]
  is_allowed = run.stage == :proposed and @model.outcome(run) == :cleared
  expect @office.ed.post_call(@office.recording(run.id)).status() == status_for(is_allowed)
  if is_allowed { @model.runs[at] = @model.as_recorded(run) }
}

fn Desk.record_from_old_screen(edit self, at: Int) {
  run = @model.runs[at]
  screen = @old_screens.get(run.id) else panic("every run has one")
  is_allowed = run.stage == :proposed
    and @model.outcome(run) == :cleared
    and screen.printing == run.printing
    and screen.licenses == @model.licenses_shown(run)
    and screen.picture_ids == @model.picture_ids.get(run.edition_id)

  reply = @office.ed.post_call(screen.recording)
  expect reply.status() == status_for(is_allowed)
  if is_allowed { @model.runs[at] = @model.as_recorded(run) }
}

fn Desk.cancel(edit self, at: Int) {
  (is_editor, run) = (@dice.below(2) == 0, @model.runs[at])
  canceler = if is_editor { @office.ed } else { @office.rita }
  reply = canceler.post_call(Server.ledger.cancel(seen_run(run), "Postponed"))
  if is_editor and @model.is_out_of_editors_hands(run) {
    expect reply.status() == 403
  } else {
    expect reply.status() == status_for(run.stage == :recorded)
    if run.stage == :recorded { @model.runs[at].stage = :canceled }
  }
}

fn Desk.settle(edit self, at: Int) {
  run = @model.runs[at]
  warnings = @model.warnings(run)
  is_allowed = run.printing.date < @model.today and not warnings.is_empty()
  reply = @office.rita.post_call(Server.printed_runs.settle(seen_run(run), "Paid for"))
  expect reply.status() == status_for(is_allowed)
  if is_allowed { @model.runs[at].settled_warnings = warnings }
}

// A figure needs a recorded run, which few of the other steps leave.
fn Desk.take_delivery_step(edit self) {
  recorded = @model.runs.filter(it => it.stage == :recorded)
  if recorded.is_empty() or @dice.below(4) == 0 {
    @propose(@draw_printing())
    if not @model.runs.is_empty() { @record(@model.runs.size - 1) }
  } else {
    run = @one_of(recorded)
    at = @model.runs.find(run) else panic("it was just drawn")
    if @dice.below(6) == 0 { @cancel(at) } else { @deliver(at) }
  }
}

// Now and then the form was opened before the newest figure.
fn Desk.deliver(edit self, at: Int) {
  (copies, run) = (1 + @dice.below(5), @model.runs[at])
  is_stale = not run.figures.is_empty() and @dice.below(5) == 0
  var later = copy @model
  later.runs[at].figures.push(copies)
  is_allowed = run.stage == :recorded and not is_stale and later.is_within_limits()
  seen = if is_stale { run.figures.size - 1 } else { run.figures.size }
  reply = @office.rita.post_call(delivering(run.id, copies, after: seen))
  expect reply.status() == status_for(is_allowed)
  if is_allowed { @model = later }
}

fn Desk.add_license(edit self, picture_id: Str, reference: Reference) {
  license = License { id: "", picture_id, reference, terms: @draw_terms() }
  entry = Server.licenses.add(picture_id, details_of(license))
  if @model.has_twin(license) {
    expect @office.rita.post_call(entry).status() == 400
  } else {
    @model.licenses.push(License { ..license, id: @office.rita.send(entry) })
  }
}

fn details_of(license: License) -> LicenseDetails {
  LicenseDetails { reference: license.reference, terms: license.terms }
}

fn card(model: Model, license: License) -> LicenseCard {
  LicenseCard {
    id: license.id,
    details: details_of(license),
    is_withdrawn: model.is_withdrawn(license),
    agreement_id: license.agreement_id,
  }
}

fn Desk.amend(edit self, at: Int) {
  (terms, license) = (@draw_terms(), @model.licenses[at])
  reference = @one_of([copy license.reference, copy license.reference, @one_of(references)])
  amended = License { ..license, reference, terms }
  is_allowed = license.agreement_id is none
    and @model.may_amend(license, terms)
    and not @model.has_twin(amended)
  change = Edit.of(details_of(license), details_of(amended))
  reply = @office.rita.post_call(Server.licenses.amend(license.id, change))
  expect reply.status() == status_for(is_allowed)
  if is_allowed { @model.licenses[at] = amended }
}

fn Desk.withdraw_or_restore(edit self, at: Int) {
  license = card(@model, @model.licenses[at])
  is_allowed = not @model.is_in_withdrawn_agreement(@model.licenses[at])
  reply = @office.rita.post_call(
    Server.licenses.set_withdrawn(Seen.of(license), not license.is_withdrawn)
  )
  expect reply.status() == status_for(is_allowed)
  if is_allowed {
    @model.licenses[at].is_withdrawn_alone = not license.is_withdrawn
  }
}

fn Desk.delete_license(edit self, at: Int) {
  is_allowed = @model.runs_under(@model.licenses[at]).is_empty()
  reply = @office.rita.post_call(Server.licenses.delete(Seen.of(card(@model, @model.licenses[at]))))
  expect reply.status() == status_for(is_allowed)
  if is_allowed { @model.licenses.remove(at) }
}

fn Desk.add_or_remove(edit self, picture_id: Str) {
  edition_id = @one_of(@model.picture_ids.keys())
  edit chosen = @model.picture_ids.get_or_insert(edition_id, [])
  if chosen.has(picture_id) {
    @office.remove_from_edition(edition_id, picture_id)
    chosen.retain(id => id != picture_id)
  } else {
    @office.add_to_edition(edition_id, [picture_id])
    chosen.push(picture_id)
  }
}

fn Desk.sell(edit self, picture_id: Str) {
  buyer_id = @one_of(@model.owner_names.keys())
  @office.sell(picture_id, buyer_id)
  @model.owner_ids[picture_id] = buyer_id
}

fn Desk.write_to_owner(edit self) {
  owner_id = @one_of(@model.owner_ids.values())
  @office.write_to(owner_id)
  @model.last_letters[owner_id] = @model.letter_to(owner_id)
}

// A scene starts at 09:00 UTC, and a day has only ended everywhere at noon on the next.
fn Desk.wait_a_day(edit self) {
  wait(if @model.today == march(1) { 28h } else { 24h })
  @model.end_the_day()
}

// ## The steps with agreements

fn Desk.take_agreement_step(edit self) {
  if @model.agreements.is_empty() or @model.licenses.is_empty() { return @enter_agreement() }
  (at, license_at) = (@dice.below(@model.agreements.size), @dice.below(@model.licenses.size))
  match @dice.below(14) {
    0..=1 => @enter_agreement()
    2..=3 => @add_to_agreement(at)
    4..=7 => @amend_agreement(at)
    8..=10 => @withdraw_or_restore_agreement(at)
    11 => @withdraw_or_restore(license_at)
    12 => @separate(license_at)
    else => @delete_agreement(at)
  }
}

// Now and then one of these is another owner's.
fn Desk.draw_pictures(edit self, owner_id: Str) -> List<Text> {
  theirs = @model.owner_ids.keys().filter(id => @model.owner_ids.get(id) == owner_id)
  if theirs.is_empty() or @dice.below(8) == 0 { return @model.owner_ids.keys() }
  if @dice.below(2) == 0 { theirs } else { [@one_of(theirs)] }
}

// It often has the terms of a license on file, which may then join it.
fn Desk.draw_details(edit self) -> LicenseDetails {
  if not @model.licenses.is_empty() and @dice.below(2) == 0 {
    return details_of(@one_of(copy @model.licenses))
  }

  LicenseDetails { reference: @one_of(references), terms: @draw_terms() }
}

// The form's forecast has to say just what saving would do, which is to leave `later`.
fn Desk.expect_forecast(self, asking: ExportCall<Forecast>, later: Model, faults: Int) {
  forecast = @office.rita.send(asking)
  if faults > 0 {
    expect forecast is :refused(why) and why.lines().size == 1 + faults
  } else {
    expect changed_by(forecast)
      == (
        @model.runs_that_turn(later, :blocked, :cleared),
        @model.runs_that_turn(later, :cleared, :blocked),
      )
  }
}

// New licenses come last in the register, and the model takes their ids from there.
fn Desk.go_on_with(edit self, take later: Model) {
  register = @office.ed.send(Server.register.list())
  for i in @model.licenses.size..later.licenses.size {
    later.licenses[i].id = register[i].standing.license.id
  }

  @model = later
}

fn Desk.enter_agreement(edit self) {
  (owner_id, details) = (@one_of(@model.owner_ids.values()), @draw_details())
  agreement = Agreement { id: "new", owner_id, reference: details.reference, terms: details.terms }
  picture_ids = @draw_pictures(owner_id)
  var trial = copy @model
  faults = trial.add_pictures(agreement, picture_ids)
  @expect_forecast(Server.forecasts.of_entry(owner_id, picture_ids, details), trial, faults)

  entry = Server.agreements.add(owner_id, picture_ids, details)
  if faults > 0 {
    expect @office.rita.post_call(entry).status() == 400
  } else {
    saved = Agreement { ..agreement, id: @office.rita.send(entry) }
    var later = Model { ..@model, agreements: @model.agreements + [copy saved] }
    _ = later.add_pictures(saved, picture_ids)
    @go_on_with(later)
  }
}

fn agreement_card(agreement: Agreement) -> AgreementCard {
  Agreement { id, owner_id, reference, terms, is_withdrawn } = copy agreement
  AgreementCard { id, owner_id, details: LicenseDetails { reference, terms }, is_withdrawn }
}

fn Desk.add_to_agreement(edit self, at: Int) {
  agreement = copy @model.agreements[at]
  picture_ids = @draw_pictures(agreement.owner_id)
  var later = copy @model
  faults = later.add_pictures(agreement, picture_ids)
  if not agreement.is_withdrawn {
    @expect_forecast(Server.forecasts.of_addition(agreement.id, picture_ids), later, faults)
  }

  is_allowed = faults == 0 and not agreement.is_withdrawn
  adding = Server.agreements.add_pictures(Seen.of(agreement_card(agreement)), picture_ids)
  expect @office.rita.post_call(adding).status() == status_for(is_allowed)
  if is_allowed { @go_on_with(later) }
}

fn Desk.amend_agreement(edit self, at: Int) {
  (was, details) = (agreement_card(@model.agreements[at]), @draw_details())
  var later = copy @model
  faults = later.amend_agreement(at, details.reference, details.terms)
  @expect_forecast(Server.forecasts.of_amendment(was.id, details), later, faults)
  reply = @office.rita.post_call(Server.agreements.amend(was.id, Edit.of(was.details, details)))
  expect reply.status() == status_for(faults == 0)
  if faults == 0 { @model = later }
}

fn Desk.withdraw_or_restore_agreement(edit self, at: Int) {
  was = agreement_card(@model.agreements[at])
  @office.rita.send(Server.agreements.set_withdrawn(Seen.of(was), not was.is_withdrawn))
  @model.agreements[at].is_withdrawn = not was.is_withdrawn
}

fn Desk.separate(edit self, at: Int) {
  was = card(@model, @model.licenses[at])
  reply = @office.rita.post_call(Server.licenses.separate(Seen.of(was)))
  expect reply.status() == status_for(was.agreement_id is not none)
  @model.licenses[at].agreement_id = none
  @model.licenses[at].is_withdrawn_alone = was.is_withdrawn
}

fn Desk.delete_agreement(edit self, at: Int) {
  agreement = agreement_card(@model.agreements[at])
  included = @model.licenses_in(agreement.id)
  is_allowed = included.all(it => @model.runs_under(it).is_empty())
  seen = Seen.of(AgreementSummary { agreement, picture_count: included.size })
  expect @office.rita.post_call(Server.agreements.delete(seen)).status() == status_for(is_allowed)
  if is_allowed {
    @model.licenses.retain(it => not included.has(it))
    @model.agreements.remove(at)
  }
}

// ## What's compared

fn Desk.compare_agreements(self) {
  for owner_id, _ in @model.owner_names {
    granted = @model.agreements.filter(it => it.owner_id == owner_id)
    expect @office.ed.send(Server.agreements.of_owner(owner_id))
      == granted.map(it => AgreementSummary {
        agreement: agreement_card(it),
        picture_count: @model.licenses_in(it.id).size,
      })
  }

  // The pictures all have one title, so a tie is in the order of entry.
  for agreement in @model.agreements {
    shown = @office.ed.send(Server.agreements.one(agreement.id)).entries
    expected = @model.licenses_in(agreement.id).sorted_by(it => @model.copies_left(it))
    expect shown.map(it => copy it.standing.license) == expected.map(it => card(@model, it))
  }
}

fn Desk.compare_uses(self) {
  for picture_id, _ in @model.owner_ids {
    shown = @office.ed.send(Server.register.uses_of(picture_id))
    charged = @model.runs.filter(run => run.charged.any(it => it.0 == picture_id))
    expect shown.map(it => (copy it.run_id, Int(it.counts_as), it.is_canceled)).sorted()
      == charged.map(run => (copy run.id, run.counts_as(), run.stage == :canceled))
  }
}

fn Desk.compare(self) {
  register = @office.ed.send(Server.register.list())
  expect register.map(it => (copy it.standing.license, it.standing.copies_used))
    == @model.licenses.map(it => (card(@model, it), @model.copies_used(it)))
  expect register.all(it => not it.standing.is_entered_twice)
  expect @office.statuses() == @model.runs.map(run => @model.status(run))

  for run in @model.runs {
    report = @office.ed.send(Server.run_reports.one(run.id))
    expect report.may_cancel == (run.stage == :recorded and not @model.is_out_of_editors_hands(run))
    match report.finding {
      :proposal(verdict) => {
        expect run.stage == :proposed
        compare_verdict(@model, run, verdict)

        // A check is of a run that hasn't been proposed, so nobody has been asked about it.
        to_ask = verdict.to_ask.map(it => verdicts.OwnerToAsk { ..it, asked_at: none })
        expect @office.ed.send(Server.verdicts.try_run(run.edition_id, run.printing))
          == Verdict { ..verdict, to_ask }
      }
      :record(record) => {
        charged = record.permissions.map(it => (copy it.picture.id, copy it.license.id))
        expect run.stage != :proposed and charged.sorted() == run.charged
        expect record.figures.map(it => Int(it.copies)) == run.figures
        expect record.counts_as == run.counts_as()
        expect as_in_model(record.warnings) == @model.warnings(run)
        expect record.settled.map(it => as_in_model(it.warnings)) == run.settled_warnings
        for it in record.permissions { compare_owner(@model, run, it) }
      }
    }
  }
}

fn as_in_model(warnings: [Warning]) -> List<(Text, Cause)> {
  warnings.map(it => (copy it.picture_id, it.cause)).sorted_by(it => it.0[..])
}

fn compare_owner(model: Model, run: Run, permission: Permission) {
  then = run.owner_ids.get(permission.picture.id) else panic("every picture has an owner")
  now = model.owner_ids.get(permission.picture.id) else panic("every picture has an owner")
  expect permission.owner == model.owner_names.get(then)
  expect permission.owner_now == if now == then { none } else { model.owner_names.get(now) }
}

fn compare_verdict(model: Model, run: Run, verdict: Verdict) {
  expect verdict.outcome == model.outcome(run)
  expect verdict.most_copies == model.most_copies(run)

  picture_ids = model.pictures_in(run.edition_id)
  expect verdict.covered.size + verdict.to_ask.sum(it => it.blockers.size) == picture_ids.size
  expect verdict.to_ask.all(it => not it.blockers.is_empty())
  expect verdict.to_ask.all(it => (it.asked_at is not none) == model.is_asked(it.owner.id, run))
  for id in picture_ids {
    if model.choice(id, run.printing) is some(license) {
      shown = verdict.covered.first_where(it => it.picture.id == id)
      expect shown?.license == card(model, license)
      expect shown?.left_after == model.copies_left(license) - run.printing.copies
    } else {
      group = verdict.to_ask.first_where(it => it.owner.id == model.owner_ids.get(id))
        else panic("a blocking picture's owner isn't listed")
      blocker = group.blockers.first_where(it => it.picture.id == id)
        else panic("a blocking picture isn't listed")
      lacking = blocker.shortfalls.sorted_by(it => it.license.id[..])
      expect lacking == model.licenses_of(id).map(it => verdicts.Shortfall {
        license: card(model, it),
        copies_left: model.copies_left(it),
        gaps: model.gaps(it, run.printing),
      })
    }
  }
}
