// A slow, plain version of the rules in SPEC.md and NOTES.md, which mixed_work.tests compares with
// the server. It keeps no totals, and calls none of the server's code.
import time { Date }
import ../share/countries { Country }
import ../share/terms { Printing, Terms }
import ./clearance { Gap }
import ./rows { Cause, Reference, Stage }
import ./runs { Status }
import ./verdicts { Outcome }

pub data License {
  id: Text,
  picture_id: Text,
  reference: Reference,
  terms: Terms,
  is_withdrawn_alone: Bool = false,
  agreement_id: Text? = none,
}

pub data Agreement {
  id: Text,
  owner_id: Text,
  reference: Reference,
  terms: Terms,
  is_withdrawn: Bool = false,
}

// `charged` has each picture's id, with its license's. `owner_ids` is who owned them at recording.
// `figures` are the copies delivered, oldest first.
pub data Run {
  id: Text,
  edition_id: Text,
  printing: Printing,
  stage: Stage = :proposed,
  charged: List<(Text, Text)> = [],
  owner_ids: Map<Text, Text> = Map(),
  warnings_when_printed: List<(Text, Cause)> = [],
  settled_warnings: List<(Text, Cause)>? = none,
  figures: List<Int> = [],
}

pub fn Run.counts_as(self) -> Int { @figures.last() else @printing.copies }

// One picture in one paragraph of a letter.
pub data Asked { run_id: Text, printing: Printing, picture_id: Text }

pub data Model {
  today: Date,
  owner_ids: Map<Text, Text> = Map(),          // by picture id
  owner_names: Map<Text, Text> = Map(),        // by owner id
  picture_ids: Map<Text, List<Text>> = Map(),  // by edition id
  licenses: List<License> = [],                // in the order that they were entered
  agreements: List<Agreement> = [],
  runs: List<Run> = [],
  last_letters: Map<Text, List<Asked>> = Map(),  // by owner id
}

pub fn Model.pictures_in(self, edition_id: Str) -> List<Text> {
  (@picture_ids.get(edition_id) else panic("there's no such edition")).sorted()
}

// This includes the canceled ones.
pub fn Model.runs_under(self, license: License) -> List<Run> {
  @runs.filter(run => run.charged.any(it => it.1 == license.id))
}

fn Model.printings_under(self, license: License) -> List<Printing> {
  @runs_under(license).filter(run => run.stage == :recorded).map(run => run.printing)
}

pub fn Model.copies_used(self, license: License) -> Int {
  @runs_under(license).filter(run => run.stage == :recorded).sum(run => run.counts_as())
}

pub fn Model.copies_left(self, license: License) -> Int {
  license.terms.copy_limit - @copies_used(license)
}

pub fn Model.is_within_limits(self) -> Bool { @licenses.all(it => @copies_left(it) >= 0) }

fn gaps_in_place_and_time(terms: Terms, printing: Printing) -> List<Gap> {
  var gaps = List<Gap>()
  if terms.territory is :only(countries) and not countries.has(printing.country) {
    gaps.push(:country)
  }

  if printing.date < terms.first_day { gaps.push(:not_started) }
  if printing.date > terms.last_day { gaps.push(:ended) }
  gaps
}

pub fn Model.gaps(self, license: License, printing: Printing) -> List<Gap> {
  var gaps = gaps_in_place_and_time(license.terms, printing)
  if @is_withdrawn(license) { gaps.insert(0, :withdrawn) }
  if printing.copies > @copies_left(license) { gaps.push(:copies) }
  gaps
}

pub fn Model.licenses_of(self, picture_id: Str) -> List<License> {
  @licenses.filter(it => it.picture_id == picture_id)
}

pub fn Model.choice(self, picture_id: Str, printing: Printing) -> License? {
  by_end = @licenses_of(picture_id).sorted_by(it => it.terms.last_day)
  by_end.first_where(it => @gaps(it, printing).is_empty())
}

fn Model.covers_all(self, edition_id: Str, printing: Printing) -> Bool {
  pictures = @pictures_in(edition_id)
  not pictures.is_empty() and pictures.all(id => @choice(id, printing) is not none)
}

pub fn Model.outcome(self, run: Run) -> Outcome {
  if run.printing.date < @today { return :date_passed }
  if @pictures_in(run.edition_id).is_empty() { return :no_pictures }
  if @covers_all(run.edition_id, run.printing) { :cleared } else { :blocked }
}

pub fn Model.most_copies(self, run: Run) -> Int {
  var most = 0
  while @covers_all(run.edition_id, Printing { ..run.printing, copies: most + 1 }) { most += 1 }
  most
}

// What its editor would see beside each picture that's covered.
pub fn Model.licenses_shown(self, run: Run) -> List<(Text, Text)> {
  @pictures_in(run.edition_id).filter_map(id => {
    @choice(id, run.printing).map(license => (copy id, copy license.id))
  })
}

pub fn Model.as_recorded(self, run: Run) -> Run {
  charged = @pictures_in(run.edition_id).map(id => {
    license = @choice(id, run.printing) else panic("only a cleared run is recorded")
    (copy id, copy license.id)
  })

  Run { ..run, stage: :recorded, charged, owner_ids: @owner_ids }
}

// This only knows the characters that mixed_work.tests draws.
fn as_read_aloud(reference: Str) -> Text {
  reference.replace(" ", "").replace("\u{200b}", "").replace("\u{2013}", "-").lower_ascii()
}

// Two licenses share a country and a day if some run falls within both.
fn Model.twins_of(self, license: License) -> List<License> {
  namesakes = @licenses_of(license.picture_id).filter(it => {
    it.id != license.id and as_read_aloud(it.reference) == as_read_aloud(license.reference)
  })

  namesakes.filter(other => Country.all.any(country => {
    [license.terms.first_day, other.terms.first_day].any(date => {
      printing = Printing { country, date, copies: 1 }
      [license.terms, other.terms].all(it => gaps_in_place_and_time(it, printing).is_empty())
    })
  }))
}

pub fn Model.has_twin(self, license: License) -> Bool { not @twins_of(license).is_empty() }

pub fn Model.is_out_of_editors_hands(self, run: Run) -> Bool {
  run.printing.date < @today or not run.figures.is_empty()
}

pub fn Model.may_amend(self, license: License, terms: Terms) -> Bool {
  @copies_used(license) <= terms.copy_limit
    and @printings_under(license).all(it => gaps_in_place_and_time(terms, it).is_empty())
}

// Each has its picture's id, and they're in that order.
pub fn Model.warnings(self, run: Run) -> List<(Text, Cause)> {
  if run.stage != :recorded or run.settled_warnings is not none { return [] }
  if run.printing.date < @today { return run.warnings_when_printed }
  gained = @pictures_in(run.edition_id).filter(id => not run.charged.any(it => it.0 == id))
  lost = @licenses.filter(it => @is_withdrawn(it) and @runs_under(it).has(run))
  found = gained.map(id => (copy id, Cause.picture_added))
    + lost.map(it => (copy it.picture_id, Cause.license_withdrawn))
  found.sorted_by(it => it.0[..])
}

pub fn Model.end_the_day(edit self) {
  @runs = @runs.map(run => Run { ..run, warnings_when_printed: @warnings(run) })
  @today = @today.plus_days(1) else panic("that's a date")
}

pub fn Model.status(self, run: Run) -> Status {
  match (run.stage, @outcome(run)) {
    (:canceled, _) => :canceled
    (:recorded, _) => if @warnings(run).is_empty() { :recorded } else { :in_doubt }
    (:proposed, :cleared) => :cleared
    (:proposed, :blocked) => :blocked
    (:proposed, :no_pictures) => :no_pictures
    (:proposed, :date_passed) => :date_passed
  }
}

fn Model.paragraph(self, owner_id: Str, run: Run) -> List<Asked> {
  theirs = @pictures_in(run.edition_id).filter(id => @owner_ids.get(id) == owner_id)
  blocking = theirs.filter(id => @choice(id, run.printing) is none)
  blocking.map(picture_id => Asked { run_id: run.id, printing: run.printing, picture_id })
}

pub fn Model.letter_to(self, owner_id: Str) -> List<Asked> {
  @runs.filter(run => @status(run) == :blocked).flat_map(run => @paragraph(owner_id, run))
}

pub fn Model.is_asked(self, owner_id: Str, run: Run) -> Bool {
  letter = @last_letters.get(owner_id) else return false
  @paragraph(owner_id, run).all(it => letter.has(it))
}

// ## Agreements

pub fn Model.licenses_in(self, agreement_id: Str) -> List<License> {
  @licenses.filter(it => it.agreement_id == agreement_id)
}

pub fn Model.is_in_withdrawn_agreement(self, license: License) -> Bool {
  @agreements.any(it => it.is_withdrawn and license.agreement_id == it.id)
}

pub fn Model.is_withdrawn(self, license: License) -> Bool {
  license.is_withdrawn_alone or @is_in_withdrawn_agreement(license)
}

fn countries_in(terms: Terms) -> List<Country> {
  Country.all.filter(it => if terms.territory is :only(listed) { listed.has(it) } else { true })
}

fn may_join(single: License, agreement: Agreement) -> Bool {
  (own, agreed) = (single.terms, agreement.terms)
  single.agreement_id is none
    and countries_in(own) == countries_in(agreed)
    and (own.first_day, own.last_day, own.copy_limit)
      == (agreed.first_day, agreed.last_day, agreed.copy_limit)
}

// Returns how many pictures are at fault. A new license has no id yet.
pub fn Model.add_pictures(edit self, agreement: Agreement, picture_ids: [Text]) -> Int {
  var faults = 0
  for picture_id in picture_ids {
    Agreement { id, owner_id, reference, terms, is_withdrawn: _ } = copy agreement
    fresh = License { id: "", picture_id, reference, terms, agreement_id: id }
    twins = @twins_of(fresh)
    if @owner_ids.get(picture_id) != owner_id or not twins.all(it => may_join(it, agreement)) {
      faults += 1
    } else if twins.first() is some(single) {
      at = @licenses.find(single) else panic("it was just found")
      @licenses[at] = License {
        ..fresh,
        id: single.id,
        is_withdrawn_alone: single.is_withdrawn_alone,
      }
    } else {
      @licenses.push(fresh)
    }
  }

  faults
}

// Returns how many pictures are at fault.
pub fn Model.amend_agreement(edit self, at: Int, reference: Reference, terms: Terms) -> Int {
  id = copy @agreements[at].id
  faults = @licenses_in(id).count(it => {
    not @may_amend(it, terms) or @has_twin(License { ..it, reference, terms })
  })

  @agreements[at] = Agreement { ..@agreements[at], reference, terms }
  @licenses =
    @licenses.map(it => if it.agreement_id == id { License { ..it, reference, terms } } else { it })
  faults
}

// The ids of the runs that go from one status to another in `later`, the soonest first.
pub fn Model.runs_that_turn(self, later: Model, was: Status, now: Status) -> List<Text> {
  turned = @runs.filter(run => @status(run) == was and later.status(run) == now)
  turned.sorted_by(run => run.printing.date).map(run => copy run.id)
}
