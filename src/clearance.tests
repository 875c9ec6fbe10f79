import ../share/terms { Copies, Territory }

fn june(day: Int) -> Date { Date.of(2027, 6, day) else panic("June has that day") }

fn grant(id: Str, territory: Territory, first: Int, last: Int, copy_limit: Copies) -> Grant {
  Grant {
    license_id: id,
    terms: Terms { territory, first_day: june(first), last_day: june(last), copy_limit },
  }
}

fn picture(take grants: List<Grant>) -> Subject {
  Subject { picture_id: "fox", owner_id: "polar", grants }
}

fn in_canada(day: Int, copies: Copies) -> Printing {
  Printing { country: :canada, date: june(day), copies }
}

test "the first day, the last day and the last copy all count" {
  license = Grant { ..grant("a", :only([:canada]), 10, 20, 100), copies_used: 60 }
  expect license.gaps(in_canada(each(10, 20), 40)).is_empty()
  expect license.gaps(in_canada(9, 40)) == [:not_started]
  expect license.gaps(in_canada(21, 40)) == [:ended]
  expect license.gaps(in_canada(15, 41)) == [:copies]
  expect license.gaps(Printing { ..in_canada(21, 41), country: :peru })
    == [:country, :ended, :copies]
  expect Grant { ..license, is_withdrawn: true }.gaps(in_canada(15, 1)) == [:withdrawn]
}

test "three licenses that each have two of the terms don't make one that has all three" {
  fox = picture([
    grant("wrong country", :only([:peru]), 1, 30, 100),
    grant("wrong dates", :worldwide, 1, 5, 100),
    grant("too few", :worldwide, 1, 30, 99),
  ])
  expect clear([fox], in_canada(15, 100)) is none
}

test "copies aren't split between two licenses" {
  fox = picture([grant("a", :worldwide, 1, 30, 60), grant("b", :worldwide, 1, 30, 70)])
  expect clear([copy fox], in_canada(15, 100)) is none
  expect most_copies([fox], :canada, june(15)) == 70
}

test "of the licenses that cover a run, the one that ends soonest is used, and then the first" {
  fox = picture([
    grant("long", :worldwide, 1, 30, 100),
    grant("too few", :worldwide, 1, 16, 5),
    grant("short", :worldwide, 1, 20, 100),
    grant("as short", :worldwide, 1, 20, 100),
  ])
  expect fox.license_for(in_canada(15, 10))?.license_id == "short"
}

test "an edition with no pictures isn't cleared, and has nobody to ask" {
  expect clear([], in_canada(1, 1)) is none and blockers([], in_canada(1, 1)).is_empty()
}

// Small numbers make it likely that a run falls on the very edge of a license.
type Small = Int where 1 <= it <= 4

data DrawnLicense { is_for_canada: Bool, first: Small, days: Small, limit: Small, is_used: Bool }

fn drawn_subjects(drawn: [(Small, List<DrawnLicense>)]) -> List<Subject> {
  List.filled_by(drawn.size, i => {
    grants = drawn[i].1.map(it => {
      country: Country = if it.is_for_canada { :canada } else { :peru }
      unused = grant("{i}", :only([country]), it.first, it.first + it.days - 1, it.limit)
      Grant { ..unused, copies_used: if it.is_used { 1 } else { 0 } }
    })

    Subject { picture_id: "{i}", owner_id: "{drawn[i].0}", grants }
  })
}

test "each blocking picture is listed once, and each owner has one group" (
  drawn: List<(Small, List<DrawnLicense>)>,
  day: Small,
  copies: Small,
) {
  (subjects, printing) = (drawn_subjects(drawn), in_canada(day, copies))
  groups = blockers(subjects, printing)
  for subject in subjects {
    times = if clear([copy subject], printing) is none { 1 } else { 0 }
    expect groups.sum(group => group.subjects.count(it => it == subject)) == times
  }

  for group in groups {
    expect not group.subjects.is_empty() and groups.count(it => it.owner_id == group.owner_id) == 1
  }
}

test "a run is cleared just when it's no larger than most_copies says" (
  drawn: List<(Small, List<DrawnLicense>)>,
  day: Small,
  copies: Small,
) {
  subjects = drawn_subjects(drawn)
  is_cleared = clear(subjects, in_canada(day, copies)) is not none
  expect is_cleared == (copies <= most_copies(subjects, :canada, june(day)))
}
