import random
import tasks
import test_tabs { css }
import unicode
import server/scenarios
import ../share/terms
import ./catalogs { NorthLight }
import ./licenses
import ./main { play, play_on }
import ./office { Office, day, for_2030, in_kenya, invited }
import ./register
import ./rows { LicenseDetails, Reference }

fn license(picture_id: Str, reference: Reference, terms: Terms) -> License {
  License { picture_id, details: LicenseDetails { reference, terms } }
}

test "twins share a picture, a reference, a country and a day" {
  terms = for_2030(territory: :only([:kenya, :peru]))
  first = license("volcano", "Café 7", terms)
  one_day_before = Terms { ..terms, first_day: day("2029-01-01"), last_day: day("2030-01-01") }
  for twin in [
    license("volcano", " CAFÉ   7 ", terms),
    license("volcano", "Café7", terms),
    license("volcano", "Café 7", for_2030()),
    license("volcano", "Café 7", for_2030(territory: :only([:canada, :peru]))),
    license("volcano", "Café 7", one_day_before),
    License { ..first, is_withdrawn: true },
  ] {
    expect are_twins(first, twin) and are_twins(twin, first)
  }

  for stranger in [
    license("glacier", "Café 7", terms),
    license("volcano", "Cafe 7", terms),
    license("volcano", "Café 7", for_2030(territory: :only([:canada]))),
    license("volcano", "Café 7", Terms { ..one_day_before, last_day: day("2029-12-31") }),
  ] {
    expect not are_twins(first, stranger) and not are_twins(stranger, first)
  }
}

test "a license that shares one day with its namesake is refused, even if that's withdrawn"
    with scenarios {
  play(() => {
    office = Office()
    volcano = office.picture("Volcano", office.owner("North Light"))
    details = LicenseDetails { reference: "NL-7", terms: for_2030() }
    id = office.license(volcano, details.reference, details.terms)
    sharing = Terms {
      territory: :only([:kenya]),
      first_day: day("2030-12-31"),
      last_day: day("2031-12-31"),
      copy_limit: 500,
    }

    expect office.license(volcano, " nl-7 ", sharing) fails e
      and e.message.contains("has license NL-7 (Worldwide, 2030-01-01 to 2030-12-31)")
    office.set_withdrawn(id, true)
    expect office.license(volcano, " nl-7 ", sharing) fails e
      and e.message.contains("has the withdrawn license NL-7")

    renewal = LicenseDetails {
      reference: " nl-7 ",
      terms: Terms { ..sharing, first_day: day("2031-01-01") },
    }

    renewal_id = office.license(volcano, renewal.reference, renewal.terms)
    expect office.amend(renewal_id, LicenseDetails { ..renewal, terms: sharing }) fails e
      and e.message.contains("has the withdrawn license NL-7")
    expect office.licenses().map(it => copy it.details) == [details, renewal]
  })
}

test "one reference can have separate countries, and be used for other pictures" with scenarios {
  play(() => {
    office = Office()
    owner = office.owner("North Light")
    _ = office.license(office.picture("Volcano", owner), "NL-7", for_2030())
    glacier = office.picture("Glacier", owner)
    _ = office.license(glacier, "NL-7", for_2030(territory: :only([:kenya])))
    canada = LicenseDetails { reference: "NL-7", terms: for_2030(territory: :only([:canada])) }
    id = office.license(glacier, canada.reference, canada.terms)

    both = LicenseDetails { ..canada, terms: for_2030(territory: :only([:canada, :kenya])) }
    expect office.amend(id, both) fails e and e.message.contains("NL-7 (Kenya, ")

    // Nor can it get there by way of another reference.
    renamed = LicenseDetails { ..both, reference: "NL-9" }
    office.amend(id, renamed)
    expect office.amend(id, both) fails e and e.message.contains("NL-7 (Kenya, ")
  })
}

test "of two people who save twins at once, just one succeeds" with scenarios {
  set_time_limit(2m)
  is_amendment = each(false, true)
  play(() => {
    (office, rory) = (Office(), invited("rory", :rights).0)
    glacier = office.picture("Glacier", office.owner("North Light"))
    other = LicenseDetails { reference: "NL-1", terms: for_2030() }
    other_id = office.license(glacier, other.reference, other.terms)
    details = LicenseDetails { ..other, reference: "NL-8" }
    amending = office.amending(other_id, details)
    simulate(only: [], () => {
      replies = tasks.map_index(2, i => if i == 0 {
        office.rita.post_call(Server.licenses.add(glacier, details))
      } else if is_amendment {
        rory.post_call(amending)
      } else {
        rory.post_call(Server.licenses.add(glacier, details))
      })

      expect replies.map(reply => reply.status()).sorted() == [200, 400]
    })

    saved = rory.send(Server.licenses.of_picture(glacier))
    expect saved.count(it => it.license.details == details) == 1
  })
}

test "the form says what to do about a twin, and keeps what was typed" with scenarios, test_tabs {
  play(() => {
    office = Office()
    volcano = office.picture("Volcano", office.owner("North Light"))
    _ = office.license(volcano, "NL-7", for_2030())
    tab = office.rita.open_tab("/pictures/{volcano}")
    tab.click("Enter a license")
    tab.click("Worldwide")
    typed: List<(Text, Text)> = [
      ("Reference", "nl-7"),
      ("First day", "2030-06-01"),
      ("Last day", "2031-05-31"),
      ("Copy limit", "500"),
    ]

    for (label, text) in typed { tab.type(label, text) }
    tab.click("Add")
    expect tab.texts(css(".field-error")) == [
      "This picture already has license NL-7 (Worldwide, 2030-01-01 to 2030-12-31). "
        + "Amend that one, or use another reference for separate terms.",
    ]

    expect typed.all(((label, text)) => tab.value(label) == text)
    tab.type("Reference", "NL-7b")
    tab.click("Add")
    expect tab.texts(css(".license h3")) == ["NL-7", "NL-7b"]
  })
}

// ## References that look alike

fn are_taken_as_one(one: Str, other: Str) -> Bool {
  (some(first), some(second)) =
    (Reference.of(one), Reference.of(other)) else panic("those aren't references")
  terms = for_2030()
  are_twins(license("volcano", first, terms), license("volcano", second, terms))
}

// Each row has the ways of writing one sign, and no two rows are the same sign.
const signs: List<List<Text>> = [
  ["n", "N"],
  ["e", "E"],
  ["é", "É", "e\u{301}", "E\u{200d}\u{301}"],
  ["0"],
  ["o", "O"],
  ["-", "\u{2010}", "\u{2011}", "\u{2013}", "\u{2014}", "\u{2043}", "\u{2212}", "\u{ff0d}"],
  ["_"],
  ["/"],
]

const blanks: List<Text> = [
  "",
  "",
  " ",
  "\t",
  "\u{a0}",
  "\u{ad}",
  "\u{200b}",
  "\u{200e}",
  "\u{2060}",
  "\u{2800}",
  "\u{feff}",
]

fn spelled(sign_numbers: [Int], edit dice: random.Rng) -> Text {
  var text = copy blanks[dice.below(blanks.size)]
  for number in sign_numbers {
    text.add(signs[number][dice.below(signs[number].size)])
    text.add(blanks[dice.below(blanks.size)])
  }

  text
}

test "two references are the same exactly when they show the same signs" (seed: u64) {
  var dice = random.new(seed)
  for _ in 0..20 {
    first = List.filled_by(1 + dice.below(6), _ => Int(dice.below(signs.size)))
    var second = copy first
    (at, sign) = (dice.below(first.size), dice.below(signs.size))
    match dice.below(4) {
      0 => second[at] = sign
      1 => second.insert(at, sign)
      else => {}
    }

    (one, other) = (spelled(first, edit dice), spelled(second, edit dice))
    expect are_taken_as_one(one, other) == (first == second)
  }
}

fn characters_with(property: Str) -> List<Char> {
  ranges = unicode.property_ranges(property) else panic("Unicode has no such property")
  var found = List<Char>()
  for range in ranges.chunks(2) {
    for code in range[0]..=range[1] { found.push(Char.of(code) else panic("that's no character")) }
  }

  found
}

test "each of Unicode's spaces and invisible characters is nothing, and each dash is a hyphen" {
  for c in characters_with(each("White_Space", "Default_Ignorable_Code_Point", "Control")) {
    expect are_taken_as_one("{c}NL{c}9{c}", "NL9")
  }

  for c in characters_with("Dash") {
    expect are_taken_as_one("NL{c}9", "NL-9") and not are_taken_as_one("NL{c}9", "NL9")
  }
}

test "a reference is refused if only its spaces, dashes or invisible characters differ"
    with scenarios {
  play(() => {
    north = NorthLight()
    (office, terms) = (north.office, for_2030())
    _ = office.license(north.volcano, "NL 9", terms)
    respaced: List<Reference> = ["NL9", "n l 9"]
    for reference in respaced {
      expect office.license(north.volcano, reference, terms) fails e
        and e.message.contains("already has license NL 9 (")
    }

    _ = office.license(north.glacier, "NL-9", terms)
    alike: List<Reference> = ["NL - 9", "NL\u{2013}9", "NL\u{2011}9", "NL-9\u{200b}"]
    for reference in alike {
      expect office.license(north.glacier, reference, terms) fails e
        and e.message.contains("already has license NL-9 (")
    }

    _ = office.license(north.glacier, "NL9", terms)
    _ = office.license(north.glacier, "NL-10", terms)
    expect office.licenses().map(it => Text(it.details.reference))
      == ["NL 9", "NL-9", "NL9", "NL-10"]

    // Owners' names aren't compared in that way.
    _ = office.owner("NorthLight")
    _ = office.owner("North Light\u{200b}")
  })
}

test "a license joins an agreement whose reference is spaced differently" with scenarios {
  play(() => {
    north = NorthLight()
    office = north.office
    _ = office.license(north.volcano, "NL - 9", for_2030())
    _ = north.record_alone(north.volcano, in_kenya(800))
    id = north.enter([north.volcano])
    expect office.licenses().map(it => (Text(it.details.reference), copy it.agreement_id))
      == [("NL-9", some(id))]
    expect office.copies_left_in(id) == [("Volcano", 200)]
  })
}

// An earlier release saved these. Volcano has "NL 9" and "NL9", each with a recorded run of 1,000.
const earlier_store = embed "../test/earlier_references/"

test "saved licenses that only now count as twins are marked, keep their counts and get no third"
    with scenarios, test_tabs {
  set_time_limit(2m)
  play_on(earlier_store, () => {
    office = Office()
    volcano = copy office.rita.send(Server.register.list())[0].picture.id
    tab = office.rita.open_tab("/pictures/{volcano}")
    expect tab.texts(css(".license h3")) == ["NL 9", "NL9"]
    expect tab.texts(css(".license .badge"))
      == ["Used up", "Entered twice?", "Used up", "Entered twice?"]
    expect tab.texts(css(".copies")) == ["0 of 1,000 left", "0 of 1,000 left"]

    tab.click("Amend NL 9")
    tab.type("Copy limit", "1200")
    tab.click("Save")
    expect tab.texts(css(".copies")) == ["200 of 1,200 left", "0 of 1,000 left"]
    expect office.license(volcano, "N L9", for_2030()) fails e
      and e.message.contains("already has license NL 9 (")
  })
}
