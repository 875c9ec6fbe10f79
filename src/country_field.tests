// The field for a license's or an agreement's countries, which is in site/src/country_field.stet.
import random
import test_tabs { BrowserTab, css }
import text_search
import unicode
import server/scenarios
import ../share/countries { Country }
import ../share/terms { Territory }
import ./catalogs { NorthLight }
import ./main { play }
import ./office { for_2030, in_kenya }
import ./verdicts

with scenarios, test_tabs

const other_fields: List<(Text, Text)> = [
  ("Reference", "NL-9"),
  ("First day", "2030-01-01"),
  ("Last day", "2030-12-31"),
  ("Copy limit", "1000"),
]

// Opens the form for a new license of Volcano's, or an agreement for it, and fills in all but the
// countries.
fn start_entering(north: NorthLight, is_agreement: Bool) -> BrowserTab {
  address = if is_agreement { "/owners/{north.id}" } else { "/pictures/{north.volcano}" }
  tab = north.office.rita.open_tab(address)
  tab.click(if is_agreement { "Enter an agreement" } else { "Enter a license" })
  if is_agreement { tab.click(css("input[aria-label=Volcano]")) }
  for (label, text) in other_fields { tab.type(label, text) }
  tab.click("Certain countries")
  tab
}

// Use this once the form has been saved, when the screen shows the license or the agreement.
fn start_amending(tab: BrowserTab) { tab.click(css("button", text: "Amend")) }

fn type_then(tab: BrowserTab, text: Str, key: Str) {
  tab.type("Countries", text)
  tab.press(key)
}

fn saved_territory(north: NorthLight) -> Territory {
  north.office.license_of(north.volcano).details.terms.territory
}

fn says_not_chosen(tab: BrowserTab, text: Str) -> Bool {
  tab.texts(css(".field-error")).any(it => it.starts_with("“{text}” hasn't been chosen."))
}

test "Enter chooses the country whose whole name was typed" {
  set_time_limit(2m)
  is_agreement = each(false, true)
  play(() => {
    north = NorthLight()
    tab = start_entering(north, is_agreement)
    for name in ["Sudan", "india", "Netherlands", "Guinea", "Samoa"] {
      type_then(tab, name, "enter")
    }

    tab.click("Add")
    expect saved_territory(north) == :only([:guinea, :india, :netherlands, :samoa, :sudan])
    book = north.office.edition("Geology", [north.volcano])
    outcomes = [Country.sudan, :south_sudan].map(country => {
      printing = terms.Printing { ..in_kenya(10), country }
      north.office.ed.send(Server.verdicts.try_run(book, printing)).outcome
    })

    expect outcomes == [:cleared, :blocked]
  })
}

test "a click or an arrow chooses another country than the one that was typed" {
  set_time_limit(2m)
  play(() => {
    north = NorthLight()
    tab = start_entering(north, false)
    tab.type("Countries", "Sudan")
    tab.click(css("[role=option]", text: "South Sudan"))
    type_then(tab, "Niger", "down")
    tab.press("enter")
    tab.click("Add")
    expect saved_territory(north) == :only([:nigeria, :south_sudan])
  })
}

test "the European Union adds each of its members once, in order among the other countries" {
  set_time_limit(2m)
  play(() => {
    north = NorthLight()
    tab = start_entering(north, false)
    for name in ["France", "European Union", "Kenya"] { type_then(tab, name, "enter") }
    tab.click("Add")
    expect tab.texts(css(".license dd"))[0]
      == "Austria, Belgium, Bulgaria, Croatia, Cyprus, Czechia, Denmark, Estonia, Finland, France, "
        + "Germany, Greece, Hungary, Ireland, Italy, Kenya, Latvia, Lithuania, Luxembourg, Malta, "
        + "Netherlands, Poland, Portugal, Romania, Slovakia, Slovenia, Spain, Sweden"

    tab.visit("/licenses")
    expect tab.texts(css("tbody td:nth-child(4)")) == ["28 countries"]
  })
}

test "text that's left in the field stops the form, which keeps all that was typed" {
  set_time_limit(2m)
  is_agreement = each(false, true)
  play(() => {
    north = NorthLight()
    office = north.office
    tab = start_entering(north, is_agreement)
    type_then(tab, "Kenya", "enter")
    type_then(tab, "Peru", "tab")
    tab.click("Add")
    expect office.licenses() == [] and says_not_chosen(tab, "Peru")
    expect other_fields.all(((label, text)) => tab.value(label) == text)
    expect tab.value("Countries") == "Peru"
    tab.press_in("Countries", "enter")
    expect not says_not_chosen(tab, "Peru")
    tab.click("Add")
    expect saved_territory(north) == :only([:kenya, :peru])

    for (copy_limit, is_emptied) in [(1_200, true), (1_400, false)] {
      before = office.licenses()
      start_amending(tab)
      tab.type("Copy limit", "{copy_limit}")
      type_then(tab, "Chi", "tab")
      tab.click("Save")
      expect office.licenses() == before and says_not_chosen(tab, "Chi")

      if is_emptied { tab.type("Countries", "") } else { tab.click("Worldwide") }
      tab.click("Save")
      territory: Territory = if is_emptied { :only([:kenya, :peru]) } else { :worldwide }
      expect office.license_of(north.volcano).details.terms
        == for_2030(copy_limit, territory: territory)
    }
  })
}

// ## Any names, and any keys

// The countries whose name is part of another's.
fn easily_mistaken() -> List<Country> {
  Country.all.filter(it => {
    Country.all.any(other => other != it and text_search.contains(other.label, it.label))
  })
}

// What the person has asked for so far. Kenya is always chosen too.
type Typist { tab: BrowserTab, dice: random.Rng, chosen: Set<Country> = Set(), unchosen: Text = "" }

fn Typist.one_of<T: Copy + Owned>(edit self, choices: [T]) -> T {
  choices[@dice.below(choices.size)]
}

// The name may be chosen already, and the list may have closed before Enter is pressed.
fn Typist.choose(edit self, country: Country) {
  name = country.label
  spelling = @one_of<Text>([name, unicode.lower(name), unicode.upper(name), " {name} "])
  @tab.type("Countries", spelling)
  for key in @one_of<List<Text>>([[], [], ["tab"], ["escape"]]) { @tab.press(key) }
  @tab.press_in("Countries", "enter")
  expect @tab.is_focused("Countries") and @tab.value("Countries") == ""
  if country != :kenya { @chosen.add(country) }
  @unchosen = ""
}

fn Typist.leave_text(edit self) {
  @unchosen = @one_of<Text>(["Peru", "Chi", "Kenya", "Atlantis", " ", ""])
  type_then(@tab, @unchosen, "tab")
}

fn Typist.remove_one(edit self) {
  if @chosen.is_empty() { return }
  country = @one_of(Country.all.filter(it => @chosen.has(it)))
  @tab.click("Remove: {country.label}")
  _ = @chosen.swap_remove(country)
}

fn Typist.save(edit self, north: NorthLight) {
  before = north.office.licenses()
  @tab.click("Save")
  if @unchosen.is_blank() {
    expect saved_territory(north)
      == :only(Country.all.filter(it => it == :kenya or @chosen.has(it)))
    start_amending(@tab)
    @unchosen = ""
  } else {
    expect north.office.licenses() == before and says_not_chosen(@tab, @unchosen)
    expect @tab.value("Countries") == @unchosen
  }
}

fn Typist.new(north: NorthLight, is_agreement: Bool, seed: u64) -> Typist {
  tab = start_entering(north, is_agreement)
  type_then(tab, "Kenya", "enter")
  tab.click("Add")
  start_amending(tab)
  Typist { tab, dice: random.new(seed) }
}

test "a name that's part of another's chooses just its own country, however often it's typed" {
  set_time_limit(2m)
  play(() => {
    north = NorthLight()
    var typist = Typist(north, false, 1)
    for country in easily_mistaken() + easily_mistaken() { typist.choose(country) }
    typist.save(north)
  })
}

// Each run takes seconds in Chromium, so there are only a few.
test "a form saves just the countries that were chosen, or else says which text wasn't" {
  set_time_limit(5m)
  (is_agreement, seed) = (each(false, true), u64(each(0..4)))
  play(() => {
    north = NorthLight()
    var typist = Typist(north, is_agreement, seed)
    for _ in 0..16 {
      match typist.dice.below(8) {
        0..=1 => typist.choose(typist.one_of(easily_mistaken()))
        2 => typist.choose(typist.one_of(Country.all))
        3..=4 => typist.leave_text()
        5 => typist.remove_one()
        else => typist.save(north)
      }
    }

    typist.save(north)
  })
}
