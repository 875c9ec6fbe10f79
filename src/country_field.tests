// The field for a license's or an agreement's countries, which is in site/src/license_forms.stet.
import test_tabs { BrowserTab, css }
import server/scenarios
import ../share/countries { Country }
import ../share/terms { Territory }
import ./main { play }
import ./north_light { NorthLight, for_2030, in_kenya }
import ./verdicts

with scenarios, test_tabs

const other_fields: List<(Text, Text)> = [
  ("Reference", "NL-9"),
  ("First day", "2030-01-01"),
  ("Last day", "2030-12-31"),
  ("Copy limit", "1000"),
]

// Opens the form for a new license of Volcano's, or an agreement for it, and fills in all but the
// countries.
fn start_entering(north: NorthLight, is_agreement: Bool) -> BrowserTab {
  address = if is_agreement { "/owners/{north.id}" } else { "/pictures/{north.volcano}" }
  tab = north.office.rita.open_tab(address)
  tab.click(if is_agreement { "Enter an agreement" } else { "Enter a license" })
  if is_agreement { tab.click(css("input[aria-label=Volcano]")) }
  for (label, text) in other_fields { tab.type(label, text) }
  tab.click("Certain countries")
  tab
}

// Use this once the form has been saved, when the screen shows the license or the agreement.
fn start_amending(tab: BrowserTab) { tab.click(css("button", text: "Amend")) }

fn type_then(tab: BrowserTab, text: Str, key: Str) {
  tab.type("Countries", text)
  tab.press(key)
}

fn saved_territory(north: NorthLight) -> Territory {
  north.license_of(north.volcano).details.terms.territory
}

fn says_not_chosen(tab: BrowserTab, text: Str) -> Bool {
  tab.texts(css(".field-error")).any(it => it.starts_with("“{text}” hasn't been chosen."))
}

test "Enter chooses the country whose whole name was typed" {
  set_time_limit(2m)
  is_agreement = each(false, true)
  play(() => {
    north = NorthLight()
    tab = start_entering(north, is_agreement)
    for name in ["Sudan", "india", "Netherlands", "Guinea", "Samoa"] {
      type_then(tab, name, "enter")
    }

    tab.click("Add")
    expect saved_territory(north) == :only([:guinea, :india, :netherlands, :samoa, :sudan])
    book = north.office.edition("Geology", [north.volcano])
    outcomes = [Country.sudan, :south_sudan].map(country => {
      printing = terms.Printing { ..in_kenya(10), country }
      north.office.ed.send(Server.verdicts.try_run(book, printing)).outcome
    })

    expect outcomes == [:cleared, :blocked]
  })
}

test "a click or an arrow chooses another country than the one that was typed" {
  set_time_limit(2m)
  play(() => {
    north = NorthLight()
    tab = start_entering(north, false)
    tab.type("Countries", "Sudan")
    tab.click(css("[role=option]", text: "South Sudan"))
    type_then(tab, "Niger", "down")
    tab.press("enter")
    tab.click("Add")
    expect saved_territory(north) == :only([:nigeria, :south_sudan])
  })
}

test "text that's left in the field stops the form, which keeps all that was typed" {
  set_time_limit(2m)
  is_agreement = each(false, true)
  play(() => {
    north = NorthLight()
    tab = start_entering(north, is_agreement)
    type_then(tab, "Kenya", "enter")
    type_then(tab, "Peru", "tab")
    tab.click("Add")
    expect north.licenses() == [] and says_not_chosen(tab, "Peru")
    expect other_fields.all(((label, text)) => tab.value(label) == text)
    expect tab.value("Countries") == "Peru"
    tab.press_in("Countries", "enter")
    expect not says_not_chosen(tab, "Peru")
    tab.click("Add")
    expect saved_territory(north) == :only([:kenya, :peru])

    for (copy_limit, is_emptied) in [(1_200, true), (1_400, false)] {
      before = north.licenses()
      start_amending(tab)
      tab.type("Copy limit", "{copy_limit}")
      type_then(tab, "Chi", "tab")
      tab.click("Save")
      expect north.licenses() == before and says_not_chosen(tab, "Chi")

      if is_emptied { tab.type("Countries", "") } else { tab.click("Worldwide") }
      tab.click("Save")
      territory: Territory = if is_emptied { :only([:kenya, :peru]) } else { :worldwide }
      expect north.license_of(north.volcano).details.terms
        == terms.Terms { ..for_2030(copy_limit), territory }
    }
  })
}
