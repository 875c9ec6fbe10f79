import test_tabs { BrowserTab, css }
import server/scenarios
import ../share/terms { Terms }
import ./agreements
import ./catalogs { NorthLight }
import ./main { play }
import ./office { changed_by, day, for_2030, in_kenya, nl_9 }
import ./screens { type_terms }

with scenarios

fn forecast_shown(tab: BrowserTab) -> List<Text> {
  tab.texts(css(".forecast :is(summary, :not(details) > p, li)"))
}

const geology = "Geology, 1st edition: 800 copies in Kenya on Jun 1, 2030"

test "the forms for entering and adding follow the terms and the ticks" with test_tabs {
  set_time_limit(2m)
  play(() => {
    north = NorthLight()
    office = north.office
    _ = office.propose(office.edition("Geology", [north.volcano, north.glacier]), in_kenya(800))
    _ = office.propose(office.edition("Earth", [north.volcano, north.reef]), in_kenya(800))
    tab = office.rita.open_tab("/owners/{north.id}")
    tab.click("Enter an agreement")
    type_terms(tab, "799")
    expect forecast_shown(tab) == ["No proposal would change."]
    tab.type("Copy limit", "1000")
    expect forecast_shown(tab) == ["1 proposal would become cleared", geology]
    tab.click(css("input[aria-label=Glacier]"))
    expect forecast_shown(tab) == ["No proposal would change."]
    expect office.licenses() == [] and office.ed.send(Server.agreements.of_owner(north.id)) == []

    for button in ["Add", "Add pictures"] { tab.click(button) }
    expect forecast_shown(tab) == ["1 proposal would become cleared", geology]
    expect office.statuses() == [:blocked, :blocked]
    tab.click("Add")
    expect office.statuses() == [:cleared, :blocked]
  })
}

test "the form for amending warns of a proposal that it would block, and of a twin" with test_tabs {
  set_time_limit(2m)
  play(() => {
    north = NorthLight()
    (office, id) = (north.office, north.enter(north.all_three()))
    _ = office.propose(office.edition("Geology", [north.delta]), in_kenya(800))
    next_year = Terms { ..for_2030(), first_day: day("2031-01-01"), last_day: day("2031-12-31") }
    _ = office.license(north.glacier, "NL-9", next_year)

    tab = office.rita.open_tab("/agreements/{id}")
    tab.click("Amend")
    tab.type("Last day", "2030-05-31")
    expect forecast_shown(tab) == ["1 proposal would become blocked", geology]
    tab.click("Cancel")
    expect office.statuses() == [:cleared]

    tab.click("Amend")
    tab.type("Last day", "2031-01-01")
    expect forecast_shown(tab) == ["This can't be saved, because of 1 picture."]
    tab.click("Save")
    expect tab.texts(css(".form-error"))[0]
      .contains("“Glacier”: This picture already has license NL-9")
    expect office.report_on(id).entries.map(it => copy it.standing.license.details)
      == [nl_9(), nl_9(), nl_9()]
  })
}

test "each proposal is judged alone, against what's left of each license" {
  play(() => {
    north = NorthLight()
    office = north.office
    _ = office.license(north.volcano, "nl-9", for_2030())
    _ = north.record_alone(north.volcano, in_kenya(300))
    book = office.edition("Geology", [north.volcano, north.glacier])
    [late, early, too_many] = [in_kenya(700), in_kenya(700, date: "2030-02-01"), in_kenya(701)].map(
      printing => office.propose(book, printing)
    ) else panic("there are three")

    // Volcano's license would join, and brings its count.
    entry = Server.forecasts.of_entry(north.id, north.all_three(), nl_9())
    expect changed_by(office.rita.send(entry)) == ([early, late], [])
    expect office.ed.send(entry) fails e and e.kind is :forbidden

    id = north.enter(north.all_three())
    from_june = Terms { ..for_2030(copy_limit: 1_001), first_day: day("2030-06-01") }
    amendment = Server.forecasts.of_amendment(id, nl_9(terms: from_june))
    expect changed_by(office.rita.send(amendment)) == ([too_many], [early])
    office.set_agreement_withdrawn(id, true)
    expect changed_by(office.rita.send(amendment)) == ([], [])
  })
}
