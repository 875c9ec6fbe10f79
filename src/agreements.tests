import calls { Seen }
import test_tabs { BrowserTab, css }
import server/scenarios
import ./catalogs { NorthLight }
import ./main { play }
import ./office { Office, for_2030, in_kenya, invited, nl_9 }
import ./run_reports
import ./screens { type_terms }

with scenarios

// ## Reading

// The agreement's screen, with a line for each picture.
fn rows_shown(tab: BrowserTab) -> List<Text> { tab.texts(css("tbody tr")) }

test "a reader finds an agreement from its owner, its pictures and the register" with test_tabs {
  play(() => {
    north = NorthLight()
    id = north.enter(north.all_three())
    _ = north.office.license(north.reef, "H-1", for_2030())
    _ = north.record_alone(north.volcano, in_kenya(800))
    _ = north.record_alone(north.glacier, in_kenya(1_000))

    tab = invited("ray").0.open_tab("/owners/{north.harbor}")
    expect tab.is_visible("They have no agreement for many pictures.")
    tab.visit("/owners/{north.id}")
    expect tab.texts(css(".agreements td"))
      == ["NL-9", "Worldwide", "Jan 1, 2030 – Dec 31, 2030", "1,000", "3"]
    tab.click("NL-9")
    expect tab.texts(css(".agreement dd"))
      == ["Worldwide", "Jan 1, 2030 – Dec 31, 2030", "1,000 copies of each picture"]
    expect rows_shown(tab) == [
      "Glacier Used up 0 of 1,000 left",
      "Volcano Not started 200 of 1,000 left",
      "Delta Not started 1,000 of 1,000 left",
    ]

    tab.click("Delta")
    tab.click("In an agreement")
    expect tab.address() == "/agreements/{id}"
    tab.visit("/pictures/{north.reef}")
    expect not tab.is_visible("In an agreement")
    tab.visit("/licenses")
    expect tab.count(css("tbody tr")) == 4 and tab.count(css(".agreement-link")) == 3
    tab.click(css("tbody tr:first-child .agreement-link"))
    expect tab.address() == "/agreements/{id}"
  })
}

test "sold pictures stay in an agreement, which keeps its owner on file until it's deleted"
    with test_tabs {
  play(() => {
    north = NorthLight()
    (office, id) = (north.office, north.enter(north.all_three()))
    for picture_id in north.all_three() { office.sell(picture_id, north.harbor) }
    _ = office.propose(office.edition("Geology", north.all_three()), in_kenya(800))
    expect office.statuses() == [:cleared]

    tab = office.rita.open_tab("/agreements/{id}")
    expect tab.texts(css("tbody small")) == ["now Harbor", "now Harbor", "now Harbor"]
    for button in ["North Light", "Delete owner", "Delete"] { tab.click(button) }
    expect tab.is_visible("This owner has granted an agreement, so it can't be deleted.")
    expect office.ed.send(Server.agreements.of_owner(north.harbor)) == []

    for button in ["NL-9", "Delete agreement"] { tab.click(button) }
    expect tab.is_visible("Delete NL-9 and its 3 licenses?")
    tab.click("Delete")
    expect office.licenses() == []
    for button in ["Delete owner", "Delete"] { tab.click(button) }
    expect office.ed.send(Server.owners.cards()).map(it => copy it.id) == [north.harbor]
  })
}

test "an editor and a reader can't change an agreement in any way" {
  play(() => {
    north = NorthLight()
    office = north.office
    id = north.enter([north.volcano])
    (before, license) = (office.report_on(id), Seen.of(office.license_of(north.volcano)))
    (seen, smaller) = (Seen.of(before.agreement), nl_9(terms: for_2030(copy_limit: 5)))
    for outsider in [office.ed, invited("ray").0] {
      replies = [
        outsider.post_call(north.entering([north.delta])),
        outsider.post_call(Server.agreements.add_pictures(seen, [north.delta])),
        outsider.post_call(office.amending_agreement(id, smaller)),
        outsider.post_call(Server.agreements.set_withdrawn(seen, true)),
        outsider.post_call(Server.licenses.separate(license)),
        outsider.post_call(deleting(north)),
      ]
      expect replies.all(reply => reply.status() == 403)
    }

    expect office.report_on(id) == before
  })
}

// ## Entering, through the page

fn ticks_shown(tab: BrowserTab) -> List<(Text, Bool)> {
  tab.texts(css(".ticks .two-lines"))
    .map(title => (copy title, tab.is_checked(css("input[aria-label='{title}']"))))
}

test "an agreement starts with the blocking pictures, clears a run, and gains a picture"
    with test_tabs {
  set_time_limit(2m)
  play(() => {
    north = NorthLight()
    office = north.office
    geology =
      office.propose(office.edition("Geology", [north.volcano, north.glacier]), in_kenya(800))
    earth = office.propose(office.edition("Earth", [north.volcano, north.reef]), in_kenya(800))
    expect not office.ed.open_tab("/owners/{north.id}").is_visible("Enter an agreement")

    tab = office.rita.open_tab("/owners/{north.id}")
    tab.click("Enter an agreement")
    expect ticks_shown(tab) == [("Glacier", true), ("Volcano", true), ("Delta", false)]
    type_terms(tab, "1,000")
    tab.click("Add")
    expect office.statuses() == [:cleared, :blocked]
    expect office.ed.send(Server.run_reports.one(earth)).finding is :proposal(verdict)
      and verdict.to_ask.flat_map(it => it.blockers.map(blocker => copy blocker.picture.id))
        == [north.reef]

    office.ed.send(office.recording(geology))
    tab.click("Add pictures")
    expect ticks_shown(tab) == [("Delta", false)]
    tab.click("Delta")
    tab.click("Add")
    expect rows_shown(tab) == [
      "Glacier Not started 200 of 1,000 left",
      "Volcano Not started 200 of 1,000 left",
      "Delta Not started 1,000 of 1,000 left",
    ]
  })
}

test "ticks outlast searches and pages, and a refusal keeps them and what was typed"
    with test_tabs {
  set_time_limit(2m)
  play(() => {
    north = NorthLight()
    office = north.office
    for n in 0..30 { _ = office.picture("Fjord {n}", north.id) }
    _ = office.license(north.delta, "NL-9", for_2030(copy_limit: 500))
    tab = office.rita.open_tab("/owners/{north.id}")
    tab.click("Enter an agreement")
    type_terms(tab, "1000")
    tab.click("Add")
    expect tab.is_visible("Tick at least one picture.")

    tab.click(css("input[aria-label=Delta]"))
    for (search, button) in [("fjord", "Tick all found"), ("fjord 29", "Untick all found")] {
      tab.type("Search their pictures", search)
      tab.press_in("Search their pictures", "enter")
      tab.click(button)
    }

    expect tab.is_visible("30 of 33 ticked")
    tab.click("Add")
    expect tab.texts(css(".form-error"))[0]
      .contains("“Delta”: This picture already has license NL-9")
    expect tab.is_visible("30 of 33 ticked") and tab.value("Copy limit") == "1000"
    tab.type("Reference", "NL-10")
    tab.click("Add")
    expect tab.texts(css("h1")) == ["Agreement NL-10"] and tab.is_visible("30 pictures")
    tab.type("Search", "29")
    expect tab.count(css("tbody a")) == 0
  })
}

test "a thousand pictures are counted with a comma, and one copy has no plural" with test_tabs {
  set_time_limit(5m)
  play(() => {
    office = Office()
    agency = office.owner("Agency")
    ids = List.filled_by(1_000, _ => office.picture("Untitled", agency))
    address = "/runs/{office.propose(office.edition("Geology", ids), in_kenya(1))}"
    tab = office.rita.open_tab(address)
    expect tab.texts(css(".verdict h2")) == ["Blocked by 1,000 pictures from 1 owner"]

    details = LicenseDetails { reference: "A-1", terms: for_2030() }
    tab.visit("/agreements/{office.rita.send(Server.agreements.add(agency, ids, details))}")
    expect tab.texts(css("main h2")) == ["1,000 pictures"]
    tab.click("Delete agreement")
    expect tab.is_visible("Delete A-1 and its 1,000 licenses?")

    tab.visit(address)
    expect tab.texts(css(".verdict p"))
      == ["Every picture has a license for 1 copy in Kenya on Jun 1, 2030. They allow up to 1,000."]
  })
}

// ## Amending, through the page

test "a refused amendment keeps what was typed, and goes through once a license is separated"
    with test_tabs {
  set_time_limit(2m)
  play(() => {
    north = NorthLight()
    id = north.enter(north.all_three())
    _ = north.record_alone(north.volcano, in_kenya(800))
    tab = north.office.rita.open_tab("/agreements/{id}")
    tab.click("Amend")
    tab.type("Copy limit", "799")
    tab.click("Save")
    expect tab.texts(css(".form-error"))[0].contains("“Volcano”: 800 copies are already recorded")
    expect tab.value("Copy limit") == "799"

    picture_tab = north.office.rita.open_tab("/pictures/{north.volcano}")
    expect not picture_tab.is_visible("Amend NL-9")
    for button in ["Separate NL-9", "Separate it"] { picture_tab.click(button) }
    expect picture_tab.is_visible("Amend NL-9") and not picture_tab.is_visible("In an agreement")

    tab.click("Save")
    expect rows_shown(tab)
      == ["Delta Not started 799 of 799 left", "Glacier Not started 799 of 799 left"]
  })
}

// ## Withdrawing

test "a withdrawal warns the runs that aren't printed yet, and spares no license" {
  play(() => {
    north = NorthLight()
    var office = copy north.office
    id = north.enter(north.all_three())
    office.set_withdrawn(office.license_of(north.glacier).id, true)
    for date in ["2030-03-01", "2030-06-01"] {
      _ = north.record_alone(north.volcano, in_kenya(100, date: date))
    }

    for picture_id in north.all_three() {
      _ = office.propose(office.edition("A book", [picture_id]), in_kenya(100, date: "2030-07-01"))
    }

    office.wait_until("2030-05-20")
    office.set_agreement_withdrawn(id, true)
    expect office.statuses() == [:recorded, :in_doubt, :blocked, :blocked, :blocked]
    for is_withdrawn in [false, true] {
      expect office.set_withdrawn(office.license_of(north.delta).id, is_withdrawn) fails e
        and e.message.contains("agreement is withdrawn")
    }

    office.wait_until("2030-06-05")
    office.set_agreement_withdrawn(id, false)
    expect office.statuses() == [:recorded, :in_doubt, :cleared, :blocked, :cleared]
    expect office.licenses().map(it => it.is_withdrawn) == [false, true, false]
  })
}

test "a withdrawn agreement takes no picture, and a license that leaves it stays withdrawn" {
  play(() => {
    north = NorthLight()
    office = north.office
    glacier = office.license(north.glacier, "NL-9", for_2030())
    office.set_withdrawn(glacier, true)
    id = north.enter([north.glacier, north.volcano])
    office.set_agreement_withdrawn(id, true)
    expect office.add_to_agreement(id, [north.delta]) fails e
      and e.message.contains("agreement is withdrawn")
    office.amend_agreement(id, nl_9(terms: for_2030(copy_limit: 5)))
    volcano = office.license_of(north.volcano).id
    office.separate(volcano)
    expect office.licenses().map(it => it.is_withdrawn) == [true, true]
    office.set_withdrawn(volcano, false)
    expect office.licenses().map(it => it.is_withdrawn) == [true, false]

    // Glacier was withdrawn before it joined.
    office.set_agreement_withdrawn(id, false)
    expect office.license_of(north.glacier).is_withdrawn
    office.set_withdrawn(glacier, false)
    for is_withdrawn in [true, false] { office.set_agreement_withdrawn(id, is_withdrawn) }
    expect not office.license_of(north.glacier).is_withdrawn
  })
}

test "an agreement is withdrawn and reinstated from its screen" with test_tabs {
  play(() => {
    north = NorthLight()
    id = north.enter([north.volcano, north.delta])
    tab = north.office.rita.open_tab("/agreements/{id}")
    for button in ["Withdraw", "Withdraw it"] { tab.click(button) }
    expect tab.is_visible("This agreement is withdrawn, so it clears no runs.")
    expect tab.texts(css("tbody .badge")) == ["Withdrawn", "Withdrawn"]
    expect not tab.is_visible("Add pictures")

    tab.click("Delta")
    expect tab.is_visible("Its whole agreement is withdrawn.")
    expect not tab.is_visible("Reinstate NL-9") and not tab.is_visible("Withdraw NL-9")
    tab.visit("/owners/{north.id}")
    expect tab.texts(css(".agreements .badge")) == ["Withdrawn"]
    for button in ["NL-9", "Reinstate"] { tab.click(button) }
    expect tab.texts(css("tbody .badge")) == ["Not started", "Not started"]
  })
}

// ## Deleting

fn deleting(north: NorthLight) -> calls.ExportCall<()> {
  Server.agreements.delete(
    Seen.of(copy north.office.ed.send(Server.agreements.of_owner(north.id))[0])
  )
}

test "an agreement isn't deleted once a run has used it, even a canceled one" {
  play(() => {
    north = NorthLight()
    office = north.office
    (rita, _) = (office.rita, north.enter(north.all_three()))
    rita.send(office.canceling(north.record_alone(north.delta, in_kenya(1))))
    expect rita.send(deleting(north)) fails e
      and e.message == "Runs have been recorded under this agreement. Withdraw it instead."
    expect office.licenses().size == 3
  })
}

test "an agreement outlasts its last license, and isn't deleted with more than were shown" {
  play(() => {
    north = NorthLight()
    office = north.office
    (rita, id) = (office.rita, north.enter([north.volcano]))
    rita.send(Server.licenses.delete(Seen.of(office.license_of(north.volcano))))
    expect office.copies_left_in(id) == []

    when_empty = deleting(north)
    office.add_to_agreement(id, [north.delta])
    expect rita.send(when_empty) fails e and e.code == "changed_elsewhere"
    rita.send(deleting(north))
    expect office.report_on(id) fails e and e.kind is :not_found
  })
}
