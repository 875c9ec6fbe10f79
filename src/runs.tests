import test_tabs { css }
import server/scenarios { wait }
import ./main { play }
import ./office { Office, day, for_2027, for_2030, in_june, in_kenya }

with scenarios

test "a proposal's status follows its edition, the licenses and the calendar" {
  play(() => {
    office = Office()
    (fox, book) = (office.picture("Fox", office.owner("Polar")), office.edition("Biology", []))
    _ = office.propose(book, Printing { ..in_june(100), date: day("2027-03-01") })
    expect office.statuses() == [:no_pictures]
    office.add_to_edition(book, [copy fox])
    expect office.statuses() == [:blocked]
    _ = office.license(fox, "F-1", for_2027(100))
    expect office.statuses() == [:cleared]
    wait(28h)
    expect office.statuses() == [:date_passed]
  })
}

test "a run can't be proposed for a date that has passed, or moved to one" {
  play(() => {
    office = Office()
    (book, past) =
      (office.edition("Biology", []), Printing { ..in_june(1), date: day("2027-02-27") })
    expect office.propose(book, past) fails e and e.message.contains("date has passed")
    run = RunCard { id: office.propose(book, in_june(1)), printing: in_june(1), stage: :proposed }
    expect office.ed.send(Server.runs.revise(Seen.of(run), past)) fails e
      and e.message.contains("date has passed")
  })
}

test "a proposal isn't changed or dropped unseen, and holds on to its edition" {
  play(() => {
    office = Office()
    book = office.edition("Biology", [])
    run = RunCard { id: office.propose(book, in_june(1)), printing: in_june(1), stage: :proposed }
    office.ed.send(Server.runs.revise(Seen.of(run), in_june(2)))
    expect office.ed.send(Server.runs.revise(Seen.of(run), in_june(3))) fails e
      and e.code == "changed_elsewhere"
    expect office.ed.send(Server.runs.drop(Seen.of(run))) fails e and e.code == "changed_elsewhere"

    deleting = Server.editions.delete(Seen.of(office.ed.send(Server.editions.one(book))))
    expect office.ed.send(deleting) fails e and e.message.contains("has print runs")
    office.ed.send(Server.runs.drop(Seen.of(RunCard { ..run, printing: in_june(2) })))
    office.ed.send(deleting)
  })
}

test "the first screen counts and lists the open runs, soonest first" with test_tabs {
  play(() => {
    office = Office()
    (fox, vase) =
      (office.picture("Fox", office.owner("Polar")), office.picture("Vase", office.owner("Museum")))
    _ = office.license(fox, "F-1", for_2027(1_000))
    (biology, art) = (office.edition("Biology", [copy fox]), office.edition("Art", [fox]))
    _ = office.record(biology, in_june(100))
    _ = office.record(art, in_june(200))
    office.add_to_edition(art, [vase])
    _ = office.propose(biology, Printing { ..in_june(700), date: day("2027-07-01") })
    _ = office.propose(biology, Printing { ..in_june(701), date: day("2027-05-01") })
    _ = office.propose(art, Printing { country: :peru, date: day("2027-04-01"), copies: 2_000 })

    tab = office.ed.open_tab("/")
    expect tab.texts(css(".stats dd"))[..5]
      == ["1", "700 copies ready", "2", "2,701 copies held back", "2"]
    expect tab.texts(css("tbody td"))[..6]
      == ["Art 1st edition", "Blocked", "Apr 1, 2027", "Peru", "2,000", "Museum, Polar"]
    expect tab.texts(css("tbody .badge")) == ["Blocked", "Blocked", "Look again", "Cleared"]
    tab.click("On record (1)")
    expect tab.texts(css("tbody td"))[1..] == ["Recorded", "Jun 1, 2027", "Canada", "100"]

    tab.visit("/editions/{biology}")
    tab.click("Runs (3)")
    expect tab.texts(css("tbody .badge")) == ["Cleared", "Recorded", "Blocked"]
  })
}

test "a link can open the first screen at the runs that are on record" with test_tabs {
  play(() => {
    office = Office()
    volcano = office.picture("Volcano", office.owner("North Light"))
    _ = office.license(volcano, "NL-9", for_2030())
    book = office.edition("Geology", [volcano])
    _ = office.record(book, in_kenya(100))
    for copies in [200, 2_000] { _ = office.propose(book, in_kenya(copies)) }

    tab = office.ed.open_tab("/?tab=settled")
    expect tab.texts(css("[role=tab][aria-selected=true]")) == ["On record (1)"]
    expect tab.texts(css("tbody td"))
      == ["Geology 1st edition", "Recorded", "Jun 1, 2030", "Kenya", "100"]
  })
}
