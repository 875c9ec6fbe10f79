import random
import test_tabs { BrowserTab, css }
import server/scenarios { wait }
import ./main { play }
import ./office { Office, day, for_2027, for_2030, in_june, in_kenya }
import ./rows { Title }
import ./sample_press { SamplePress }

with scenarios

test "rights staff see whom to ask, write one letter for all the runs, and editors are told"
    with test_tabs {
  play(() => {
    press = SamplePress()
    tab = press.office.rita.open_tab("/owners")
    expect tab.texts(css("tbody td")) == [
      "Marisol Vega", "Not asked yet", "Jun 14, 2027", "2", "2",
      "Northlight Images Ingrid Solberg", "Not asked yet", "Jun 14, 2027", "2", "3",
      "Harwick Museum of Science Tom Okafor", "None needed", "", "0", "1",
    ]

    tab.click("Marisol Vega")
    tab.click("Edit owner")
    tab.type("Who to ask", "Ms Vega")
    tab.click("Save")
    tab.click("Write to them")
    tab.click("Copy")
    letter = tab.copied() else ""
    expect letter.starts_with("Dear Ms Vega,") and letter.ends_with("rita")
    expect letter.lines()[4..10] == [
      "Living Systems, 4th edition, 12,000 copies in the United Kingdom on Jun 14, 2027:",
      "- Cutaway of a plant cell",
      "",
      "Science Foundations, Grade 7, 40,000 copies in Kenya on Aug 2, 2027:",
      "- The carbon cycle",
      "",
    ]
    link = tab.attribute("Open in email", "href") else ""
    expect link.starts_with(
      "mailto:studio@vega.example?subject=Permission%20request&body=Dear%20Ms"
    )

    tab.click("I've sent it")
    editors = press.office.ed.open_tab("/runs/{press.blocked}")
    expect editors.texts(css(".owner-group .badge")) == ["Not asked yet", "Asked on Mar 1, 2027"]
    editors.click("Marisol Vega")
    expect editors.count(css("main button")) == 0
  })
}

test "a picture that blocks two runs in different ways is shown under each, and counted once"
    with test_tabs {
  play(() => {
    office = Office()
    harbor = office.owner("Harbor")
    reef = office.picture("Reef", harbor, number: "H-7")
    _ = office.license(reef, "H-1", for_2030(territory: :only([:kenya])))
    book = office.edition("Oceans", [reef])
    _ = office.propose(book, in_kenya(1_200, date: "2030-07-01"))
    _ = office.propose(book, Printing { ..in_kenya(500), country: :peru })

    tab = office.rita.open_tab("/owners/{harbor}")
    expect tab.texts(css(".panel header a, .unmet")) == [
      "500 copies in Peru on Jun 1, 2030", "Not Peru",
      "1,200 copies in Kenya on Jul 1, 2030", "1,000 left",
    ]

    for button in ["Write to them", "Copy"] { tab.click(button) }
    letter = tab.copied() else ""
    expect letter.starts_with("Dear Harbor,")
    expect letter.lines()[4..9] == [
      "Oceans, 1st edition, 500 copies in Peru on Jun 1, 2030:",
      "- Reef (H-7)",
      "",
      "Oceans, 1st edition, 1,200 copies in Kenya on Jul 1, 2030:",
      "- Reef (H-7)",
    ]

    tab.visit("/owners")
    expect tab.texts(css("tbody td")) == ["Harbor", "Not asked yet", "Jun 1, 2030", "1", "1"]
  })
}

test "an owner has to be asked again for a new run, and not at all once nothing waits" {
  play(() => {
    office = Office()
    polar = office.owner("Polar")
    fox = office.picture("Fox", polar)
    book = office.edition("Biology", [copy fox])
    _ = office.propose(book, in_june(100))
    marking =
      Server.requests.mark_asked(Seen.of(office.rita.send(Server.requests.of_owner(polar)).request))
    office.rita.send(marking)
    expect only_summary(office).progress == :asked

    _ = office.propose(book, Printing { ..in_june(200), date: day("2027-03-01") })
    expect office.rita.send(marking) fails e and e.code == "changed_elsewhere"
    expect only_summary(office).progress == :to_ask and only_summary(office).blocking_count == 1

    _ = office.license(fox, "F-1", for_2027(100))
    wait(28h)
    expect only_summary(office).progress == :nothing_needed
  })
}

test "an owner has to be asked again if another of their pictures joins a blocked run" {
  play(() => {
    office = Office()
    polar = office.owner("Polar")
    book = office.edition("Biology", [office.picture("Fox", polar)])
    _ = office.propose(book, in_june(100))
    office.write_to(polar)
    office.add_to_edition(book, [office.picture("Owl", polar)])
    expect only_summary(office).progress == :to_ask
  })
}

test "an owner has to be asked again for another run of the same size, country and date" {
  play(() => {
    office = Office()
    polar = office.owner("Polar")
    fox = office.picture("Fox", polar)
    _ = office.propose(office.edition("Biology", [copy fox]), in_june(100))
    office.write_to(polar)
    _ = office.propose(office.edition("Biology Workbook", [fox]), in_june(100))
    expect only_summary(office).progress == :to_ask
  })
}

test "a change to any part of a letter makes it another request" {
  want = Want { picture_id: "fox", printing: in_june(100), run_id: "first" }
  changed = each(
    Want { ..want, picture_id: "owl" },
    Want { ..want, run_id: "second" },
    Want { ..want, printing: in_june(101) },
    Want { ..want, printing: Printing { ..in_june(100), country: :peru } },
    Want { ..want, printing: Printing { ..in_june(100), date: day("2027-06-02") } },
  )

  expect request_for("polar", [changed]) != request_for("polar", [want])
}

fn only_summary(office: Office) -> OwnerSummary {
  copy office.rita.send(Server.requests.summaries())[0]
}

// ## An owner who blocks a lot

// Reads each page of a list in turn. `pager` selects its buttons, if it has any.
fn read_pages(tab: BrowserTab, pager: Str, read_page: fn() -> List<Text>) -> List<Text> {
  next = css("{pager} [aria-label='Next page']")
  var found = read_page()
  while tab.count(next) == 1 and not tab.is_disabled(next) {
    tab.click(next)
    found.append(read_page())
  }

  found
}

// Each run's heading, followed by its rows.
fn waiting_on_page(tab: BrowserTab) -> List<Text> {
  var found = List<Text>()
  for i in 1..=tab.count(css(".panel")) {
    panel = ".panel:nth-of-type({i})"
    found.append(tab.texts(css("{panel} header a")))
    found.append(read_pages(tab, "{panel} nav", () => {
      expect tab.count(css(".blockers > li")) <= 100 and tab.count(css(".picture-grid a")) <= 60
      tab.texts(css("{panel} .blockers > li"))
    }))
  }

  found
}

// Each picture has up to two licenses, so the runs lack different things of it, or nothing.
fn draw_pictures(office: Office, owner_id: Str, count: Size) -> List<Text> {
  var dice = random.new(1)
  List.filled_by(count, number => {
    id = office.picture(Title.of("Picture {number}") else panic("that's a title"), owner_id)
    if dice.below(4) > 0 { _ = office.license(id, "A", for_2027(1 + dice.below(12))) }
    if dice.below(4) == 0 {
      _ = office.license(id, "B", terms.Terms { ..for_2027(6), territory: :only([:peru]) })
    }

    id
  })
}

test "an owner's screen draws few rows at once, but reaches all that each run's own screen shows"
    with test_tabs {
  set_time_limit(5m)
  (run_count, picture_count) = each((1, 10), (11, 24), (2, 61))
  play(() => {
    office = Office()
    agency = office.owner("Agency")
    book = office.edition("Biology", draw_pictures(office, agency, picture_count))
    tab = office.rita.open_tab("/")
    var expected = List<Text>()
    for copies in 1..=run_count {
      tab.visit("/runs/{office.propose(book, in_june(copies))}")
      expected.append(tab.texts(css("h1, .blockers > li")))
    }

    tab.visit("/owners/{agency}")
    expect read_pages(tab, "nav[aria-label=Runs]", () => waiting_on_page(tab)) == expected
    owned =
      read_pages(tab, "nav[aria-label='Their pictures']", () => tab.texts(css(".picture-grid a")))
    expect owned == List.filled_by(picture_count, number => "Picture {number}")

    tab.click("Write to them")
    tab.click("Copy")
    asked =
      (tab.copied() else "").lines().filter_map(line => line.strip_prefix("- ").map(it => Text(it)))
    rows = expected.filter(it => it.starts_with("Picture"))
    expect asked.size == rows.size
      and every i in 0..rows.size { rows[i].starts_with("{asked[i]} ") }
  })
}

test "a list that shrinks under its last page shows the page that's now last" with test_tabs {
  set_time_limit(2m)
  play(() => {
    office = Office()
    agency = office.owner("Agency")
    ids = List.filled_by(11, _ => office.picture("Untitled", agency))
    book = office.edition("Biology", ids)
    _ = office.propose(book, in_june(100))
    tab = office.rita.open_tab("/owners/{agency}")
    tab.click("Next page")
    expect tab.is_visible("Pictures 11–11 of 11") and tab.count(css(".blockers > li")) == 1
    office.remove_from_edition(book, ids[0])
    wait(1m)
    expect tab.count(css(".pager")) == 0 and tab.count(css(".blockers > li")) == 10
  })
}
