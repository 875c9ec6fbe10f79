import test_tabs { css }
import server/scenarios { wait }
import ./main { play }
import ./office { Office, day, for_2027, in_june }
import ./sample_press { SamplePress }

with scenarios

test "rights staff see whom to ask, write one letter for all the runs, and editors are told"
    with test_tabs {
  play(() => {
    press = SamplePress()
    tab = press.office.rita.open_tab("/owners")
    expect tab.texts(css("tbody td")) == [
      "Marisol Vega", "Not asked yet", "Jun 14, 2027", "2", "2",
      "Northlight Images Ingrid Solberg", "Not asked yet", "Jun 14, 2027", "2", "3",
      "Harwick Museum of Science Tom Okafor", "None needed", "", "0", "1",
    ]

    tab.click("Marisol Vega")
    tab.click("Edit owner")
    tab.type("Who to ask", "Ms Vega")
    tab.click("Save")
    tab.click("Write to them")
    tab.click("Copy")
    letter = tab.copied() else ""
    expect letter.starts_with("Dear Ms Vega,") and letter.ends_with("rita")
    expect letter.lines()[4..10] == [
      "Living Systems, 4th edition, 12,000 copies in the United Kingdom on Jun 14, 2027:",
      "- Cutaway of a plant cell",
      "",
      "Science Foundations, Grade 7, 40,000 copies in Kenya on Aug 2, 2027:",
      "- The carbon cycle",
      "",
    ]
    link = tab.attribute("Open in email", "href") else ""
    expect link.starts_with(
      "mailto:studio@vega.example?subject=Permission%20request&body=Dear%20Ms"
    )

    tab.click("I've sent it")
    editors = press.office.ed.open_tab("/runs/{press.blocked}")
    expect editors.texts(css(".owner-group .badge")) == ["Not asked yet", "Asked on Mar 1, 2027"]
    editors.click("Marisol Vega")
    expect editors.count(css("main button")) == 0
  })
}

test "an owner has to be asked again for a new run, and not at all once nothing waits" {
  play(() => {
    office = Office()
    polar = office.owner("Polar")
    fox = office.picture("Fox", polar)
    book = office.edition("Biology", [copy fox])
    _ = office.propose(book, in_june(100))
    marking =
      Server.requests.mark_asked(Seen.of(office.rita.send(Server.requests.of_owner(polar)).request))
    office.rita.send(marking)
    expect only_summary(office).progress == :asked

    _ = office.propose(book, Printing { ..in_june(200), date: day("2027-03-01") })
    expect office.rita.send(marking) fails e and e.code == "changed_elsewhere"
    expect only_summary(office).progress == :to_ask and only_summary(office).blocking_count == 1

    _ = office.license(fox, "F-1", for_2027(100))
    wait(28h)
    expect only_summary(office).progress == :nothing_needed
  })
}

test "an owner has to be asked again if another of their pictures joins a blocked run" {
  play(() => {
    office = Office()
    polar = office.owner("Polar")
    book = office.edition("Biology", [office.picture("Fox", polar)])
    _ = office.propose(book, in_june(100))
    office.write_to(polar)
    office.ed.send(Server.editions.add_pictures(book, [office.picture("Owl", polar)]))
    expect only_summary(office).progress == :to_ask
  })
}

test "an owner has to be asked again for another run of the same size, country and date" {
  play(() => {
    office = Office()
    polar = office.owner("Polar")
    fox = office.picture("Fox", polar)
    _ = office.propose(office.edition("Biology", [copy fox]), in_june(100))
    office.write_to(polar)
    _ = office.propose(office.edition("Biology Workbook", [fox]), in_june(100))
    expect only_summary(office).progress == :to_ask
  })
}

test "a change to any part of a letter makes it another request" {
  want = Want { picture_id: "fox", printing: in_june(100), run_id: "first" }
  changed = each(
    Want { ..want, picture_id: "owl" },
    Want { ..want, run_id: "second" },
    Want { ..want, printing: in_june(101) },
    Want { ..want, printing: Printing { ..in_june(100), country: :peru } },
    Want { ..want, printing: Printing { ..in_june(100), date: day("2027-06-02") } },
  )

  expect request_for("polar", [changed]) != request_for("polar", [want])
}

fn only_summary(office: Office) -> OwnerSummary {
  copy office.rita.send(Server.requests.summaries())[0]
}
