import test_tabs { css }
import server/scenarios { becomes_true, wait }
import ../share/terms { Printing }
import ./catalogs { NorthLight, SharedFox }
import ./main { play }
import ./office { day, for_2027, for_2030, in_june, in_kenya, invited }
import ./screens { start_canceling, type_run }
import ./register

with scenarios

test "an editor proposes a run, cuts it to fit, records it, and cancels it" with test_tabs {
  set_time_limit(2m)
  play(() => {
    shared = SharedFox()
    office = shared.office
    axe = office.picture("Axe", office.owner("City Museum"))
    _ = office.license(axe, "A-1", for_2027(5_000))
    office.add_to_edition(shared.biology, [copy axe])

    tab = office.ed.open_tab("/editions/{shared.biology}")
    type_run(tab, "Kenya", "2027-06-01", "1200")
    tab.click("Check")
    tab.click("Propose this run")
    expect tab.texts(css("h1")) == ["1,200 copies in Kenya on Jun 1, 2027"]
    expect tab.is_visible("Blocked by 1 picture from 1 owner")
      and not tab.is_visible("Record this run")

    tab.click("Change")
    tab.type("How many copies", "800")
    tab.click("Save")
    expect not office.rita.open_tab(tab.address()).is_visible("Record this run")
    tab.click("Record this run")
    expect tab.is_visible("This run counts as 800 copies against each license below.")
    expect tab.texts(css(".permissions td:nth-child(2)")) == ["A-1", "F-1"]
    tab.click("Copy the credits")
    expect tab.copied() == "Axe: © City Museum\nFox: © Polar"
    expect office.rita.open_tab("/pictures/{axe}").is_visible("4,200 of 5,000 left")

    start_canceling(tab, "The order fell through.")
    tab.click("Cancel the run")
    expect tab.is_visible("The order fell through.")
      and tab.has_text(css(".history"), "ed canceled")
    expect office.copies_used() == [0, 0]
  })
}

test "spaces alone are no reason to cancel a run" with test_tabs {
  play(() => {
    north = NorthLight()
    _ = north.office.license(north.volcano, "NL-9", for_2030())
    tab = north.office.rita.open_tab("/runs/{north.record_alone(north.volcano, in_kenya(800))}")
    start_canceling(tab, "   ")
    tab.click("Cancel the run")
    expect tab.is_visible("Give a reason of up to 500 characters.")
    tab.click("Keep it")
    expect tab.is_visible("Cleared and recorded") and north.office.statuses() == [:recorded]
  })
}

test "of two editors who both see a run as cleared, the second is told what blocks it"
    with test_tabs {
  play(() => {
    shared = SharedFox()
    office = shared.office
    ed = office.ed.open_tab("/runs/{office.propose(shared.biology, in_june(600))}")
    eve = invited("eve", :editor).0.open_tab("/runs/{office.propose(shared.oceans, in_june(500))}")

    // Eve clicks first, on a slow connection, and Ed's request overtakes hers.
    eve.set_network(:late_request(2s))
    eve.click("Record this run")
    ed.click("Record this run")
    eve.set_network(:ok)
    expect ed.is_visible("Cleared and recorded")
    expect becomes_true(15s, () => eve.texts(css(".unmet")) == ["400 left"])
    expect becomes_true(15s, () => eve.screen().contains("Nothing was recorded"))
    expect office.copies_used() == [600]
  })
}

test "a run is recorded once, whatever the network does" with test_tabs {
  play(() => {
    shared = SharedFox()
    tab = shared.office.ed.open_tab("/runs/{shared.office.propose(shared.biology, in_june(300))}")
    tab.set_network(each(:lost_request(1), :lost_reply(1), :repeat(5s)))
    tab.click("Record this run")
    wait(45s)
    expect tab.is_visible("Cleared and recorded") and shared.office.copies_used() == [300]
  })
}

test "a recorded run warns of what has changed, in other words once its date has passed"
    with test_tabs {
  play(() => {
    shared = SharedFox()
    office = shared.office
    run_id = office.record(shared.biology, Printing { ..in_june(300), date: day("2027-03-01") })
    vase = office.picture("Vase", office.owner("City Museum"))
    office.add_to_edition(shared.biology, [vase])
    office.set_withdrawn(shared.license, true)

    tab = office.ed.open_tab("/runs/{run_id}")
    expect tab.texts(css(".permissions .picture-link a")) == ["Fox"]
    expect tab.texts(css(".warnings p")) == [
      "The license for “Fox” has since been withdrawn.",
      "“Vase” was added later, and isn't cleared for this run.",
    ]

    tab.close()
    wait(28h)
    later = office.ed.open_tab("/runs/{run_id}")
    expect later.is_visible("Cleared and recorded")
      and later.texts(css(".warnings p")) == [
        "The license for “Fox” was withdrawn, so the printed books may have no permission for it.",
        "“Vase” was added later, and wasn't cleared for the printed books.",
      ]

    expect not later.is_visible("Cancel this run…")
  })
}

test "a recorded run warns of a withdrawn license, even once its picture has left the edition"
    with test_tabs {
  play(() => {
    shared = SharedFox()
    office = shared.office
    run_id = office.record(shared.biology, in_june(300))
    office.remove_from_edition(shared.biology, shared.fox)
    office.set_withdrawn(shared.license, true)

    tab = office.ed.open_tab("/runs/{run_id}")
    expect tab.texts(css(".permissions .picture-link a")) == ["Fox"]
    expect tab.texts(css(".warnings p")) == ["The license for “Fox” has since been withdrawn."]
    expect office.statuses() == [:in_doubt]
  })
}

test "counts and warnings are sent with the names that earlier pages and scripts read" {
  play(() => {
    SharedFox { office, license, biology, .. } = SharedFox()
    run_id = office.record(biology, Printing { ..in_june(300), date: day("2027-03-01") })
    expect office.ed.post_call(Server.register.list()).int_at("0.standing.printed") == 300
    office.set_withdrawn(license, true)
    report = Server.run_reports.one(run_id)
    expect office.ed.post_call(report).text_at("finding.record.doubts.0.title") == "Fox"
    wait(28h)
    office.rita.send(office.settling(run_id))
    expect office.ed.post_call(report).text_at("finding.record.settled.doubts.0.title") == "Fox"
  })
}
