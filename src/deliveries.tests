import tasks
import test_tabs { BrowserTab, css }
import server/scenarios { kill, start, wait }
import ./catalogs { NorthLight }
import ./main { play }
import ./office { Office, delivering, for_2030, in_kenya, invited, nl_9, signed_in }
import ./run_reports
import ./screens { start_canceling }
import ./verdicts

with scenarios

// Geology has Volcano, with NL-9 for 1,000 copies, and Reef, with H-1 for 2,000. Its run of 800 is
// recorded.
type Geology { office: Office, north: NorthLight, book: Text, run_id: Text }

fn Geology.new() -> Geology {
  north = NorthLight()
  _ = north.office.license(north.volcano, "NL-9", for_2030(1_000))
  _ = north.office.license(north.reef, "H-1", for_2030(2_000))
  book = north.office.edition("Geology", [north.volcano, north.reef])
  run_id = north.office.record(book, in_kenya(800))
  Geology { office: north.office, north, book, run_id }
}

test "a run counts as its figure in the register, the spreadsheet and a check" {
  play(() => {
    Geology { office, north, book, run_id } = Geology()
    office.deliver(run_id, 824)
    expect office.copies_left() == [176, 1_176]

    ray = invited("ray").0
    sheet = ray.get("/licenses.csv")
    expect sheet.contains("Volcano,NL-9,Worldwide,2030-01-01,2030-12-31,1000,824,no")
    expect sheet.contains("Reef,H-1,Worldwide,2030-01-01,2030-12-31,2000,824,no")
    expect ray.send(Server.verdicts.try_run(book, in_kenya(176))).outcome == :cleared
    verdict = ray.send(Server.verdicts.try_run(book, in_kenya(177)))
    expect verdict.outcome == :blocked
    expect verdict.to_ask.flat_map(it => it.blockers.map(blocker => copy blocker.picture.id))
      == [north.volcano]
  })
}

test "a short delivery frees copies for another edition, and a correction can't take them back" {
  play(() => {
    Geology { office, north, run_id, .. } = Geology()
    earth = office.propose(office.edition("Earth", [north.volcano]), in_kenya(230))
    expect office.statuses() == [:recorded, :blocked]
    office.deliver(run_id, 760)
    expect office.statuses() == [:recorded, :cleared]
    office.ed.send(office.recording(earth))
    expect office.copies_left() == [10, 1_240]

    expect office.deliver(run_id, 771, after: 1) fails e
      and e.message.ends_with("this run up to 770.")
    office.deliver(run_id, 770, after: 1)
    expect office.copies_left() == [0, 1_230]
  })
}

test "the newest figure counts, outlasts a restart, and is what canceling gives back" {
  play(() => {
    Geology { office, run_id, .. } = Geology()
    office.deliver(run_id, 842)
    office.deliver(run_id, 824, after: 1)
    kill()
    start([])
    expect office.copies_left() == [176, 1_176]

    office.rita.send(office.canceling(run_id))
    expect office.deliver(run_id, 810, after: 2) fails e
      and e.message == "This run has been canceled."
    expect office.copies_left() == [1_000, 2_000]
  })
}

test "a figure is refused from an editor or a reader, out of range, and for a proposal" {
  play(() => {
    Geology { office, book, run_id, .. } = Geology()
    for outsider in [copy office.ed, invited("ray").0] {
      expect outsider.send(delivering(run_id, 824)) fails e and e.kind is :forbidden
    }

    proposal = office.propose(book, in_kenya(10))
    expect office.rita.send(delivering(proposal, 10)) fails e
      and e.message == "This run hasn't been recorded."

    // The last of these shows that the others are refused for their figure alone.
    for (copies, status) in [("null", 400), ("0", 400), ("-5", 400), ("8.5", 400), ("824", 200)] {
      expect office.copies_left() == [200, 1_200]
      body = "\{\"seen\":\{\"run_id\":\"{run_id}\",\"count\":0},\"copies\":{copies}}"
      expect office.rita.post("/_calls/deliveries/enter", body).status() == status
    }
  })
}

test "a figure that's over a limit names each such license, and is taken once they're amended" {
  play(() => {
    Geology { office, north, run_id, .. } = Geology()
    volcano = "“Volcano”: license NL-9 allows this run up to 1,000."
    expect office.deliver(run_id, 1_001) fails e and e.message.lines()[1..] == [volcano]
    expect office.deliver(run_id, 1_000_000_000) fails e
      and e.message.lines()[1..] == [volcano, "“Reef”: license H-1 allows this run up to 2,000."]
    expect office.copies_left() == [200, 1_200]

    office.amend(office.license_of(north.volcano).id, nl_9(for_2030(1_001)))
    office.deliver(run_id, 1_001)
    expect office.copies_left() == [0, 999]
  })
}

test "an agreement goes by the figure, and can be amended down to it" {
  play(() => {
    Geology { office, north, run_id, .. } = Geology()
    id = north.enter([north.volcano, north.glacier])
    office.deliver(run_id, 760)
    expect office.copies_left_in(id) == [("Volcano", 240), ("Glacier", 1_000)]
    expect office.amend_agreement(id, nl_9(for_2030(759))) fails e
      and e.message.contains("760 copies")
    office.amend_agreement(id, nl_9(for_2030(760)))
    expect office.copies_left_in(id) == [("Volcano", 0), ("Glacier", 760)]
  })
}

test "a figure is refused after a colleague's, even one that repeats the number" {
  play(() => {
    Geology { office, run_id, .. } = Geology()
    office.deliver(run_id, 810)
    expect office.deliver(run_id, 820) fails e and e.code == "changed_elsewhere"
    office.deliver(run_id, 810, after: 1)
    expect office.deliver(run_id, 820, after: 1) fails e and e.code == "changed_elsewhere"
    expect office.copies_left() == [190, 1_190]
  })
}

// ## At the same time

test "of three people who enter a figure at once, just one succeeds" {
  set_time_limit(2m)
  play(() => {
    Geology { office, run_id, .. } = Geology()
    staff = [copy office.rita, invited("rory", :rights).0, signed_in("admin")]
    figures: List<Copies> = [810, 820, 830]
    simulate(only: [], () => {
      statuses =
        tasks.map_index(3, i => { staff[i].post_call(delivering(run_id, figures[i])).status() })

      expect statuses.sorted() == [200, 400, 400]
      saved = figures[statuses.find(200) else panic("one succeeded")]
      expect office.copies_left() == [1_000 - saved, 2_000 - saved]
    })
  })
}

test "of a figure, a recording and a lower limit that need the same copies, just one succeeds" {
  set_time_limit(2m)
  play(() => {
    Geology { office, north, book, run_id } = Geology()
    rory = invited("rory", :rights).0
    recording = office.recording(office.propose(book, in_kenya(190)))
    cutting = office.amending(office.license_of(north.volcano).id, nl_9(for_2030(805)))
    simulate(only: [], () => {
      statuses = tasks.map_index(3, i => match i {
        0 => office.rita.post_call(delivering(run_id, 824)).status()
        1 => office.ed.post_call(recording).status()
        else => rory.post_call(cutting).status()
      })

      expect (statuses, office.copies_left()) is ([200, 400, 400], [176, 1_176])
        | ([400, 200, 400], [10, 1_010])
        | ([400, 400, 200], [5, 1_200])
    })
  })
}

test "a run that's canceled just as it's given a figure gives back every copy, or else none" {
  set_time_limit(2m)
  is_editor = each(false, true)
  play(() => {
    Geology { office, run_id, .. } = Geology()
    canceling = office.canceling(run_id)
    canceler = if is_editor { copy office.ed } else { invited("rory", :rights).0 }
    simulate(only: [], () => {
      statuses = tasks.map_index(2, i => if i == 0 {
        office.rita.post_call(delivering(run_id, 824)).status()
      } else {
        canceler.post_call(canceling).status()
      })

      // An editor is too late once the figure is in.
      expect (is_editor, statuses, office.copies_left()) is (_, [400, 200], [1_000, 2_000])
        | (false, [200, 200], [1_000, 2_000])
        | (true, [200, 403], [176, 1_176])
      expect office.ed.send(Server.run_reports.one(run_id)).finding is :record(record)
        and record.figures.size == if statuses[0] == 200 { 1 } else { 0 }
    })
  })
}

test "a figure reaches all of its licenses, once, even if the server crashes or its disk fails" {
  set_time_limit(2m)
  play(() => {
    Geology { office, run_id, .. } = Geology()
    same_call = office.rita.with_header("idempotency-key", "first")
    _ = simulate(() => same_call.post_call(delivering(run_id, 824)))
    expect office.copies_left() is [200, 1_200] | [176, 1_176]
    same_call.send(delivering(run_id, 824))
    kill()
    start([])
    office.deliver(run_id, 825, after: 1)
    expect office.copies_left() == [175, 1_175]
  })
}

// ## The record

fn figures_shown(tab: BrowserTab) -> List<Text> { tab.texts(css(".deliveries li")) }

test "a reader sees the order in the heading, and the figure below it, on paper too"
    with test_tabs {
  play(() => {
    Geology { office, run_id, .. } = Geology()
    tab = invited("ray").0.open_tab("/runs/{run_id}")
    expect tab.is_visible("This run counts as 800 copies against each license below.")
    expect not tab.is_visible("Delivered")

    office.deliver(run_id, 824)
    tab.reload()
    for is_printing in [true, false] {
      tab.set_printing(is_printing)
      expect tab.texts(css("h1")) == ["800 copies in Kenya on Jun 1, 2030"]
      expect tab.is_visible("This run counts as 824 copies against each license below.")
      expect figures_shown(tab)
        == ["824 copies delivered rita entered this on Mar 1, 2027, 9:00 AM."]
    }

    tab.click("Volcano")
    expect tab.texts(css(".uses .number")) == ["824"] and tab.is_visible("176 of 1,000 left")
  })
}

test "a record shows each figure, oldest first, after a restart and once it's canceled"
    with test_tabs {
  play(() => {
    Geology { office, run_id, .. } = Geology()
    office.deliver(run_id, 842)
    wait(2h)
    invited("rory", :rights).0.send(delivering(run_id, 824, after: 1))
    kill()
    start([])

    both: List<Text> = [
      "842 copies delivered rita entered this on Mar 1, 2027, 9:00 AM. Replaced",
      "824 copies delivered rory entered this on Mar 1, 2027, 11:00 AM.",
    ]

    tab = office.rita.open_tab("/runs/{run_id}")
    expect figures_shown(tab) == both
    start_canceling(tab)
    expect tab.screen().contains("This gives 824 copies back to each license")
    tab.click("Cancel the run")
    expect tab.is_visible("Canceled, and its copies given back") and figures_shown(tab) == both

    tab.click("Volcano")
    expect tab.texts(css(".uses del")) == ["824"] and tab.is_visible("1,000 of 1,000 left")
  })
}

test "a late figure goes to the licenses that were charged, and leaves the warnings"
    with test_tabs {
  set_time_limit(2m)
  play(() => {
    Geology { north, book, run_id, .. } = Geology()
    var office = copy north.office
    _ = office.license(north.delta, "NL-10", for_2030(1_000))
    office.remove_from_edition(book, north.reef)
    office.add_to_edition(book, [north.delta])
    office.set_withdrawn(office.license_of(north.reef).id, true)
    office.wait_until("2030-06-10")

    office.deliver(run_id, 790)
    expect office.copies_used() == [790, 790, 0]
    tab = office.rita.open_tab("/runs/{run_id}")
    warnings: List<Text> = [
      "The license for “Reef” was withdrawn, so the printed books may have no permission for it.",
      "“Delta” was added later, and wasn't cleared for the printed books.",
    ]

    expect tab.texts(css(".warnings h2")) == ["Look again: these books are already printed"]
    expect tab.texts(css(".warnings p")) == warnings
    expect tab.texts(css(".permissions td:nth-child(2)")) == ["H-1", "NL-9"]

    tab.click("Settle the warnings…")
    tab.type("Reason", "Paid for")
    tab.click("Settle")
    settled = tab.texts(css(".settled p"))
    office.deliver(run_id, 791, after: 1)
    tab.reload()
    expect settled[..2] == warnings and tab.texts(css(".settled p")) == settled
    expect figures_shown(tab).size == 2 and tab.count(css(".warnings")) == 0
  })
}

// ## The form

const opening = "Enter copies delivered…"

fn save_figure(tab: BrowserTab, typed: Str) {
  tab.type("Copies delivered", typed)
  tab.click("Save")
}

fn copies_shown(tab: BrowserTab) -> List<Text> { tab.texts(css(".deliveries b")) }

test "only rights staff and admins are offered the form, and only for a recorded run"
    with test_tabs {
  set_time_limit(2m)
  play(() => {
    Geology { office, book, run_id, .. } = Geology()
    address = "/runs/{run_id}"
    viewers = [signed_in("admin"), copy office.rita, copy office.ed, invited("ray").0]
    expect viewers.map(it => it.open_tab(address).is_visible(opening)) == [true, true, false, false]

    tab = office.rita.open_tab("/runs/{office.propose(book, in_kenya(10))}")
    expect not tab.is_visible(opening)
    office.rita.send(office.canceling(run_id))
    tab.visit(address)
    expect not tab.is_visible(opening)
  })
}

test "the form keeps what it refuses, and then takes a figure and its correction" with test_tabs {
  set_time_limit(2m)
  play(() => {
    Geology { office, run_id, .. } = Geology()
    tab = office.rita.open_tab("/runs/{run_id}")
    tab.click(opening)
    for typed in ["", "0", "-5", "8.5", "1000000001"] {
      save_figure(tab, typed)
      expect tab.value("Copies delivered") == typed
      expect tab.attribute("Copies delivered", "aria-invalid") == "true"
    }

    save_figure(tab, "1,001")
    expect tab.screen().contains("“Volcano”: license NL-9 allows this run up to 1,000.")
    expect tab.value("Copies delivered") == "1,001"
    expect office.copies_left() == [200, 1_200] and copies_shown(tab).is_empty()

    save_figure(tab, "842")
    tab.click(opening)
    expect tab.is_visible("The newest figure is 842, from rita.")
    expect tab.value("Copies delivered") == ""
    save_figure(tab, "824")
    expect copies_shown(tab) == ["842 copies delivered", "824 copies delivered"]
    expect office.copies_left() == [176, 1_176]
  })
}

test "the second of two people with the form open is told, and can then save" with test_tabs {
  set_time_limit(2m)
  has_heard = each(true, false)
  play(() => {
    Geology { office, run_id, .. } = Geology()
    address = "/runs/{run_id}"
    first = office.rita.open_tab(address)
    second = invited("rory", :rights).0.open_tab(address)
    for tab in [first, second] { tab.click(opening) }

    // Either the page has had the change and stops the press, or the server has to.
    if has_heard {
      save_figure(first, "810")
      wait(5s)
      save_figure(second, "820")
    } else {
      second.set_network(:late_request(5s), only: "/_calls/deliveries/enter")
      save_figure(second, "820")
      save_figure(first, "810")
      wait(10s)
      second.set_network(:ok)
    }

    expect second.is_visible(
      if has_heard {
        "That wasn't saved, because this has changed since you opened it. Please check it and try again."
      } else {
        "Nothing was saved, since someone else has entered a figure for this run."
      }
    )

    expect second.is_visible("The newest figure is 810, from rita.")
    expect office.copies_left() == [190, 1_190] and copies_shown(first) == ["810 copies delivered"]

    second.click("Save")
    expect copies_shown(second) == ["810 copies delivered", "820 copies delivered"]
  })
}

test "a figure from before the form was opened doesn't stop it, and a lost reply adds no second"
    with test_tabs {
  play(() => {
    Geology { office, run_id, .. } = Geology()
    tab = invited("rory", :rights).0.open_tab("/runs/{run_id}")
    office.deliver(run_id, 842)
    wait(5s)
    tab.click(opening)
    tab.set_network(:lost_reply(1))
    save_figure(tab, "824")
    wait(1m)
    expect copies_shown(tab) == ["842 copies delivered", "824 copies delivered"]
    expect not tab.is_visible("Copies delivered")
  })
}

// ## Canceling a run that has been delivered

test "an editor whose dialog is open when a figure comes is refused, and told why" with test_tabs {
  set_time_limit(2m)
  has_heard = each(true, false)
  play(() => {
    Geology { office, run_id, .. } = Geology()
    tab = office.ed.open_tab("/runs/{run_id}")
    start_canceling(tab)
    if not has_heard { tab.set_network(:offline) }
    office.deliver(run_id, 824)
    wait(if has_heard { 1m } else { 1s })
    tab.set_network(:ok)
    tab.click("Cancel the run")
    expect office.copies_left() == [176, 1_176]
    expect tab.texts(css(".form-error"))
      == ["This run has been delivered, so only rights staff can cancel it."]

    tab.reload()
    expect tab.is_visible("Cleared and recorded") and not tab.is_visible("Cancel this run…")
  })
}

test "a delivered run's warnings point to rights staff, who are told its figure as they cancel it"
    with test_tabs {
  set_time_limit(2m)
  play(() => {
    Geology { office, north, book, run_id } = Geology()
    address = "/runs/{run_id}"
    office.add_to_edition(book, [north.delta])
    editors = office.ed.open_tab(address)
    expect editors.has_text(css(".warnings"), "cancel this run and propose it again")

    office.deliver(run_id, 842)
    office.deliver(run_id, 824, after: 1)
    editors.reload()
    expect office.statuses() == [:in_doubt]
    expect editors.texts(css(".warnings h2, .warnings p, .warnings small")) == [
      "Look again: these books have been delivered",
      "“Delta” was added later, and isn't cleared for this run.",
      "Take this to rights staff, who decide what to do about delivered books.",
    ]

    // The warning still ends with its cause, until the date has passed.
    office.remove_from_edition(book, north.delta)
    expect office.statuses() == [:recorded]

    tab = office.rita.open_tab(address)
    start_canceling(tab)
    expect tab.texts(css("dialog b")) == ["The printer has delivered 824 copies."]
    tab.click("Cancel the run")
    expect office.copies_left() == [1_000, 2_000]
  })
}

test "an editor still cancels a run that has no figure, though another has one" with test_tabs {
  set_time_limit(2m)
  play(() => {
    Geology { office, book, run_id, .. } = Geology()
    office.deliver(run_id, 824)
    tab = office.ed.open_tab("/runs/{office.record(book, in_kenya(100))}")
    start_canceling(tab)
    expect tab.count(css("dialog b")) == 0
    tab.click("Cancel the run")
    expect office.statuses() == [:recorded, :canceled] and office.copies_left() == [176, 1_176]
  })
}
