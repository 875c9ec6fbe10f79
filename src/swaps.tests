// A run is only recorded on the licenses that its editor was shown.
import tasks
import test_tabs { BrowserTab, css }
import server/scenarios { becomes_true, wait }
import ../share/terms { Copies, Terms }
import ./main { play }
import ./office { Office, day, in_kenya, invited }
import ./runs

with scenarios

// The book's first picture has the license X. Volcano has A and B, for 1,000 copies each.
type TwoLicenses { office: Office, book: Text }

fn until(last_day: Str, copy_limit: Copies) -> Terms {
  Terms { territory: :worldwide, first_day: day("2020-01-01"), last_day: day(last_day), copy_limit }
}

fn TwoLicenses.new() -> TwoLicenses {
  office = Office()
  owner = office.owner("North Light")
  (axe, volcano) = (office.picture("Axe", owner), office.picture("Volcano", owner))
  _ = office.license(axe, "X", until("2031-01-01", 9_000))
  _ = office.license(volcano, "A", until("2031-01-01", 1_000))
  _ = office.license(volcano, "B", until("2032-01-01", 1_000))
  TwoLicenses { office, book: office.edition("Geology", [axe, volcano]) }
}

const swap_refusal =
  "Nothing was recorded, since “Volcano” would now be charged to another license than you were "
    + "shown. Look at the new verdict, and try again."

test "a run that was shown on A isn't recorded on B, until it's shown there" {
  play(() => {
    TwoLicenses { office, book } = TwoLicenses()
    (first, second) = (office.propose(book, in_kenya(800)), office.propose(book, in_kenya(800)))
    on_a = office.recording(second)
    office.ed.send(office.recording(first))
    expect office.ed.send(on_a) fails e and e.message == swap_refusal
    expect office.copies_used() == [800, 800, 0] and office.statuses() == [:recorded, :cleared]
    office.ed.send(office.recording(second))
    expect office.copies_used() == [1_600, 800, 800]
  })
}

test "a run that was shown on B isn't recorded once A is free again" {
  play(() => {
    TwoLicenses { office, book } = TwoLicenses()
    first = office.record(book, in_kenya(800))
    on_b = office.recording(office.propose(book, in_kenya(800)))
    office.ed.send(office.canceling(first))
    expect office.ed.send(on_b) fails e and e.message == swap_refusal
    expect office.copies_used() == [0, 0, 0]
  })
}

test "of two runs that are recorded at once, the second only stops if its license is swapped" {
  set_time_limit(2m)
  copies: Copies = each(400, 800)
  play(() => {
    TwoLicenses { office, book } = TwoLicenses()
    editors = [copy office.ed, invited("eve", :editor).0]
    recordings = List.filled_by(2, _ => office.recording(office.propose(book, in_kenya(copies))))
    simulate(only: [], () => {
      replies = tasks.map_index(2, i => editors[i].post_call(recordings[i]))
      expect replies.map(it => it.status()).sorted() == [200, if copies == 400 { 200 } else { 400 }]
    })

    expect office.copies_used() == [800, 800, 0]
  })
}

// ## Through the page

fn licenses_shown(tab: BrowserTab) -> List<Text> {
  tab.texts(css(".covered td:nth-child(2)")).sorted()
}

fn expect_second_try(office: Office, tab: BrowserTab) {
  expect becomes_true(15s, () => tab.screen().contains(swap_refusal))
  expect licenses_shown(tab) == ["B", "X"] and office.copies_used() == [800, 800, 0]
  wait(1s)
  tab.click("Record this run")
  expect tab.texts(css(".permissions td:nth-child(2)")) == ["X", "B"]
  expect office.copies_used() == [1_600, 800, 800]
}

test "an editor who is overtaken is told of the swap, and records at the next press"
    with test_tabs {
  play(() => {
    TwoLicenses { office, book } = TwoLicenses()
    tab = office.ed.open_tab("/runs/{office.propose(book, in_kenya(800))}")
    expect licenses_shown(tab) == ["A", "X"]
    tab.set_network(:late_request(2s))
    tab.click("Record this run")
    _ = office.record(book, in_kenya(800))
    tab.set_network(:ok)
    expect_second_try(office, tab)
  })
}

test "so is one whose screen is out of date" with test_tabs {
  play(() => {
    TwoLicenses { office, book } = TwoLicenses()
    tab = office.ed.open_tab("/runs/{office.propose(book, in_kenya(800))}")
    tab.set_network(:offline)
    _ = office.record(book, in_kenya(800))
    expect licenses_shown(tab) == ["A", "X"]
    tab.click("Record this run")
    tab.set_network(:ok)
    expect_second_try(office, tab)
  })
}

test "so is one whose screen has changed before they press" with test_tabs {
  was_blocked = each(false, true)
  play(() => {
    TwoLicenses { office, book } = TwoLicenses()
    hogs =
      List.filled_by(if was_blocked { 2 } else { 0 }, _ => office.record(book, in_kenya(1_000)))

    tab = office.ed.open_tab("/runs/{office.propose(book, in_kenya(800))}")
    for id in hogs { office.ed.send(office.canceling(id)) }

    expect becomes_true(15s, () => licenses_shown(tab) == ["A", "X"])
    _ = office.record(book, in_kenya(800))
    expect becomes_true(15s, () => licenses_shown(tab) == ["B", "X"])
    wait(1s)
    tab.click("Record this run")
    expect_second_try(office, tab)
  })
}

test "fewer copies on the same license don't stop the first press" with test_tabs {
  play(() => {
    TwoLicenses { office, book } = TwoLicenses()
    tab = office.ed.open_tab("/runs/{office.propose(book, in_kenya(400))}")
    _ = office.record(book, in_kenya(400))
    expect becomes_true(15s, () => tab.texts(css(".covered td:last-child")) == ["200", "8,200"])
    wait(1s)
    tab.click("Record this run")
    expect tab.is_visible("Cleared and recorded") and office.copies_used() == [800, 800, 0]
  })
}

test "nor does a swap that the editor made, by changing the proposal" with test_tabs {
  play(() => {
    TwoLicenses { office, book } = TwoLicenses()
    _ = office.record(book, in_kenya(800))
    tab = office.ed.open_tab("/runs/{office.propose(book, in_kenya(200))}")
    tab.click("Change")
    tab.type("How many copies", "201")
    tab.click("Save")
    tab.click("Record this run")
    expect tab.is_visible("Cleared and recorded") and office.copies_used() == [1_001, 800, 201]
  })
}

test "a colleague's change to the proposal still stops the first press" with test_tabs {
  play(() => {
    TwoLicenses { office, book } = TwoLicenses()
    id = office.propose(book, in_kenya(200))
    tab = office.ed.open_tab("/runs/{id}")
    office.ed.send(Server.runs.revise(office.seen_run(id), in_kenya(900)))
    expect becomes_true(15s, () => tab.texts(css("h1"))[0].starts_with("900 copies"))
    wait(1s)
    tab.click("Record this run")
    expect office.copies_used() == [0, 0, 0]
    tab.click("Record this run")
    expect office.copies_used() == [900, 900, 0]
  })
}
