// A run is only recorded on the licenses that its editor was shown.
import calls { Seen }
import tasks
import test_tabs { BrowserTab, css }
import server/scenarios { becomes_true, wait }
import ../share/terms { Copies, Terms }
import ./ledger
import ./main { play }
import ./office { Office, day, in_kenya, invited }
import ./register
import ./run_reports
import ./runs

with scenarios

// The book's first picture has one license. Volcano has A and B, for 1,000 copies each.
type TwoLicenses { office: Office, volcano: Text, book: Text }

fn until(last_day: Str, copy_limit: Copies) -> Terms {
  Terms { territory: :worldwide, first_day: day("2020-01-01"), last_day: day(last_day), copy_limit }
}

fn TwoLicenses.new() -> TwoLicenses {
  office = Office()
  owner = office.owner("North Light")
  (axe, volcano) = (office.picture("Axe", owner), office.picture("Volcano", owner))
  _ = office.license(axe, "X", until("2031-01-01", 9_000))
  _ = office.license(volcano, "A", until("2031-01-01", 1_000))
  _ = office.license(volcano, "B", until("2032-01-01", 1_000))
  TwoLicenses { office, volcano, book: office.edition("Geology", [axe, copy volcano]) }
}

fn TwoLicenses.propose(self, copies: Copies) -> Text { @office.propose(@book, in_kenya(copies)) }

fn TwoLicenses.cancel(self, run_id: Str) {
  run = @office.ed.send(Server.run_reports.one(run_id)).order.run
  @office.ed.send(Server.ledger.cancel(Seen.of(run), "Postponed"))
}

// The copies that are charged to X, A and B.
fn TwoLicenses.printed(self) -> List<Int> {
  @office.ed.send(Server.register.list()).map(it => it.standing.printed)
}

const swap_refusal =
  "Nothing was recorded, since “Volcano” would now be charged to another license than you were "
    + "shown. Look at the new verdict, and try again."

test "a run that was shown on A isn't recorded on B, until it's shown there" {
  play(() => {
    press = TwoLicenses()
    (ed, first, second) = (press.office.ed, press.propose(800), press.propose(800))
    on_a = press.office.recording(second)
    ed.send(press.office.recording(first))
    expect ed.send(on_a) fails e and e.message == swap_refusal
    expect press.printed() == [800, 800, 0] and press.office.statuses() == [:recorded, :cleared]
    ed.send(press.office.recording(second))
    expect press.printed() == [1_600, 800, 800]
  })
}

test "a run that was shown on B isn't recorded once A is free again" {
  play(() => {
    press = TwoLicenses()
    first = press.office.record(press.book, in_kenya(800))
    on_b = press.office.recording(press.propose(800))
    press.cancel(first)
    expect press.office.ed.send(on_b) fails e and e.message == swap_refusal
    expect press.printed() == [0, 0, 0]
  })
}

test "of two runs that are recorded at once, the second only stops if its license is swapped" {
  set_time_limit(2m)
  copies: Copies = each(400, 800)
  play(() => {
    press = TwoLicenses()
    editors = [copy press.office.ed, invited("eve", :editor).0]
    recordings = List.filled_by(2, _ => press.office.recording(press.propose(copies)))
    simulate(only: [], () => {
      replies = tasks.map_index(2, i => editors[i].post_call(recordings[i]))
      expect replies.map(it => it.status()).sorted() == [200, if copies == 400 { 200 } else { 400 }]
    })

    expect press.printed() == [800, 800, 0]
  })
}

// ## Through the page

fn licenses_shown(tab: BrowserTab) -> List<Text> {
  tab.texts(css(".covered td:nth-child(2)")).sorted()
}

fn expect_second_try(press: TwoLicenses, tab: BrowserTab) {
  expect becomes_true(15s, () => tab.screen().contains(swap_refusal))
  expect licenses_shown(tab) == ["B", "X"] and press.printed() == [800, 800, 0]
  wait(1s)
  tab.click("Record this run")
  expect tab.texts(css(".permissions td:nth-child(2)")) == ["X", "B"]
  expect press.printed() == [1_600, 800, 800]
}

test "an editor who is overtaken is told of the swap, and records at the next press"
    with test_tabs {
  play(() => {
    press = TwoLicenses()
    tab = press.office.ed.open_tab("/runs/{press.propose(800)}")
    expect licenses_shown(tab) == ["A", "X"]
    tab.set_network(:late_request(2s))
    tab.click("Record this run")
    _ = press.office.record(press.book, in_kenya(800))
    tab.set_network(:ok)
    expect_second_try(press, tab)
  })
}

test "so is one whose screen is out of date" with test_tabs {
  play(() => {
    press = TwoLicenses()
    tab = press.office.ed.open_tab("/runs/{press.propose(800)}")
    tab.set_network(:offline)
    _ = press.office.record(press.book, in_kenya(800))
    expect licenses_shown(tab) == ["A", "X"]
    tab.click("Record this run")
    tab.set_network(:ok)
    expect_second_try(press, tab)
  })
}

test "so is one whose screen has changed before they press" with test_tabs {
  was_blocked = each(false, true)
  play(() => {
    press = TwoLicenses()
    hogs = List.filled_by(
      if was_blocked { 2 } else { 0 },
      _ => press.office.record(press.book, in_kenya(1_000)),
    )

    tab = press.office.ed.open_tab("/runs/{press.propose(800)}")
    for id in hogs { press.cancel(id) }

    expect becomes_true(15s, () => licenses_shown(tab) == ["A", "X"])
    _ = press.office.record(press.book, in_kenya(800))
    expect becomes_true(15s, () => licenses_shown(tab) == ["B", "X"])
    wait(1s)
    tab.click("Record this run")
    expect_second_try(press, tab)
  })
}

test "fewer copies on the same license don't stop the first press" with test_tabs {
  play(() => {
    press = TwoLicenses()
    tab = press.office.ed.open_tab("/runs/{press.propose(400)}")
    _ = press.office.record(press.book, in_kenya(400))
    expect becomes_true(15s, () => tab.texts(css(".covered td:last-child")) == ["200", "8,200"])
    wait(1s)
    tab.click("Record this run")
    expect tab.is_visible("Cleared and recorded") and press.printed() == [800, 800, 0]
  })
}

test "nor does a swap that the editor made, by changing the proposal" with test_tabs {
  play(() => {
    press = TwoLicenses()
    _ = press.office.record(press.book, in_kenya(800))
    tab = press.office.ed.open_tab("/runs/{press.propose(200)}")
    tab.click("Change")
    tab.type("How many copies", "201")
    tab.click("Save")
    tab.click("Record this run")
    expect tab.is_visible("Cleared and recorded") and press.printed() == [1_001, 800, 201]
  })
}

test "a colleague's change to the proposal still stops the first press" with test_tabs {
  play(() => {
    press = TwoLicenses()
    id = press.propose(200)
    tab = press.office.ed.open_tab("/runs/{id}")
    run = press.office.ed.send(Server.run_reports.one(id)).order.run
    press.office.ed.send(Server.runs.revise(Seen.of(run), in_kenya(900)))
    expect becomes_true(15s, () => tab.texts(css("h1"))[0].starts_with("900 copies"))
    wait(1s)
    tab.click("Record this run")
    expect press.printed() == [0, 0, 0]
    tab.click("Record this run")
    expect press.printed() == [900, 900, 0]
  })
}
