import calls { Edit }
import tasks
import test_tabs { css }
import server/scenarios { kill, start, stored_rows, wait }
import ../share/terms { Terms }
import ./main { play, play_on }
import ./office { Office, day, in_kenya, invited, signed_in }
import ./pictures { PictureForm }
import ./register
import ./rows { PictureDetails }
import ./run_reports

with scenarios

// A run of Volcano is recorded for 2030-06-01, under license A. Glacier isn't in its edition.
type JuneRun { office: Office, license: Text, glacier: Text, book: Text, id: Text }

fn JuneRun.new() -> JuneRun {
  office = Office()
  owner = office.owner("North Light")
  (volcano, glacier) = (office.picture("Volcano", owner), office.picture("Glacier", owner))
  license = office.license(volcano, "A", Terms {
    territory: :worldwide,
    first_day: day("2020-01-01"),
    last_day: day("2031-01-01"),
    copy_limit: 1_000,
  })

  book = office.edition("Geology", [volcano])
  id = office.record(book, in_kenya(800))
  JuneRun { office, license, glacier, book, id }
}

fn JuneRun.warnings(self) -> List<Text> {
  tab = @office.ed.open_tab("/runs/{@id}")
  shown = tab.texts(css(".warnings p"))
  tab.close()
  shown
}

const about_glacier = "“Glacier” was added later, and wasn't cleared for the printed books."

const about_volcano =
  "The license for “Volcano” was withdrawn, so the printed books may have no permission for it."

test "a picture that was added in time is still named after it leaves, and after a restart"
    with test_tabs {
  set_time_limit(2m)
  play(() => {
    var run = JuneRun()
    run.office.wait_until("2030-05-20")
    run.office.add_to_edition(run.book, [run.glacier])
    run.office.wait_until("2030-06-03")
    expect run.warnings() == [about_glacier] and run.office.statuses() == [:in_doubt]

    run.office.remove_from_edition(run.book, run.glacier)
    run.office.set_withdrawn(run.license, true)
    kill()
    start([])
    tab = run.office.ed.open_tab("/")
    expect tab.is_visible("Open (1)") and tab.texts(css("tbody .badge")) == ["Look again"]
    tab.click("Geology")
    expect tab.texts(css(".warnings h2")) == ["Look again: these books are already printed"]
    expect tab.texts(css(".warnings p")) == [about_glacier]
  })
}

test "a kept warning follows its picture's title, and outlasts the picture" with test_tabs {
  set_time_limit(2m)
  play(() => {
    var run = JuneRun()
    run.office.add_to_edition(run.book, [run.glacier])
    run.office.wait_until("2030-06-03")
    run.office.remove_from_edition(run.book, run.glacier)

    rita = run.office.rita
    picture = rita.send(Server.pictures.one(run.glacier))
    was = PictureForm { details: picture.details, owner_id: picture.owner_id }
    renamed = PictureForm { ..was, details: PictureDetails { title: "Ice" } }
    _ = rita.send(Server.pictures.update(run.glacier, Edit.of(was, renamed)))
    expect run.warnings() == [about_glacier.replace("Glacier", "Ice")]
    rita.send(Server.pictures.delete(Seen.of(rita.send(Server.pictures.one(run.glacier)))))
    expect run.warnings() == [about_glacier]
  })
}

test "reinstating a license only ends the warning until the date has passed" with test_tabs {
  set_time_limit(2m)
  (date, hour, is_late) = each(
    ("2030-05-25", 9h, false),
    ("2030-06-02", 12h - 1m, false),
    ("2030-06-02", 12h, true),
    ("2030-06-05", 9h, true),
  )

  play(() => {
    var run = JuneRun()
    run.office.wait_until("2030-05-20")
    run.office.set_withdrawn(run.license, true)
    run.office.wait_until(date, hour: hour)
    run.office.set_withdrawn(run.license, false)
    run.office.wait_until("2030-06-06")
    expect run.warnings() == if is_late { [about_volcano] } else { [] }
    expect run.office.statuses() == [if is_late { :in_doubt } else { :recorded }]
  })
}

test "a run that had no warning when its date passed never gets one" with test_tabs {
  set_time_limit(2m)
  is_withdrawn_first = each(false, true)
  play(() => {
    var run = JuneRun()
    run.office.wait_until("2030-06-05")
    if is_withdrawn_first { run.office.set_withdrawn(run.license, true) }
    run.office.add_to_edition(run.book, [run.glacier])
    run.office.set_withdrawn(run.license, true)
    expect run.warnings() == [] and run.office.statuses() == [:recorded]
    expect run.office.rita.send(run.office.settling(run.id)) fails e
      and e.message.contains("nothing to settle")
    expect not run.office.rita.open_tab("/runs/{run.id}").is_visible("Settle the warnings…")
  })
}

test "a printed run's warnings are saved within the hour, so that lists needn't work them out" {
  play(() => {
    var run = JuneRun()
    run.office.wait_until("2030-06-02", hour: 11h)
    wait(59m)
    expect stored_rows("kept_doubts").is_empty()
    wait(1h)
    expect stored_rows("kept_doubts").size == 1
  })
}

// ## Settling

test "only rights staff settle a run, only after its date, and its record says so" with test_tabs {
  set_time_limit(2m)
  has_glacier_left = each(false, true)
  play(() => {
    var run = JuneRun()
    run.office.wait_until("2030-05-20")
    run.office.add_to_edition(run.book, [run.glacier])
    run.office.wait_until("2030-05-21")
    for staff in [signed_in("admin"), copy run.office.rita] {
      expect staff.send(run.office.settling(run.id)) fails e
        and e.message.contains("until its print date")
      expect not staff.send(Server.run_reports.one(run.id)).may_settle
    }

    run.office.wait_until("2030-06-03")
    if has_glacier_left { run.office.remove_from_edition(run.book, run.glacier) }
    Office { rita, ed } = run.office
    expect ed.send(run.office.settling(run.id)) fails e and e.kind is :forbidden
    expect not ed.send(Server.run_reports.one(run.id)).may_settle
    register = ed.send(Server.register.list())

    tab = rita.open_tab("/runs/{run.id}")
    tab.click("Settle the warnings…")
    tab.type("Reason", "x".repeat(501))
    tab.click("Settle")
    expect tab.is_visible("Give a reason of up to 500 characters.")
    tab.type("Reason", "Not in the printed files")
    tab.click("Settle")
    expect tab.count(css(".warnings, dialog[open]")) == 0
      and not tab.is_visible("Settle the warnings…")
    tab.close()
    expect ed.send(Server.register.list()) == register and run.office.statuses() == [:recorded]

    run.office.remove_from_edition(run.book, run.glacier)
    run.office.set_withdrawn(run.license, true)
    kill()
    start([])
    readers = invited("ray").0.open_tab("/")
    readers.click("On record (1)")
    expect readers.texts(css("tbody .badge")) == ["Recorded"]
    readers.click("Geology")
    expect readers.texts(css(".settled p"))
      == [about_glacier, "rita settled this on Jun 3, 2030, 9:00 AM: Not in the printed files"]
    expect readers.texts(css(".permissions .picture-link a")) == ["Volcano"]
  })
}

test "of two people who settle a run at once, just one does" {
  set_time_limit(2m)
  play(() => {
    var run = JuneRun()
    run.office.add_to_edition(run.book, [run.glacier])
    run.office.wait_until("2030-06-03")
    (staff, settling) = ([signed_in("admin"), copy run.office.rita], run.office.settling(run.id))
    simulate(only: [], () => {
      replies = tasks.map_index(2, i => staff[i].post_call(settling))
      expect replies.map(it => it.status()).sorted() == [200, 400]
      expect replies.any(it => it.contains("already been settled"))
    })
  })
}

test "canceling ends a run's warnings, but leaves any settlement on its record" with test_tabs {
  set_time_limit(2m)
  is_settled = each(false, true)
  play(() => {
    var run = JuneRun()
    run.office.add_to_edition(run.book, [run.glacier])
    run.office.wait_until("2030-06-03")
    run.office.remove_from_edition(run.book, run.glacier)
    rita = run.office.rita
    if is_settled { rita.send(run.office.settling(run.id)) }
    rita.send(run.office.canceling(run.id))
    expect rita.post_call(run.office.settling(run.id)).status() == 400
      and run.office.statuses() == [:canceled]
    tab = rita.open_tab("/runs/{run.id}")
    expect tab.count(css(".warnings")) == 0 and (tab.count(css(".settled")) == 1) == is_settled
  })
}

// ## From an earlier release

// That release called warnings doubts. Runs of 300 and 400 were printed while Glacier was in their
// edition, which it has since left, and the first was settled.
const earlier_store = embed "../test/earlier_warnings/"

test "warnings, settlements and counts that an earlier release saved are still there" {
  play_on(earlier_store, () => {
    wait(24h)
    admin = signed_in("admin")
    office = Office { rita: admin, ed: admin }
    expect office.statuses() == [:recorded, :in_doubt] and office.copies_used() == [700]
    shown = office.ed.send(Server.runs.list())
      .map(it => office.ed.send(Server.run_reports.one(it.run.id)).finding)
    expect shown[0] is :record(record)
      and record.settled.map(it => it.warnings.map(warning => copy warning.title)) == ["Glacier"]
    expect shown[1] is :record(record) and record.warnings.map(it => copy it.title) == ["Glacier"]
  })
}
