import calls { Edit }
import tasks
import server/scenarios { kill, start, wait }
import ../share/terms { Terms }
import ./catalogs { SharedFox }
import ./licenses
import ./main { play }
import ./office { day, for_2027, in_june, invited }
import ./rows { LicenseDetails }

with scenarios

test "copies add up across editions, to the very last one" {
  play(() => {
    shared = SharedFox()
    shared.record(shared.order(shared.biology, in_june(600)))
    expect shared.record(shared.order(shared.oceans, in_june(401))) fails e
      and e.message == "Nothing was recorded, since no license now covers this run for “Fox”."
    shared.record(shared.order(shared.oceans, in_june(400)))
    expect shared.printed() == 1_000
      and shared.office.statuses() == [:recorded, :blocked, :recorded]
  })
}

test "of five editors who record 300 copies at once, exactly three succeed" {
  set_time_limit(2m)
  play(() => {
    shared = SharedFox()
    editors = ["al", "bo", "cy", "di", "em"].map(name => invited(name, :editor).0)
    orders = List.filled_by(
      5,
      i => shared.order(if i < 2 { shared.biology } else { shared.oceans }, in_june(300)),
    )
    simulate(only: [], () => {
      replies = tasks.map_index(5, i => editors[i].post_call(shared.recording(orders[i])))
      expect replies.map(reply => reply.status()).sorted() == [200, 200, 200, 400, 400]
    })

    expect shared.printed() == 900
  })
}

test "a run counts once, even if the server crashes or its disk fails" {
  set_time_limit(2m)
  play(() => {
    shared = SharedFox()
    recording = shared.recording(shared.order(shared.biology, in_june(300)))
    same_call = shared.office.ed.with_header("idempotency-key", "first")
    _ = simulate(() => same_call.post_call(recording))
    same_call.send(recording)
    kill()
    start([])
    expect shared.office.ed.send(recording) fails e and e.message.contains("already been recorded")
    expect shared.printed() == 300
  })
}

test "a picture that was added meanwhile stops the run, and the others aren't charged" {
  play(() => {
    shared = SharedFox()
    (office, seen) = (shared.office, shared.order(shared.biology, in_june(300)))
    vase = office.picture("Vase", office.owner("City Museum"))
    office.ed.send(Server.editions.add_pictures(shared.biology, [copy vase]))
    expect shared.record(seen) fails e and e.code == "changed_elsewhere"
    expect shared.record(Order { ..seen, picture_ids: [shared.fox, vase] }) fails e
      and e.message.contains("“Vase”")
    expect shared.printed() == 0
  })
}

test "a run isn't recorded with no pictures, or once its date has passed" {
  play(() => {
    shared = SharedFox()
    empty = Order {
      ..shared.order(shared.office.edition("Blank", []), in_june(1)),
      picture_ids: [],
    }

    expect shared.record(empty) fails e and e.message == "Choose the edition's pictures first."

    today = shared.order(shared.biology, Printing { ..in_june(1), date: day("2027-03-01") })
    wait(28h)
    expect shared.record(today) fails e and e.message.contains("date has passed")
  })
}

test "a recorded run can't be changed or dropped" {
  play(() => {
    shared = SharedFox()
    seen = shared.order(shared.biology, in_june(600))
    shared.record(seen)
    (ed, run) = (shared.office.ed, Seen.of(RunCard { ..seen.run, stage: :recorded }))
    expect ed.send(Server.runs.revise(run, in_june(1))) fails e
      and e.message.contains("already been")
    expect ed.send(Server.runs.drop(run)) fails e and e.message.contains("already been")
  })
}

test "a license can shrink until it just covers its recorded runs, and can't be deleted" {
  play(() => {
    shared = SharedFox()
    shared.record(shared.order(shared.biology, in_june(600)))
    june = day("2027-06-01")
    expect shared.amend(for_2027(599)) fails e and e.message.contains("600 copies")
    for narrower in [
      Terms { ..for_2027(600), territory: :only([:peru]) },
      Terms { ..for_2027(600), first_day: day("2027-06-02") },
      Terms { ..for_2027(600), last_day: day("2027-05-31") },
    ] {
      expect shared.amend(narrower) fails e and e.message.contains("Canada on 2027-06-01")
    }

    shared.amend(Terms {
      territory: :only([:canada]),
      first_day: june,
      last_day: june,
      copy_limit: 600,
    })

    license = copy shared.office.rita.send(Server.licenses.of_picture(shared.fox))[0].license
    expect shared.office.rita.send(Server.licenses.delete(Seen.of(license))) fails e
      and e.message.contains("Withdraw it instead")
  })
}

fn canceling(seen: Order) -> calls.ExportCall<()> {
  Server.ledger.cancel(Seen.of(RunCard { ..seen.run, stage: :recorded }), "The order fell through.")
}

test "canceling a run gives back its own copies, once, even if two people do it together" {
  play(() => {
    shared = SharedFox()
    (first, second) =
      (shared.order(shared.biology, in_june(600)), shared.order(shared.oceans, in_june(300)))
    shared.record(first)
    shared.record(second)
    colleagues = [copy shared.office.ed, copy shared.office.rita]
    replies = tasks.map_index(2, i => colleagues[i].post_call(canceling(second)))
    expect replies.count(reply => reply.contains("already been canceled")) == 1
    expect shared.printed() == 600 and shared.office.statuses() == [:recorded, :canceled]
    expect shared.record(second) fails e and e.message.contains("already been recorded")
  })
}

test "once a run's date has passed, only rights staff can cancel it" {
  play(() => {
    shared = SharedFox()
    seen = shared.order(shared.biology, Printing { ..in_june(600), date: day("2027-03-01") })
    expect shared.office.ed.send(canceling(seen)) fails e
      and e.message.contains("hasn't been recorded")
    shared.record(seen)
    expect invited("ray").0.send(canceling(seen)) fails e and e.kind is :forbidden
    wait(28h)
    expect shared.office.ed.send(canceling(seen)) fails e and e.kind is :forbidden
    shared.office.rita.send(canceling(seen))
    expect shared.printed() == 0
    shared.amend(Terms { ..for_2027(1), territory: :only([:peru]) })
  })
}

test "if a limit is cut just as a run is recorded, one of the two is refused" {
  set_time_limit(2m)
  play(() => {
    shared = SharedFox()
    recording = shared.recording(shared.order(shared.biology, in_june(600)))
    was = LicenseDetails { reference: "F-1", terms: for_2027(1_000) }
    cutting = Server.licenses.amend(shared.license, Edit.of(was, LicenseDetails {
      ..was,
      terms: for_2027(500),
    }))

    simulate(only: [], () => {
      replies = tasks.map_index(2, i => if i == 0 {
        shared.office.ed.post_call(recording)
      } else {
        shared.office.rita.post_call(cutting)
      })

      expect replies.map(reply => reply.status()).sorted() == [200, 400]
    })
  })
}

test "if a run is canceled just as two others want its copies, at most one of them gets them" {
  set_time_limit(2m)
  play(() => {
    shared = SharedFox()
    orders = List.filled_by(
      3,
      i => shared.order(if i < 2 { shared.biology } else { shared.oceans }, in_june(600)),
    )
    shared.record(orders[0])
    colleagues = [copy shared.office.rita, copy shared.office.ed, invited("al", :editor).0]
    simulate(only: [], () => {
      statuses = tasks.map_index(3, i => {
        call = if i == 0 { canceling(orders[0]) } else { shared.recording(orders[i]) }
        colleagues[i].post_call(call).status()
      })

      expect statuses is [200, 400, 400] | [200, 200, 400] | [200, 400, 200]
      expect shared.printed() == 600 * statuses[1..].count(it => it == 200)
    })
  })
}
