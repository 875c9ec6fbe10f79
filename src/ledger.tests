import tasks
import server/scenarios { kill, start, wait }
import ../share/terms { Terms }
import ./catalogs { SharedFox }
import ./licenses
import ./main { play }
import ./office { day, for_2027, in_june, invited }
import ./rows { LicenseDetails }

with scenarios

test "copies add up across editions, to the very last one" {
  play(() => {
    SharedFox { office, biology, oceans, .. } = SharedFox()
    first = office.propose(biology, in_june(600))
    too_many = office.recording(office.propose(oceans, in_june(401)))
    office.ed.send(office.recording(first))
    expect office.ed.send(too_many) fails e
      and e.message == "Nothing was recorded, since no license now covers this run for “Fox”."
    _ = office.record(oceans, in_june(400))
    expect office.copies_used() == [1_000] and office.statuses() == [:recorded, :blocked, :recorded]
  })
}

test "of five editors who record 300 copies at once, exactly three succeed" {
  set_time_limit(2m)
  play(() => {
    SharedFox { office, biology, oceans, .. } = SharedFox()
    editors = ["al", "bo", "cy", "di", "em"].map(name => invited(name, :editor).0)
    books = [biology, biology, oceans, oceans, oceans]
    recordings = books.map(book => office.recording(office.propose(book, in_june(300))))
    simulate(only: [], () => {
      replies = tasks.map_index(5, i => editors[i].post_call(recordings[i]))
      expect replies.map(reply => reply.status()).sorted() == [200, 200, 200, 400, 400]
    })

    expect office.copies_used() == [900]
  })
}

test "a run counts once, even if the server crashes or its disk fails" {
  set_time_limit(2m)
  play(() => {
    SharedFox { office, biology, .. } = SharedFox()
    recording = office.recording(office.propose(biology, in_june(300)))
    same_call = office.ed.with_header("idempotency-key", "first")
    _ = simulate(() => same_call.post_call(recording))
    same_call.send(recording)
    kill()
    start([])
    expect office.ed.send(recording) fails e and e.message.contains("already been recorded")
    expect office.copies_used() == [300]
  })
}

test "a picture that was added meanwhile stops the run, and the others aren't charged" {
  play(() => {
    SharedFox { office, biology, .. } = SharedFox()
    run_id = office.propose(biology, in_june(300))
    without_vase = office.recording(run_id)
    office.add_to_edition(biology, [office.picture("Vase", office.owner("City Museum"))])
    expect office.ed.send(without_vase) fails e and e.code == "changed_elsewhere"
    expect office.ed.send(office.recording(run_id)) fails e and e.message.contains("“Vase”")
    expect office.copies_used() == [0]
  })
}

test "a run isn't recorded with no pictures, or once its date has passed" {
  play(() => {
    SharedFox { office, biology, .. } = SharedFox()
    expect office.record(office.edition("Blank", []), in_june(1)) fails e
      and e.message == "Choose the edition's pictures first."

    today = Printing { ..in_june(1), date: day("2027-03-01") }
    recording = office.recording(office.propose(biology, today))
    wait(28h)
    expect office.ed.send(recording) fails e and e.message.contains("date has passed")
  })
}

test "a recorded run can't be changed or dropped" {
  play(() => {
    SharedFox { office, biology, .. } = SharedFox()
    (ed, run) = (office.ed, office.seen_run(office.record(biology, in_june(600))))
    expect ed.send(Server.runs.revise(run, in_june(1))) fails e
      and e.message.contains("already been")
    expect ed.send(Server.runs.drop(run)) fails e and e.message.contains("already been")
  })
}

fn f_1(terms: Terms) -> LicenseDetails { LicenseDetails { reference: "F-1", terms } }

test "a license can shrink until it just covers its recorded runs, and can't be deleted" {
  play(() => {
    SharedFox { office, license, biology, .. } = SharedFox()
    _ = office.record(biology, in_june(600))
    expect office.amend(license, f_1(for_2027(599))) fails e and e.message.contains("600 copies")
    for narrower in [
      Terms { ..for_2027(600), territory: :only([:peru]) },
      Terms { ..for_2027(600), first_day: day("2027-06-02") },
      Terms { ..for_2027(600), last_day: day("2027-05-31") },
    ] {
      expect office.amend(license, f_1(narrower)) fails e
        and e.message.contains("Canada on 2027-06-01")
    }

    june = day("2027-06-01")
    least = Terms { territory: :only([:canada]), first_day: june, last_day: june, copy_limit: 600 }
    office.amend(license, f_1(least))
    expect office.rita.send(Server.licenses.delete(office.seen_license(license))) fails e
      and e.message.contains("Withdraw it instead")
  })
}

test "canceling a run gives back its own copies, once, even if two people do it together" {
  play(() => {
    SharedFox { office, biology, oceans, .. } = SharedFox()
    _ = office.record(biology, in_june(600))
    run_id = office.propose(oceans, in_june(300))
    recording = office.recording(run_id)
    office.ed.send(recording)
    (colleagues, canceling) = ([copy office.ed, copy office.rita], office.canceling(run_id))
    replies = tasks.map_index(2, i => colleagues[i].post_call(canceling))
    expect replies.count(reply => reply.contains("already been canceled")) == 1
    expect office.copies_used() == [600] and office.statuses() == [:recorded, :canceled]
    expect office.ed.send(recording) fails e and e.message.contains("already been recorded")
  })
}

test "once a run's date has passed, only rights staff can cancel it" {
  play(() => {
    SharedFox { office, license, biology, .. } = SharedFox()
    run_id = office.propose(biology, Printing { ..in_june(600), date: day("2027-03-01") })
    expect office.ed.send(office.canceling(run_id)) fails e
      and e.message.contains("hasn't been recorded")
    office.ed.send(office.recording(run_id))
    canceling = office.canceling(run_id)
    expect invited("ray").0.send(canceling) fails e and e.kind is :forbidden
    wait(28h)
    expect office.ed.send(canceling) fails e and e.kind is :forbidden
    office.rita.send(canceling)
    expect office.copies_used() == [0]
    office.amend(license, f_1(Terms { ..for_2027(1), territory: :only([:peru]) }))
  })
}

test "if a limit is cut just as a run is recorded, one of the two is refused" {
  set_time_limit(2m)
  play(() => {
    SharedFox { office, license, biology, .. } = SharedFox()
    recording = office.recording(office.propose(biology, in_june(600)))
    cutting = office.amending(license, f_1(for_2027(500)))
    simulate(only: [], () => {
      replies = tasks.map_index(2, i => if i == 0 {
        office.ed.post_call(recording)
      } else {
        office.rita.post_call(cutting)
      })

      expect replies.map(reply => reply.status()).sorted() == [200, 400]
    })
  })
}

test "if a run is canceled just as two others want its copies, at most one of them gets them" {
  set_time_limit(2m)
  play(() => {
    SharedFox { office, biology, oceans, .. } = SharedFox()
    run_ids = [biology, biology, oceans].map(book => office.propose(book, in_june(600)))
    recordings = run_ids.map(id => office.recording(id))
    office.ed.send(recordings[0])
    racing = [office.canceling(run_ids[0]), recordings[1], recordings[2]]
    colleagues = [copy office.rita, copy office.ed, invited("al", :editor).0]
    simulate(only: [], () => {
      statuses = tasks.map_index(3, i => colleagues[i].post_call(racing[i]).status())
      expect statuses is [200, 400, 400] | [200, 200, 400] | [200, 400, 200]
      expect office.copies_used() == [600 * statuses[1..].count(it => it == 200)]
    })
  })
}
