import calls { Edit }
import tasks
import server/scenarios { kill, start }
import ../share/terms { Printing }
import ./agreements
import ./catalogs { NorthLight }
import ./deals
import ./licenses { LicenseCard }
import ./main { play }
import ./office { Office, day, for_2030, in_kenya, invited, nl_9 }
import ./rows { DealDetails, LicenseDetails }
import ./run_reports

with scenarios

// ## Entering

test "each picture gets a license with its own count, and has to be the owner's" {
  play(() => {
    north = NorthLight()
    office = north.office
    expect north.enter([]) fails e and e.message == "Tick at least one picture."
    expect north.enter([north.volcano, north.reef, "gone"]) fails e
      and e.message.lines() == [
        "This can't be saved, because of 2 pictures.",
        "“Reef”: This picture belongs to Harbor.",
        "A deleted picture: That picture isn't on file.",
      ]

    expect office.licenses() == []
    id = north.enter(north.all_three())
    expect office.licenses().map(it => (it.details, it.agreement_id))
      == List.filled(3, (nl_9(), some(id)))
    _ = north.record_alone(north.volcano, in_kenya(800))
    expect office.copies_left_in(id) == [("Volcano", 200), ("Delta", 1_000), ("Glacier", 1_000)]
  })
}

test "a license on the same terms joins, and any other twin is refused" {
  play(() => {
    north = NorthLight()
    (office, rita) = (north.office, north.office.rita)
    single = office.license(north.volcano, "nl-9", for_2030())
    run_id = north.record_alone(north.volcano, in_kenya(300))
    _ = rita.send(Server.deals.update(single, Edit.of(DealDetails {}, DealDetails { fee: "$50" })))
    _ = office.license(north.glacier, "NL-9", for_2030(territory: :only([:kenya])))
    _ = office.license(north.delta, "NL-9", for_2030(copy_limit: 500))

    before = office.licenses()
    expect north.enter(north.all_three()) fails e
      and e.message.lines() == [
        "This can't be saved, because of 2 pictures.",
        "“Glacier”: This picture already has license NL-9 (Kenya, 2030-01-01 to 2030-12-31) "
          + "for 1,000 copies, which is a twin on other terms.",
        "“Delta”: This picture already has license NL-9 (Worldwide, 2030-01-01 to 2030-12-31) "
          + "for 500 copies, which is a twin on other terms.",
      ]

    expect office.licenses() == before
    id = north.enter([north.volcano])
    joined = LicenseCard { id: single, details: nl_9(), is_withdrawn: false, agreement_id: id }
    expect office.licenses() == [copy joined] + before[1..]
    expect office.copies_left_in(id) == [("Volcano", 700)]
    expect rita.send(Server.deals.of_license(single)).fee == "$50"
    expect rita.send(Server.run_reports.one(run_id)).finding is :record(record)
      and record.permissions.map(it => copy it.license) == [joined]
  })
}

test "a license joins whatever the order of its countries, and stays withdrawn" {
  play(() => {
    north = NorthLight()
    (office, rita) = (north.office, north.office.rita)
    terms = for_2030(territory: :only([:kenya, :peru]))
    single =
      office.license(north.delta, "NL-9", Terms { ..terms, territory: :only([:peru, :kenya]) })
    office.set_withdrawn(single, true)

    // A namesake for another year is no twin, so it stays single.
    later = Terms { ..terms, first_day: day("2031-01-01"), last_day: day("2031-12-31") }
    renewal = office.license(north.delta, "NL-9", later)
    id = rita.send(Server.agreements.add(north.id, [north.delta], nl_9(terms: terms)))
    expect office.licenses() == [
      LicenseCard { id: single, details: nl_9(terms: terms), is_withdrawn: true, agreement_id: id },
      LicenseCard { id: renewal, details: nl_9(terms: later), is_withdrawn: false },
    ]
  })
}

test "of two people who enter an agreement at once, just one succeeds" {
  set_time_limit(2m)
  play(() => {
    north = NorthLight()
    office = north.office
    staff = [office.rita, invited("rory", :rights).0]
    simulate(only: [], () => {
      replies = tasks.map_index(2, i => staff[i].post_call(north.entering(north.all_three())))
      expect replies.map(reply => reply.status()).sorted() == [200, 400]
      expect replies.any(reply => reply.contains("a twin in another agreement"))
    })

    expect office.licenses().size == 3
    expect north.all_three().all(id => office.license_of(id).details == nl_9())
  })
}

test "pictures are added by the same rules, and only once" {
  play(() => {
    north = NorthLight()
    office = north.office
    id = north.enter([north.volcano])
    single = office.license(north.delta, " nl-9", for_2030())
    expect office.add_to_agreement(id, [north.glacier, north.volcano, north.reef]) fails e
      and e.message.lines() == [
        "This can't be saved, because of 2 pictures.",
        "“Volcano”: This picture is already in this agreement.",
        "“Reef”: This picture belongs to Harbor.",
      ]

    expect office.copies_left_in(id) == [("Volcano", 1_000)]
    office.add_to_agreement(id, [north.glacier, north.delta])
    expect office.report_on(id).entries.size == 3 and office.license_of(north.delta).id == single
  })
}

// ## Amending

test "an amendment has to suit every license, unless that one is separated" {
  play(() => {
    north = NorthLight()
    office = north.office
    id = north.enter(north.all_three())
    _ = north.record_alone(north.volcano, in_kenya(800))
    _ = north.record_alone(north.glacier, Printing { ..in_kenya(300), country: :canada })
    kenya_only = for_2030(799, territory: :only([:kenya]))
    expect office.amend_agreement(id, nl_9(terms: kenya_only)) fails e
      and e.message.lines() == [
        "This can't be saved, because of 2 pictures.",
        "“Volcano”: 800 copies are already recorded under this license.",
        "“Glacier”: A run in Canada on 2030-06-01 is recorded under this license, so it has to stay covered.",
      ]

    expect office.licenses().all(it => it.details == nl_9())
    expect office.amend(office.license_of(north.delta).id, nl_9(terms: kenya_only)) fails e
      and e.message.contains("is in an agreement")

    glacier = office.license_of(north.glacier)
    office.separate(glacier.id)
    expect office.separate(glacier.id) fails e and e.message.contains("isn't in an agreement")
    amended = nl_9(terms: Terms { ..kenya_only, copy_limit: 800 })
    office.amend_agreement(id, amended)
    expect office.copies_left_in(id) == [("Volcano", 0), ("Delta", 800)]
    expect office.report_on(id).entries.all(it => it.standing.license.details == amended)
    expect office.ed.send(Server.licenses.of_picture(north.glacier))
        .map(it => (copy it.license, it.copies_used))
      == [(LicenseCard { ..glacier, agreement_id: none }, 300)]
  })
}

test "a refusal gives the catalog number of each picture that has one" {
  play(() => {
    office = Office()
    owner = office.owner("North Light")
    both: List<Text> = [
      office.picture("Volcano", owner, number: "V-12"),
      office.picture("Glacier", owner),
    ]
    id = office.rita.send(Server.agreements.add(owner, both, nl_9()))
    _ = office.record(office.edition("Geology", both), in_kenya(800))
    expect office.amend_agreement(id, nl_9(for_2030(500))) fails e
      and e.message.lines() == [
        "This can't be saved, because of 2 pictures.",
        "“Volcano” (V-12): 800 copies are already recorded under this license.",
        "“Glacier”: 800 copies are already recorded under this license.",
      ]
  })
}

test "an amendment reaches withdrawn licenses, and makes no twin" {
  play(() => {
    north = NorthLight()
    office = north.office
    id = north.enter(north.all_three())
    office.set_withdrawn(office.license_of(north.glacier).id, true)
    next_year = Terms { ..for_2030(), first_day: day("2031-01-01"), last_day: day("2031-12-31") }
    _ = office.license(north.glacier, "NL-9", next_year)
    longer = nl_9(terms: Terms { ..for_2030(), last_day: day("2031-01-01") })
    expect office.amend_agreement(id, longer) fails e
      and e.message.contains(
        "1 picture.\n“Glacier”: This picture already has license NL-9 (Worldwide, 2031-01-01"
      )

    expect office.licenses()[..3].all(it => it.details == nl_9())
    renamed = LicenseDetails { ..longer, reference: "NL-10" }
    office.amend_agreement(id, renamed)
    expect office.licenses()[..3].map(it => (copy it.details, it.is_withdrawn))
      == [(renamed, false), (renamed, true), (renamed, false)]
  })
}

test "pictures aren't added on terms that have been amended unseen" {
  play(() => {
    north = NorthLight()
    office = north.office
    id = north.enter([north.volcano])
    seen = office.seen_agreement(id)
    office.amend_agreement(id, nl_9(terms: for_2030(copy_limit: 5)))
    expect office.rita.send(Server.agreements.add_pictures(seen, [north.delta])) fails e
      and e.code == "changed_elsewhere"
  })
}

test "of a lower limit and a recording that needs the old one, just one succeeds" {
  set_time_limit(2m)
  play(() => {
    north = NorthLight()
    (office, id) = (north.office, north.enter(north.all_three()))
    recording =
      office.recording(office.propose(office.edition("Geology", [north.volcano]), in_kenya(800)))
    lowering = office.amending_agreement(id, nl_9(for_2030(500)))
    simulate(only: [], () => {
      replies = tasks.map_index(2, i => if i == 0 {
        office.rita.post_call(lowering)
      } else {
        office.ed.post_call(recording)
      })

      expect replies.map(reply => reply.status()).sorted() == [200, 400]
    })

    (left, statuses) = (office.copies_left_in(id), office.statuses())
    expect (left == [("Delta", 500), ("Glacier", 500), ("Volcano", 500)] and statuses == [:blocked])
      or (left == [("Volcano", 200), ("Delta", 1_000), ("Glacier", 1_000)]
        and statuses == [:recorded])
  })
}

test "an amendment, an addition and a withdrawal at once leave every license in step" {
  set_time_limit(2m)
  play(() => {
    north = NorthLight()
    office = north.office
    (rita, id) = (office.rita, north.enter([north.volcano, north.glacier]))
    seen = office.seen_agreement(id)
    lowering = office.amending_agreement(id, nl_9(for_2030(500)))
    simulate(only: [], () => {
      replies = tasks.map_index(3, i => match i {
        0 => rita.post_call(lowering)
        1 => rita.post_call(Server.agreements.add_pictures(seen, [north.delta]))
        else => rita.post_call(Server.agreements.set_withdrawn(seen, true))
      })

      // The last two are refused if they come after a change that they weren't shown.
      expect replies[0].status() == 200 and replies.all(reply => reply.status() is 200 | 400)
      count = if replies[1].status() == 200 { 3 } else { 2 }
      each_license = (nl_9(terms: for_2030(copy_limit: 500)), replies[2].status() == 200)
      expect office.licenses().map(it => (copy it.details, it.is_withdrawn))
        == List.filled(count, each_license)
    })
  })
}

test "an amendment reaches all licenses or none, even if the server crashes or its disk fails" {
  set_time_limit(2m)
  play(() => {
    north = NorthLight()
    office = north.office
    id = north.enter(north.all_three())
    lowering = office.amending_agreement(id, nl_9(for_2030(500)))
    _ = simulate(() => office.rita.post_call(lowering))
    kill()
    start([])
    agreed = office.report_on(id).agreement.details
    expect office.licenses().map(it => copy it.details) == List.filled(3, agreed)
  })
}
