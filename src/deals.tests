import test_tabs { css }
import server/scenarios { anonymous, kill, start }
import server/two_worlds
import ./catalogs { NorthLight, SharedFox }
import ./editions
import ./main { play }
import ./office { in_june, in_kenya, invited, signed_in, small_image, try_to_change }
import ./people
import ./previews

with scenarios

test "rights staff note a fee, which an editor's screen doesn't have" with test_tabs {
  play(() => {
    shared = SharedFox()
    tab = shared.office.rita.open_tab("/pictures/{shared.fox}")
    tab.click("Fee and notes for F-1")
    tab.type("Fee", "$450")
    tab.type("Notes", "Half their list price.")
    tab.click("Save")
    expect tab.texts(css(".deal p")) == ["$450 Half their list price."]
    expect shared.office.ed.open_tab("/pictures/{shared.fox}").count(css(".deal")) == 0

    tab.click("Delete F-1")
    tab.click("Delete")
    expect shared.office.rita.send(Server.deals.of_license(shared.license)) == DealDetails {}
  })
}

test "nothing that an editor, a reader or a visitor can do tells them a fee or a note" {
  set_time_limit(10m)
  expect_hidden(DealDetails { fee: "$900", notes: "They asked for more, and we gave in." })
}

test "nor whether a license's fee and notes are blank" {
  set_time_limit(10m)
  expect_hidden(DealDetails {})
}

test "nor whether any were ever entered" {
  set_time_limit(10m)
  expect_hidden(none)
}

// In one world, a license has a fee and notes. In the second, it has `other`.
fn expect_hidden(other: DealDetails?) {
  secret = DealDetails { fee: "$450", notes: "Half their list price." }
  two_worlds.run(play, worlds => {
    (shared, (reader, _)) = (SharedFox(), invited("ray"))
    (rita, ed) = (shared.office.rita, shared.office.ed)

    // The license is then in a record, a run that's cleared and one that's blocked.
    run_id = shared.office.record(shared.biology, in_june(100))
    _ = shared.office.propose(shared.biology, in_june(900))
    _ = shared.office.propose(shared.biology, in_june(901))

    outsiders = [copy ed, reader, anonymous()]
    _ = match other {
      some(details) => worlds.secretly_either(
        owner: rita,
        outsiders: outsiders,
        () => rita.post_call(entering(shared.license, secret)),
        () => rita.post_call(entering(shared.license, details)),
      )
      none => worlds.secretly(
        owner: rita,
        outsiders: outsiders,
        () => rita.post_call(entering(shared.license, secret)),
      )
    }

    // An edit that starts from the right guess mustn't be refused any differently.
    guess = Edit.of(secret, DealDetails {})
    expect ed.send(Server.deals.update(shared.license, guess)) fails e and e.kind is :forbidden

    // two_worlds can't make up these calls by itself.
    settling = shared.office.settling(run_id)
    for outsider in outsiders {
      _ = outsider.post_call(Server.previews.upload(shared.fox, small_image()))
      _ = outsider.post_call(settling)
      try_to_change(outsider, "", shared.license, shared.fox)
    }

    ed.send(Server.editions.delete(calls.Seen.of(ed.send(Server.editions.one(shared.oceans)))))
  })
}

fn entering(license_id: Str, details: DealDetails) -> calls.ExportCall<DealDetails> {
  Server.deals.update(license_id, Edit.of(DealDetails {}, details))
}

test "someone who leaves the rights staff can no longer read a fee that they entered" {
  play(() => {
    (shared, (rory, rory_id)) = (SharedFox(), invited("rory", :rights))
    _ = rory.send(entering(shared.license, DealDetails { fee: "$450" }))
    expect rory.send(Server.deals.of_license(shared.license)).fee == "$450"
    signed_in("admin").send(Server.people.set_role(rory_id, :editor))
    expect rory.send(Server.deals.of_license(shared.license)) fails e and e.kind is :forbidden
  })
}

// ## Agreements

test "an agreement's fee and notes are its own, outlast a restart, and go with it" with test_tabs {
  set_time_limit(2m)
  play(() => {
    north = NorthLight()
    office = north.office
    (rita, id) = (office.rita, north.enter(north.all_three()))
    tab = rita.open_tab("/agreements/{id}")
    tab.click("Fee and notes for NL-9")
    tab.type("Fee", "$12,000")
    tab.type("Notes", "Paid yearly.")
    tab.click("Save")
    kill()
    start([])
    tab.reload()
    expect tab.texts(css(".deal p")) == ["$12,000 Paid yearly."]
    expect office.licenses().all(it => rita.send(Server.deals.of_license(it.id)) == DealDetails {})

    for outsider in [office.ed, invited("ray").0] {
      screen = outsider.open_tab("/agreements/{id}")
      expect screen.is_visible("3 pictures") and screen.count(css(".deal, .tools")) == 0
      expect not screen.is_visible("Add pictures")
    }

    license_id = office.license_of(north.delta).id
    _ = rita.send(entering(license_id, DealDetails { fee: "$1" }))
    for button in ["Delete agreement", "Delete"] { tab.click(button) }
    expect rita.send(Server.deals.of_agreement(id)) == DealDetails {}
    expect rita.send(Server.deals.of_license(license_id)) == DealDetails {}
  })
}

test "a license's fee isn't saved under an agreement's id, or the other way round" {
  play(() => {
    north = NorthLight()
    (rita, id) = (north.office.rita, north.enter([north.volcano]))
    license_id = north.office.license_of(north.volcano).id
    fee = Edit.of(DealDetails {}, DealDetails { fee: "$400" })
    expect rita.send(Server.deals.update(id, fee)) fails e
      and e.message == "That license isn't on file."
    expect rita.send(Server.deals.update_agreement(license_id, fee)) fails e
      and e.message == "That agreement isn't on file."
    expect rita.send(Server.deals.of_license(license_id)) == DealDetails {}
    expect rita.send(Server.deals.of_agreement(id)) == DealDetails {}
  })
}

test "a fee that's saved beside a colleague's notes keeps both" with test_tabs {
  play(() => {
    north = NorthLight()
    (rita, id) = (north.office.rita, north.enter([north.delta]))
    tab = rita.open_tab("/agreements/{id}")
    tab.click("Fee and notes for NL-9")
    tab.type("Fee", "$12,000")
    noted = Edit.of(DealDetails {}, DealDetails { notes: "Paid yearly." })
    _ = invited("rory", :rights).0.send(Server.deals.update_agreement(id, noted))

    // The first press is stopped, so that they see the change.
    for _ in 0..2 { tab.click("Save") }
    expect tab.texts(css(".deal p")) == ["$12,000 Paid yearly."]
  })
}

test "nothing that an editor, a reader or a visitor can do tells them that an agreement has a fee" {
  set_time_limit(10m)
  secret = DealDetails { fee: "$12,000", notes: "Paid yearly." }
  two_worlds.run(play, worlds => {
    (north, (reader, _)) = (NorthLight(), invited("ray"))
    (rita, ed) = (north.office.rita, north.office.ed)
    id = north.enter(north.all_three())
    run_id = north.record_alone(north.volcano, in_kenya(100))
    spare = north.office.edition("Oceans", [north.reef])
    _ = north.office.propose(north.office.edition("Earth", north.all_three()), in_kenya(900))

    outsiders = [copy ed, reader, anonymous()]
    _ = worlds.secretly(
      owner: rita,
      outsiders: outsiders,
      () => rita.post_call(Server.deals.update_agreement(id, Edit.of(DealDetails {}, secret))),
    )

    guess = Server.deals.update_agreement(id, Edit.of(secret, DealDetails {}))
    expect ed.send(guess) fails e and e.kind is :forbidden

    // two_worlds can't make up these calls by itself.
    settling = north.office.settling(run_id)
    for outsider in outsiders {
      _ = outsider.post_call(Server.previews.upload(north.volcano, small_image()))
      _ = outsider.post_call(settling)
      try_to_change(outsider, north.id, id, north.delta)
    }

    ed.send(Server.editions.delete(calls.Seen.of(ed.send(Server.editions.one(spare)))))
  })
}
