// These start on files that an earlier release saved, since this one can't make such rows. It had
// no rule about twins, and kept neither warnings nor owners' names. North Light owns everything.
// - Volcano has NL-7 twice, each worldwide for all of 2030 with 1,000 copies.
// - Fox has F-1, and was recorded in three runs: Biology and Oceans for 2027-02-01, and then
//   Biology for 2030-06-01.
// - Glacier has no license, and was added to Biology after those.
import test_tabs { css }
import server/scenarios
import ./agreements
import ./licenses
import ./main { play_on }
import ./office { Office, in_kenya }
import ./pictures
import ./register
import ./run_reports
import ./runs
import ./screens { credits_shown, owners_shown }

with scenarios

const store = embed "../test/earlier_data/"

fn picture_id(office: Office, title: Str) -> Text {
  office.ed.send(Server.pictures.list()).first_where(it => it.details.title == title)?.id
    else panic("there's no such picture")
}

test "saved twins are marked, clear runs and can be amended, but get no third" with test_tabs {
  set_time_limit(2m)
  play_on(store, () => {
    office = Office()
    volcano = picture_id(office, "Volcano")
    tab = office.rita.open_tab("/licenses")
    expect tab.texts(css("tbody td:nth-child(2)"))
      == ["In force", "Not started Entered twice?", "Not started Entered twice?"]
    tab.visit("/pictures/{volcano}")
    expect tab.texts(css(".license .badge"))
      == ["Not started", "Entered twice?", "Not started", "Entered twice?"]

    tab.click(css(".license:first-of-type button", text: "Amend"))
    tab.type("Copy limit", "1200")
    tab.click("Save")
    expect tab.texts(css(".copies")) == ["1,200 of 1,200 left", "1,000 of 1,000 left"]

    second = copy office.rita.send(Server.licenses.of_picture(volcano))[1].license
    expect office.license(volcano, "NL-7", second.details.terms) fails e
      and e.message.contains("already has license NL-7")
    _ = office.record(office.edition("Geology", [copy volcano]), in_kenya(1_200))

    office.set_withdrawn(second.id, true)
    tab.reload()
    expect tab.texts(css(".license .badge")) == ["Used up", "Withdrawn"]
    tab.visit("/licenses")
    expect tab.texts(css("tbody .badge")) == ["In force", "Used up", "Withdrawn"]

    // Reinstating it makes no new pair.
    office.set_withdrawn(second.id, false)
    expect office.ed.send(Server.register.list()).map(it => it.standing.is_entered_twice)
      == [true, true, false]
  })
}

test "a run that was recorded earlier shows today's owner" with test_tabs {
  play_on(store, () => {
    office = Office()
    office.sell(picture_id(office, "Fox"), office.owner("Harbor"))
    tab = office.ed.open_tab("/runs/{office.ed.send(Server.runs.list())[0].run.id}")
    expect owners_shown(tab) == ["Harbor"] and credits_shown(tab) == ["© Harbor"]
  })
}

test "a run that was recorded earlier counts as its order, until it's given a figure" {
  play_on(store, () => {
    office = Office()
    (rita, fox) = (office.rita, picture_id(office, "Fox"))
    uses = rita.send(Server.register.uses_of(fox))
    ordered = uses.sum(it => Int(it.printing.copies))
    expect uses.size == 3 and uses.all(it => it.counts_as == it.printing.copies)
    expect rita.send(Server.licenses.of_picture(fox))[0].copies_used == ordered

    office.deliver(uses[0].run_id, uses[0].printing.copies + 3)
    expect rita.send(Server.licenses.of_picture(fox))[0].copies_used == ordered + 3
    expect office.statuses() == [:in_doubt, :recorded, :in_doubt]
  })
}

// These make their changes before the hourly job has saved any warnings.

test "a run that was printed earlier keeps the warnings that its data gave at the upgrade" {
  play_on(store, () => {
    office = Office()
    expect office.statuses() == [:in_doubt, :recorded, :in_doubt]
    (listed, glacier) = (office.ed.send(Server.runs.list()), picture_id(office, "Glacier"))
    office.remove_from_edition(listed[0].edition.id, glacier)
    office.add_to_edition(listed[1].edition.id, [glacier])
    expect office.statuses() == [:in_doubt, :recorded, :recorded]
  })
}

test "a run that was printed earlier can be settled, and gets no warning from a withdrawal" {
  play_on(store, () => {
    office = Office()
    rita = office.rita
    run_id = copy rita.send(Server.runs.list())[0].run.id
    rita.send(office.settling(run_id))
    office.set_withdrawn(office.license_of(picture_id(office, "Fox")).id, true)
    expect office.statuses() == [:recorded, :recorded, :in_doubt]
    expect rita.send(Server.run_reports.one(run_id)).finding is :record(record)
      and record.settled.map(it => it.warnings.map(warning => copy warning.title)) == ["Glacier"]
  })
}

test "of saved twins, the first that isn't withdrawn joins an agreement" {
  withdrawn: List<Int> = each([], [0], [1], [0, 1])
  play_on(store, () => {
    office = Office()
    rita = office.rita
    volcano = rita.send(Server.pictures.one(picture_id(office, "Volcano")))
    twins = rita.send(Server.licenses.of_picture(volcano.id)).map(it => copy it.license)
    for i in withdrawn { office.set_withdrawn(twins[i].id, true) }

    entering = Server.agreements.add(volcano.owner_id, [volcano.id], twins[0].details)
    id = rita.send(entering)

    // The other twin can't join a second agreement.
    expect rita.send(entering) fails e and e.message.contains("a twin in another agreement")
    joined = office.report_on(id).entries.map(it => copy it.standing.license.id)
    expect joined == [twins[if withdrawn == [0] { 1 } else { 0 }].id]
    expect rita.send(Server.licenses.of_picture(volcano.id)).size == 2
  })
}

test "a picture is refused if only one of its saved twins is on the agreement's terms" {
  amended = each(0, 1)
  play_on(store, () => {
    office = Office()
    rita = office.rita
    volcano = rita.send(Server.pictures.one(picture_id(office, "Volcano")))
    twin = copy rita.send(Server.licenses.of_picture(volcano.id))[amended].license
    var larger = copy twin.details
    larger.terms.copy_limit = 1_200
    office.amend(twin.id, larger)
    expect rita.send(Server.agreements.add(volcano.owner_id, [volcano.id], twin.details)) fails e
      and e.message.contains("a twin on other terms")
  })
}

test "a run that was printed earlier gets no warning when its license's agreement is withdrawn" {
  play_on(store, () => {
    office = Office()
    rita = office.rita
    fox = rita.send(Server.pictures.one(picture_id(office, "Fox")))
    details = office.license_of(fox.id).details
    id = rita.send(Server.agreements.add(fox.owner_id, [fox.id], details))
    office.set_agreement_withdrawn(id, true)
    expect office.statuses() == [:in_doubt, :recorded, :in_doubt]
  })
}
