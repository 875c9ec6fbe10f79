import test_tabs { css }
import server/scenarios
import ./main { play }
import ./office { Office, day, for_2027 }
import ../share/terms { Terms }

test "a license's status changes on the right day, and at the right copy" {
  unused = Grant { license_id: "a", terms: for_2027(1_000) }
  expect status_on(unused, "2026-12-30") == :not_started
  expect status_on(unused, each("2027-01-01", "2027-10-01")) == :in_force
  expect status_on(unused, each("2027-10-02", "2027-12-31")) == :ending_soon
  expect status_on(unused, "2028-01-01") == :ended
  expect status_on(Grant { ..unused, copies_used: 899 }, "2027-06-01") == :in_force
  expect status_on(Grant { ..unused, copies_used: each(900, 999) }, "2027-06-01") == :running_low
  expect status_on(Grant { ..unused, copies_used: 1_000 }, "2027-06-01") == :used_up
  expect status_on(Grant { ..unused, is_withdrawn: true }, "2027-06-01") == :withdrawn
}

fn status_on(granted: Grant, date: Str) -> Status {
  status(granted, day(date).start_of_day() + 12h)
}

test "a license always has a picture" with scenarios {
  play(() => {
    office = Office()
    fox = office.picture("Arctic fox", office.owner("Polar Archive"))
    id = office.license(fox, "PA-1", for_2027(100))
    deleting = Server.pictures.delete(Seen.of(office.rita.send(Server.pictures.one(fox))))
    expect office.rita.send(deleting) fails e and e.message.contains("still has licenses")

    office.rita.send(Server.licenses.delete(office.seen_license(id)))
    office.rita.send(deleting)
    expect office.license(fox, "PA-2", for_2027(100)) fails e and e.kind is :not_found
  })
}

test "a license that has been amended isn't withdrawn or deleted unseen" with scenarios {
  play(() => {
    office = Office()
    fox = office.picture("Arctic fox", office.owner("Polar Archive"))
    id = office.license(fox, "PA-1", for_2027(100))
    seen = office.seen_license(id)
    office.amend(id, LicenseDetails { reference: "PA-1", terms: for_2027(200) })
    expect office.rita.send(Server.licenses.set_withdrawn(seen, true)) fails e
      and e.code == "changed_elsewhere"
    expect office.rita.send(Server.licenses.delete(seen)) fails e and e.code == "changed_elsewhere"
  })
}

// ## Through the page

test "rights staff enter a license, and are told of each mistake" with scenarios, test_tabs {
  play(() => {
    office = Office()
    tab = office.rita.open_tab("/pictures/{office.picture("Fox", office.owner("Polar"))}")
    tab.click("Enter a license")
    tab.type("Reference", "PA-1")
    tab.click("Certain countries")
    tab.type("First day", "2027-02-01")
    tab.type("Last day", "2027-01-31")
    tab.type("Copy limit", "0")
    tab.click("Add")
    expect tab.screen().contains("Choose at least one country.")
    expect tab.is_visible("Enter a number from 1 to 1,000,000,000.")

    for country in ["Peru", "Canada"] {
      tab.type("Countries", country)
      tab.click(css("[role=option]", text: country))
    }

    tab.type("Copy limit", "12000")
    tab.click("Add")
    expect tab.screen().contains("A license can't end before it starts.")
    tab.type("Last day", "2028-01-31")
    tab.click("Add")
    expect tab.texts(css(".license dd"))
      == ["Canada, Peru", "Feb 1, 2027 – Jan 31, 2028", "12,000 of 12,000 left"]
  })
}

test "a license is amended, withdrawn, reinstated and deleted" with scenarios, test_tabs {
  play(() => {
    office = Office()
    fox = office.picture("Fox", office.owner("Polar"))
    _ = office.license(fox, "PA-1", Terms { ..for_2027(100), territory: :only([:peru, :spain]) })
    expect office.ed.open_tab("/pictures/{fox}").count(css(".license header button")) == 0

    tab = office.rita.open_tab("/pictures/{fox}")
    tab.click("Amend PA-1")
    tab.type("Countries", "euro")
    tab.click("European Union (adds its members)")
    tab.type("Last day", "2027-04-01")
    tab.click("Save")
    expect tab.texts(css(".license dd"))[0].split(',').list().size == 28
    expect tab.texts(css(".license .badge")) == ["Ending soon"]

    tab.click("Withdraw PA-1")
    tab.click("Withdraw it")
    expect tab.texts(css(".license .badge")) == ["Withdrawn"]
    tab.click("Reinstate PA-1")
    expect tab.texts(css(".license .badge")) == ["Ending soon"]
    tab.click("Delete PA-1")
    tab.click("Delete")
    expect tab.count(css(".license")) == 0
  })
}
