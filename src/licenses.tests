import server/scenarios
import ./main { play }
import ./office { Office, day, for_2027 }

test "a license's status changes on the right day, and at the right copy" {
  unused = Grant { license_id: "a", terms: for_2027(1_000) }
  expect status_on(unused, "2026-12-30") == :not_started
  expect status_on(unused, each("2027-01-01", "2027-10-01")) == :in_force
  expect status_on(unused, each("2027-10-02", "2027-12-31")) == :ending_soon
  expect status_on(unused, "2028-01-01") == :ended
  expect status_on(Grant { ..unused, printed: 899 }, "2027-06-01") == :in_force
  expect status_on(Grant { ..unused, printed: each(900, 999) }, "2027-06-01") == :running_low
  expect status_on(Grant { ..unused, printed: 1_000 }, "2027-06-01") == :used_up
  expect status_on(Grant { ..unused, is_withdrawn: true }, "2027-06-01") == :withdrawn
}

fn status_on(granted: Grant, date: Str) -> Status {
  status(granted, day(date).start_of_day() + 12h)
}

test "a license always has a picture" with scenarios {
  play(() => {
    office = Office()
    fox = office.picture("Arctic fox", office.owner("Polar Archive"))
    _ = office.license(fox, "PA-1", for_2027(100))
    deleting = Server.pictures.delete(Seen.of(office.rita.send(Server.pictures.one(fox))))
    expect office.rita.send(deleting) fails e and e.message.contains("still has licenses")

    license = copy office.rita.send(Server.licenses.of_picture(fox))[0].license
    office.rita.send(Server.licenses.delete(Seen.of(license)))
    office.rita.send(deleting)
    expect office.license(fox, "PA-2", for_2027(100)) fails e and e.kind is :not_found
  })
}

test "a license that has been amended isn't withdrawn or deleted unseen" with scenarios {
  play(() => {
    office = Office()
    fox = office.picture("Arctic fox", office.owner("Polar Archive"))
    id = office.license(fox, "PA-1", for_2027(100))
    seen = copy office.rita.send(Server.licenses.of_picture(fox))[0].license
    larger = LicenseDetails { reference: "PA-1", terms: for_2027(200) }
    _ = office.rita.send(Server.licenses.amend(id, Edit.of(seen.details, larger)))
    expect office.rita.send(Server.licenses.set_withdrawn(Seen.of(seen), true)) fails e
      and e.code == "changed_elsewhere"
    expect office.rita.send(Server.licenses.delete(Seen.of(seen))) fails e
      and e.code == "changed_elsewhere"
  })
}
