import server/access_test { Customer }
import server/scenarios { anonymous, kill, start }
import server/two_worlds
import ./agreements
import ./catalogs { SharedFox }
import ./editions
import ./main { play }
import ./office { Office, for_2027, in_june, invited, nl_9, signed_in, small_image, try_to_change }
import ./people
import ./previews
import ./rows { EditionDetails }

// Everyone shares one catalog, so this tests the roles. It finds each export by itself.
test "each role is refused whatever isn't its job" with scenarios {
  set_time_limit(5m)
  access_test.run(play, set_up_users, [:shared("/*")])
}

type Leaving = is_disabled | signs_out

test "someone who is disabled or signs out loses the spreadsheet and the previews" with scenarios {
  leaving: Leaving = each(:is_disabled, :signs_out)
  play(() => {
    (office, (ray, ray_id)) = (Office(), invited("ray"))
    fox = office.picture("Fox", office.owner("Polar"))
    _ = office.license(fox, "FOX-1", for_2027(100))
    office.rita.send(Server.previews.upload(fox, small_image()))

    // A browser that has kept a preview only asks whether it may use its copy.
    (sheet, preview) = ("/licenses.csv", "/previews/{fox}")
    with_a_copy = ray.with_header("if-none-match", ray.get(preview).header("etag"))
    expect ray.get(sheet).contains("FOX-1") and ray.get(preview).bytes() == small_image().bytes
    expect with_a_copy.get(preview).status() == 304

    match leaving {
      :is_disabled => signed_in("admin").send(Server.people.set_disabled(ray_id, true))
      :signs_out => { expect ray.post("/_calls/sign_out", "").status() == 204 }
    }

    // Ray goes on sending the old cookie, before a restart and after one.
    for is_restarted in [false, true] {
      if is_restarted {
        kill()
        start([])
      }

      for reply in [ray.get(sheet), ray.get(preview), with_a_copy.get(preview)] {
        expect reply.status() == 401 and not reply.contains("FOX-1") and not reply.contains("PNG")
      }

      expect office.ed.get(sheet).status() == 200 and office.ed.get(preview).status() == 200
    }
  })
}

// This plays a scene twice, changing only a secret, and fails if any route then sends an outsider
// something different.
test "only an admin can tell what a member's email address is" with scenarios {
  set_time_limit(10m)
  two_worlds.run(play, worlds => {
    (admin, (bo, _)) = (signed_in("admin"), invited("bo"))
    shared = SharedFox()
    outsiders = [bo, anonymous()]
    _ = worlds.secretly_either(
      owner: admin,
      outsiders: outsiders,
      () => admin.post_call(Server.people.invite("Ann", "ann@example.com", :reader)),
      () => admin.post_call(Server.people.invite("Ann", "amy@example.com", :reader)),
    )

    // two_worlds can't make up these calls by itself.
    for outsider in outsiders {
      _ = outsider.post_call(Server.previews.upload(shared.fox, small_image()))
      try_to_change(outsider, "", shared.license, shared.fox)
    }
  })
}

// Each role is refused everything but what's listed, so a route that's added later is refused too.
const for_visitors = """
  /_calls/account/join /_calls/account/sign_in /_calls/reset/* /_calls/session /_calls/sign_out
  """

const for_everyone = """
  /_calls/account/* /_calls/reset/* /_calls/session /_calls/sign_out
  /_calls/owners/cards
  /_calls/pictures/list /_calls/pictures/one
  /_calls/licenses/of_picture
  /_calls/agreements/of_owner /_calls/agreements/one
  /_calls/editions/list /_calls/editions/one /_calls/editions/pictures_of /_calls/editions/using
  /_calls/verdicts/try_run
  /_calls/runs/list /_calls/runs/of_edition
  /_calls/run_reports/one
  /_calls/requests/summaries /_calls/requests/of_owner
  /_calls/register/list /_calls/register/by_picture /_calls/register/uses_of
  /licenses.csv /previews/:id
  """

const for_rights_staff = """
  /_calls/owners/* /_calls/pictures/* /_calls/licenses/* /_calls/deals/* /_calls/requests/*
  /_calls/previews/* /_calls/printed_runs/* /_calls/ledger/cancel
  /_calls/agreements/* /_calls/forecasts/* /_calls/deliveries/*
  """

const for_editors = "/_calls/editions/* /_calls/runs/* /_calls/ledger/*"

fn set_up_users(name: Str) -> Customer {
  admin = signed_in("admin")
  (rights, _) = invited("rights-{name}", :rights)
  (editor, _) = invited("editor-{name}", :editor)
  (reader, _) = invited("reader-{name}")
  (leaver, leaver_id) = invited("left-{name}", :admin)
  admin.send(Server.people.set_disabled(leaver_id, true))
  (signed_out, _) = invited("old-{name}")
  expect signed_out.post("/_calls/sign_out", "").status() == 204

  do_some_work(Office { rita: copy rights, ed: copy editor }, name)
  Customer {
    people: [copy rights, copy editor, copy reader],
    staff: [admin],
    staff_only: ["/_calls/people/*"],
    refused: [
      (rights, "/* except {for_everyone} {for_rights_staff}"),
      (editor, "/* except {for_everyone} {for_editors}"),
      (reader, "/* except {for_everyone}"),
      (leaver, "/* except {for_visitors}"),
      (signed_out, "/* except {for_visitors}"),
    ],
  }
}

// This leaves something for each export to work on.
fn do_some_work(office: Office, name: Str) {
  owner = office.owner("The archive of {name}")
  picture = office.picture("A picture of {name}", owner)
  agreed = office.picture("An agreed picture of {name}", owner)
  id = office.rita.send(Server.agreements.add(owner, [agreed], nl_9()))
  office.add_to_agreement(id, [picture])
  _ = office.license(picture, name, for_2027(100))
  office.rita.send(Server.previews.upload(picture, small_image()))
  book = office.edition("The book of {name}", [picture])
  _ = office.ed.send(Server.editions.add(book, EditionDetails { title: name, name: "2nd edition" }))
  _ = office.propose(book, in_june(1_000))
  _ = office.record(book, in_june(1))
}
