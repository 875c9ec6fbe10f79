import test_tabs { css }
import server/scenarios { anonymous }
import server/two_worlds
import ./editions
import ./ledger { SharedFox }
import ./main { play }
import ./office { in_june }
import ./people { invited }
import ./previews { small_image }

with scenarios

test "rights staff note a fee, which an editor's screen doesn't have" with test_tabs {
  play(() => {
    shared = SharedFox()
    tab = shared.office.rita.open_tab("/pictures/{shared.fox}")
    tab.click("Fee and notes for F-1")
    tab.type("Fee", "$450")
    tab.type("Notes", "Half their list price.")
    tab.click("Save")
    expect tab.texts(css(".deal p")) == ["$450 Half their list price."]
    expect shared.office.ed.open_tab("/pictures/{shared.fox}").count(css(".deal")) == 0

    tab.click("Delete F-1")
    tab.click("Delete")
    expect shared.office.rita.send(Server.deals.of_license(shared.license)) == DealDetails {}
  })
}

test "nothing that an editor, a reader or a visitor can do tells them a fee" {
  set_time_limit(5m)
  two_worlds.run(play, worlds => {
    (shared, (reader, _)) = (SharedFox(), invited("ray"))
    (rita, ed) = (shared.office.rita, shared.office.ed)
    _ = shared.office.record(shared.biology, in_june(100))
    _ = worlds.secretly_either(
      owner: rita,
      outsiders: [copy ed, reader, anonymous()],
      () => rita.post_call(
        Server.deals.update(shared.license, Edit.of(DealDetails {}, DealDetails { fee: "$450" }))
      ),
      () => rita.post_call(
        Server.deals.update(shared.license, Edit.of(DealDetails {}, DealDetails { fee: "$900" }))
      ),
    )

    // An edit that starts from the right guess mustn't be refused any differently.
    guess = Edit.of(DealDetails { fee: "$450" }, DealDetails {})
    expect ed.send(Server.deals.update(shared.license, guess)) fails e and e.kind is :forbidden

    // two_worlds can't make up these two calls by itself.
    _ = ed.post_call(Server.previews.upload(shared.fox, small_image()))
    ed.send(Server.editions.delete(calls.Seen.of(ed.send(Server.editions.one(shared.oceans)))))
  })
}
