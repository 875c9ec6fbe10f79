import test_tabs { css }
import server/scenarios
import ./main { play }
import ./office { in_june, invited }
import ./rows { Asking, Want }

with scenarios

test "rights staff list an owner once, however the name is typed" with test_tabs {
  play(() => {
    tab = invited("rita", :rights).0.open_tab("/owners")
    expect tab.is_visible("No owners are listed yet.")
    for name in ["Polar Archive", " polar  ARCHIVE"] {
      tab.visit("/owners")
      tab.click("Add an owner")
      tab.type("Name", name)
      tab.click("Add")
    }

    expect tab.is_visible("Polar Archive is already listed.")
    tab.click("Cancel")
    expect tab.count(css("tbody tr")) == 1
  })
}

test "an owner isn't changed or deleted from a screen that's out of date" {
  play(() => {
    (rita, _) = invited("rita", :rights)
    (first, second) = (OwnerDetails { name: "Polar" }, OwnerDetails { name: "POLAR" })
    id = rita.send(Server.owners.add(first))
    _ = rita.send(Server.owners.update(id, Edit.of(first, second)))

    late_edit = Edit.of(first, OwnerDetails { name: "Arctic" })
    expect rita.send(Server.owners.update(id, late_edit)) fails e and e.code == "changed_elsewhere"
    expect rita.send(Server.owners.delete(Seen.of(OwnerCard { id, details: first }))) fails e
      and e.code == "changed_elsewhere"
    rita.send(Server.owners.delete(Seen.of(OwnerCard { id, details: second })))
    expect rita.send(Server.owners.cards()).is_empty()
  })
}

test "a letter that was saved without its runs' ids still counts" {
  wants: List<Want> = [Want { picture_id: "fox", printing: in_june(100) }]
  var db = State {}
  db.owners.insert("polar", Owner {
    details: OwnerDetails { name: "Polar" },
    last_asked: Asking { at: Moment.epoch(), wants },
  })

  expect asked_at(db, "polar", "a run", in_june(100), ["fox"]) == Moment.epoch()
  expect asked_at(db, "polar", "a run", in_june(101), ["fox"]) is none
}
