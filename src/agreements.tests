import calls { Seen }
import test_tabs { BrowserTab, css }
import server/scenarios
import ./main { play }
import ./north_light { NorthLight, for_2030, in_kenya }
import ./people { invited }

with scenarios

// ## Reading

// The agreement's screen, with a line for each picture.
pub fn rows_shown(tab: BrowserTab) -> List<Text> { tab.texts(css("tbody tr")) }

test "a reader finds an agreement from its owner, its pictures and the register" with test_tabs {
  play(() => {
    north = NorthLight()
    id = north.enter(north.all_three())
    _ = north.office.license(north.reef, "H-1", for_2030())
    _ = north.record(north.volcano, in_kenya(800))
    _ = north.record(north.glacier, in_kenya(1_000))

    tab = invited("ray").0.open_tab("/owners/{north.harbor}")
    expect tab.is_visible("They have no agreement for many pictures.")
    tab.visit("/owners/{north.id}")
    expect tab.texts(css(".agreements td"))
      == ["NL-9", "Worldwide", "Jan 1, 2030 – Dec 31, 2030", "1,000", "3"]
    tab.click("NL-9")
    expect tab.texts(css(".agreement dd"))
      == ["Worldwide", "Jan 1, 2030 – Dec 31, 2030", "1,000 copies of each picture"]
    expect rows_shown(tab) == [
      "Glacier Used up 0 of 1,000 left",
      "Volcano Not started 200 of 1,000 left",
      "Delta Not started 1,000 of 1,000 left",
    ]

    tab.click("Delta")
    tab.click("In an agreement")
    expect tab.address() == "/agreements/{id}"
    tab.visit("/pictures/{north.reef}")
    expect not tab.is_visible("In an agreement")
    tab.visit("/licenses")
    expect tab.count(css("tbody tr")) == 4 and tab.count(css(".agreement-link")) == 3
    tab.click(css("tbody tr:first-child .agreement-link"))
    expect tab.address() == "/agreements/{id}"
  })
}

test "sold pictures stay in an agreement, which keeps its owner on file" with test_tabs {
  play(() => {
    north = NorthLight()
    (office, id) = (north.office, north.enter(north.all_three()))
    for picture_id in north.all_three() { office.sell(picture_id, north.harbor) }
    _ = office.propose(office.edition("Geology", north.all_three()), in_kenya(800))
    expect office.statuses() == [:cleared]

    tab = office.rita.open_tab("/agreements/{id}")
    expect tab.texts(css("tbody small")) == ["now Harbor", "now Harbor", "now Harbor"]
    for button in ["North Light", "Delete owner", "Delete"] { tab.click(button) }
    expect tab.is_visible("This owner has granted an agreement, so it can't be deleted.")
    expect office.ed.send(Server.agreements.of_owner(north.harbor)) == []
  })
}
