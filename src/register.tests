import test_tabs { css }
import server/scenarios { anonymous }
import ./main { play }
import ./sample_press { SamplePress }

with scenarios

test "the register puts the licenses that will soon run out first, and can be downloaded"
    with test_tabs {
  play(() => {
    ed = SamplePress().office.ed
    tab = ed.open_tab("/licenses")
    expect tab.count(css("tbody tr")) == 7
    expect tab.texts(css("tbody td"))[..12] == [
      "Bleached coral, Lizard Island NL-2292",
      "Running low",
      "Northlight Images",
      "Worldwide",
      "Jun 30, 2030",
      "2,000 of 32,000 left",
      "Arctic fox in winter coat NL-2304",
      "Ending soon",
      "Northlight Images",
      "Ireland, United Kingdom",
      "Apr 30, 2027",
      "20,000 of 20,000 left",
    ]

    row = `NL-2291,"Canada, United States",2026-01-01,2029-12-31,50000,38500,no`
    expect ed.get("/licenses.csv").contains(row)
    expect anonymous().get("/licenses.csv").status() == 401
  })
}

test "the catalog shows each picture's best license, and how many editions use it" with test_tabs {
  play(() => {
    tab = SamplePress().office.ed.open_tab("/pictures")
    expect tab.texts(css("tbody .badge"))
      == ["In force", "Running low", "In force", "In force", "No license", "In force"]
    expect tab.texts(css("tbody td:last-child")) == ["2", "1", "1", "2", "1", "2"]
  })
}

test "a license lists the runs of every edition that has used it" with test_tabs {
  play(() => {
    press = SamplePress()
    ed = press.office.ed
    tab = ed.open_tab("/pictures/{press.fox}")
    expect tab.texts(css(".used-in dd"))
      == ["Living Systems, 4th edition", "Our Changing Earth, 2nd edition"]
    expect tab.texts(css(".license:first-of-type .uses .number")) == ["30,000", "8,500"]
    expect tab.texts(css(".copies")) == ["11,500 of 50,000 left", "20,000 of 20,000 left"]
    expect (tab.attribute(css(".license:first-of-type .meter > div"), "style") else "").contains(
      "23%"
    )

    ed.send(press.office.canceling(press.recorded))
    tab.reload()
    expect tab.texts(css(".uses del")) == ["30,000"] and tab.is_visible("41,500 of 50,000 left")
  })
}
