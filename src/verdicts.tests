import test_tabs { css }
import server/scenarios { becomes_true }
import ../share/terms { Terms }
import ./main { play }
import ./office { Office, day, for_2027, in_june, invited }
import ./rows { LicenseDetails }
import ./sample_press { SamplePress }
import ./screens { type_run }

with scenarios

test "blocking pictures are listed under their owners, with what each license lacks"
    with test_tabs {
  play(() => {
    office = Office()
    (museum, polar) = (office.owner("City Museum"), office.owner("Polar"))
    (fox, vase) = (office.picture("Fox", polar), office.picture("Vase", museum))
    (owl, mask) = (office.picture("Owl", polar), office.picture("Mask", museum))
    _ = office.license(fox, "F-1", Terms { ..for_2027(9_000), territory: :only([:peru]) })
    _ = office.license(fox, "F-2", Terms { ..for_2027(9_000), last_day: day("2027-05-31") })
    _ = office.license(fox, "F-3", for_2027(4_999))
    _ = office.license(vase, "V-1", Terms { ..for_2027(9_000), first_day: day("2027-06-02") })
    _ = office.license(mask, "M-1", for_2027(7_000))

    tab = office.ed.open_tab("/editions/{office.edition("Biology", [fox, vase, owl, mask])}")
    type_run(tab, "Canada", "2027-06-01", "5000")
    tab.click("Check")
    expect tab.is_visible("Blocked by 3 pictures from 2 owners")
    expect tab.is_visible(
      "Each picture needs a single license for 5,000 copies in Canada on Jun 1, 2027."
    )
    expect tab.texts(css(".owner-group h3, .owner-group .picture-link a, .unmet")) == [
      "Ask Polar", "Fox", "Not Canada", "Until May 31, 2027", "4,999 left", "Owl", "No license",
      "Ask City Museum", "Vase", "From Jun 2, 2027",
    ]
    expect tab.texts(css(".covered td"))[1..] == ["M-1", "Dec 31, 2027", "2,000"]
  })
}

test "a check says how many copies would clear, and follows the licenses" with test_tabs {
  play(() => {
    office = Office()
    fox = office.picture("Fox", office.owner("Polar"))
    _ = office.license(fox, "F-1", for_2027(3_000))
    tab = office.ed.open_tab("/editions/{office.edition("Biology", [copy fox])}")
    type_run(tab, "Canada", "2027-06-01", "3001")
    tab.click("Check")
    expect tab.has_text(css(".verdict"), "A run of up to 3,000 would clear.")

    type_run(tab, "Canada", "2027-02-01", "3000")
    tab.click("Check")
    expect tab.is_visible("Feb 1, 2027 has passed")

    tab.type("Print date", "2027-06-01")
    expect tab.count(css(".verdict")) == 0
    tab.press_in("How many copies", "enter")
    expect tab.is_visible("Cleared for recording")

    office.set_withdrawn(office.license_of(fox).id, true)
    expect becomes_true(15s, () => tab.texts(css(".unmet")) == ["Withdrawn"])
  })
}

test "a reader follows a link to a check, which allows for every edition's runs" with test_tabs {
  play(() => {
    link = "/editions/{SamplePress().biology}?country=canada&date=2027-09-01&copies=1500"
    tab = invited("ray").0.open_tab(link)
    expect tab.has_text(css(".verdict"), "They allow up to 2,000.")
    expect tab.texts(css(".covered td:last-child")) == ["500", "10,000", "28,500", "218,500"]
    expect not tab.is_visible("Propose this run")
  })
}

test "a withdrawn license is shown with what else it lacks" with test_tabs {
  play(() => {
    office = Office()
    fox = office.picture("Fox", office.owner("Polar"))
    _ = office.license(fox, "F-1", Terms { ..for_2027(9_000), territory: :only([:peru]) })
    office.set_withdrawn(office.license_of(fox).id, true)

    run_id = office.propose(office.edition("Biology", [fox]), in_june(100))
    expect office.rita.open_tab("/runs/{run_id}").texts(css(".unmet"))
      == ["Withdrawn", "Not Canada"]
  })
}

test "the page marks just what each license lacks, in every mix of gaps" with test_tabs {
  set_time_limit(2m)
  play(() => {
    office = Office()
    fox = office.picture("Fox", office.owner("Polar"))
    expected = List.filled_by(23, i => enter_lacking(office, fox, i + 1))

    run_id = office.propose(office.edition("Biology", [fox]), in_june(100))
    tab = office.rita.open_tab("/runs/{run_id}")
    shown = List.filled_by(tab.count(css(".shortfall")), i => {
      row = ".shortfall:nth-child({i + 1})"
      (tab.texts(css("{row} .muted")).join(""), tab.texts(css("{row} .unmet")))
    })

    expect shown.sorted() == expected.sorted()
  })
}

// Enters a license that falls short of 100 copies in June, in a different way for each `mix` from 1
// to 23. Returns its reference, and the words for what it lacks.
fn enter_lacking(office: Office, picture_id: Str, mix: Int) -> (Text, List<Text>) {
  var terms = for_2027(100), lacks = List<Text>()
  if mix % 2 == 1 {
    terms.territory = :only([:peru])
    lacks.push("Not Canada")
  }

  if mix / 8 == 1 {
    terms.first_day = day("2027-06-02")
    lacks.push("From Jun 2, 2027")
  } else if mix / 8 == 2 {
    terms.last_day = day("2027-05-31")
    lacks.push("Until May 31, 2027")
  }

  if mix / 2 % 2 == 1 {
    terms.copy_limit = 99
    lacks.push("99 left")
  }

  details = LicenseDetails { reference: "F-{mix}", terms }
  id = office.license(picture_id, details.reference, details.terms)
  if mix / 4 % 2 == 1 {
    office.set_withdrawn(id, true)
    lacks.insert(0, "Withdrawn")
  }

  (details.reference, lacks)
}
