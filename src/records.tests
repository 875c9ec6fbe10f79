import calls { Edit, Seen }
import test_tabs { BrowserTab, css }
import server/scenarios { kill, start, wait }
import ../share/terms
import ./editions
import ./main { play }
import ./office { Office, day, for_2027, in_june, invited }
import ./owners
import ./pictures { PictureForm }
import ./rows { EditionDetails, Line, Name, OwnerDetails, PictureDetails, Reason, Reference, Title }
import ./screens { credits_shown, owners_shown }

with scenarios

test "a record names who owned a picture, after a sale and the seller's deletion" with test_tabs {
  set_time_limit(2m)
  play(() => {
    office = Office()
    (north_light, harbor) = (office.owner("North Light"), office.owner("Harbor"))
    volcano = office.picture("Volcano", north_light)
    _ = office.license(volcano, "NL-7", for_2027(1_000))
    book = office.edition("Geology", [copy volcano])
    before_sale = office.record(book, in_june(100))

    office.sell(volcano, harbor)
    seller = owners.OwnerCard { id: north_light, details: OwnerDetails { name: "North Light" } }
    office.rita.send(Server.owners.delete(Seen.of(seller)))
    after_sale = office.record(book, in_june(100))
    kill()
    start([])

    tab = office.ed.open_tab("/runs/{before_sale}")
    expect owners_shown(tab) == ["North Light (now Harbor)"]
    expect credits_shown(tab) == ["© North Light"]
    tab.click("Copy the credits")
    expect tab.copied() == "Volcano: © North Light"

    tab.visit("/runs/{after_sale}")
    expect owners_shown(tab) == ["Harbor"] and credits_shown(tab) == ["© Harbor"]
    expect tab.texts(css(".permissions td:nth-child(2)")) == ["NL-7"]
  })
}

fn rename(office: Office, owner_id: Str, was: Name, now: Name) {
  change = Edit.of(OwnerDetails { name: was }, OwnerDetails { name: now })
  _ = office.rita.send(Server.owners.update(owner_id, change))
}

test "a renamed owner's new name is added, unless only its capitals or spacing differ"
    with test_tabs {
  play(() => {
    office = Office()
    polar = office.owner("Polar Archive")
    fox = office.picture("Fox", polar)
    _ = office.license(fox, "F-1", for_2027(1_000))
    run_id = office.record(office.edition("Biology", [fox]), in_june(100))

    rename(office, polar, "Polar Archive", "Tundra")
    tab = office.ed.open_tab("/runs/{run_id}")
    expect owners_shown(tab) == ["Polar Archive (now Tundra)"]
    rename(office, polar, "Tundra", "POLAR  archive")
    tab.reload()
    expect owners_shown(tab) == ["Polar Archive"]
  })
}

// ## On paper

// The widths of Letter and A4 in pixels, within Chromium's margins, and then A4's within an inch.
const paper_widths = [739, 717, 601]

// A browser shrinks a printout that's too wide for its paper, and cuts off what still doesn't fit.
fn expect_to_fit_paper(tab: BrowserTab) {
  tab.set_printing(true)
  for width in paper_widths {
    tab.resize(width, 900)
    expect not tab.overflows_horizontally(
      css("html, main, main :is(h1, h2, p, li, td, :has(> table))")
    )
  }

  tab.set_printing(false)
}

const long_credit: Line = "I. Solberg, CC BY-SA 4.0, https://commons.wikimedia.org/wiki/File:Bleached_staghorn_coral_at_Lizard_Island_Research_Station,_Great_Barrier_Reef,_Queensland,_March_2016.jpg"

test "a credit with a long web address fits on paper, and is copied as it was typed"
    with test_tabs {
  set_time_limit(2m)
  play(() => {
    office = Office()
    details = PictureDetails { title: "Coral", credit: long_credit }
    form = PictureForm { details, owner_id: office.owner("North Light") }
    coral = office.rita.send(Server.pictures.add(form))
    _ = office.license(coral, "NL-9", for_2027(1_000))
    run_id = office.record(office.edition("Oceans", [coral]), in_june(100))
    tab = office.ed.open_tab("/runs/{run_id}")
    expect_to_fit_paper(tab)
    expect credits_shown(tab) == [long_credit]
    tab.click("Copy the credits")
    expect tab.copied() == "Coral: {long_credit}"
  })
}

// Each of these is as long as its type allows, in the widest of letters and with nowhere to break.
const longest_name: Name = "W".repeat(100)
const longest_title: Title = "W".repeat(200)
const longest_line: Line = "W".repeat(200)
const longest_reference: Reference = "W".repeat(60)
const longest_reason: Reason = "W".repeat(500)

test "a record fits on paper at each stage, with every text at its longest" with test_tabs {
  set_time_limit(2m)
  play(() => {
    rita = invited("rita", :admin, shown_as: longest_name).0
    office = Office { rita, ed: rita }
    owner_id = office.owner(longest_name)
    details = PictureDetails { title: longest_title, credit: longest_line }
    credited = rita.send(Server.pictures.add(PictureForm { details, owner_id }))
    ids: List<Text> = [copy credited, office.picture(longest_title, owner_id)]
    for id in ids { _ = office.license(id, longest_reference, for_2027(1_000)) }
    edition = EditionDetails { title: longest_title, name: longest_name }
    book = office.ed.send(Server.editions.add(none, edition))
    office.add_to_edition(book, ids)
    run_id = office.record(book, terms.Printing { ..in_june(100), date: day("2027-03-01") })

    office.sell(credited, office.owner(Name.of("M".repeat(100)) else panic("that's a name")))
    office.add_to_edition(book, [office.picture(longest_title, owner_id)])
    office.deliver(run_id, 110)
    tab = rita.open_tab("/runs/{run_id}")
    expect tab.count(css(".warnings, .deliveries")) == 2
    expect_to_fit_paper(tab)

    tab.close()
    wait(28h)
    rita.send(office.settling(run_id, longest_reason))
    rita.send(office.canceling(run_id, longest_reason))
    later = rita.open_tab("/runs/{run_id}")
    expect later.count(css(".settled")) == 1
      and later.is_visible("Canceled, and its copies given back")
    expect_to_fit_paper(later)
  })
}
