// Scenes run the real main on a simulated network, disk and clock.
import test_tabs { css, open_tab }
import server/scenarios
import ./agreements
import ./office { nl_9, signed_in }
import ./sample_press { SamplePress }  // so that stet eval has it
import ./screens { credits_shown, sign_in_by_form, type_run, type_terms }

// Starts the server and runs a scene. Put any settings that the server needs here, as in "LIMIT=5".
pub fn play(scene: fn()) { play_on([], scene) }

// The same, on the files of a store that an earlier release wrote, as `embed` gives a folder's.
pub fn play_on(store: [(Str, [u8])], scene: fn()) {
  settings: [Str] = [
    "ADMIN_EMAIL=admin@example.com",
    "ADMIN_PASSWORD=a-password",
    "SMTP={scenarios.mail_relay_address("smtp")}",
    "MAIL_FROM=app@example.com",
    "SITE_URL=https://app.example",
  ]

  paths = store.map(file => "data/{file.0}")
  files = List.filled_by(store.size, i => (paths[i][..], store[i].1))
  scenarios.run(main, settings: settings, files: files, scene)
}

test "on a new server, an admin follows the first steps to a recorded run"
    with scenarios, test_tabs {
  set_time_limit(2m)
  play(() => {
    tab = signed_in("admin").open_tab("/")
    tab.click("List owners and their pictures")
    tab.click("Add an owner")
    tab.type("Name", "Polar Archive")
    tab.click("Add")
    tab.click("Add a picture")
    tab.type("Title", "Fox")
    tab.click("Add")

    tab.click("Enter a license")
    tab.type("Reference", "PA-1")
    tab.click("Worldwide")
    tab.type("First day", "2027-01-01")
    tab.type("Last day", "9999-12-31")
    tab.type("Copy limit", "10,000")
    tab.click("Add")

    tab.click("Editions")
    tab.click("Add an edition")
    tab.type("Title", "Biology")
    tab.type("Edition", "1st edition")
    for button in ["Add", "Choose pictures", "Add Fox", "Done", "Check a run"] { tab.click(button) }

    type_run(tab, "Peru", "2027-03-01", "2,500")
    for button in ["Check", "Propose this run", "Record this run", "Fox"] { tab.click(button) }
    expect tab.is_visible("7,500 of 10,000 left")
  })
}

// Each paragraph is one of the example's steps, so change the two together.
test "the example in README.md runs as shown" with scenarios, test_tabs {
  set_time_limit(2m)
  play(() => {
    tab = open_tab("/")
    sign_in_by_form(tab, "admin", "a-password")

    for button in ["Owners", "Add an owner"] { tab.click(button) }
    tab.type("Name", "North Light")
    tab.click("Add")

    tab.click("Add a picture")
    tab.type("Title", "Volcano")
    tab.click("Add")

    for button in ["Editions", "Add an edition"] { tab.click(button) }
    tab.type("Title", "Geology")
    tab.type("Edition", "1st edition")
    for button in ["Add", "Choose pictures", "Add Volcano", "Done"] { tab.click(button) }

    tab.click("Check a run")
    type_run(tab, "Kenya", "2030-06-01", "800")
    for button in ["Check", "Propose this run"] { tab.click(button) }
    for words in ["Blocked by 1 picture from 1 owner", "Ask North Light", "No license"] {
      expect tab.is_visible(words)
    }

    for button in ["Volcano", "Enter a license"] { tab.click(button) }
    type_terms(tab, "1000")
    tab.click("Add")

    for button in ["Runs", "Geology"] { tab.click(button) }
    expect tab.is_visible("Cleared for recording")
    expect tab.is_visible(
      "Every picture has a license for 800 copies in Kenya on Jun 1, 2030. They allow up to 1,000."
    )

    tab.click("Record this run")
    for words in ["Cleared and recorded", "NL-9", "Print this record"] {
      expect tab.is_visible(words)
    }

    expect credits_shown(tab) == ["© North Light"]
    tab.click("Volcano")
    expect tab.is_visible("200 of 1,000 left")
  })
}

test "every screen fits a phone" with scenarios, test_tabs {
  set_time_limit(2m)
  play(() => {
    press = SamplePress()
    agreement = press.office.rita.send(Server.agreements.add(press.agency, [press.fox], nl_9()))
    tab = signed_in("admin").open_tab("/")
    tab.resize(390, 800)
    addresses: List<Text> = [
      "/",
      "/editions",
      "/pictures",
      "/licenses",
      "/owners",
      "/people",
      "/runs/{press.blocked}",
      "/runs/{press.cleared}",
      "/runs/{press.recorded}",
      "/editions/{press.biology}",
      "/pictures/{press.fox}",
      "/owners/{press.agency}",
      "/agreements/{agreement}",
    ]
    for address in addresses {
      tab.visit(address)
      expect not tab.overflows_horizontally(css("html"))
    }
  })
}
