import test_tabs { open_tab }
import server/scenarios { anonymous }
import ./main { play }
import ./office { invited }
import ./screens { sign_in_by_form }

test "signing in takes the right password, which its owner can change" with scenarios, test_tabs {
  play(() => {
    (_, tab) = (invited("ann").0, open_tab("/"))
    expect tab.is_visible("New here? Ask your admin for an invitation.")
    sign_in_by_form(tab, "ann", "a-wrong-one")
    expect tab.is_visible("Those details don't match an account.")
    sign_in_by_form(tab, "ann", "a-password")
    tab.visit("/account")
    tab.type("Current password", "a-password")
    tab.type("New password", "another-password")
    tab.click("Change password")
    expect tab.is_visible("Your password has been changed.")
  })
}

test "a stranger who tries to join is refused, with or without a code" with scenarios {
  play(() => {
    codes: [Text?] = [none, "", "123456"]
    for code in codes {
      joining = Server.account.join("Bo", "bo@example.com", "a-password", code)
      expect anonymous().post_call(joining).contains("You need an invitation to join.")
    }

    expect anonymous().send(Server.account.sign_in("bo@example.com", "a-password")) fails _
  })
}
