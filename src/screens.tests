// The steps on a page that several files' scenes take, and what they read back from it.
import test_tabs { BrowserTab, css }

// ## Forms

pub fn sign_in_by_form(tab: BrowserTab, name: Str, password: Str) {
  tab.type("Email", "{name}@example.com")
  tab.type("Password", password)
  tab.click("Sign in")
}

// Fills in a license's or an agreement's form as NL-9, worldwide for all of 2030.
pub fn type_terms(tab: BrowserTab, copy_limit: Str) {
  tab.type("Reference", "NL-9")
  tab.click("Worldwide")
  tab.type("First day", "2030-01-01")
  tab.type("Last day", "2030-12-31")
  tab.type("Copy limit", copy_limit)
}

pub fn type_run(tab: BrowserTab, country: Str, date: Str, copies: Str) {
  tab.type("Country", country)
  tab.type("Print date", date)
  tab.type("How many copies", copies)
}

// ## A run's record

pub fn start_canceling(tab: BrowserTab, reason: Str = "Pulped") {
  tab.click("Cancel this run…")
  tab.type("Reason", reason)
}

pub fn owners_shown(tab: BrowserTab) -> List<Text> {
  tab.texts(css(".permissions .picture-link small"))
}

pub fn credits_shown(tab: BrowserTab) -> List<Text> {
  tab.texts(css(".permissions td:nth-child(3)"))
}
