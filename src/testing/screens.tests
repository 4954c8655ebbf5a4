// Steps and readings that the tests of several screens share.
import test_tabs { BrowserTab, css }

pub fn sign_in_by_form(tab: BrowserTab, name: Str, password: Str) {
  tab.type("Email", "{name}@example.com")
  tab.type("Password", password)
  tab.click("Sign in")
}

// All that the plan in `place` says, or that's said there instead.
pub fn plan_in(tab: BrowserTab, place: Str) -> Text {
  parts = ["h3", ".hotel-name", ".mark", ".cost b", ".left-out", ".total b", ".total small"]
  tab.texts(css(parts.map(it => "{place} {it}").join(", "))).join(" | ")
}

// Whether what's in each cell of a table stays inside it, and the page inside its window.
pub fn is_whole_at_any_width(tab: BrowserTab) -> Bool {
  for width in [390, 820, 1280, 1920] {
    tab.resize(width, 1600)
    if tab.overflows_horizontally(css("html, td, td *")) { return false }
  }

  true
}
