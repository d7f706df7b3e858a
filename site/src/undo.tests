// The browser's own undo, in the fields that the page also fills.
import test_tabs { BrowserTab, open_tab }

with test_tabs

const first = "adjacent signs must never use the letter e "
const second = "prohibit lengthy words on every sign "

// The setting takes a test to Chromium, whose undo is what's being tried.
fn in_chromium(tab: BrowserTab) -> BrowserTab {
  tab.set_reduced_motion(true)
  tab
}

fn clear(tab: BrowserTab, field: Str) {
  tab.press_in(field, "ctrl+a")
  tab.press("backspace")
  expect tab.value(field) == ""
}

fn undo_in(tab: BrowserTab, field: Str) {
  tab.click(field)
  tab.press("ctrl+z")
}

test "undo gives back what was just cleared, but not on another sign" {
  set_time_limit(120s)
  tab = in_chromium(open_tab("/"))
  clear(tab, "Wording")
  tab.press("ctrl+z")
  expect tab.value("Wording") == first

  clear(tab, "Wording")
  tab.click("Sign 2")
  undo_in(tab, "Wording")
  expect tab.value("Wording") == second
  tab.reload()
  tab.click("Sign 2")
  expect tab.value("Wording") == second
}

test "undo doesn't double a wording that the desk has put back" {
  set_time_limit(120s)
  tab = in_chromium(open_tab("/"))
  clear(tab, "Wording")
  tab.click("Back to what’s on the sign")
  undo_in(tab, "Wording")
  expect ["", first].has(tab.value("Wording"))
}
