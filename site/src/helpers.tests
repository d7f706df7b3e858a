import test_tabs { BrowserTab, css }

// What a sign says in the picture. Signs are numbered from 1, as on the page.
pub fn on_board(tab: BrowserTab, number: Int) -> Text {
  tab.texts(css("#writing-{number} .word")).join(" ")
}

// The words on offer in the desk's tray.
pub fn tray(tab: BrowserTab) -> Text { tab.texts(css(".offer")).join(" ").lower_ascii() }

pub fn reword(tab: BrowserTab, number: Int, text: Str) {
  tab.click("Sign {number}")
  tab.type("Wording", text)
}

pub fn solve_first_park(tab: BrowserTab) {
  reword(tab, 1, "No E on red signs")
  reword(tab, 2, "Ban long words on any sign")
  reword(tab, 3, "No twin runes on signs about signs")
}

pub fn gates(tab: BrowserTab) -> Text { tab.texts(css("#gates text")).join("") }

pub fn tab_to(tab: BrowserTab, target: Str) {
  for _ in 0..100 {
    if tab.is_focused(target) { return }
    tab.press("tab")
  }

  panic("Tab doesn't reach {target}")
}
