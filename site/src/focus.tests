// A player who has only a keyboard must never lose their place.
import test_tabs { BrowserTab, open_tab }
import ./helpers { on_board }

with test_tabs

fn tab_to(tab: BrowserTab, target: Str) {
  for _ in 0..60 {
    if tab.is_focused(target) { return }
    tab.press("tab")
  }

  panic("Tab doesn't reach {target}")
}

test "after starting over, the park's first sign has the focus" {
  set_time_limit(120s)
  tab = open_tab("/")

  // This takes the test to Chromium, whose own dialog also moves the focus as it closes.
  tab.set_reduced_motion(true)
  tab_to(tab, "Sign 2")
  tab.press("enter")
  tab_to(tab, "Wording")
  tab.type("Wording", "Ban long words on any sign")
  tab_to(tab, "Start this park over")
  tab.press("enter")
  tab.press("escape")
  expect tab.is_focused("Start this park over")

  tab.press("enter")
  tab_to(tab, "Start over")
  tab.press("enter")
  expect on_board(tab, 2) == "PROHIBIT LENGTHY WORDS ON EVERY SIGN"
  expect tab.is_focused("Sign 1")
}
