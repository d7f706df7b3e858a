// What the desk's field and the workshop's two have in common.
import test_tabs { css, open_tab }
import ../helpers { in_chromium, open_workshop, tray }
import ../workshop/samples { tea_lawn }

with test_tabs

test "Enter in one of the workshop's wordings changes neither its text nor the chosen sign" {
  set_time_limit(120s)
  field = each("Original wording", "Passed wording")
  tab = in_chromium(open_workshop(tea_lawn))
  before = tab.value(field)
  tab.press_in(field, "enter")
  expect tab.value(field) == before and tab.texts(css("#bench h2")) == ["1 The top left sign"]
}

test "a field for a wording holds 240 characters" {
  set_time_limit(120s)
  field = each("Original wording", "Passed wording", "Wording")
  tab = in_chromium(if field == "Wording" { open_tab("/") } else { open_workshop(tea_lawn) })
  tab.type(field, "w".repeat(239))
  for key in ["x", "y"] { tab.press_in(field, key) }
  expect tab.value(field) == "{"w".repeat(239)}x"
}

test "a word that's being typed in the workshop is completed, in that wording alone" {
  tab = open_workshop(tea_lawn)
  tab.type("Passed wording", "NAVY SIGNS MUST S")
  expect tray(tab) == "show skip shun solely" and tab.count(css("#tiles-passed .offer")) == 4
  tab.click(css(".offer", text: "skip"))
  expect tab.value("Passed wording") == "navy signs must skip "

  tab.type("Passed wording", "NAVY SIGNS MUST S ")
  expect tray(tab) == "not use avoid only"
  expect tab.value("Original wording") == tea_lawn.signs[0].original
}
