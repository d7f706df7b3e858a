// The browser's own undo, in the fields that the page also fills. Only Chromium has it.
import json
import test_tabs { BrowserTab, css, open_tab }
import ./helpers { in_chromium, open_workshop, progress_key, reword, start_park_over, workshop_key }
import ./workshop/samples { tea_lawn_with }

with test_tabs

const first = "adjacent signs must never use the letter e "
const second = "prohibit lengthy words on every sign "

fn clear(tab: BrowserTab, field: Str) {
  tab.press_in(field, "ctrl+a")
  tab.press("backspace")
  expect tab.value(field) == ""
}

fn undo_in(tab: BrowserTab, field: Str) {
  tab.click(field)
  tab.press("ctrl+z")
}

test "undo gives back what was just cleared, but not on another sign" {
  set_time_limit(120s)
  tab = in_chromium(open_tab("/"))
  clear(tab, "Wording")
  tab.press("ctrl+z")
  expect tab.value("Wording") == first

  clear(tab, "Wording")
  tab.click("Sign 2")
  undo_in(tab, "Wording")
  expect tab.value("Wording") == second
  tab.reload()
  tab.click("Sign 2")
  expect tab.value("Wording") == second
}

test "undo doesn't double a wording that the desk has put back" {
  set_time_limit(120s)
  tab = in_chromium(open_tab("/"))
  clear(tab, "Wording")
  tab.click("Back to what’s on the sign")
  undo_in(tab, "Wording")
  expect ["", first].has(tab.value("Wording"))
}

// However often undo and redo are pressed, the field has one of these texts. What's typed next can
// be undone as usual.
fn expect_undo_to_give(tab: BrowserTab, field: Str, texts: List<Text>) {
  for key in ["ctrl+z", "ctrl+z", "ctrl+shift+z", "ctrl+shift+z"] {
    tab.press_in(field, key)
    expect texts.has(tab.value(field))
  }

  before = tab.value(field)
  for key in ["ctrl+end", "x"] { tab.press_in(field, key) }
  expect tab.value(field) == "{before}x"
  tab.press("ctrl+z")
  expect tab.value(field) == before
}

// Clears the field, has the page fill it, and tries undo.
fn try_filling(tab: BrowserTab, field: Str, is_same_sign: Bool, fill: fn()) {
  earlier = tab.value(field)
  clear(tab, field)
  fill()
  filled = tab.value(field)
  expect_undo_to_give(tab, field, if is_same_sign { [earlier, "", filled] } else { [filled] })
}

fn open_after_some_play() -> BrowserTab {
  tab = in_chromium(open_tab("/"))
  reword(tab, 3, "")
  reword(tab, 1, "No E on red signs")
  tab.type("Wording", "No letter E on red signs")
  tab.reload()
  tab
}

type DeskFilling = other_sign | blank_sign | other_park | offer | lawful_wording | start_over

test "however the desk fills its field, undo only gives that sign's own texts" {
  set_time_limit(180s)
  (tab, filling) = (open_after_some_play(), each(DeskFilling.all))
  is_same_sign = filling is :offer | :lawful_wording | :start_over
  try_filling(tab, "Wording", is_same_sign, () => match filling {
    :other_sign => tab.click("Sign 2")
    :blank_sign => tab.click("Sign 3")
    :other_park => tab.click("Duck Pond")
    :offer => tab.click(css(".offer", text: "no"))
    :lawful_wording => tab.click("Back to my lawful wording")
    :start_over => start_park_over(tab)
  })
}

test "a field that's filled while it has the focus keeps it, and goes on from the end" {
  set_time_limit(120s)
  tab = in_chromium(open_tab("/"))
  tab.type("Wording", "No E on red signs")
  filled: Text = if each(false, true) {
    tab.press("enter")
    second
  } else {
    tab.store(:local, progress_key, `{"wordings": {"Welcome Green": ["no e on ruby signs"]}}`)
    "no e on ruby signs "
  }

  expect tab.is_focused("Wording") and tab.value("Wording") == filled
  tab.press("x")
  expect tab.value("Wording") == "{filled}x"
  expect_undo_to_give(tab, "Wording", [filled, "{filled}x"])
}

type BenchFilling = other_sign | blank_sign | offer | other_tab | cleared_plan

test "however the workshop fills a field, undo only gives that field's own texts" {
  set_time_limit(180s)
  (field, filling) = (each("Name", "Original wording", "Passed wording"), each(BenchFilling.all))
  if field == "Name" and filling is not :other_tab | :cleared_plan { return }

  tab = in_chromium(open_workshop(tea_lawn_with([:add_sign(:top_right)])))
  try_filling(tab, field, filling is :offer | :other_tab, () => match filling {
    :other_sign => tab.click("Sign 2")
    :blank_sign => tab.click("Sign 3")
    :offer => tab.click(css(".offer", text: "no"))
    :other_tab => tab.store(:local, workshop_key, json.encode(tea_lawn_with([
      :name("Cake Walk"),
      :write(:top_left, :original, "No Q"),
      :write(:top_left, :passed, "No Z"),
    ])))
    :cleared_plan => {
      tab.click("Clear the plan")
      tab.click("Clear")
    }
  })
}
