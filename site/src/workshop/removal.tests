// "Remove sign" asks first, and a yes removes only the sign that was asked about.
import json
import test_tabs { css, open_tab, wait }
import ../helpers { all_saved, on_board, open_workshop, press_on, workshop_key }
import ./plan { Change, Plan }
import ./samples { tea_lawn, tea_lawn_with }

with test_tabs

test "removing a sign removes its paths, and the others keep their wordings and paths" {
  tab = open_workshop(tea_lawn_with([:add_sign(:bottom_middle)]))
  tab.click("Path between signs 2 and 3")
  tab.click("Remove sign")
  tab.click("Remove it")
  expect tab.is_focused("Add a sign, top left") and tab.is_disabled("Remove sign")
  expect on_board(tab, 1) == "RED SIGNS MUST NOT USE THE LETTER E"
  expect tab.count(css(".footpath")) == 1 and tab.is_checked("Path between signs 1 and 2")

  tab.click("Add a sign, top left")
  expect not tab.is_checked("Path between signs 1 and 2")
    and tab.is_checked("Path between signs 2 and 3")
}

test "a double click removes no sign, and a yes removes only the one that's named" {
  set_time_limit(120s)
  tab = open_workshop(tea_lawn)
  tab.resize(1366, 768)
  tab.click("Add a sign, top right")
  tab.click("Add a sign, bottom left")
  before = all_saved(tab)

  // Asking where the button is takes the test to Chromium, where the second click may miss it.
  expect tab.bounding_box("Remove sign").y < 768.0
  tab.double_click("Remove sign")
  wait(1s)
  expect tab.count(css(".board")) == 4
  tab.press("escape")
  expect all_saved(tab) == before and tab.is_focused("Remove sign")

  tab.press("enter")
  expect tab.texts(css("dialog h2")) == ["Remove the bottom left sign?"]
  press_on(tab, "Remove it", "enter")
  expect tab.is_focused("Add a sign, bottom left")
  for _ in 0..2 {
    expect tab.count(css(".board")) == 3 and tab.is_visible("Sign 3, top right")
    expect tab.is_checked("Path between signs 1 and 2")
    for at, sign in tea_lawn.signs {
      tab.click("Sign {at + 1}")
      expect tab.value("Original wording") == sign.original
      expect tab.value("Passed wording") == sign.passed
    }

    tab.reload()
  }
}

test "a yes removes the sign that was asked about, though another tab has renumbered it" {
  left = open_workshop(tea_lawn_with([:add_sign(:top_right), :add_sign(:bottom_left)]))
  left.click("Sign 4, bottom left")
  left.click("Remove sign")
  expect left.count(css(".board")) == 4

  right = open_tab("/?screen=workshop")
  right.click("Add a sign, bottom middle")
  right.click("Sign 3, top right")
  right.click("Remove sign")
  right.click("Remove it")
  left.click("Remove it")
  expect left.count(css(".board")) == 3 and left.is_visible("Sign 3, bottom middle")
  expect on_board(left, 1) == tea_lawn.signs[0].original
  expect on_board(left, 2) == tea_lawn.signs[1].original
}

// What another tab may do while this one asks about the top middle sign.
const meddlings: List<List<Change>> = [
  [],
  [:name("Cake Walk"), :write(:top_left, :passed, "No Q")],
  [:add_sign(:bottom_middle), :lay_path((:top_middle, :bottom_middle))],
  [:add_sign(:bottom_left), :remove_sign(:top_left)],
  [:remove_sign(:top_left)],
  [:add_sign(:bottom_left), :remove_sign(:top_middle)],
  [:remove_sign(:top_middle), :add_sign(:top_middle), :write(:top_middle, :original, "No Q")],
]

test "whatever another tab does meanwhile, only a yes removes a sign, and only that sign" {
  set_time_limit(120s)
  (meddling, is_heard) = (each(meddlings), each(true, false))
  answer = each("Remove it", "Cancel", "Escape")
  start: List<Change> = [:add_sign(:top_right), :lay_path((:top_middle, :top_right))]
  tab = open_workshop(tea_lawn_with(start))
  tab.click("Sign 2")
  before = all_saved(tab)
  tab.click("Remove sign")
  expect all_saved(tab) == before

  var plan = tea_lawn_with(start + meddling)
  tab.store(:local, workshop_key, json.encode(plan), is_heard: is_heard)
  asked = tea_lawn.signs[1]
  can_go = plan.signs.has(asked) and plan.signs.size > 2
  is_asking = tab.count(css("dialog")) == 1
  expect is_asking == (can_go or not is_heard)
  if is_asking {
    if answer == "Escape" { tab.press("escape") } else { tab.click(answer) }
  }

  if can_go and answer == "Remove it" {
    plan.signs.retain(sign => sign != asked)
    plan.paths.retain(path => path.0 != asked.plot and path.1 != asked.plot)
  }

  expect json.decode<Plan>(tab.stored(:local, workshop_key) else "") == plan
}
