// Asking first. Removing a sign is in workshop/removal.tests, and copying or removing a park is in
// mine/my_parks.tests.
import json
import test_tabs { css, open_tab }
import ./helpers {
  add_park, gates, on_board, open_workshop, remove_park, reword, solve_first_park, solve_tea_lawn,
  start_park_over, workshop_key,
}
import ./mine/link { write_link }
import ./workshop/samples { tea_lawn, three_signs }

with test_tabs

test "starting over asks first, and only clears the one park" {
  tab = open_tab("/")
  expect tab.is_disabled("Start this park over")
  tab.click("Duck Pond")
  tab.type("Wording", "No N on signs in the pond")
  reword(tab, 2, "half a thought")
  tab.click("Welcome Green")
  solve_first_park(tab)
  tab.click("Start this park over")
  tab.press("escape")
  expect gates(tab) == "OPEN"

  start_park_over(tab)
  expect gates(tab) == "CLOSED"
  expect on_board(tab, 1) == "ADJACENT SIGNS MUST NEVER USE THE LETTER E"
  expect tab.value("Wording").starts_with("adjacent")
  tab.click("Duck Pond")
  expect on_board(tab, 1) == "NO N ON SIGNS IN THE POND"
  tab.click("Sign 2")
  expect tab.value("Wording") == "half a thought"
}

test "starting over a park that another tab has just removed leaves the others alone" {
  (left, right) = (open_tab("/"), open_tab("/"))
  solve_first_park(left)
  add_park(left, tea_lawn)
  solve_tea_lawn(left)
  left.click("Start this park over")
  remove_park(right, 1)
  left.click("Start over")
  expect left.texts(css("#park-name")) == ["Welcome Green"] and gates(left) == "OPEN"
}

test "clearing the plan needs a yes" {
  tab = open_workshop(tea_lawn)
  tab.click("Clear the plan")
  tab.press("escape")
  expect tab.value("Name") == "Tea Lawn"
  tab.click("Clear the plan")
  tab.click("Clear")
  tab.reload()
  expect tab.value("Name") == "" and on_board(tab, 1) == "" and tab.count(css(".footpath")) == 0
}

test "a question in the workshop goes with Back or a link, and can be asked again" {
  (button, question) =
    each(("Remove sign", "Remove the top left sign?"), ("Clear the plan", "Clear the plan?"))
  tab = open_tab("/")
  tab.store(:local, workshop_key, json.encode(three_signs))
  tab.click("Workshop")
  tab.click(button)
  if each(false, true) { tab.visit("/?screen=workshop#{write_link(tea_lawn)}") } else { tab.back() }
  expect tab.count(css("#desk")) == 1 and tab.count(css("dialog, .toast")) == 0

  tab.click("Workshop")
  expect tab.count(css("dialog")) == 0 and tab.count(css(".board")) == 3
  tab.click(button)
  expect tab.texts(css("dialog h2")) == [question]
}

test "the question about clearing the plan stays, whatever another tab does to the plan" {
  first = open_workshop(tea_lawn)
  first.click("Clear the plan")
  second = open_tab("/?screen=workshop")
  second.type("Name", "Cake Walk")
  second.click("Add a sign, top right")
  expect first.texts(css("dialog h2")) == ["Clear the plan?"]

  first.click("Clear")
  expect second.value("Name") == "" and second.count(css(".board")) == 2
  expect first.is_focused("Clear the plan")
}
