// Asking first. Removing a sign is in workshop/removal.tests, and copying or removing a park is in
// mine/my_parks.tests.
import test_tabs { css, open_tab }
import ./helpers {
  add_park, gates, on_board, open_workshop, remove_park, reword, solve_first_park, solve_tea_lawn,
  start_park_over,
}
import ./workshop/samples { tea_lawn }

with test_tabs

test "starting over asks first, and only clears the one park" {
  tab = open_tab("/")
  expect tab.is_disabled("Start this park over")
  tab.click("Duck Pond")
  tab.type("Wording", "No N on signs in the pond")
  reword(tab, 2, "half a thought")
  tab.click("Welcome Green")
  solve_first_park(tab)
  tab.click("Start this park over")
  tab.press("escape")
  expect gates(tab) == "OPEN"

  start_park_over(tab)
  expect gates(tab) == "CLOSED"
  expect on_board(tab, 1) == "ADJACENT SIGNS MUST NEVER USE THE LETTER E"
  expect tab.value("Wording").starts_with("adjacent")
  tab.click("Duck Pond")
  expect on_board(tab, 1) == "NO N ON SIGNS IN THE POND"
  tab.click("Sign 2")
  expect tab.value("Wording") == "half a thought"
}

test "starting over a park that another tab has just removed leaves the others alone" {
  (left, right) = (open_tab("/"), open_tab("/"))
  solve_first_park(left)
  add_park(left, tea_lawn)
  solve_tea_lawn(left)
  left.click("Start this park over")
  remove_park(right, 1)
  left.click("Start over")
  expect left.texts(css("#park-name")) == ["Welcome Green"] and gates(left) == "OPEN"
}

test "clearing the plan needs a yes" {
  tab = open_workshop(tea_lawn)
  tab.click("Clear the plan")
  tab.press("escape")
  expect tab.value("Name") == "Tea Lawn"
  tab.click("Clear the plan")
  tab.click("Clear")
  tab.reload()
  expect tab.value("Name") == "" and on_board(tab, 1) == "" and tab.count(css(".footpath")) == 0
}
