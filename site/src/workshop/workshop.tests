import test_tabs { css, open_tab, role }
import ../helpers { gates, on_board, open_workshop, workshop_key }
import ./samples { misshapen_plans, tea_lawn, tea_lawn_with }

with test_tabs

test "the picture follows the weather, plots, paints, grounds and paths, which outlast a reload" {
  tab = open_tab("/")
  tab.click("Workshop")
  expect tab.count(css(".board")) == 2 and tab.count(css(".stamp")) == 0 and gates(tab) == "CLOSED"
  tab.type("Name", "Tea Lawn")
  tab.type("Weather", "dusk")
  tab.click("Add a sign, bottom middle")
  tab.type("Paint", "yellow")
  tab.type("Ground", "flowers")
  expect tab.count(role(:checkbox)) == 2
  tab.click("Path between signs 2 and 3")
  for _ in 0..2 {
    expect tab.value("Name") == "Tea Lawn" and tab.count(css(".scene.weather-dusk")) == 1
    expect tab.texts(css(".paint-name")).map(it => it.lower_ascii()) == ["red", "blue", "yellow"]
    expect tab.attribute(css(".plot-flowers"), "transform") == "translate(480.0 504.0)"
    path = tab.attribute(css(".footpath .gravel"), "d") else ""
    expect path.starts_with("M480.0 236.0C") and path.ends_with(" 480.0 500.0")
    tab.reload()
  }

  tab.click("Path between signs 2 and 3")
  expect tab.count(css(".footpath")) == 0
}

test "the picture shows the originals, with their tape" {
  tab = open_workshop(tea_lawn)
  expect tab.texts(css("#writing-1 .taped")) == ["BLUE", "NEVER", "USE", "THE", "LETTER"]
  expect tab.texts(css("#writing-2 .taped")) == ["SIGNS", "MUST", "USE"]
  expect tab.count(css(".ribbon")) == 8 and gates(tab) == "CLOSED"
}

test "removing a sign removes its paths, and the others keep their wordings and paths" {
  tab = open_workshop(tea_lawn_with([:add_sign(:bottom_middle)]))
  tab.click("Path between signs 2 and 3")
  tab.click("Remove sign")
  tab.click("Remove it")
  expect tab.is_focused("Add a sign, top left") and tab.is_disabled("Remove sign")
  expect on_board(tab, 1) == "RED SIGNS MUST NOT USE THE LETTER E"
  expect tab.count(css(".footpath")) == 1 and tab.is_checked("Path between signs 1 and 2")

  tab.click("Add a sign, top left")
  expect not tab.is_checked("Path between signs 1 and 2")
    and tab.is_checked("Path between signs 2 and 3")
}

test "clearing the plan needs a yes" {
  tab = open_workshop(tea_lawn)
  tab.click("Clear the plan")
  tab.press("escape")
  expect tab.value("Name") == "Tea Lawn"
  tab.click("Clear the plan")
  tab.click("Clear")
  tab.reload()
  expect tab.value("Name") == "" and on_board(tab, 1) == "" and tab.count(css(".footpath")) == 0
}

test "two tabs work on the one plan, even on a sign that the other removes" {
  left = open_workshop(tea_lawn_with([:add_sign(:top_right)]))
  right = open_tab("/?screen=workshop")
  left.click("Sign 3")
  left.type("Name", "Tea Garden")
  right.click("Sign 3, top right")
  right.click("Remove sign")
  right.click("Remove it")
  expect right.value("Name") == "Tea Garden"
  expect left.texts(css("#bench h2")) == ["1 The top left sign"] and left.count(css(".board")) == 2
}

test "a saved plan that's misshapen or damaged doesn't break the workshop" {
  tab = open_workshop(misshapen_plans()[each(0..5)])
  expect tab.value("Name") == "Tea Lawn" and tab.count(css(".board")) == 2
  tab.store(:local, workshop_key, `{"name": 7`)
  tab.reload()
  expect tab.value("Name") == "" and tab.count(css(".board")) == 2
}
