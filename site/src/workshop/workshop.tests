import test_tabs { css, open_tab, role }
import ../helpers { gates, open_workshop, workshop_key }
import ./samples { Misshape, misshapen, tea_lawn, tea_lawn_with }

with test_tabs

test "the picture follows the weather, plots, paints, grounds and paths, which outlast a reload" {
  tab = open_tab("/")
  tab.click("Workshop")
  expect tab.count(css(".board")) == 2 and tab.count(css(".stamp")) == 0 and gates(tab) == "CLOSED"
  tab.type("Name", "Tea Lawn")
  tab.type("Weather", "dusk")
  tab.click("Add a sign, bottom middle")
  tab.type("Paint", "yellow")
  tab.type("Ground", "flowers")
  expect tab.count(role(:checkbox)) == 2
  tab.click("Path between signs 2 and 3")
  for _ in 0..2 {
    expect tab.value("Name") == "Tea Lawn" and tab.count(css(".scene.weather-dusk")) == 1
    expect tab.texts(css(".paint-name")).map(it => it.lower_ascii()) == ["red", "blue", "yellow"]
    expect tab.attribute(css(".plot-flowers"), "transform") == "translate(480.0 504.0)"
    path = tab.attribute(css(".footpath .gravel"), "d") else ""
    expect path.starts_with("M480.0 236.0C") and path.ends_with(" 480.0 500.0")
    tab.reload()
  }

  tab.click("Path between signs 2 and 3")
  expect tab.count(css(".footpath")) == 0
}

test "the picture shows the originals, with their tape" {
  tab = open_workshop(tea_lawn)
  expect tab.texts(css("#writing-1 .taped")) == ["BLUE", "NEVER", "USE", "THE", "LETTER"]
  expect tab.texts(css("#writing-2 .taped")) == ["SIGNS", "MUST", "USE"]
  expect tab.count(css(".ribbon")) == 8 and gates(tab) == "CLOSED"
}

test "two tabs work on the one plan, even on a sign that the other removes" {
  left = open_workshop(tea_lawn_with([:add_sign(:top_right)]))
  right = open_tab("/?screen=workshop")
  left.click("Sign 3")
  left.type("Name", "Tea Garden")
  right.click("Sign 3, top right")
  right.click("Remove sign")
  right.click("Remove it")
  expect right.value("Name") == "Tea Garden"
  expect left.texts(css("#bench h2")) == ["1 The top left sign"] and left.count(css(".board")) == 2
}

test "a saved plan that's misshapen or damaged doesn't break the workshop" {
  tab = open_workshop(misshapen(each(Misshape.all)))
  expect tab.value("Name") == "Tea Lawn" and tab.count(css(".board")) == 2
  tab.store(:local, workshop_key, `{"name": 7`)
  tab.reload()
  expect tab.value("Name") == "" and tab.count(css(".board")) == 2
}
