// A park that's built in the workshop plays like the eleven.
import test_tabs { css, open_tab }
import ../helpers {
  add_park, gates, listed, obstacles, on_board, open_workshop, press_for, reword, solve_tea_lawn,
  write_sign,
}
import ../workshop/samples { tea_lawn, tea_lawn_with }

with test_tabs

test "Tea Lawn is built across a reload, added and played" {
  tab = open_tab("/")
  expect listed(tab) == []
  tab.click("Build a park")
  tab.type("Name", "Tea Lawn")
  write_sign(tab, 1, "BLUE SIGNS MUST NEVER USE THE LETTER S", "NAVY SIGNS MUST")
  tab.click("Path between signs 1 and 2")
  tab.reload()
  expect tab.value("Passed wording") == "NAVY SIGNS MUST" and tab.is_disabled("Add to My parks")
  tab.type("Passed wording", "NAVY SIGNS MUST SKIP S")
  write_sign(tab, 2, "RED SIGNS MUST NOT USE THE LETTER E", "NO E ON MY NEIGHBOR")
  tab.type("Ground", "pond")
  expect obstacles(tab) == []

  tab.click("Add to My parks")
  expect tab.texts(css("#park-name")) == ["Tea Lawn"] and tab.is_focused(css("#park-name"))
  expect tab.texts(css("#writing-1 .taped")) == ["BLUE", "NEVER", "USE", "THE", "LETTER"]
  expect tab.texts(css("#writing-2 .taped")) == ["SIGNS", "MUST", "USE"] and gates(tab) == "CLOSED"
  solve_tea_lawn(tab)
  tab.reload()
  expect gates(tab) == "OPEN" and tab.has_text(css("#certificate"), "Tea Lawn has been read")
  expect listed(tab) == ["Tea Lawn No. 1: 2 signs · morning · gates open"]
}

test "an added park is a copy, and adding it again goes to it with its progress" {
  tab = open_workshop(tea_lawn)
  tab.click("Add to My parks")
  reword(tab, 1, "COBALT SIGNS MUST OMIT S")
  tab.click("Workshop")
  tab.type("Paint", "green")
  tab.click("Add a sign, top right")
  expect tab.is_disabled("Add to My parks")
  press_for(tab, 1, "Play")
  expect tab.texts(css(".paint-name")).map(it => it.lower_ascii()) == ["red", "blue"]

  tab.click("Welcome Green")
  add_park(tab, tea_lawn_with([
    :name(" Tea Lawn "),
    :write(:top_left, :passed, "Navy signs must skip S!"),
  ]))
  expect on_board(tab, 1) == "COBALT SIGNS MUST OMIT S" and listed(tab).size == 1
}

test "a built park's hint is just the peek" {
  tab = open_workshop(tea_lawn)
  tab.click("Add to My parks")
  tab.click("Hint")
  expect tab.texts(css("#hint")) == ["Peek at a wording that I’ve passed"]
  tab.click("Peek at a wording that I’ve passed")
  expect tab.texts(css("#passed")) == ["NAVY ····· ···· ···· ·"]
}

test "the desk says so when no order is meant for a sign" {
  text = "NO Q ON RED SIGNS"
  tab = open_workshop(tea_lawn_with([
    :add_sign(:top_right),
    :write(:top_right, :original, text),
    :write(:top_right, :passed, text),
  ]))
  tab.click("Add to My parks")
  expect not tab.has_text(css(".brief"), "no order at all")
  tab.click("Sign 3")
  expect tab.has_text(css(".brief"), "no order at all")
}
