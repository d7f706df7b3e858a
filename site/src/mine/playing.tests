import json
import test_tabs { css, open_tab }
import ../catalog { puzzles }
import ../helpers {
  add_park, gates, listed, obstacles, on_board, open_with_progress, open_workshop, press_for,
  reword, solve_tea_lawn, start_park_over, write_sign,
}
import ../progress { Progress }
import ../workshop/samples { tea_lawn, tea_lawn_with, three_signs }

with test_tabs

test "Tea Lawn is built across a reload, added and played" {
  tab = open_tab("/")
  expect listed(tab) == []
  tab.click("Build a park")
  tab.type("Name", "Tea Lawn")
  write_sign(tab, 1, "BLUE SIGNS MUST NEVER USE THE LETTER S", "NAVY SIGNS MUST")
  tab.click("Path between signs 1 and 2")
  tab.reload()
  expect tab.value("Passed wording") == "NAVY SIGNS MUST" and tab.is_disabled("Add to My parks")
  tab.type("Passed wording", "NAVY SIGNS MUST SKIP S")
  write_sign(tab, 2, "RED SIGNS MUST NOT USE THE LETTER E", "NO E ON MY NEIGHBOR")
  tab.type("Ground", "pond")
  expect obstacles(tab) == []

  tab.click("Add to My parks")
  expect tab.texts(css("#park-name")) == ["Tea Lawn"] and tab.is_focused(css("#park-name"))
  expect tab.texts(css("#writing-1 .taped")) == ["BLUE", "NEVER", "USE", "THE", "LETTER"]
  expect tab.texts(css("#writing-2 .taped")) == ["SIGNS", "MUST", "USE"] and gates(tab) == "CLOSED"
  solve_tea_lawn(tab)
  tab.reload()
  expect gates(tab) == "OPEN" and tab.has_text(css("#certificate"), "Tea Lawn has been read")
  expect listed(tab) == ["Tea Lawn No. 1: 2 signs · morning · gates open"]
}

test "an added park is a copy, and adding it again goes to it with its progress" {
  tab = open_workshop(tea_lawn)
  tab.click("Add to My parks")
  reword(tab, 1, "COBALT SIGNS MUST OMIT S")
  tab.click("Workshop")
  tab.type("Paint", "green")
  tab.click("Add a sign, top right")
  expect tab.is_disabled("Add to My parks")
  press_for(tab, 1, "Play")
  expect tab.texts(css(".paint-name")).map(it => it.lower_ascii()) == ["red", "blue"]

  tab.click("Welcome Green")
  add_park(tab, tea_lawn_with([
    :name(" Tea Lawn "),
    :write(:top_left, :passed, "Navy signs must skip S!"),
  ]))
  expect on_board(tab, 1) == "COBALT SIGNS MUST OMIT S" and listed(tab).size == 1
}

test "its hint is just the peek" {
  tab = open_workshop(tea_lawn)
  tab.click("Add to My parks")
  tab.click("Hint")
  expect tab.texts(css("#hint")) == ["Peek at a wording that I’ve passed"]
  tab.click("Peek at a wording that I’ve passed")
  expect tab.texts(css("#passed")) == ["NAVY ····· ···· ···· ·"]
}

test "the next park, and every park being open, concern only the eleven" {
  are_all_open = each(false, true)
  solved = if are_all_open { puzzles[..] } else { puzzles[..1] }
  wordings = Map.of(solved, it => (it.name, it.park.passed.map(words => words.join(" "))))
  tab = open_with_progress(json.encode(Progress { wordings }))
  add_park(tab, tea_lawn)
  tab.click("Welcome Green")
  expect tab.is_visible("Every park is open!") == are_all_open
  expect tab.is_visible("Next park") != are_all_open

  press_for(tab, 1, "Play")
  solve_tea_lawn(tab)
  expect tab.texts(css("#opening h2")) == ["The gates are open!"]
    and not tab.is_visible("Next park")
  expect tab.count(css("nav .open")) == solved.size and tab.count(css("nav [aria-current]")) == 0
}

test "a park that's added in one tab and a wording from another are both kept" {
  (left, right) = (open_tab("/"), open_tab("/"))
  add_park(left, tea_lawn)
  reword(right, 1, "No E on red signs")
  expect listed(right).size == 1
  for tab in [left, right] {
    tab.reload()
    expect listed(tab) == ["Tea Lawn No. 1: 2 signs · morning · gates shut"]
    tab.click("Welcome Green")
    expect on_board(tab, 1) == "NO E ON RED SIGNS"
  }
}

test "a park that can't be saved says so, and can still be played" {
  tab = open_workshop(tea_lawn)
  tab.set_storage_full(true)
  tab.click("Add to My parks")
  expect tab.has_text(css(".toasts"), "This park couldn’t be saved")
  solve_tea_lawn(tab)
  expect gates(tab) == "OPEN"

  tab.set_storage_full(false)
  add_park(tab, tea_lawn_with([:weather(:dusk)]))
  expect listed(tab).size == 2
}

test "the desk says so when no order is meant for a sign" {
  text = "NO Q ON RED SIGNS"
  tab = open_workshop(tea_lawn_with([
    :add_sign(:top_right),
    :write(:top_right, :original, text),
    :write(:top_right, :passed, text),
  ]))
  tab.click("Add to My parks")
  expect not tab.has_text(css(".brief"), "no order at all")
  tab.click("Sign 3")
  expect tab.has_text(css(".brief"), "no order at all")
}

test "a lawful original is offered back until another lawful wording takes its place" {
  (navy, cobalt, blue) = ("NO Q ON NAVY SIGNS", "NO Q ON COBALT SIGNS", "NO Q ON BLUE SIGNS")
  tab = open_workshop(three_signs)
  tab.click("Add to My parks")
  solve_tea_lawn(tab)
  tab.click("Sign 3")
  expect gates(tab) == "OPEN" and not tab.is_visible("Back to my lawful wording")

  tab.type("Wording", blue)
  tab.reload()
  tab.click("Sign 3")
  expect gates(tab) == "CLOSED"
  tab.click("Back to my lawful wording")
  expect on_board(tab, 3) == navy and gates(tab) == "OPEN"

  tab.type("Wording", cobalt)
  tab.type("Wording", blue)
  tab.click("Back to my lawful wording")
  expect on_board(tab, 3) == cobalt

  start_park_over(tab)
  reword(tab, 3, blue)
  tab.click("Back to my lawful wording")
  expect on_board(tab, 3) == navy
}
