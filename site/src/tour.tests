// Going on to the next sign, and the next park.
import json
import test_tabs { css, open_tab }
import ./catalog { puzzles }
import ./helpers {
  add_park, gates, open_with_progress, press_for, reword, solve_park, solve_tea_lawn,
}
import ./progress { Progress }
import ./workshop/samples { tea_lawn }

with test_tabs

test "Enter moves on only from a lawful sign, and skips those that are done" {
  tab = open_tab("/")
  tab.press_in("Wording", "enter")
  expect tab.value("Wording") == "adjacent signs must never use the letter e "
  tab.click("Sign 2")
  tab.type("Wording", "No big words on any sign")
  tab.click("Sign 1")
  tab.type("Wording", "No E on red signs")
  tab.press_in("Wording", "enter")
  expect tab.attribute("Sign 3", "aria-pressed") == "true"
}

test "every park can be played to the end with the passed wordings" {
  set_time_limit(180s)
  tab = open_tab("/")
  for at, puzzle in puzzles {
    expect tab.texts(css("#park-name")) == [puzzle.name] and gates(tab) == "CLOSED"
    for words in puzzle.park.passed {
      tab.type("Wording", words.join(" "))
      tab.press_in("Wording", "enter")
    }

    expect gates(tab) == "OPEN" and tab.count(css(".ribbon")) == 0
    expect tab.texts(css("#certificate small"))
      == List<Text>.filled(puzzle.park.size(), "Word for word what the inspector had on file.")
    expect tab.count(css("nav .open")) == at + 1
    expect tab.is_visible("Every park is open!") == (at == puzzles.size - 1)
    if at < puzzles.size - 1 { tab.click("Next park") }
  }
}

test "the next park, and every park being open, concern only the eleven" {
  are_all_open = each(false, true)
  solved = if are_all_open { puzzles[..] } else { puzzles[..1] }
  wordings = Map.of(solved, it => (it.name, it.park.passed.map(words => words.join(" "))))
  tab = open_with_progress(json.encode(Progress { wordings }))
  add_park(tab, tea_lawn)
  tab.click("Welcome Green")
  expect tab.is_visible("Every park is open!") == are_all_open
  expect tab.is_visible("Next park") != are_all_open

  press_for(tab, 1, "Play")
  solve_tea_lawn(tab)
  expect tab.texts(css("#opening h2")) == ["The gates are open!"]
    and not tab.is_visible("Next park")
  expect tab.count(css("nav .open")) == solved.size and tab.count(css("nav [aria-current]")) == 0
}

test "the next sign and the next park go round from the last to the first that's left" {
  set_time_limit(120s)
  tab = open_tab("/")
  tab.click("Duck Pond")
  reword(tab, 3, "BOARDS BESIDE ME MUST AVOID DOUBLE LETTERS")
  tab.click("Next sign")
  expect tab.attribute("Sign 1", "aria-pressed") == "true"

  solve_park(tab, puzzles[0])
  solve_park(tab, puzzles[puzzles.size - 1])
  expect tab.texts(css("#park-name")) == ["The Royal Park"]
  tab.click("Next park")
  expect tab.texts(css("#park-name")) == ["Duck Pond"]
}
