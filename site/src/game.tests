import test_tabs { css, open_tab }
import ./catalog { puzzles }
import ./helpers {
  gates, on_board, open_with_progress, progress_key, reword, solve_first_park, start_park_over,
}

with test_tabs

const first_original = "ADJACENT SIGNS MUST NEVER USE THE LETTER E"

test "wordings, open gates and the current park outlast a reload" {
  tab = open_tab("/")
  solve_first_park(tab)
  tab.click("Next park")
  tab.reload()
  expect tab.texts(css("#park-name")) == ["Duck Pond"] and gates(tab) == "CLOSED"
  expect tab.texts(css("nav .open")) == ["1"]
  tab.click("Welcome Green")
  expect on_board(tab, 1) == "NO E ON RED SIGNS" and gates(tab) == "OPEN"
}

test "each park has its own drafts, and a smaller park can follow a larger one" {
  tab = open_tab("/")
  tab.type("Wording", "half a thought")
  tab.click("Gadsby Garden")
  expect tab.value("Wording") == "every sign must avoid the letter e "
  tab.click("Sign 4")
  tab.click("Welcome Green")
  expect tab.value("Wording") == "half a thought"
}

test "starting over asks first, and only clears the one park" {
  tab = open_tab("/")
  expect tab.is_disabled("Start this park over")
  tab.click("Duck Pond")
  tab.type("Wording", "No N on signs in the pond")
  reword(tab, 2, "half a thought")
  tab.click("Welcome Green")
  solve_first_park(tab)
  tab.click("Start this park over")
  tab.press("escape")
  expect gates(tab) == "OPEN"

  start_park_over(tab)
  expect gates(tab) == "CLOSED" and on_board(tab, 1) == first_original
  expect tab.value("Wording").starts_with("adjacent")
  tab.click("Duck Pond")
  expect on_board(tab, 1) == "NO N ON SIGNS IN THE POND"
  tab.click("Sign 2")
  expect tab.value("Wording") == "half a thought"
}

test "two tabs share their work, and neither loses a half-written draft" {
  (left, right) = (open_tab("/"), open_tab("/"))
  reword(left, 3, "No twin")
  reword(left, 1, "No E on red signs")
  reword(right, 2, "Ban long words on any sign")
  reword(right, 1, "No E on ruby signs")
  right.click("Duck Pond")
  expect on_board(left, 2) == "BAN LONG WORDS ON ANY SIGN"
  expect left.value("Wording") == "no e on ruby signs "
  left.click("Sign 3")
  expect left.value("Wording") == "No twin"
}

test "saved wordings that cheat or are damaged don't reach the signs" {
  saved = each(
    `{"wordings": {"Welcome Green": ["No Q on me", "No Q on me", "No Q on me", "spare"]}}`,
    `{"last_park": "Atlantis", "wordings": {"Welcome Green": []}}`,
    `{"wordings": 7`,
  )
  tab = open_with_progress(saved)
  expect on_board(tab, 1) == first_original and gates(tab) == "CLOSED"
}

test "a park can still be opened when nothing can be saved" {
  tab = open_tab("/")
  tab.set_storage_full(true)
  solve_first_park(tab)
  expect gates(tab) == "OPEN"
}

test "every park can be played to the end with the passed wordings" {
  set_time_limit(180s)
  tab = open_tab("/")
  for at, puzzle in puzzles {
    expect tab.texts(css("#park-name")) == [puzzle.name] and gates(tab) == "CLOSED"
    for words in puzzle.park.passed {
      tab.type("Wording", words.join(" "))
      tab.press_in("Wording", "enter")
    }

    expect gates(tab) == "OPEN" and tab.count(css(".ribbon")) == 0
    expect tab.texts(css("#certificate small"))
      == List<Text>.filled(puzzle.park.size(), "Word for word what the inspector had on file.")
    expect tab.count(css("nav .open")) == at + 1
    expect tab.is_visible("Every park is open!") == (at == puzzles.size - 1)
    if at < puzzles.size - 1 { tab.click("Next park") }
  }
}

test "pressing and typing at random never breaks the page" {
  set_time_limit(180s)
  tab = open_tab("/")
  tab.click(each("Welcome Green", "Gossip Corner", "The Royal Park"))
  tab.run_random_steps(80)

  // The steps may have ended in the workshop or in My parks.
  if tab.address().contains("screen=") { tab.visit("/") }
  expect tab.count(css(".board")) >= 3 and tab.count(css("#verdict")) == 1
}

// A later version may know more words, while a tab of this one is still open.
test "rewording one sign doesn't erase a saved wording of another that can't be read here" {
  tab = open_with_progress(`{"wordings": {"Welcome Green": ["no e on cherry signs"]}}`)
  reword(tab, 2, "Ban long words on any sign")
  expect on_board(tab, 1) == first_original
  expect (tab.stored(:local, progress_key) else "").contains("no e on cherry signs")
}

test "trying another wording on a lawful sign doesn't lose the lawful one" {
  tab = open_tab("/")
  solve_first_park(tab)

  // This is the wrong order, but as it's typed its first six words go up on the sign.
  reword(tab, 1, "No letter E on red signs in the pond")
  expect on_board(tab, 1) == "NO LETTER E ON RED SIGNS" and gates(tab) == "CLOSED"
  expect (tab.stored(:local, progress_key) else "").contains("no e on red signs")

  if each(false, true) { tab.reload() }
  tab.click("Back to my lawful wording")
  expect on_board(tab, 1) == "NO E ON RED SIGNS" and gates(tab) == "OPEN"
  expect tab.value("Wording") == "no e on red signs "
  expect not tab.is_visible("Back to my lawful wording")
}

test "a lawful wording is only offered back on its own sign, and not after starting over" {
  tab = open_tab("/")
  reword(tab, 2, "Ban long words on any sign")
  tab.type("Wording", "Ban huge words on any sign")
  expect tab.is_visible("Back to my lawful wording")
  tab.click("Sign 1")
  expect not tab.is_visible("Back to my lawful wording")

  start_park_over(tab)
  tab.click("Sign 2")
  expect not tab.is_visible("Back to my lawful wording")
}

test "a half-written draft outlasts a reload" {
  tab = open_tab("/")
  reword(tab, 3, "No twin runes on signs about")
  tab.reload()
  tab.click("Sign 3")
  expect tab.value("Wording") == "No twin runes on signs about"
}

test "a draft that was discarded, or finished, doesn't come back at a reload" {
  tab = open_tab("/")
  reword(tab, 1, "No E on")
  tab.click("Back to what’s on the sign")
  reword(tab, 2, "Ban long words on any sign")
  tab.reload()
  expect tab.value("Wording") == "adjacent signs must never use the letter e "
  tab.click("Sign 2")
  expect tab.value("Wording") == "ban long words on any sign "
}

test "two tabs that draft the same sign each keep their own, and the later one is saved" {
  (left, right) = (open_tab("/"), open_tab("/"))
  left.type("Wording", "No E")
  expect right.value("Wording") == "No E"
  right.type("Wording", "Ban E")
  expect left.value("Wording") == "No E" and right.value("Wording") == "Ban E"
  expect open_tab("/").value("Wording") == "Ban E"
}

test "a saved draft or solution that cheats isn't taken at its word" {
  tab = open_with_progress(
    `{"drafts": [[["Welcome Green", 0], "No E on red signs"], [["Welcome Green", 1], "Ban"]],`
      + `"taken_down": [[["Welcome Green", 0], "No letter E on red signs"]]}`
  )
  expect tab.value("Wording").starts_with("adjacent") and on_board(tab, 1) == first_original
  expect not tab.is_visible("Back to my lawful wording")
  tab.click("Sign 2")
  expect tab.value("Wording") == "Ban"
}
