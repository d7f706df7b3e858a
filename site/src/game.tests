// Progress in the browser's storage: saving it, loading it and sharing it between tabs.
import test_tabs { css, open_tab }
import ./helpers { gates, on_board, open_with_progress, progress_key, reword, solve_first_park }

with test_tabs

const first_original = "ADJACENT SIGNS MUST NEVER USE THE LETTER E"

test "wordings, open gates and the current park outlast a reload" {
  tab = open_tab("/")
  solve_first_park(tab)
  tab.click("Next park")
  tab.reload()
  expect tab.texts(css("#park-name")) == ["Duck Pond"] and gates(tab) == "CLOSED"
  expect tab.texts(css("nav .open")) == ["1"]
  tab.click("Welcome Green")
  expect on_board(tab, 1) == "NO E ON RED SIGNS" and gates(tab) == "OPEN"
}

test "two tabs share their work, and neither loses a half-written draft" {
  (left, right) = (open_tab("/"), open_tab("/"))
  reword(left, 3, "No twin")
  reword(left, 1, "No E on red signs")
  reword(right, 2, "Ban long words on any sign")
  reword(right, 1, "No E on ruby signs")
  right.click("Duck Pond")
  expect on_board(left, 2) == "BAN LONG WORDS ON ANY SIGN"
  expect left.value("Wording") == "no e on ruby signs "
  left.click("Sign 3")
  expect left.value("Wording") == "No twin"
}

test "saved wordings that cheat or are damaged don't reach the signs" {
  saved = each(
    `{"wordings": {"Welcome Green": ["No Q on me", "No Q on me", "No Q on me", "spare"]}}`,
    `{"last_park": "Atlantis", "wordings": {"Welcome Green": []}}`,
    `{"wordings": 7`,
  )
  tab = open_with_progress(saved)
  expect on_board(tab, 1) == first_original and gates(tab) == "CLOSED"
}

// A later version may know more words, while a tab of this one is still open.
test "rewording one sign doesn't erase a saved wording of another that can't be read here" {
  tab = open_with_progress(`{"wordings": {"Welcome Green": ["no e on cherry signs"]}}`)
  reword(tab, 2, "Ban long words on any sign")
  expect on_board(tab, 1) == first_original
  expect (tab.stored(:local, progress_key) else "").contains("no e on cherry signs")
}

test "a saved draft or lawful wording that cheats isn't taken at its word" {
  tab = open_with_progress(
    `{"drafts": [[["Welcome Green", 0], "No E on red signs"], [["Welcome Green", 1], "Ban"]],`
      + `"taken_down": [[["Welcome Green", 0], "No letter E on red signs"]]}`
  )
  expect tab.value("Wording").starts_with("adjacent") and on_board(tab, 1) == first_original
  expect not tab.is_visible("Back to my lawful wording")
  tab.click("Sign 2")
  expect tab.value("Wording") == "Ban"
}
