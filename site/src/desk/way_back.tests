// "Back to my lawful wording".
import test_tabs { open_tab }
import ../helpers {
  gates, on_board, open_workshop, progress_key, reword, solve_first_park, solve_tea_lawn,
  start_park_over,
}
import ../workshop/samples { three_signs }

with test_tabs

test "trying another wording on a lawful sign doesn't lose the lawful one" {
  tab = open_tab("/")
  solve_first_park(tab)

  // This is the wrong order, but as it's typed its first six words go up on the sign.
  reword(tab, 1, "No letter E on red signs in the pond")
  expect on_board(tab, 1) == "NO LETTER E ON RED SIGNS" and gates(tab) == "CLOSED"
  expect (tab.stored(:local, progress_key) else "").contains("no e on red signs")

  if each(false, true) { tab.reload() }
  tab.click("Back to my lawful wording")
  expect on_board(tab, 1) == "NO E ON RED SIGNS" and gates(tab) == "OPEN"
  expect tab.value("Wording") == "no e on red signs "
  expect not tab.is_visible("Back to my lawful wording")
}

test "a lawful wording is only offered back on its own sign, and not after starting over" {
  tab = open_tab("/")
  reword(tab, 2, "Ban long words on any sign")
  tab.type("Wording", "Ban huge words on any sign")
  expect tab.is_visible("Back to my lawful wording")
  tab.click("Sign 1")
  expect not tab.is_visible("Back to my lawful wording")

  start_park_over(tab)
  tab.click("Sign 2")
  expect not tab.is_visible("Back to my lawful wording")
}

test "a lawful original is offered back until another lawful wording takes its place" {
  (navy, cobalt, blue) = ("NO Q ON NAVY SIGNS", "NO Q ON COBALT SIGNS", "NO Q ON BLUE SIGNS")
  tab = open_workshop(three_signs)
  tab.click("Add to My parks")
  solve_tea_lawn(tab)
  tab.click("Sign 3")
  expect gates(tab) == "OPEN" and not tab.is_visible("Back to my lawful wording")

  tab.type("Wording", blue)
  tab.reload()
  tab.click("Sign 3")
  expect gates(tab) == "CLOSED"
  tab.click("Back to my lawful wording")
  expect on_board(tab, 3) == navy and gates(tab) == "OPEN"

  tab.type("Wording", cobalt)
  tab.type("Wording", blue)
  tab.click("Back to my lawful wording")
  expect on_board(tab, 3) == cobalt

  start_park_over(tab)
  reword(tab, 3, blue)
  tab.click("Back to my lawful wording")
  expect on_board(tab, 3) == navy
}
