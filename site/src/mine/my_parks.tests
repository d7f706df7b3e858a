import test_tabs { css, open_blank_tab, open_tab }
import ../catalog { puzzles }
import ../helpers {
  add_park, all_saved, gates, listed, obstacles, on_board, press_for, progress_key, remove_park,
  reword, solve_park, solve_tea_lawn, start_park_over, tamper,
}
import ../workshop/samples { tea_lawn, tea_lawn_with }
import ./collection { key_prefix }

with test_tabs

test "parks that share a name are told apart, and nothing done to one changes another" {
  set_time_limit(120s)
  tab = open_tab("/")
  solve_park(tab, puzzles[1])
  add_park(tab, tea_lawn_with([:name("Duck Pond")]))
  add_park(tab, tea_lawn_with([:name("Duck Pond"), :weather(:night)]))
  first = "Duck Pond No. 1: 2 signs · morning · gates"
  second = "Duck Pond No. 2: 2 signs · night · gates shut"
  expect listed(tab) == ["{first} shut", second]

  press_for(tab, 2, "Play")
  reword(tab, 1, "NAVY SIGNS MUST OMIT S")
  press_for(tab, 1, "Play")
  solve_tea_lawn(tab)
  expect listed(tab) == ["{first} open", second]

  press_for(tab, 1, "Play")
  start_park_over(tab)
  expect listed(tab) == ["{first} shut", second] and tab.texts(css("nav .open")) == ["2"]

  remove_park(tab, 1)
  tab.reload()
  expect listed(tab) == [second] and tab.texts(css("nav .open")) == ["2"]
  press_for(tab, 2, "Play")
  expect on_board(tab, 1) == "NAVY SIGNS MUST OMIT S"
    and tab.has_text(css(".welcome"), "No. 2 in My parks.")
}

test "removing a park needs a yes, and takes its wordings and drafts with it" {
  tab = open_tab("/")
  add_park(tab, tea_lawn)
  solve_tea_lawn(tab)
  tab.type("Wording", "half a thought")
  press_for(tab, 1, "Remove")
  before = all_saved(tab)
  tab.press("escape")
  expect all_saved(tab) == before and listed(tab).size == 1

  remove_park(tab, 1)
  expect tab.is_focused(css("#my-parks-name")) and listed(tab) == []
  expect not (tab.stored(:local, progress_key) else "").contains("cobalt")
  add_park(tab, tea_lawn)
  tab.click("Sign 2")
  expect gates(tab) == "CLOSED" and tab.value("Wording") == "red signs must not use the letter e "
}

test "copying a park to the workshop warns of its answers, needs a yes, and gives the whole plan" {
  tab = open_tab("/")
  add_park(tab, tea_lawn)
  solve_tea_lawn(tab)
  tab.click("Workshop")
  tab.type("Name", "Half Done")
  press_for(tab, 1, "Copy to the workshop")
  expect tab.has_text(css("dialog"), "Its passed wordings will be on show")
  tab.press("escape")
  tab.click("Workshop")
  expect tab.value("Name") == "Half Done"

  press_for(tab, 1, "Copy to the workshop")
  tab.click("Replace")
  expect tab.value("Name") == "Tea Lawn" and tab.is_focused(css("#workshop-name"))
  tab.click("Add to My parks")
  expect gates(tab) == "OPEN" and listed(tab).size == 1
}

test "a saved park that's no longer approved says why, and can only be copied or removed" {
  tab = open_tab("/")
  add_park(tab, tea_lawn)
  tamper(tab, "navy signs must skip s", "BLUE SIGNS MUST SKIP S")
  if each(false, true) { tab.reload() }
  expect tab.texts(css("#park-name")) == ["Welcome Green"]

  reasons: List<Text> = ["BLUE in sign 1’s passed wording offends sign 2: it has the letter E."]
  expect listed(tab) == ["Tea Lawn No. 1: 2 signs · morning · no longer approved"]
  expect tab.texts(css(".obstacles li")) == reasons
  expect tab.texts(css(".park button")) == ["Copy to the workshop", "Remove"]
  tab.click("Copy to the workshop")
  tab.click("Replace")
  expect obstacles(tab) == reasons
  remove_park(tab, 1)
  expect listed(tab) == []
}

test "a saved park with two signs on one plot can be copied, as far as it fits" {
  tab = open_tab("/")
  add_park(tab, tea_lawn)
  tamper(tab, "top_middle", "top_left")
  press_for(tab, 1, "Copy to the workshop")
  expect tab.texts(css(".obstacles li"))
    == ["Its signs and paths don’t fit the workshop’s six plots."]
  tab.click("Replace")
  expect on_board(tab, 1) == "BLUE SIGNS MUST NEVER USE THE LETTER S" and on_board(tab, 2) == ""
}

test "a saved park that can't be read stays listed, and takes no other with it" {
  tab = open_blank_tab()
  tab.store(:local, "{key_prefix}0", `{"number": 1, "plan": 7`)
  tab.visit("/")
  add_park(tab, tea_lawn)
  expect listed(tab).map(it => it.cut(':').0)
    == ["Tea Lawn No. 1", "A park that can’t be read No. 2"]
  remove_park(tab, 2)
  expect listed(tab).size == 1 and tab.stored(:local, "{key_prefix}0") is none
}
