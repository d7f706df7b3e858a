import test_tabs { BrowserTab, css, in_row, open_tab }
import ../catalog { puzzles }
import ../helpers {
  add_park, all_saved, copy_link, fill_in, gates, listed, on_board, open_on_phone, press_for,
  press_on, rename_park, reword, saved_key, solve_park, solve_tea_lawn, tamper,
}
import ../workshop/samples { tea_lawn, tea_lawn_with }
import ./link { read_link }

with test_tabs

const at_night = tea_lawn_with([:weather(:night)])

// Tea Lawn is being played, and is both the only one of My parks and the workshop's plan.
fn open_tea_lawn() -> BrowserTab {
  tab = open_tab("/")
  add_park(tab, at_night)
  tab
}

test "a renamed park keeps its number and its progress, and the workshop's plan keeps its name" {
  tab = open_tea_lawn()
  solve_tea_lawn(tab)
  rename_park(tab, 1, "  Cake Walk  ")
  if each(false, true) { tab.reload() }
  expect listed(tab) == ["Cake Walk No. 1: 2 signs · night · gates open"]

  tab.click("Play")
  expect tab.texts(css("#park-name")) == ["Cake Walk"]
  expect tab.has_text(css("#certificate"), "Cake Walk has been read")
  wordings: List<Text> = ["COBALT SIGNS MUST OMIT S", "NO E ON A RUBY BOARD"]
  expect [on_board(tab, 1), on_board(tab, 2)] == wordings
  expect tab.texts(css("#certificate strong")).map(it => it.upper_ascii()) == wordings
  tab.click("Workshop")
  expect tab.value("Name") == "Tea Lawn"
}

test "a second tab stays in the park, under its new name, with its wording and its draft" {
  first = open_tea_lawn()
  reword(first, 1, "COBALT SIGNS MUST OMIT S")
  reword(first, 2, "NO E ON")
  second = open_tab("/")
  second.click("Sign 2")
  rename_park(first, 1, "Cake Walk")
  expect second.texts(css("#park-name")) == ["Cake Walk"]
  expect on_board(second, 1) == "COBALT SIGNS MUST OMIT S" and second.value("Wording") == "NO E ON"

  second.type("Wording", "NO E ON A RUBY BOARD")
  rename_park(first, 1, "Bun Fight")
  expect second.has_text(css("#certificate"), "Bun Fight has been read")
}

test "a refused name stays in the field, and neither it nor cancelling changes anything" {
  tab = open_tea_lawn()
  press_for(tab, 1, "Rename")
  before = all_saved(tab)
  expect tab.value("New name") == "Tea Lawn" and tab.is_focused("New name")
  for typed in ["   ", "W".repeat(31)] {
    tab.type("New name", typed)
    expect tab.count(css("dialog [role=alert]")) == 0
    tab.click("Rename park")
    expect tab.texts(css("dialog [role=alert]")) == ["The park needs a name of 1 to 30 characters."]
    expect tab.value("New name") == typed and tab.is_focused("New name")
  }

  tab.type("New name", "Cake Walk")
  if each(false, true) { tab.click("Cancel") } else { tab.press("escape") }
  expect all_saved(tab) == before and tab.is_focused("Rename")

  tab.click("Rename")
  expect tab.value("New name") == "Tea Lawn" and tab.count(css("dialog [role=alert]")) == 0
  tab.click("Rename park")
  expect all_saved(tab) == before and tab.is_focused("Rename") and tab.count(css("dialog")) == 0
}

test "a renamed park's link has its new name, and leads back to it" {
  tab = open_tea_lawn()
  solve_tea_lawn(tab)
  rename_park(tab, 1, "Cake Walk")
  link = copy_link(tab)
  expect read_link(link[2..]) == tea_lawn_with([:weather(:night), :name("Cake Walk")]).tidied()

  friend = open_tab(link, browser: "friend")
  expect friend.texts(css("#park-name")) == ["Cake Walk"] and copy_link(friend) == link
  expect listed(friend) == ["Cake Walk No. 1: 2 signs · night · gates shut"]

  tab.visit(link)
  expect tab.has_text(css(".welcome"), "No. 1 in My parks.") and gates(tab) == "OPEN"
  expect listed(tab) == ["Cake Walk No. 1: 2 signs · night · gates open"]
}

test "a park can take the name of one of the eleven, and is copied to the workshop under it" {
  set_time_limit(120s)
  tab = open_tea_lawn()
  solve_park(tab, puzzles[1])
  expect not tab.is_visible("Rename")
  rename_park(tab, 1, "Duck Pond")
  expect listed(tab) == ["Duck Pond No. 1: 2 signs · night · gates shut"]
  expect tab.texts(css("nav .open")) == ["2"]

  tab.click("Copy to the workshop")
  expect tab.has_text(css("dialog"), "Its passed wordings will be on show")
  tab.click("Replace")
  expect tab.value("Name") == "Duck Pond"
}

test "a park that's no longer approved has no Rename button" {
  tab = open_tea_lawn()
  tab.click("My parks")
  expect tab.is_visible("Rename")
  tamper(tab, "navy signs must skip s", "BLUE SIGNS MUST SKIP S")
  expect listed(tab) == ["Tea Lawn No. 1: 2 signs · night · no longer approved"]
  expect not tab.is_visible("Rename")
}

test "a name that would list one park twice is refused, and can be corrected" {
  tab = open_tea_lawn()
  solve_tea_lawn(tab)
  add_park(tab, tea_lawn_with([:weather(:night), :name("test")]))
  before = all_saved(tab)
  rename_park(tab, 2, "Tea Lawn")
  expect tab.has_text(css("dialog [role=alert]"), "No. 1 is just like this park")
  expect all_saved(tab) == before

  tab.type("New name", "A Tea Lawn")
  tab.press("enter")
  expect tab.is_focused(in_row("No. 2", "Rename"))
  expect listed(tab) == [
    "Tea Lawn No. 1: 2 signs · night · gates open",
    "A Tea Lawn No. 2: 2 signs · night · gates shut",
  ]
}

test "a name that can't be saved is refused, until there's room" {
  tab = open_tab("/")
  is_park_saved = each(true, false)
  tab.set_storage_full(not is_park_saved)
  add_park(tab, at_night)
  tab.set_storage_full(true)
  rename_park(tab, 1, "A Longer Name")
  expect tab.has_text(css("dialog [role=alert]"), "couldn’t save the new name")
  expect tab.texts(css(".park h3")) == ["Tea Lawn No. 1"]

  tab.set_storage_full(false)
  tab.click("Rename park")
  tab.reload()
  expect listed(tab) == ["A Longer Name No. 1: 2 signs · night · gates shut"]
}

test "a tab that missed a park's removal or damage doesn't bring it back by renaming it" {
  tab = open_tea_lawn()
  press_for(tab, 1, "Rename")
  if each(false, true) {
    tab.store(:local, saved_key(tab), none, is_heard: false)
  } else {
    tamper(tab, "navy", "blue", is_heard: false)
  }

  before = all_saved(tab)
  tab.type("New name", "Cake Walk")
  tab.press("enter")
  expect all_saved(tab) == before and tab.has_text(css(".toasts"), "it wasn’t renamed")
  expect tab.count(css("dialog")) == 0 and tab.is_focused(css("#my-parks-name"))
}

test "a question that's open in another tab takes the new name, and can still be declined" {
  (first, second) = (open_tea_lawn(), open_tab("/"))
  reword(second, 1, "COBALT SIGNS MUST OMIT S")
  button = each("Start this park over", "Copy to the workshop", "Remove")
  if button != "Start this park over" { second.click("My parks") }
  second.click(button)
  expect second.has_text(css("dialog"), "Tea Lawn")
  rename_park(first, 1, "Cake Walk")
  expect second.has_text(css("dialog"), "Cake Walk") and not second.screen().contains("Tea Lawn")

  before = all_saved(second)
  second.press("escape")
  expect second.count(css("dialog")) == 0 and second.is_focused(button)
  expect all_saved(second) == before
}

test "a park that's renamed while the question is open goes to the workshop under its new name" {
  (first, second) = (open_tea_lawn(), open_tab("/"))
  press_for(second, 1, "Copy to the workshop")
  rename_park(first, 1, "Cake Walk")
  second.click("Replace")
  expect second.value("Name") == "Cake Walk"
}

test "a question that was asked afresh goes with Back, and can be asked again and accepted" {
  (first, second) = (open_tea_lawn(), open_tab("/"))
  press_for(second, 1, "Remove")
  rename_park(first, 1, "Cake Walk")
  second.back()
  rename_park(first, 1, "Bun Fight")
  expect second.count(css("dialog")) == 0

  press_for(second, 1, "Remove")
  rename_park(first, 1, "Cake Walk")
  second.click("Remove park")
  expect second.count(css("dialog")) == 0 and listed(first) == []
}

test "a park can be given the widest name by keyboard alone, and the list still fits a phone" {
  set_time_limit(180s)
  tab = open_tab("/")
  tab.resize(320, 640)
  add_park(tab, tea_lawn)
  press_on(tab, "My parks", "enter")
  press_on(tab, "Rename", "enter")
  fill_in(tab, "New name", "W".repeat(31))
  tab.press("enter")
  expect tab.is_visible("The park needs a name of 1 to 30 characters.")
  expect not tab.overflows_horizontally(css("dialog"))

  tab.press("backspace")
  tab.press("enter")
  expect tab.texts(css(".park h3")) == ["{"W".repeat(30)} No. 1"] and tab.is_focused("Rename")
  expect tab.count(css("dialog")) == 0 and not tab.overflows_horizontally(css("html, main > *"))

  tab.press("space")
  expect tab.is_focused("New name") and not tab.overflows_horizontally(css("dialog"))
  press_on(tab, "Cancel", "enter")
  expect tab.is_focused("Rename")
}

test "on a phone, a park can be renamed by touch" {
  set_time_limit(120s)
  tab = open_on_phone("/")
  add_park(tab, tea_lawn)
  tab.tap("My parks")
  tab.tap("Rename")
  tab.type("New name", "Cake Walk")
  tab.tap("Rename park")
  expect tab.texts(css(".park h3")) == ["Cake Walk No. 1"] and tab.is_focused("Rename")
}
