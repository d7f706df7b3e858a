// Every step that page tests share. The plans that they use are in workshop/samples.tests.
// Signs and parks are numbered from 1, as on the page.
import json
import test_tabs { BrowserTab, css, in_row, open_blank_tab }
import ./mine/collection { key_prefix }
import ./puzzle { Puzzle }
import ./workshop/plan { Plan }

// Opening a tab.

pub const progress_key = "park-of-signs"
pub const workshop_key = "park-of-signs/workshop"

// `saved` is the JSON of a Progress, or text that only claims to be.
pub fn open_with_progress(saved: Str, browser: Str = "tab") -> BrowserTab {
  tab = open_blank_tab(browser: browser)
  tab.store(:local, progress_key, saved)
  tab.visit("/")
  tab
}

pub fn open_workshop(plan: Plan) -> BrowserTab {
  tab = open_blank_tab()
  tab.store(:local, workshop_key, json.encode(plan))
  tab.visit("/?screen=workshop")
  tab
}

pub fn open_on_phone(address: Str) -> BrowserTab {
  tab = open_blank_tab()
  tab.add_touch_screen()
  tab.resize(360, 700)
  tab.visit(address)
  tab
}

// The simulated browser doesn't have this setting, so it takes the test to Chromium, which has its
// own undo, and whose dialog moves the focus as it closes. It also stops the animations.
pub fn in_chromium(tab: BrowserTab) -> BrowserTab {
  tab.set_reduced_motion(true)
  tab
}

// By keyboard alone.

pub fn tab_to(tab: BrowserTab, target: Str) {
  for _ in 0..100 {
    if tab.is_focused(target) { return }
    tab.press("tab")
  }

  panic("Tab doesn't reach {target}")
}

pub fn press_on(tab: BrowserTab, target: Str, key: Str) {
  tab_to(tab, target)
  tab.press(key)
}

pub fn fill_in(tab: BrowserTab, target: Str, text: Str) {
  tab_to(tab, target)
  tab.type(target, text)
}

// In a park.

// What a sign says in the picture.
pub fn on_board(tab: BrowserTab, number: Int) -> Text {
  tab.texts(css("#writing-{number} .word")).join(" ")
}

pub fn gates(tab: BrowserTab) -> Text { tab.texts(css("#gates text")).join("") }

// The words on offer under the tiles.
pub fn tray(tab: BrowserTab) -> Text { tab.texts(css(".offer")).join(" ").lower_ascii() }

pub fn reword(tab: BrowserTab, number: Int, text: Str) {
  tab.click("Sign {number}")
  tab.type("Wording", text)
}

pub fn solve_first_park(tab: BrowserTab) {
  reword(tab, 1, "No E on red signs")
  reword(tab, 2, "Ban long words on any sign")
  reword(tab, 3, "No twin runes on signs about signs")
}

pub fn solve_tea_lawn(tab: BrowserTab) {
  reword(tab, 1, "COBALT SIGNS MUST OMIT S")
  reword(tab, 2, "NO E ON A RUBY BOARD")
}

// Goes to one of the eleven, and puts up its passed wordings.
pub fn solve_park(tab: BrowserTab, puzzle: Puzzle) {
  tab.click(puzzle.name)
  for sign, words in puzzle.park.passed { reword(tab, sign + 1, words.join(" ")) }
}

pub fn start_park_over(tab: BrowserTab) {
  tab.click("Start this park over")
  tab.click("Start over")
}

// In the workshop.

pub fn write_sign(tab: BrowserTab, number: Int, original: Str, passed: Str) {
  tab.click("Sign {number}")
  tab.type("Original wording", original)
  tab.type("Passed wording", passed)
}

// The obstacles that the workshop lists. It has to call the plan approved just when there are none.
pub fn obstacles(tab: BrowserTab) -> List<Text> {
  found = tab.texts(css("#approval li"))
  expect tab.texts(css("#approval h2"))
    == [if found.is_empty() { "Approved" } else { "Not approved yet" }]
  found
}

// The plan is put straight into storage, which works even while that's full.
pub fn add_park(tab: BrowserTab, plan: Plan) {
  tab.store(:local, workshop_key, json.encode(plan))
  tab.click("Workshop")
  tab.click("Add to My parks")
}

// In My parks.

// Goes to the list, and reads each park's heading and details.
pub fn listed(tab: BrowserTab) -> List<Text> {
  tab.click("My parks")
  (headings, details) = (tab.texts(css(".park h3")), tab.texts(css(".park p")))
  List.filled_by(headings.size, at => "{headings[at]}: {details[at]}")
}

// Presses a button in one park's row of the list.
pub fn press_for(tab: BrowserTab, number: Int, button: Str) {
  tab.click("My parks")
  tab.click(in_row("No. {number}", button))
}

pub fn remove_park(tab: BrowserTab, number: Int) {
  press_for(tab, number, "Remove")
  tab.click("Remove park")
}

pub fn rename_park(tab: BrowserTab, number: Int, name: Str) {
  press_for(tab, number, "Rename")
  tab.type("New name", name)
  tab.click("Rename park")
}

// Returns the link without its scheme and host.
pub fn copy_link(tab: BrowserTab) -> Text {
  tab.click("Copy link")
  expect tab.has_text(css(".toasts"), "The link has been copied.")
  (host, some(rest)) = (tab.copied() else "").cut_text("/#") else panic("that's no link")
  expect host.starts_with("http") and not host.has('?')
  "/#{rest}"
}

// In storage.

// Every key and text in the browser's storage.
pub fn all_saved(tab: BrowserTab) -> List<(Text, Text?)> {
  tab.stored_keys(:local).map(key => (key, tab.stored(:local, key)))
}

pub fn saved_key(tab: BrowserTab) -> Text {
  tab.stored_keys(:local).first_where(it => it.starts_with(key_prefix))
    else panic("no park is saved")
}

// Changes the one saved park, as another tab would.
pub fn tamper(tab: BrowserTab, before: Str, after: Str, is_heard: Bool = true) {
  key = saved_key(tab)
  text = (tab.stored(:local, key) else "").replace(before, after)
  tab.store(:local, key, text, is_heard: is_heard)
}
