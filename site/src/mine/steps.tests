import json
import test_tabs { BrowserTab, css, in_row }
import ../helpers { reword }
import ../workshop/plan { Plan }
import ../workshop/samples { workshop_key }
import ./collection { key_prefix }

pub fn add_park(tab: BrowserTab, plan: Plan) {
  tab.store(:local, workshop_key, json.encode(plan))
  tab.click("Workshop")
  tab.click("Add to My parks")
}

// Presses a button in one park's row of the list.
pub fn press_for(tab: BrowserTab, number: Int, button: Str) {
  tab.click("My parks")
  tab.click(in_row("No. {number}", button))
}

// Goes to the list, and reads each park's heading and details.
pub fn listed(tab: BrowserTab) -> List<Text> {
  tab.click("My parks")
  (headings, details) = (tab.texts(css(".park h3")), tab.texts(css(".park p")))
  List.filled_by(headings.size, at => "{headings[at]}: {details[at]}")
}

pub fn solve_tea_lawn(tab: BrowserTab) {
  reword(tab, 1, "COBALT SIGNS MUST OMIT S")
  reword(tab, 2, "NO E ON A RUBY BOARD")
}

// Every key and text in the browser's storage.
pub fn all_saved(tab: BrowserTab) -> List<(Text, Text?)> {
  tab.stored_keys(:local).map(key => (key, tab.stored(:local, key)))
}

pub fn remove_park(tab: BrowserTab, number: Int) {
  press_for(tab, number, "Remove")
  tab.click("Remove park")
}

pub fn rename_park(tab: BrowserTab, number: Int, name: Str) {
  press_for(tab, number, "Rename")
  tab.type("New name", name)
  tab.click("Rename park")
}

// Returns the link without its scheme and host.
pub fn copy_link(tab: BrowserTab) -> Text {
  tab.click("Copy link")
  expect tab.has_text(css(".toasts"), "The link has been copied.")
  (host, some(rest)) = (tab.copied() else "").cut_text("/#") else panic("that's no link")
  expect host.starts_with("http") and not host.has('?')
  "/#{rest}"
}

// Changes the one saved park, as another tab would.
pub fn tamper(tab: BrowserTab, before: Str, after: Str, is_heard: Bool = true) {
  key = saved_key(tab)
  text = (tab.stored(:local, key) else "").replace(before, after)
  tab.store(:local, key, text, is_heard: is_heard)
}

pub fn saved_key(tab: BrowserTab) -> Text {
  tab.stored_keys(:local).first_where(it => it.starts_with(key_prefix))
    else panic("no park is saved")
}
