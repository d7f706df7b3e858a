import test_tabs { BrowserTab, css, open_tab, wait }
import ../helpers { in_chromium }

with test_tabs

// The two ends of one of the chosen sign's ribbons, to the nearest ten units.
fn ribbon_ends(tab: BrowserTab, number: Int) -> List<Int> {
  path = tab.attribute(css(".in-front .ribbon:nth-child({number})"), "d") else ""
  numbers =
    path.replace("M", "").replace("Q", " ").split_text(" ").filter_map(part => part.to_float())
  [0, 1, 4, 5].map(at => (numbers[at] / 10.0).round().to_int_clamped(0, 100) * 10)
}

test "a ribbon runs from each offending word to the sign that it offends" {
  tab = open_tab("/")

  // Sign 1 has two violations, and the others have four each.
  expect tab.count(css(".ribbon")) == 10 and tab.count(css(".in-front .ribbon")) == 2

  // ADJACENT ends at (180, 375), and LETTER at (218, 435). Sign 2's number is at (376, 79), and
  // sign 3's is at (700, 343). Each has a radius of 17.
  expect ribbon_ends(tab, 1) == [180, 370, 370, 90]
  expect ribbon_ends(tab, 2) == [220, 430, 690, 350]

  tab.type("Wording", "No E on red signs")
  expect tab.count(css(".ribbon")) == 8 and tab.count(css(".in-front .ribbon")) == 0
}

// Every word has a piece of tape, and it's the style sheet that ties it on or drops it.
fn covered_words(tab: BrowserTab) -> List<Text> {
  wait(1s)
  words = tab.texts(css("#writing-1 .word"))
  tapes = tab.bounding_boxes(css("#writing-1 .tape rect"))
  var covered: List<Text> = []
  for at, box in tab.bounding_boxes(css("#writing-1 .word text")) {
    middle = box.y + box.height / 2.0
    if tapes[at].y < middle < tapes[at].y + tapes[at].height { covered.push(words[at]) }
  }

  covered
}

test "in a real browser, tape lies over the words that offend, and falls off the others" {
  set_time_limit(120s)
  tab = in_chromium(open_tab("/"))
  expect covered_words(tab) == ["ADJACENT", "LETTER"]
  tab.type("Wording", "No letter E on red signs")
  expect covered_words(tab) == ["LETTER"]
}

test "the inspector's face follows the verdict" {
  tab = open_tab("/")
  (text, mood) =
    each(("No E", "puzzled"), ("No A on me", "stern"), ("No E on red signs", "pleased"))
  tab.type("Wording", text)
  expect tab.attribute(css(".portrait"), "data-mood") == mood
}

test "a sign can be chosen by the keyboard" {
  tab = open_tab("/")
  tab.press_in("Sign 3", each("enter", "space"))
  expect tab.value("Wording").starts_with("placards that mention")
}
