import ./layout { Layout, Post }
import ./words { split_words }

const two_signs = Layout {
  posts: [
    Post { color: :red, ground: :lawn, column: 1, row: 1 },
    Post { color: :blue, ground: :pond, column: 3, row: 1 },
  ],
  paths: [(0, 1)],
}

const originals: List<Text> = ["Neighbors must not use E", "No long words on red signs"]

fn approve(first: List<Text>, passed: List<Text>) -> Park {
  Park.approve(
    two_signs,
    first.map(text => split_words(text)),
    passed.map(text => split_words(text)),
  )
}

fn start() -> Visit {
  Visit(approve(originals, ["No E on blue signs", "No big words on ruby signs"]))
}

test "a park is refused unless it comes with wordings that pass" {
  lawful = "No big words on ruby signs"
  expect approve(originals, [lawful]) fails :miscounted
  expect approve(["Keep off", lawful], ["Keep off", lawful]) fails :unreadable(0)
  expect approve(originals, ["No A on blue signs", lawful]) fails :unfaithful(0)
  expect approve(originals, ["No E on blue signs", "No big words on red signs"]) fails :unlawful(1)
}

test "the gates open when the last sign is lawful, and shut if it stops being so" {
  var visit = start()
  expect visit.hang(0, split_words("Ban E in the signs in the pond"))
  expect not visit.are_gates_open()
  expect visit.hang(1, split_words("Signs on turf must avoid big words"))
  expect visit.are_gates_open()
  expect visit.hang(1, split_words("Signs on turf must avoid huge words"))
  expect not visit.are_gates_open()
  expect visit.violations(1) == [Violation { at: 5, offended: 0 }]
}

test "a sign can't be made lawful by changing its order" {
  var visit = start()
  text = each(
    "",
    "Hello",
    "No A on blue signs",
    "No E on all signs",
    "No E on me",
    "No final E on blue signs",
    "Only words with E on blue signs",
    "No E on blue signs that cite signs",
  )
  expect not visit.hang(0, split_words(text))
  expect visit.hung == visit.park.originals
}
