import random
import ../layout { Color, Ground }
import ../model/dictionary { words_in }
import ../model/inspector { Meaning, meaning_of, tape_on }
import ../model/signs { Named }
import ./plan { Plot, blank_plan, sides }
import ./samples { misshapen_plans, tea_lawn, tea_lawn_with }

fn obstacles_to(plan: Plan) -> List<Obstacle> {
  obstacles = review(plan).obstacles
  expect (approve(plan) is not none) == obstacles.is_empty()
  obstacles
}

test "a name has 1 to 30 characters, not counting outer spaces" {
  for name in ["A", " A  ", "é".repeat(30), "🌳".repeat(30), "\u{a0} {"w".repeat(30)} "] {
    expect obstacles_to(tea_lawn_with([:name(name)])) == []
  }

  for name in ["", " \u{3000}", "w".repeat(31), "a{" ".repeat(29)}b", "Tea\nLawn"] {
    expect obstacles_to(tea_lawn_with([:name(name)])) == [:unnamed]
  }
}

test "a passed wording has to be lawful, and some original mustn't be" {
  expect obstacles_to(tea_lawn_with([:write(:top_left, :passed, "BLUE SIGNS MUST SKIP S")]))
    == [:unlawful_passed(0, Violation { at: 0, offended: 1 })]

  var plan = tea_lawn_with([:write(:top_left, :original, "NAVY SIGNS MUST SKIP S")])
  expect obstacles_to(plan) == []
  plan.apply(:write(:top_middle, :original, "NO E ON MY NEIGHBOR"))
  expect obstacles_to(plan) == [:starts_open]
}

test "a blank plan has no name, and nothing that can be read" {
  expect obstacles_to(blank_plan()) == [
    :unnamed, :unreadable_original(0), :unfaithful_passed(0), :unreadable_original(1),
    :unfaithful_passed(1),
  ]
}

test "a plan that the workshop couldn't have made is never approved" {
  for plan in misshapen_plans() { expect obstacles_to(plan) == [:misshapen] }
}

test "any plan at all can be reviewed" (plan: Plan) { _ = obstacles_to(plan) }

fn understood(layout: Layout, sign: Int, text: Str) -> Meaning? {
  meaning = try meaning_of(layout, sign, words_in(text))
  if meaning.objections.is_empty() { meaning } else { none }
}

// By the model's inspector, every original has to be understood, every passed wording has to be
// lawful and give its original's order, and some original has to have tape on it.
fn expected_obstacles(plan: Plan) -> List<Obstacle> {
  layout = plan.layout()
  silent = Meaning { named: Named { signs: [] }, banned: :doubled, objections: [] }
  meant = List.filled_by(plan.signs.size, at => understood(layout, at, plan.signs[at].original))
  laws = meant.map(meaning => meaning else silent)
  var found: List<Obstacle> = []
  var starts_open = true
  for sign, planned in plan.signs {
    if meant[sign] is none { found.push(:unreadable_original(sign)) }
    is_faulty = match (meant[sign], understood(layout, sign, planned.passed)) {
      (some(original), some(passed)) => not passed.is_same_as(original)
      (_, passed) => passed is none
    }

    if is_faulty { found.push(:unfaithful_passed(sign)) }
    for (at, offended) in tape_on(laws, sign, words_in(planned.passed)) {
      found.push(:unlawful_passed(sign, Violation { at, offended }))
    }

    if meant[sign] is none or tape_on(laws, sign, words_in(planned.original)) != [] {
      starts_open = false
    }
  }

  if starts_open { found.push(:starts_open) }
  found
}

// Originals and passed wordings, some of which only agree in certain parks.
const pairs: List<(Text, Text)> = [
  ("no z on signs", "no z on all signs"),
  ("ban q from me", "no q on me"),
  ("prohibit long words on this placard", "no long words on me"),
  ("no double letters on all signs", "no twin runes on signs"),
  ("no j on signs about colors", "no j on anything about hues"),
  ("no x on red signs", "no x on my neighbor"),
  ("no v on my neighbors", "no v on other signs"),
  ("no y on the sign in the pond", "no y on any sign in the pond"),
  ("keep off the grass", "no q on me"),
]

test "plans that are made at random meet just the obstacles that the model finds" {
  set_time_limit(120s)
  var dice = random.new(8)
  var approved = 0
  for _ in 0..1500 {
    var plan = tea_lawn
    for _ in 0..dice.below(7) { plan.apply(:add_sign(Plot.all[dice.below(6)])) }
    for _ in 0..dice.below(5) { plan.apply(:remove_sign(Plot.all[dice.below(6)])) }
    for _ in 0..dice.below(9) { plan.apply(:lay_path(sides[dice.below(7)])) }
    for edit sign in plan.signs {
      (sign.original, sign.passed) = pairs[dice.below(pairs.size)]
      (sign.color, sign.ground) = (Color.all[dice.below(4)], Ground.all[dice.below(3)])
    }

    expect (plan, obstacles_to(plan)) == (plan, expected_obstacles(plan))
    if approve(plan) is not none { approved += 1 }
  }

  expect approved > 50
}
