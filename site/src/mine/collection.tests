import ../catalog { puzzles }
import ../workshop/plan { Change }
import ../workshop/samples { misshapen_plans, tea_lawn, tea_lawn_with }

fn add(edit texts: Texts, plan: Plan) -> Text {
  match place_for(texts, plan) {
    :known(key) => key
    :fresh(key, text) => {
      expect not texts.has(key) and key.starts_with(key_prefix)
      texts[key] = text
      key
    }
  }
}

test "none of the eleven has a key like one of my parks" {
  expect puzzles.all(puzzle => not puzzle.key.starts_with(key_prefix))
}

test "capitals, punctuation, outer spaces and the order that paths were laid in don't make a new park" {
  (across, down) =
    (Change.lay_path((:top_left, :top_middle)), Change.lay_path((:top_left, :bottom_left)))
  var texts: Texts = Map()
  first = add(edit texts, tea_lawn_with([:add_sign(:bottom_left), down]))
  again = tea_lawn_with([
    :name("  Tea Lawn "),
    :remove_path((:top_left, :top_middle)),
    :add_sign(:bottom_left),
    down,
    across,
    :write(:top_left, :passed, " Navy signs:  must skip “s”!"),
    :write(:top_left, :original, "blue signs must never use the letter s "),
  ])
  expect add(edit texts, again) == first and texts.size == 1
}

test "any other difference does, and each park gets its own key and number" {
  var moved = tea_lawn_with([:remove_path((:top_left, :top_middle))])
  moved.signs[1].plot = :top_right
  changes: List<Change> = [
    :name("Tea Lawn"),
    :name("tea lawn"),
    :name("Tea  Lawn"),
    :weather(:night),
    :paint(:top_left, :green),
    :ground(:top_left, :flowers),
    :remove_path((:top_left, :top_middle)),
    :write(:top_left, :original, "BLUE SIGNS MUST NOT USE THE LETTER S"),
    :write(:top_left, :passed, "NAVY SIGNS MUST OMIT S"),
  ]

  plans = changes.map(change => tea_lawn_with([change])) + [moved]
  var texts: Texts = Map()
  keys = plans.map(plan => add(edit texts, plan))
  entries = list_entries(texts)
  expect entries.map(entry => entry.key) == keys
  expect entries.map(entry => entry.number) == [1, 2, 3, 4, 5, 6, 7, 8, 9, 10]
  expect entries.map(entry => entry.plan) == plans.map(plan => some(plan.tidied()))

  _ = texts.swap_remove(keys[0])
  expect list_entries(texts) == entries[1..]
}

test "two tabs that add at the same moment save both parks, or the same one once" {
  var left: Texts = Map(), right: Texts = Map()
  expect add(edit left, tea_lawn) == add(edit right, tea_lawn)

  key = add(edit right, tea_lawn_with([:weather(:dusk)]))
  left[key] = right[key].replace(`"number":2`, `"number":1`)
  expect list_entries(left).map(entry => entry.number) == [1, 2]
}

test "a saved park that's been tampered with is listed, can't be played, and isn't overwritten" {
  var texts: Texts = Map()
  key = add(edit texts, tea_lawn)
  (before, after) = each(("navy", "blue"), ("morning", "fog"), ("\{", ""), ("Tea Lawn", ""))
  texts[key] = texts[key].replace(before, after)
  expect list_entries(texts).map(entry => entry.puzzle is none) == [true]

  other = add(edit texts, tea_lawn)
  expect list_entries(texts).filter_map(entry => entry.puzzle?.key) == [other] and texts.size == 2
}

test "a misshapen plan isn't played, nor taken for the one that it would be repaired to" {
  var texts: Texts = Map()
  for plan in misshapen_plans() + [tea_lawn] { _ = add(edit texts, plan) }
  expect list_entries(texts).filter_map(entry => entry.puzzle.map(_ => entry.number)) == [10]
}

fn rename(edit texts: Texts, key: Text, typed: Str) {
  texts[key] = renamed_text(texts, key, typed) else panic("it has that name already")
}

test "renaming changes just the name in what's saved, and drops its outer spaces" {
  (typed, name) = each<(Text, Text)>(
    ("  Cake Walk  ", "Cake Walk"),
    ("\u{a0}tea  lawn\t", "tea  lawn"),
    ("x", "x"),
    (" {"W".repeat(30)} ", "W".repeat(30)),
    ("🌳".repeat(30), "🌳".repeat(30)),
  )
  var texts: Texts = Map()
  key = add(edit texts, tea_lawn)

  // Even a plan that the page wouldn't have saved like this is left as it is.
  texts[key] = texts[key].replace("navy", "Navy,")
  expect renamed_text(texts, key, typed) == texts[key].replace("Tea Lawn", name)
}

test "a new name is held to the workshop's limits, and the present one needs no saving" {
  var texts: Texts = Map()
  key = add(edit texts, tea_lawn)
  for typed in ["", "   ", "W".repeat(31), "🇫🇷".repeat(16), "Cake\nWalk"] {
    expect renamed_text(texts, key, typed) fails :bad_name
  }

  expect renamed_text(texts, key, each("Tea Lawn", " Tea Lawn  ")) is none
}

test "only a playable park of mine can be renamed, even if its name is all that's wrong" {
  var texts: Texts = Map()
  key = add(edit texts, tea_lawn)
  expect renamed_text(texts, puzzles[0].key, "Cake Walk") fails :unplayable

  (before, after) = each(("navy", "blue"), ("\{", ""), ("Tea Lawn", ""))
  texts[key] = texts[key].replace(before, after)
  expect renamed_text(texts, key, "Cake Walk") fails :unplayable
}

test "parks may come to share a name, but not to be the same park" {
  var texts: Texts = Map()
  first = add(edit texts, tea_lawn)
  alike = add(edit texts, tea_lawn_with([:name("test")]))
  unlike = add(edit texts, tea_lawn_with([:name("test"), :weather(:night)]))
  expect renamed_text(texts, alike, " Tea Lawn") fails RenameRefusal.same_as(first)

  rename(edit texts, unlike, "Tea Lawn")
  expect list_entries(texts).filter_map(it => it.plan?.name) == ["Tea Lawn", "test", "Tea Lawn"]
}

test "a renamed park is found by its new name, and its old name makes another park" {
  var texts: Texts = Map()
  key = add(edit texts, tea_lawn)
  rename(edit texts, key, "Cake Walk")
  expect add(edit texts, tea_lawn_with([:name("Cake Walk")])) == key

  other = add(edit texts, tea_lawn)
  expect list_entries(texts).map(it => (it.key, it.number)) == [(key, 1), (other, 2)]
}

test "renaming keeps the order and the numbers of parks that two tabs gave the same number" {
  var texts: Texts = Map()
  keys = ["A", "B", "C"].map(name => add(edit texts, tea_lawn_with([:name(name)])))
  texts[keys[1]] = texts[keys[1]].replace(`"number":2`, `"number":1`)
  before = list_entries(texts).map(it => (it.key, it.number))
  rename(edit texts, keys[each(0..3)], each("0", "Z"))
  expect list_entries(texts).map(it => (it.key, it.number)) == before
}
