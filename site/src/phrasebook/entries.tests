import test_tabs { css, open_tab }
import ../catalog { puzzles }
import ../layout { Color, Ground, Post }
import ../model/dictionary { headword }
import ../model/wordings { crowded_park }
import ../order { Order, read_sign }
import ../words { split_words }

fn meaning(chapter: Chapter, example: Str) -> Order? {
  sentence = match chapter {
    :sentences => "{example}"
    :who => "No E on {example}"
    :what => "No {example} on me"
  }

  reading = read_sign(puzzles[0].park.layout, 0, split_words(sentence))
  :understood(order) = reading else return none
  order
}

test "the inspector can read every example" {
  for chapter in Chapter.all {
    for entry in entries(chapter) {
      for example in entry.examples { expect meaning(chapter, example) is not none }
    }
  }
}

test "every example of a sentence gives the same order, as the phrasebook says" {
  for example in sentences.flat_map(entry => entry.examples) {
    expect meaning(:sentences, example) == meaning(:sentences, "no E on red signs")
  }
}

test "the examples of one spelling all mean the same, as the phrasebook says" {
  for entry in ways_to_name_spellings {
    for example in entry.examples {
      expect meaning(:what, example) == meaning(:what, entry.examples[0])
    }
  }
}

// In the crowded park no paint has the same signs as a ground, as one may in a real park.
fn order_in_crowded_park(sentence: Str) -> Order {
  :understood(order) =
    read_sign(crowded_park, 0, split_words(sentence)) else panic("can't read {sentence}")
  order
}

fn signs_where(fits: fn(Int, Post) -> Bool) -> List<Int> {
  posts = crowded_park.posts
  List.filled_by(posts.size, sign => sign).filter(sign => fits(sign, posts[sign]))
}

// Each group that can be named at one stroke, and its heading.
fn plain_groups() -> Map<List<Int>, Text> {
  var groups = Map<List<Int>, Text>()
  groups[signs_where((_, _) => true)] = "All of them"
  for color in Color.all {
    groups[signs_where((_, post) => post.color == color)] = "By paint"
  }

  for ground in Ground.all {
    groups[signs_where((_, post) => post.ground == ground)] = "By ground"
  }

  groups[signs_where((sign, _) => crowded_park.are_neighbors(0, sign))] = "Neighbors"
  groups[signs_where((sign, _) => sign == 0)] = "Itself, or not"
  groups[signs_where((sign, _) => sign != 0)] = "Itself, or not"
  groups
}

fn heading_for_signs(example: Str) -> Text? {
  audience = order_in_crowded_park("No E on {example}").audience
  if audience.topic is not none { return "By subject" }
  groups = plain_groups()
  if groups.get(audience.signs) is some(heading) { return heading }

  is_pair = groups.any((first, _) => groups.any((second, _) => {
    audience.signs == signs_where((sign, _) => first.has(sign) or second.has(sign))
      or audience.signs == first.filter(sign => not second.has(sign))
  }))

  if is_pair and not audience.signs.is_empty() { "Two groups" } else { none }
}

fn heading_for_spelling(example: Str) -> Text? {
  ban = order_in_crowded_park("No {example} on me").ban
  match (ban.feature, ban.is_required) {
    (:has(_), false) => "A letter"
    (:has(_), true) => "A missing letter"
    (:longer_than(6), false) => "Long words"
    (:longer_than(2), true) => "Short words"
    (:starts_with(_), false) => "A first letter"
    (:ends_with(_), false) => "A last letter"
    (:double_letter, false) => "Double letters"
    else => none
  }
}

fn heading_for_sentence(example: Str) -> Text? {
  for word in split_words(example) {
    match headword(word) {
      "not" | "cannot" => return "Must not"
      "avoid" => return "Avoid"
      "no" => return "No"
      "ban" | "banned" => return "Ban"
      "only" => return "Only"
      else => continue
    }
  }

  none
}

test "every example on the page does what its heading says" with test_tabs {
  (title, chapter) =
    each<(Str, Chapter)>(("Sentences", :sentences), ("Which signs", :who), ("What to ban", :what))
  tab = open_tab("/")
  tab.click(title)
  expect tab.texts(css("#phrasebook dt")) == entries(chapter).map(entry => entry.title)
  for at, entry in entries(chapter) {
    examples = tab.texts(css("#phrasebook dl > :nth-child({at + 1}) .example"))
    expect not examples.is_empty()
    for example in examples {
      heading = match chapter {
        :sentences => heading_for_sentence(example)
        :who => heading_for_signs(example)
        :what => heading_for_spelling(example)
      }

      misfiled = if heading == entry.title { "" } else { "{example}, under {entry.title}" }
      expect misfiled == ""
    }
  }
}
