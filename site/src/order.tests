import random
import ./audience { Topic }
import ./catalog { puzzles }
import ./layout { Post }
import ./model/dictionary { english_words, words_in }
import ./model/inspector { in_every_form, meaning_of }
import ./model/objections { objections_to_signs, objections_to_spelling }
import ./model/signs { Named, Speaker }
import ./model/spelling { specimens }
import ./model/wordings { babble, crowded_park, every_wording, in_every_inflection }
import ./words { split_words }

// The sentences below are on sign 1, whose neighbors are 0 and 3.
const park = Layout {
  posts: [
    Post { color: :red, ground: :lawn, column: 0, row: 0 },
    Post { color: :blue, ground: :pond, column: 2, row: 0 },
    Post { color: :red, ground: :pond, column: 4, row: 0 },
    Post { color: :green, ground: :flowers, column: 1, row: 2 },
    Post { color: :yellow, ground: :lawn, column: 3, row: 2 },
  ],
  paths: [(0, 1), (1, 3), (2, 4)],
}

fn reading(text: Str) -> Reading { read_sign(park, 1, split_words(text)) }

fn audience_of(who: Str) -> Audience {
  :understood(order) = reading("No E on {who}") else panic("can't read {who}")
  order.audience
}

test "each way to name signs finds the right ones" {
  (who, signs) = each<(Str, List<Int>)>(
    ("all signs", [0, 1, 2, 3, 4]),
    ("every other board", [0, 2, 3, 4]),
    ("me", [1]),
    ("this sign", [1]),
    ("ruby plaques", [0, 2]),
    ("anything painted gold", [4]),
    ("those in jade", [3]),
    ("signs in the pond", [1, 2]),
    ("other signs in the pond", [2]),
    ("red signs on the grass", [0]),
    ("green signs on the grass", []),
    ("my neighbors", [0, 3]),
    ("adjacent signs", [0, 3]),
    ("signs near me", [0, 3]),
    ("anything beside this sign", [0, 3]),
    ("my red neighbor", [0]),
    ("my neighbors and me", [0, 1, 3]),
    ("signs near me and this sign", [0, 1, 3]),
    ("yellow and blue signs", [1, 4]),
    ("all the yellow and blue signs", [1, 4]),
    ("all but red signs", [1, 3, 4]),
    ("signs on the lawn except my neighbors", [4]),
  )
  expect audience_of(who) == Audience { signs }
}

test "what a sign mentions is kept apart from what it is" {
  expect audience_of("red signs that mention colors") == Audience { signs: [0, 2], topic: :colors }
  expect audience_of("anything about boards").topic == Topic.signs
  expect audience_of("signs citing figures").topic == Topic.numbers
}

test "a sign comes under an order about a topic only while it mentions that" {
  (topic, mentions, silent) = each(
    ("signs", "No E on every plaque", "No E on my neighbors"),
    ("colors", "No E on ruby signs", "No E on signs in the roses"),
    ("colors", "No E on signs about hues", "No E on signs about signs"),
    ("numbers", "No fifth glyph on me", "No E on me"),
    ("numbers", "No words over six letters on me", "No long words on me"),
  )
  audience = audience_of("signs that mention {topic}")
  expect audience.includes(0, split_words(mentions))
  expect not audience.includes(0, split_words(silent))
}

test "every sentence pattern can give the same order" {
  text = each(
    "Red signs, do not show words with E!",
    "Red signs cannot contain E",
    "Red signs: shun E",
    "No E on red signs",
    "Ban E from red signs",
    "E is taboo on red signs",
    "Red signs may only use words without E",
    "Red signs must use only words without E",
    "Only words lacking E on red signs",
  )
  order = Order { audience: Audience { signs: [0, 2] }, ban: Ban { feature: :has('e') } }
  expect reading(text) == :understood(order)
}

test "a wording that can't be read says why" {
  expect reading("") == :unfinished
  expect reading("Red signs must not") == :unfinished
  expect reading("Red signs must kindly avoid E") == :unknown_word(3)
  expect reading("No words over 6 letters on me") == :unknown_word(3)
  expect reading("Red signs must use E") == :misplaced_word(4)
  expect reading("No A, E on me") == :letter_list(1)
  expect reading("Please no A-M on me") == :letter_list(0)
  expect reading("No tenth vowel on me") == :no_such_letter
}

test "whatever the patterns allow is read, and has only one meaning" {
  set_time_limit(120s)
  var dice = random.new(1)
  for _ in 0..3000 {
    words = babble(:order, edit dice)
    meant = read_sign(park, 1, words)
    expect meant is :understood(_) | :no_such_letter | :misleading(_)
    for sentence in parse(words).sentences {
      expect (words, interpret(sentence, park, 1)) == (words, meant)
    }
  }
}

fn agrees_with_model(order: Order, words: [Text]) -> Bool {
  meaning = meaning_of(crowded_park, 0, words) else return false
  subject = order.audience.topic.map(topic => copy topic.name)
  meaning.objections.is_empty()
    and meaning.named == Named { signs: order.audience.signs, subject }
    and specimens.all(word => order.ban.forbids(word) == meaning.banned.describes(word))
}

fn is_read_as_english(words: [Text]) -> Bool {
  match read_sign(crowded_park, 0, words) {
    :understood(order) => agrees_with_model(order, words)
    :no_such_letter => meaning_of(crowded_park, 0, words) is none
    :misleading(objection) => meaning_of(crowded_park, 0, words) is some(meaning)
      and is_among(objection, meaning.objections)
    else => false
  }
}

fn is_among(objection: Objection, expected: [objections.Objection]) -> Bool {
  expected.has(match objection {
    :not_one_sign(_, count) => :fits(count)
    :unclear_other | :unclear_letter(_) => :two_readings
  })
}

test "every form of sentence is read, and bans or allows as it does in English" {
  sentences = in_every_form("my red neighbors", each("long words", "words without double letters"))
  expect sentences.first_where(words => not is_read_as_english(words)) is none
}

test "whole sentences, in any synonyms, mean what they do in English" {
  set_time_limit(120s)
  var dice = random.new(3)
  sentences = List.filled_by(3000, _ => babble(:order, edit dice))
  expect sentences.first_where(words => not is_read_as_english(words)) is none

  used = Set.of(sentences.flat_map(words => words))
  expect english_words.keys().filter(word => not used.has(word)) == []
}

// The first of the phrases that's wrongly accepted, or refused for a reason that isn't true.
fn first_misjudged(layout: Layout, sign: Int, phrases: [List<Text>]) -> Text? {
  misjudged = phrases.first_where(phrase => {
    expected = objections_to_signs(Speaker { layout, sign }, phrase)
    match read_sign(layout, sign, words_in("no e on") + phrase) {
      :understood(_) => not expected.is_empty()
      :misleading(objection) => not is_among(objection, expected)
      else => true
    }
  })

  misjudged.map(phrase => phrase.join(" "))
}

test "every way to name a group is refused just when it speaks of one sign and doesn't fit one" {
  set_time_limit(180s)
  groups = every_wording(:group).flat_map(words => in_every_inflection(words))
  expect first_misjudged(crowded_park, 0, groups) is none
}

test "on every sign of every park, groups and subjects are refused just when a reader would object" {
  set_time_limit(120s)
  at = each(0..puzzles.size)
  layout = puzzles[at].park.layout
  var dice = random.new(at)
  for sign in 0..layout.posts.size {
    expect first_misjudged(layout, sign, List.filled_by(200, _ => babble(:who, edit dice))) is none
  }
}

test "every way to describe a spelling is refused just when it could be read two ways" {
  set_time_limit(180s)
  for phrase in every_wording(:what).flat_map(words => in_every_inflection(words)) {
    read = read_sign(park, 1, words_in("signs avoid") + phrase)
    if read == :no_such_letter { continue }
    is_right = (read is :understood(_)) == objections_to_spelling(phrase).is_empty()
    misjudged = if is_right { "" } else { phrase.join(" ") }
    expect misjudged == ""
  }
}

test "every kind of group is added to, and taken from, every other as a reader would allow" {
  groups = [
    "me",
    "myself",
    "this board",
    "signs near me",
    "anything beside this sign",
    "red signs",
    "other signs",
    "all the other red signs",
    "each other sign in the pond",
    "the other blue sign",
    "the green sign",
    "my neighbor",
  ]
  joint = each("and", "plus", "except")
  pairs = groups.flat_map(first => groups.map(second => words_in("{first} {joint} {second}")))
  expect first_misjudged(park, 1, pairs) is none
}

// The sentence with each word dropped, doubled, changed or swapped with the next, and with another
// word put in at each place.
fn near_misses(words: [Text], edit dice: random.Rng) -> List<List<Text>> {
  strays = english_words.keys()
  var misses: List<List<Text>> = []
  for at, word in words {
    (before, after, stray) = (words[..at], words[at + 1..], strays[dice.below(strays.size)])
    for middle in each_slip(word, stray) { misses.push(before + middle + after) }
    if after.first() is some(next) { misses.push(before + [next, word] + after[1..]) }
  }

  misses
}

fn each_slip(word: Text, stray: Text) -> List<List<Text>> {
  [[], [word, word], [stray], [stray, word], [word, stray]]
}

test "a sentence with a slip in it is refused, or else read as what it now says" {
  set_time_limit(120s)
  var dice = random.new(4)
  var understood = 0
  for _ in 0..200 {
    for words in near_misses(babble(:order, edit dice), edit dice) {
      :understood(order) = read_sign(crowded_park, 0, words) else continue
      misread = if agrees_with_model(order, words) { "" } else { words.join(" ") }
      expect misread == ""
      understood += 1
    }
  }

  expect understood > 200
}

test "any text at all can be read without a panic" (text: Text) { _ = reading(text) }
