import random
import ./catalog { puzzles }
import ./ban { Feature }
import ./draft { examine }
import ./model/dictionary { counting, words_in }
import ./model/inspector { meaning_of }
import ./model/spelling { specimens }
import ./model/wordings { babble }
import ./words { field_text }

// Sign 1 of Welcome Green bans the letter E on sign 2.
fn verdict_on(text: Str) -> Text {
  park = puzzles[0].park
  verdict_text(examine(park, 0, text), park.orders[0])
}

test "the inspector says what a wording means, and how that differs" {
  expect verdict_on("No A on red signs")
    == "That says “no letter A on sign 2”. The rule has to be “no letter E”."
  expect verdict_on("No E on all signs")
    == "That says “no letter E on signs 1, 2 and 3”. It has to be for sign 2."
  expect verdict_on("No E on red signs about hues")
    == "That says “no letter E on sign 2, if it mentions colors”. It has to be for sign 2."
  expect verdict_on("No tiny words on green signs")
    == "That says “no words under 3 letters on no sign at all”. It has to say “no letter E on sign 2”."
}

test "the inspector counts words, and not pieces of tape" {
  expect verdict_on("No letter E on red signs")
    == "That’s the right order, but 1 word breaks the law."
  expect verdict_on("E is forbidden on crimson signs")
    == "That’s the right order, but 2 words break the law."
  expect verdict_on("No E on red signs").ends_with("Lawful!")
}

test "the inspector says why a wording can't be read" {
  expect verdict_on(" ") == "A blank sign gives no order. Go on, write something."
  expect verdict_on("No E on") == "Yes? Do go on."
  expect verdict_on("No E please") == "“PLEASE” isn’t in my phrasebook."
  expect verdict_on("No words over 6 letters") == "Spell your numbers out, please."
  expect verdict_on("No E red signs") == "I lose the thread at “RED”."
  expect verdict_on("No sixth vowel on me") == "I know my alphabet, and there’s no such letter."
}

test "each rule and each offense has its words" {
  (ban, word, rule, offense) = each<(Ban, Str, Str, Str)>(
    (Ban { feature: :has('e') }, "the", "no letter E", "has the letter E"),
    (
      Ban { feature: :has('o'), is_required: true },
      "the",
      "only words with the letter O",
      "has no O",
    ),
    (Ban { feature: :starts_with('t') }, "the", "no words starting with T", "starts with T"),
    (Ban { feature: :ends_with('e') }, "the", "no words ending in E", "ends in E"),
    (
      Ban { feature: :starts_with('s'), is_required: true },
      "the",
      "only words starting with S",
      "doesn’t start with S",
    ),
    (
      Ban { feature: :ends_with('s'), is_required: true },
      "the",
      "only words ending in S",
      "doesn’t end in S",
    ),
    (
      Ban { feature: :double_letter, is_required: true },
      "the",
      "only words with double letters",
      "has no double letter",
    ),
    (Ban { feature: :double_letter }, "all", "no double letters", "has a double letter"),
    (Ban { feature: :longer_than(4) }, "boards", "no words over 4 letters", "has 6 letters"),
    (
      Ban { feature: :longer_than(2), is_required: true },
      "a",
      "no words under 3 letters",
      "has only 1 letter",
    ),
  )
  expect rule_text(ban) == rule and offense_text(ban, word) == offense
}

fn spelled_out(text: Str) -> List<Text> {
  words_in(text.lower_ascii()).map(word => {
    counting.first_where(row => row.0 == word.to_int()).map(row => row.1) else word
  })
}

// The player goes by these words, and never sees the ban itself.
test "a rule, as the inspector puts it, bans just the words that get tape" {
  var features: List<Feature> = [:double_letter]
  for letter in u8('a')..='z' {
    features += [:has(letter), :starts_with(letter), :ends_with(letter)]
  }

  for size in 1..10 { features.push(:longer_than(size)) }

  is_required = each(false, true)
  for feature in features {
    ban = Ban { feature, is_required }
    said = meaning_of(puzzles[0].park.layout, 0, spelled_out("{rule_text(ban)} on me"))
      else panic("the model can't read {rule_text(ban)}")
    expect specimens.filter(word => said.banned.describes(word) != ban.forbids(word)) == []
  }
}

test audience_text {
  Audience { signs: [] }                    => "no sign at all"
  Audience { signs: [4] }                   => "sign 5"
  Audience { signs: [0, 2] }                => "signs 1 and 3"
  Audience { signs: [0, 1, 2, 3, 4, 5] }    => "signs 1, 2, 3, 4, 5 and 6"
  Audience { signs: [1], topic: :numbers }  => "sign 2, if it mentions numbers"
  Audience { signs: [1, 3], topic: :signs } => "signs 2 and 4, if they mention signs"
}

test "any text at all gets a verdict" (text: Text) { expect not verdict_on(text).is_empty() }

test "copying the inspector's own words gets an explanation" {
  text = each("no letter E on sign 2", "No E on sign two", "Signs 2 and 3 must avoid E")
  expect verdict_on(text).starts_with("Those numbers are for my own use.")
}

// Sign 1 is blue, and its one neighbor is red. No sign is green.
test "the inspector says how many signs fit a group that speaks of one" {
  expect verdict_on("No E on the green sign")
    == "“THE GREEN SIGN” means a single sign, but no sign fits."
  expect verdict_on("No E on my neighbor but the other sign")
    == "“THE OTHER SIGN” means a single sign, but 2 signs fit. Say which, or use a plural or “EVERY”."
}

test "the inspector says what to write in place of a phrase with two readings" {
  expect verdict_on("No words with a letter after D on red signs")
    == "“A LETTER AFTER D” could be read two ways. Write “THE LETTER AFTER D”, or just “LETTER AFTER D”."
  expect verdict_on("Red signs must avoid an initial second vowel")
    .ends_with("Write “THE INITIAL SECOND VOWEL”, or just “INITIAL SECOND VOWEL”.")
  expect verdict_on("No E on red signs and the other sign")
    == "“OTHER” could be read two ways: other than this sign, or other than the first group. Write the group with “OTHER” first, or name its signs without that word."
}

test "ANY, EACH, EVERY and ALL get the same answer as A in front of a letter's place" {
  word = each("A", "ANY", "EACH", "EVERY", "ALL")
  letter = each("FIFTH LETTER", "LETTER AFTER D", "FINAL SECOND VOWEL", "INITIAL RUNE BEFORE F")
  answer = "“{word} {letter}” could be read two ways. Write “THE {letter}”, or just “{letter}”."
  expect verdict_on("Red signs must avoid {word} {letter}") == answer
  expect verdict_on("No {word} {letter} on red signs") == answer
}

test "a quantifier that's out of place for another reason isn't said to have two readings" {
  expect verdict_on("No words with any fifth letter on red signs").contains("two ways")
  expect verdict_on("No words with any E on red signs") == "I lose the thread at “ANY”."
  expect verdict_on("No E on signs in any pond") == "I lose the thread at “ANY”."
}

test "an article that leaves a letter clear is let be" {
  what = each("an E", "a letter E", "a word with the fifth letter", "a word with second vowel")
  expect examine(puzzles[0].park, 0, "Red signs must avoid {what}").is_faithful()
}

// What may come between two words. The first have a comma, a semicolon, a hyphen or a dash in them.
const listing_gaps: List<Text> = [
  ",", ", ", " ; ", "-", " - ", "--", "‐", "‑", " – ", "—", "，", "、", "；", "\u{60c}", `", "`,
  "','", "’ , ‘", "., ", "),(", ",\n", "\u{200b},\u{a0}", ", ' ",
]

const plain_gaps: List<Text> = [" ", ". ", ": ", "!", ` "`, "” ", "' '", " (", "…", "_", " \u{ad}"]

test "a wording is refused as a list just when two single letters have such a mark between them" {
  set_time_limit(120s)
  park = puzzles[0].park
  var dice = random.new(3), lists = 0
  for _ in 0..2000 {
    var words = babble(:order, edit dice)

    // A letter of any kind may get another in front of it, which is most often A.
    if words.find_where(word => word.size == 1) is some(at) {
      for _ in 0..dice.below(3) { words.insert(at, ["a", "a", "a", "b", "é"][dice.below(5)]) }
    }

    var text = "", is_list = false
    for at, word in words {
      has_mark = dice.below(2) == 0
      gaps = if has_mark { listing_gaps } else { plain_gaps }
      text.add(gaps[dice.below(gaps.size)] + word.upper_ascii())
      if has_mark and at > 0 and words[at - 1].char_count() == 1 and word.char_count() == 1 {
        is_list = true
      }
    }

    draft = examine(park, 0, text)
    expect (text, verdict_on(text).contains("lists or ranges of letters")) == (text, is_list)
    if is_list {
      expect draft.verdict is :unreadable(:letter_list(_))
      lists += 1
    } else {
      expect draft == examine(park, 0, words.join(" "))
    }

    // The page writes wordings back from their words, in the field, in storage and in links.
    expect examine(park, 0, field_text(draft.words)) == draft
  }

  expect lists > 200
}
