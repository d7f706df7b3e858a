// How the inspector puts orders, offenses and verdicts into plain English.
import ./audience { Audience, Topic }
import ./ban { Ban }
import ./draft { Draft }
import ./objection { Objection }
import ./order { Order, Reading }
import ./vocabulary { Sense }

// As in "no letter E".
pub fn rule_text(ban: Ban) -> Text {
  opening = if ban.is_required { "only" } else { "no" }
  match ban.feature {
    :has(letter) if not ban.is_required => "no letter {capital(letter)}"
    :has(letter) => "only words with the letter {capital(letter)}"
    :starts_with(letter) => "{opening} words starting with {capital(letter)}"
    :ends_with(letter) => "{opening} words ending in {capital(letter)}"
    :double_letter if not ban.is_required => "no double letters"
    :double_letter => "only words with double letters"
    :longer_than(size) if not ban.is_required => "no words over {letters(size)}"
    :longer_than(size) => "no words under {letters(size + 1)}"
  }
}

// As in "signs 1 and 3".
pub fn audience_text(audience: Audience) -> Text {
  numbers = audience.signs.map(sign => "{sign + 1}")
  last = numbers.last() else return "no sign at all"
  is_one = numbers.size == 1
  signs = if is_one {
    "sign {last}"
  } else {
    "signs {numbers[..numbers.size - 1].join(", ")} and {last}"
  }

  topic = audience.topic else return signs
  "{signs}, if {if is_one { "it mentions" } else { "they mention" }} {topic.name}"
}

pub fn order_text(order: Order) -> Text {
  "{rule_text(order.ban)} on {audience_text(order.audience)}"
}

// What's wrong with a word that the ban forbids, as in "has 8 letters".
pub fn offense_text(ban: Ban, word: Str) -> Text {
  match (ban.feature, ban.is_required) {
    (:has(letter), false) => "has the letter {capital(letter)}"
    (:has(letter), true) => "has no {capital(letter)}"
    (:starts_with(letter), false) => "starts with {capital(letter)}"
    (:starts_with(letter), true) => "doesn’t start with {capital(letter)}"
    (:ends_with(letter), false) => "ends in {capital(letter)}"
    (:ends_with(letter), true) => "doesn’t end in {capital(letter)}"
    (:double_letter, false) => "has a double letter"
    (:double_letter, true) => "has no double letter"
    (:longer_than(_), false) => "has {letters(word.size)}"
    (:longer_than(_), true) => "has only {letters(word.size)}"
  }
}

// `wanted` is the order that the sign has to give.
pub fn verdict_text(draft: Draft, wanted: Order) -> Text {
  match draft.verdict {
    :lawful => "The same order, and not a word out of line. Lawful!"
    :unlawful => {
      taped = Set.of(draft.violations.map(violation => violation.at)).size
      "That’s the right order, but {taped.with_noun("word breaks", "words break")} the law."
    }
    :different_order(order) => "That says “{order_text(order)}”. {difference(order, wanted)}"
    :unreadable(reading) => confusion(reading, draft.words)
  }
}

fn difference(said: Order, wanted: Order) -> Text {
  if said.ban == wanted.ban { return "It has to be for {audience_text(wanted.audience)}." }
  if said.audience == wanted.audience { return "The rule has to be “{rule_text(wanted.ban)}”." }
  "It has to say “{order_text(wanted)}”."
}

fn confusion(reading: Reading, words: [Text]) -> Text {
  match reading {
    :letter_list(_) => "I don’t understand lists or ranges of letters. A sign can only name one."
    _ if calls_sign_by_number(words) => "Those numbers are for my own use. Name signs by their paint, their ground or their neighbors."
    :unknown_word(at) if is_digits(words[at]) => "Spell your numbers out, please."
    :unknown_word(at) => "{quoted(words[at])} isn’t in my phrasebook."
    :misplaced_word(at) => "I lose the thread at {quoted(words[at])}."
    :unfinished if words.is_empty() => "A blank sign gives no order. Go on, write something."
    :unfinished => "Yes? Do go on."
    :no_such_letter => "I know my alphabet, and there’s no such letter."
    :misleading(objection) => objection_text(objection)
    :understood(_) => panic("a wording that was understood was called unreadable")
  }
}

fn objection_text(objection: Objection) -> Text {
  match objection {
    :not_one_sign(phrase, 0) => "“{as_written(phrase)}” means a single sign, but no sign fits."
    :not_one_sign(phrase, count) => "“{as_written(phrase)}” means a single sign, but {count} signs fit. Say which, or use a plural or “EVERY”."
    :unclear_other => "“OTHER” could be read two ways: other than this sign, or other than the first group. Write the group with “OTHER” first, or name its signs without that word."
    :unclear_letter(phrase) => {
      letter = as_written(phrase[1..])
      "“{as_written(phrase)}” could be read two ways. Write “THE {letter}”, or just “{letter}”."
    }
  }
}

// The inspector speaks of "sign 2", so it's natural to try that on a sign.
fn calls_sign_by_number(words: [Text]) -> Bool {
  any at in 1..words.size {
    Topic.signs.is_raised_by(words[at - 1])
      and (is_digits(words[at]) or Sense.number.has(words[at]))
  }
}

fn is_digits(word: Str) -> Bool { word.bytes.all(c => c.is_digit()) }

pub fn as_written(words: [Text]) -> Text { words.join(" ").upper_ascii() }

pub fn quoted(word: Str) -> Text { "“{word.upper_ascii()}”" }

fn capital(letter: u8) -> Text { "{Char(letter)}".upper_ascii() }

fn letters(count: Int) -> Text { count.with_noun("letter", "letters") }
