// A slow, plain reading of phrases such as "words ending in S". It shares nothing with the grammar
// or with ban.stet. It takes headwords, and returns none for whatever it can't make sense of.
import ./dictionary { cardinal, english_words, letters, ordinal }

// A kind of word.
pub type Spelling =
  | containing(Text)
  | starting(Text)
  | ending(Text)
  | doubled
  | at_least(Int)
  | at_most(Int)
  | anything_but(Spelling)

pub fn Spelling.describes(self, word: Str) -> Bool {
  match self {
    :containing(letter) => word.contains(letter)
    :starting(letter) => word.starts_with(letter)
    :ending(letter) => word.ends_with(letter)
    :doubled => letters.any(letter => word.contains("{letter}{letter}"))
    :at_least(size) => word.char_count() >= size
    :at_most(size) => word.char_count() <= size
    :anything_but(spelling) => not spelling.describes(word)
  }
}

pub fn read_spelling(phrase: [Text]) -> Spelling? {
  words = without_determiner(phrase)
  match words {
    ["long", "word" | "words"] => :at_least(7)
    ["short", "word" | "words"] => :at_most(2)
    ["initial", ..] => :starting(try read_letter(words[1..]))
    ["final", ..] => :ending(try read_letter(words[1..]))
    ["word" | "words", "starting", "with" | "on", ..] => :starting(try read_letter(words[3..]))
    ["word" | "words", "ending", "with" | "on", ..] => :ending(try read_letter(words[3..]))
    ["word" | "words", "without", ..] => :anything_but(try read_part(words[2..]))
    ["word" | "words", "with", ..] => read_length(words[2..]) else try read_part(words[2..])
    ["word" | "words", "of", ..] => read_length(words[2..])
    ["word" | "words", ..] => read_length(words[1..])
    else => read_part(words)
  }
}

// Something that a word may have in it.
fn read_part(words: [Text]) -> Spelling? {
  if without_determiner(words) is ["double", "letter" | "letters"] { return :doubled }
  :containing(try read_letter(words))
}

fn read_length(words: [Text]) -> Spelling? {
  match words {
    ["over" | "past", size, "letter" | "letters"] => :at_least(1 + try cardinal(size))
    ["more", "than", size, "letter" | "letters"] => :at_least(1 + try cardinal(size))
    ["under", size, "letter" | "letters"] => :at_most(-1 + try cardinal(size))
    ["fewer", "than", size, "letter" | "letters"] => :at_most(-1 + try cardinal(size))
    [size, "or", "more", "letters"] => :at_least(try cardinal(size))
    [size, "letter" | "letters", "or", "more"] => :at_least(try cardinal(size))
    [size, "or", "fewer", "letters"] => :at_most(try cardinal(size))
    [size, "letter" | "letters", "or", "fewer"] => :at_most(try cardinal(size))
    else => none
  }
}

const vowels: List<Text> = ["a", "e", "i", "o", "u"]

fn read_letter(phrase: [Text]) -> Text? {
  match without_determiner(phrase) {
    [letter] | ["letter", letter] => letters[try letters.find(letter)]
    [nth, "letter"] => letters.get(-1 + try ordinal(nth))
    [nth, "vowel"] => vowels.get(-1 + try ordinal(nth))
    ["letter", "after" | "past", letter] => letters.get(1 + try letters.find(letter))
    ["letter", "before", letter] => letters.get(-1 + try letters.find(letter))
    else => none
  }
}

// An A with nothing after it is the letter.
fn without_determiner(words: [Text]) -> [Text] {
  if words is ["the" | "a" | "all" | "every", _, ..] { words[1..] } else { words }
}

// Two bans that differ at all differ on one of these. They're all the words that a sign can say,
// each letter in each part of a word, and words of every length that can be asked for.
pub const specimens: List<Text> = english_words.keys()
  + letters.flat_map(it => [("{it}12"), "1{it}2", "12{it}", "1{it}{it}2", "{it}1{it}"])
  + List.filled_by(12, at => "abcdefghijkl"[..=at])
