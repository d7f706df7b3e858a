// What a wording means, or why the inspector can't tell.
import ./audience { Audience, read_audience }
import ./ban { Ban, read_ban }
import ./layout { Layout }
import ./objection { Objection, find_objection, find_stray_quantifier }
import ./parser { Token, parse }
import ./vocabulary { is_known }
import ./words { has_letter_list }

pub data Order { audience: Audience, ban: Ban }

// `at` is the index of the first word that doesn't fit.
pub type Reading =
  | understood(Order)
  | unknown_word(at: Int)
  | misplaced_word(at: Int)
  // The wording has a list or a range of letters, though an earlier word may have stopped the
  // reading. An Objection is only for a sentence whose words are all in the vocabulary.
  | letter_list(at: Int)
  | unfinished
  | no_such_letter
  | misleading(Objection)

pub fn read_sign(layout: Layout, sign: Int, words: [Text]) -> Reading {
  // Only words of the vocabulary are understood, and only a word that's there is blamed.
  claim match result {
    :understood(_) | :no_such_letter | :misleading(_) => every word in words { is_known(word) }
    :unknown_word(at) => 0 <= at < words.size and not is_known(words[at])
    :misplaced_word(at) => 0 <= at < words.size and is_known(words[at])
    :letter_list(at) => 0 <= at < words.size and has_letter_list(words)
    :unfinished => true
  }

  claim terminates

  parsed = parse(words)
  if parsed.sentences.first() is some(sentence) { return interpret(sentence, layout, sign) }
  if parsed.fitted == words.size { return :unfinished }
  if has_letter_list(words) { return :letter_list(parsed.fitted) }
  if not is_known(words[parsed.fitted]) { return :unknown_word(parsed.fitted) }
  if find_stray_quantifier(words, parsed.fitted) is some(objection) {
    return :misleading(objection)
  }

  :misplaced_word(parsed.fitted)
}

fn interpret(sentence: [Token], layout: Layout, sign: Int) -> Reading {
  ban = read_ban(sentence) else return :no_such_letter
  if find_objection(sentence, layout, sign) is some(objection) { return :misleading(objection) }
  :understood(Order { audience: read_audience(sentence, layout, sign), ban })
}
