// What the inspector makes of the text in the player's field, which may be anything at all.
import ./inspection { Violation, Wording, inspect }
import ./order { Order, Reading, read_sign }
import ./park { Park }
import ./vocabulary { senses_of, split_words }

pub type Verdict =
  | lawful
  // It gives the right order, but some of its words have tape on them.
  | unlawful
  | different_order(Order)
  | unreadable(Reading)

pub data Draft { words: Wording, violations: List<Violation>, verdict: Verdict }

pub fn examine(park: Park, sign: Int, text: Str) -> Draft {
  require 0 <= sign < park.size()

  // The inspector praises a wording exactly when the park would take it and tie no tape to it.
  claim (result.verdict == :lawful)
    == (park.is_faithful(sign, result.words)
      and inspect(park.orders, sign, result.words).is_empty())

  words = split_words(text)
  violations = inspect(park.orders, sign, words)
  verdict: Verdict = match read_sign(park.layout, sign, words) {
    :understood(order) if order != park.orders[sign] => :different_order(order)
    :understood(_) => if violations.is_empty() { :lawful } else { :unlawful }
    other => :unreadable(other)
  }

  // The inspector has no opinion on the spelling of a word that isn't in the vocabulary.
  known = violations.filter(violation => not senses_of(words[violation.at]).is_empty())
  Draft { words, violations: known, verdict }
}

pub fn Draft.is_faithful(self) -> Bool { @verdict is :lawful | :unlawful }

// The word at which the inspector stopped reading, if one is to blame.
pub fn Draft.stumbled_at(self) -> Int? {
  match @verdict {
    :unreadable(:unknown_word(at)) | :unreadable(:misplaced_word(at)) => at
    else => none
  }
}
