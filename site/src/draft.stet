// What the inspector makes of the text in the player's field, which may be anything at all.
import ./inspection { Violation, Wording, inspect, is_in_reading_order, is_real }
import ./layout { Layout }
import ./order { Order, Reading, read_sign }
import ./park { Park }
import ./vocabulary { is_known }
import ./words { split_words }

pub type Verdict =
  | lawful
  // It gives the right order, but some of its words have tape on them.
  | unlawful
  | different_order(Order)
  | unreadable(Reading)

pub data Draft { words: Wording, violations: List<Violation>, verdict: Verdict }

pub fn examine(park: Park, sign: Int, text: Str) -> Draft {
  require 0 <= sign < park.size()

  claim terminates
  claim result.words == split_words(text)

  // The page hangs a draft that's called faithful, so that has to be just when the park takes it.
  claim result.is_faithful() == park.is_faithful(sign, result.words)

  // A refusal gives the reason that the reading found.
  claim match result.verdict {
    :different_order(order) => read_sign(park.layout, sign, result.words) == :understood(order)
    :unreadable(why) =>
      read_sign(park.layout, sign, result.words) == why and why is not :understood(_)
    else => true
  }

  // The desk cites every violation by a word of the vocabulary, once, and nothing else.
  claim every violation: Violation {
    result.violations.has(violation)
      == (is_real(violation, park.orders, sign, result.words)
        and is_known(result.words[violation.at]))
  }

  claim is_in_reading_order(result.violations)

  // So once a draft is on its sign, the desk cites exactly the tape that's tied there.
  claim if result.is_faithful() {
    result.violations == inspect(park.orders, sign, result.words)
  }

  // The inspector praises a wording exactly when the park would take it and tie no tape to it.
  claim (result.verdict == :lawful)
    == (park.is_faithful(sign, result.words)
      and inspect(park.orders, sign, result.words).is_empty())

  examine_among(park.layout, park.orders, sign, text)
}

// The same, for signs that needn't make up an approved park.
pub fn examine_among(layout: Layout, orders: [Order], sign: Int, text: Str) -> Draft {
  require 0 <= sign < orders.size

  words = split_words(text)
  violations = inspect(orders, sign, words)
  verdict: Verdict = match read_sign(layout, sign, words) {
    :understood(order) if order != orders[sign] => :different_order(order)
    :understood(_) => if violations.is_empty() { :lawful } else { :unlawful }
    other => :unreadable(other)
  }

  // The inspector has no opinion on the spelling of a word that isn't in the vocabulary.
  known = violations.filter(violation => is_known(words[violation.at]))
  Draft { words, violations: known, verdict }
}

pub fn Draft.is_faithful(self) -> Bool { @verdict is :lawful | :unlawful }

// The word at which the inspector stopped reading, if one is to blame.
pub fn Draft.stumbled_at(self) -> Int? {
  match @verdict {
    :unreadable(:unknown_word(at) | :misplaced_word(at) | :letter_list(at)) => at
    else => none
  }
}
