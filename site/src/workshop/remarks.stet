// What the inspector says about a plan.
import ../speech { offense_text, order_text, verdict_text }
import ./approval { Obstacle, Review, longest_name }
import ./plan { Version }

pub fn wording_remark(review: Review, sign: Int, version: Version) -> Text {
  if version == :original { original_remark(review, sign) } else { passed_remark(review, sign) }
}

// Tape on an original is no fault, since it's what the player has to get rid of.
fn original_remark(review: Review, sign: Int) -> Text {
  (draft, order) = (review.originals[sign], review.orders[sign])
  if not draft.is_faithful() { return verdict_text(draft, order) }

  taped = Set.of(draft.violations.map(violation => violation.at)).size
  tape = if taped == 0 { "no tape" } else { "tape on {taped.with_noun("word", "words")}" }
  "That says “{order_text(order)}”. It will start with {tape}."
}

fn passed_remark(review: Review, sign: Int) -> Text {
  draft = review.passed[sign]
  if not review.originals[sign].is_faithful() and draft.verdict is :different_order(order) {
    return "That says “{order_text(order)}”. I can’t pass it until I understand the original."
  }

  verdict_text(draft, review.orders[sign])
}

pub fn obstacle_text(review: Review, obstacle: Obstacle) -> Text {
  match obstacle {
    :unnamed => "The park needs a name of 1 to {longest_name} characters."
    :misshapen => "Its signs and paths don’t fit the workshop’s six plots."
    :unreadable_original(sign) if review.originals[sign].words.is_empty() =>
      "Sign {sign + 1} has no original wording."
    :unreadable_original(sign) =>
      "Sign {sign + 1}’s original wording isn’t understood. {original_remark(review, sign)}"
    :unfaithful_passed(sign) if review.passed[sign].words.is_empty() =>
      "Sign {sign + 1} has no passed wording."
    :unfaithful_passed(sign) => "Sign {sign + 1}’s passed wording doesn’t give its original’s order. {passed_remark(review, sign)}"
    :unlawful_passed(sign, violation) => {
      word = review.passed[sign].words[violation.at]
      "{word.upper_ascii()} in sign {sign + 1}’s passed wording offends sign {violation.offended + 1}: "
        + "it {offense_text(review.orders[violation.offended].ban, word)}."
    }
    :starts_open => "No original wording has tape on it, so the gates would start open."
  }
}
