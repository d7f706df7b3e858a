// Finds the words that break the park's orders. Order `n` is the one that sign `n` gives.
import ./order { Order }

pub type Wording = List<Text>

// The word at index `at` of a wording breaks the order of the sign `offended`.
pub data Violation { at: Int, offended: Int }

// Returns every violation on one sign, from its first word to its last.
pub fn inspect(orders: [Order], sign: Int, words: [Text]) -> List<Violation> {
  // Tape is only tied to a word that really breaks an order that's meant for this sign.
  claim every violation in result {
    0 <= violation.at < words.size
      and 0 <= violation.offended < orders.size
      and orders[violation.offended].audience.includes(sign, words)
      and orders[violation.offended].ban.forbids(words[violation.at])
  }

  // No such word is missed, and it gets tape for each sign that it offends.
  claim every at in 0..words.size {
    every offended in 0..orders.size {
      if breaks(orders[offended], sign, words, at) { result.has(Violation { at, offended }) }
    }
  }

  claim is_in_reading_order(result)
  claim result.is_empty() == is_obedient(orders, sign, words)

  var found: List<Violation> = []
  for at, word in words {
    for offended, order in orders {
      if order.audience.includes(sign, words) and order.ban.forbids(word) {
        found.push(Violation { at, offended })
      }
    }
  }

  found
}

// The list goes word by word, and then sign by sign, so nothing is in it twice.
pub spec fn is_in_reading_order(violations: [Violation]) -> Bool {
  every later, b in violations {
    every a in violations[..later] { a.at < b.at or (a.at == b.at and a.offended < b.offended) }
  }
}

spec fn breaks(order: Order, sign: Int, words: [Text], at: Int) -> Bool {
  0 <= at < words.size and order.audience.includes(sign, words) and order.ban.forbids(words[at])
}

// There's such a word, and it really breaks the order of the sign that it's said to offend.
pub spec fn is_real(violation: Violation, orders: [Order], sign: Int, words: [Text]) -> Bool {
  0 <= violation.offended < orders.size
    and breaks(orders[violation.offended], sign, words, violation.at)
}

// No order that's meant for this sign forbids any of its words.
pub spec fn is_obedient(orders: [Order], sign: Int, words: [Text]) -> Bool {
  every order in orders {
    if order.audience.includes(sign, words) {
      every word in words { not order.ban.forbids(word) }
    }
  }
}
