// Finds the words that break the park's orders. Order `n` is the one that sign `n` gives.
import ./order { Order }

pub type Wording = List<Text>

// The word at index `at` of a wording breaks the order of the sign `offended`.
pub data Violation { at: Int, offended: Int }

// Returns every violation on one sign, from its first word to its last.
pub fn inspect(orders: [Order], sign: Int, words: [Text]) -> List<Violation> {
  // Tape is only tied to a word that really breaks an order that's meant for this sign.
  claim every violation in result {
    0 <= violation.at < words.size
      and 0 <= violation.offended < orders.size
      and orders[violation.offended].audience.includes(sign, words)
      and orders[violation.offended].ban.forbids(words[violation.at])
  }

  // No such word is missed, and it gets tape for each sign that it offends.
  claim every at in 0..words.size {
    every offended in 0..orders.size {
      if breaks(orders[offended], sign, words, at) { result.has(Violation { at, offended }) }
    }
  }

  claim result.is_empty() == is_obedient(orders, sign, words)

  var found: List<Violation> = []
  for at, word in words {
    for offended, order in orders {
      if order.audience.includes(sign, words) and order.ban.forbids(word) {
        found.push(Violation { at, offended })
      }
    }
  }

  found
}

spec fn breaks(order: Order, sign: Int, words: [Text], at: Int) -> Bool {
  0 <= at < words.size and order.audience.includes(sign, words) and order.ban.forbids(words[at])
}

// No order that's meant for this sign forbids any of its words.
pub spec fn is_obedient(orders: [Order], sign: Int, words: [Text]) -> Bool {
  every order in orders {
    if order.audience.includes(sign, words) {
      every word in words { not order.ban.forbids(word) }
    }
  }
}
