import ./audience { Audience }
import ./ban { Ban }
import ./words { split_words }

const orders: List<Order> = [
  Order { audience: Audience { signs: [1] }, ban: Ban { feature: :has('e') } },
  Order { audience: Audience { signs: [0, 1, 2] }, ban: Ban { feature: :longer_than(6) } },
  Order {
    audience: Audience { signs: [0, 1, 2], topic: :signs },
    ban: Ban { feature: :double_letter },
  },
]

fn tape(sign: Int, text: Str) -> List<(Int, Int)> {
  inspect(orders, sign, split_words(text)).map(violation => (violation.at, violation.offended))
}

test "a word gets tape for each sign that it offends" {
  expect tape(1, "no letters on red signs") == [(1, 0), (1, 1), (1, 2), (3, 0)]
}

test "an order only reaches the signs that it's for" {
  expect tape(0, "no letters on red signs") == [(1, 1), (1, 2)]
  expect tape(0, "no letters on me") == [(1, 1)]
}

test "a word that's used twice gets tape twice" { expect tape(1, "red on red") == [(0, 0), (2, 0)] }

test "a blank sign breaks nothing" { expect tape(1, "").is_empty() }
