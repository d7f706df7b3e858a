import ./visit { Visit }

test "every sign starts with tape on it, and the passed wordings open the gates" {
  for puzzle in puzzles {
    var visit = Visit(puzzle.park)
    for sign, words in puzzle.park.passed {
      expect not visit.are_gates_open()
      expect (puzzle.name, sign, visit.violations(sign).is_empty()) == (puzzle.name, sign, false)
      expect visit.hang(sign, words)
    }

    expect visit.are_gates_open()
  }
}

test "every order is for at least one sign" {
  for puzzle in puzzles {
    expect puzzle.park.orders.all(order => not order.audience.signs.is_empty())
  }
}

// Progress is saved under the park's name.
test "no two parks have the same name" {
  expect Set.of(puzzles.map(puzzle => puzzle.name)).size == puzzles.size
}
