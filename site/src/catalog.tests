import ./inspection { inspect }
import ./model/inspector { laws_of, tape_on }
import ./park { Park }
import ./suggestions { alternatives }
import ./visit { Visit }

test "every sign starts with tape on it, and the passed wordings open the gates" {
  for puzzle in puzzles {
    var visit = Visit(puzzle.park)
    for sign, words in puzzle.park.passed {
      expect not visit.are_gates_open()
      expect (puzzle.name, sign, visit.violations(sign).is_empty()) == (puzzle.name, sign, false)
      expect visit.hang(sign, words)
    }

    expect visit.are_gates_open()
  }
}

test "the model's inspector passes every park too" {
  park = puzzles[each(0..puzzles.size)].park
  (laws, reworded) = (laws_of(park.layout, park.originals), laws_of(park.layout, park.passed))
  for sign, law in laws {
    expect reworded[sign].is_same_as(law)
    expect tape_on(laws, sign, park.passed[sign]) == []
  }
}

test "every path joins two different signs" {
  layout = puzzles[each(0..puzzles.size)].park.layout
  for (a, b) in layout.paths {
    expect a != b and 0 <= min(a, b) and max(a, b) < layout.posts.size
  }
}

test "every order is for at least one sign" {
  for puzzle in puzzles {
    expect puzzle.park.orders.all(order => not order.audience.signs.is_empty())
  }
}

// Progress has always been saved under the park's name.
test "no two parks have the same name, which is each one's key" {
  expect puzzles.all(puzzle => puzzle.key == puzzle.name)
  expect Set.of(puzzles.map(puzzle => puzzle.name)).size == puzzles.size
}

fn yields_to_synonyms(park: Park, sign: Int) -> Bool {
  words = park.originals[sign]
  inspect(park.orders, sign, words).all(violation => {
    alternatives(park.layout, sign, words, violation.at).any(other => {
      swapped = words[..violation.at] + [other] + words[violation.at + 1..]
      park.is_faithful(sign, swapped)
        and inspect(park.orders, sign, swapped).all(left => left.at != violation.at)
    })
  })
}

test "synonyms are enough for the first park, and for no other" {
  for at, puzzle in puzzles {
    is_easy = every sign in 0..puzzle.park.size() { yields_to_synonyms(puzzle.park, sign) }
    expect (puzzle.name, is_easy) == (puzzle.name, at == 0)
  }
}

test "a hint only sends the player to synonyms where they're enough, unless it says nearly" {
  for puzzle in puzzles {
    for sign, hint in puzzle.hints {
      if not hint.lower_ascii().contains("synonyms") { continue }
      is_true = yields_to_synonyms(puzzle.park, sign) != hint.contains("nearly")
      misleading = if is_true { "" } else { hint }
      expect misleading == ""
    }
  }
}
