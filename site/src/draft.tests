import random
import ./catalog { puzzles }
import ./model/inspector { laws_of, tape_on }
import ./model/wordings { babble }

fn cited(park: Park, sign: Int, words: [Text]) -> List<(Int, Int)> {
  examine(park, sign, words.join(" ")).violations.map(it => (it.at, it.offended))
}

test "any draft on any sign is cited for just what the model's inspector would cite" {
  at = each(0..puzzles.size)
  park = puzzles[at].park
  laws = laws_of(park.layout, park.originals)
  var dice = random.new(at)
  for sign, original in park.originals {
    for _ in 0..20 {
      sentence = babble(:order, edit dice)
      for words in [sentence, sentence + ["please"] + original] {
        expect cited(park, sign, words) == tape_on(laws, sign, words)
      }
    }
  }
}

// Sign 2 of Welcome Green may not use an E, a long word or, if it mentions signs, a double letter.
test "a word that isn't in the vocabulary isn't cited, though the words around it are" {
  expect cited(puzzles[0].park, 1, ["red", "geese", "every"]) == [(0, 0), (2, 0)]
}
