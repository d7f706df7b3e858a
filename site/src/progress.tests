import json
import ./catalog { puzzles }

// With only two parks and three signs, random steps often meet.
type ParkIndex = Int where 0 <= it < 2
type SignIndex = Int where 0 <= it < 3
type Attempt = passed | original | nonsense
type Step = hang(ParkIndex, SignIndex, Attempt) | forget(ParkIndex) | reload

test "every sign keeps its last faithful and last lawful wordings, until its park is started over" (
  steps: List<Step>,
) {
  var progress = Progress {}
  var expected = puzzles.map(puzzle => puzzle.park.originals)
  var solved = Set<(Int, Int)>()
  for step in steps {
    match step {
      :hang(at, sign, attempt) => {
        words = match attempt {
          :passed => puzzles[at].park.passed[sign]
          :original => puzzles[at].park.originals[sign]
          :nonsense => split_words("No Q on me")
        }

        progress.write(puzzles[at], sign, words.join(" "))
        if attempt != :nonsense { expected[at][sign] = words }
        if attempt == :passed { solved.add((at, sign)) }
      }
      :forget(at) => {
        progress.forget(puzzles[at].key)
        expected[at] = puzzles[at].park.originals
        solved.retain(place => place.0 != at)
      }
      :reload => progress = json.decode<Progress>(json.encode(progress))
    }

    expect puzzles.map(puzzle => progress.visit(puzzle).hung) == expected
  }

  for at, puzzle in puzzles[..2] {
    for sign, passed in puzzle.park.passed {
      expect progress.last_lawful(puzzle, sign)
        == if solved.has((at, sign)) { some(passed) } else { none }
    }
  }
}
