// What's kept between visits. It's only text, which is inspected again as it's loaded, so nothing
// in the browser's storage can change an order or open a gate.
import json { Json }
import ./inspection { Wording }
import ./puzzle { Puzzle }
import ./visit { Visit }
import ./vocabulary { split_words }

// Parks are known by their names.
pub data Progress { last_park: Text = "", wordings: Map<Text, List<Text>> = Map() }
pub Progress is Json

pub fn Progress.visit(self, puzzle: Puzzle) -> Visit {
  var visit = Visit(puzzle.park)
  saved = @wordings.get(puzzle.name) else return visit
  for sign, text in saved {
    if sign < visit.hung.size { visit.hang(sign, split_words(text)) }
  }

  visit
}

pub fn Progress.hang(edit self, puzzle: Puzzle, sign: Int, words: Wording) {
  var visit = @visit(puzzle)
  visit.hang(sign, words)
  @wordings[puzzle.name] = visit.hung.map(wording => wording.join(" "))
}

pub fn Progress.forget(edit self, puzzle: Puzzle) { _ = @wordings.swap_remove(puzzle.name) }
