// What's kept between visits. It's only text, which is inspected again as it's loaded, so nothing
// in the browser's storage can change an order or open a gate.
import json { Json }
import ./inspection { Wording, inspect, is_obedient }
import ./park { Park }
import ./puzzle { Puzzle }
import ./visit { Visit }
import ./words { split_words }

// Parks are known by their keys, and a sign by its park and its index.
pub data Progress {
  last_park: Text = "",
  wordings: Map<Text, List<Text>> = Map(),
  // The last lawful wording that was taken down from each sign.
  taken_down: Map<(Text, Int), Text> = Map(),
  // What was left on the desk because it doesn't give its sign's order.
  drafts: Map<(Text, Int), Text> = Map(),
  // A wording that came down and was then cleared off the desk, so that it stays off.
  dismissed: Map<(Text, Int), Text> = Map(),
}

pub Progress is Json

pub fn Progress.visit(self, puzzle: Puzzle) -> Visit {
  claim result.park == puzzle.park

  // A sign gets its saved wording if that's faithful, and otherwise has its original.
  claim every sign, words in result.hung {
    words == match @wordings.get(puzzle.key)?.get(sign) {
      some(text) if puzzle.park.is_faithful(sign, split_words(text)) => split_words(text)
      else => puzzle.park.originals[sign]
    }
  }

  var visit = Visit(puzzle.park)
  saved = @wordings.get(puzzle.key) else return visit
  for sign, text in saved {
    if sign < visit.hung.size { visit.hang(sign, split_words(text)) }
  }

  visit
}

// This is blank for a sign that has never been reworded.
fn Progress.saved_text(self, puzzle: Puzzle, sign: Int) -> Text {
  @wordings.get(puzzle.key)?.get(sign) else ""
}

// What the sign said when it was last lawful, which may have been at the start.
pub fn Progress.solution(self, puzzle: Puzzle, sign: Int) -> Wording? {
  require 0 <= sign < puzzle.park.size()
  claim if result is some(words) {
    puzzle.park.is_faithful(sign, words) and is_obedient(puzzle.park.orders, sign, words)
  }

  if if_lawful(puzzle.park, sign, @saved_text(puzzle, sign)) is some(words) { return words }
  if @taken_down.get((puzzle.key, sign)) is some(text)
      and if_lawful(puzzle.park, sign, text) is some(words) {
    return words
  }

  original = puzzle.park.originals[sign]
  if inspect(puzzle.park.orders, sign, original).is_empty() { original } else { none }
}

fn if_lawful(park: Park, sign: Int, text: Str) -> Wording? {
  require 0 <= sign < park.size()

  spec is_lawful =
    park.is_faithful(sign, split_words(text)) and is_obedient(park.orders, sign, split_words(text))
  claim result == if is_lawful { some(split_words(text)) } else { none }

  words = split_words(text)
  if park.is_faithful(sign, words) and inspect(park.orders, sign, words).is_empty() {
    words
  } else {
    none
  }
}

// A saved draft that gives the right order is left out, or the desk would pass a wording that never
// went up.
pub fn Progress.draft(self, puzzle: Puzzle, sign: Int) -> Text? {
  require 0 <= sign < puzzle.park.size()

  text = try @drafts.get((puzzle.key, sign))
  if puzzle.park.is_faithful(sign, split_words(text)) { none } else { text }
}

// The wordings that another version of the page put up on this sign, and that this one refuses.
pub fn Progress.refused(self, puzzle: Puzzle, sign: Int) -> List<Text> {
  require 0 <= sign < puzzle.park.size()

  // Whether it was on the sign or was kept as its last lawful one, none is left out.
  claim every text: Text {
    result.has(text)
      == (is_refused(puzzle.park, sign, text)
        and (@saved_text(puzzle, sign) == text or @taken_down.get((puzzle.key, sign)) == text))
  }

  var saved: List<Text> = [@saved_text(puzzle, sign)]
  if @taken_down.get((puzzle.key, sign)) is some(text) and text != saved[0] { saved.push(text) }
  saved.filter(text => is_refused(puzzle.park, sign, text))
}

// The sign's saved wording, if that's refused and is still waiting on the desk.
pub fn Progress.came_down(self, puzzle: Puzzle, sign: Int) -> Text? {
  require 0 <= sign < puzzle.park.size()

  text = @saved_text(puzzle, sign)
  if @dismissed.get((puzzle.key, sign)) == text { return none }
  if is_refused(puzzle.park, sign, text) { text } else { none }
}

fn is_refused(park: Park, sign: Int, text: Str) -> Bool {
  require 0 <= sign < park.size()

  not text.is_empty() and not park.is_faithful(sign, split_words(text))
}

// A saved wording is always on its sign or on offer, and one that's on offer is never the solution.
pub proof fn no_wording_is_hidden(progress: Progress, puzzle: Puzzle, sign: Int) {
  require 0 <= sign < puzzle.park.size()

  spec text = progress.saved_text(puzzle, sign)
  claim if progress.visit(puzzle) returns visit {
    if progress.refused(puzzle, sign) returns refused {
      text.is_empty() or visit.hung[sign] == split_words(text) or refused.has(text)
    }
  }

  claim every refused in progress.refused(puzzle, sign) {
    progress.solution(puzzle, sign) != split_words(refused)
  }
}

// A sign that's lawful has a solution to go back to, however it came to be so, and `write` never
// leaves it without one.
pub proof fn lawful_signs_have_a_way_back(progress: Progress, puzzle: Puzzle, sign: Int) {
  require 0 <= sign < puzzle.park.size()

  claim if progress.visit(puzzle) returns visit {
    if progress.solution(puzzle, sign) returns solution {
      if is_obedient(puzzle.park.orders, sign, visit.hung[sign]) { solution is not none }
    }
  }
}

pub fn Progress.write(edit self, puzzle: Puzzle, sign: Int, text: Str) {
  require 0 <= sign < puzzle.park.size()
  claim differ_only_in(puzzle.key, self, old self)

  // A faithful wording is saved. No other text changes, even one that this build can't read.
  spec is_faithful = puzzle.park.is_faithful(sign, split_words(text))
  claim every other: Int {
    @saved_text(puzzle, other)
      == if other == sign and is_faithful {
        split_words(text).join(" ")
      } else {
        old @saved_text(puzzle, other)
      }
  }

  // Anything else becomes this sign's draft, and no other sign's.
  claim @draft(puzzle, sign) == if is_faithful { none } else { some(text) }
  claim every other: Int {
    other == sign or @drafts.get((puzzle.key, other)) == (old @drafts).get((puzzle.key, other))
  }

  // Whatever goes up, a solution is only ever replaced by another.
  claim every other in 0..puzzle.park.size() {
    if (old self).solution(puzzle, other) returns earlier {
      if @solution(puzzle, other) returns now {
        now == match if_lawful(puzzle.park, other, @saved_text(puzzle, other)) {
          some(lawful) => some(lawful)
          none => earlier
        }
      }
    }
  }

  words = split_words(text)
  if not puzzle.park.is_faithful(sign, words) {
    @drafts[(puzzle.key, sign)] = text
    return
  }

  @discard_draft(puzzle, sign)
  before = copy @saved_text(puzzle, sign)
  if if_lawful(puzzle.park, sign, before) is not none { @taken_down[(puzzle.key, sign)] = before }

  edit texts = @wordings.get_or_insert(puzzle.key, [])
  if texts.size <= sign { texts.grow_by(sign + 1 - texts.size, "") }
  texts[sign] = words.join(" ")
}

// Leaves the desk with just what's on the sign. A wording that came down stays on offer.
pub fn Progress.clear_desk(edit self, puzzle: Puzzle, sign: Int) {
  require 0 <= sign < puzzle.park.size()
  claim @draft(puzzle, sign) is none and @came_down(puzzle, sign) is none
  claim identical(self, Progress { ..old self, drafts: @drafts, dismissed: @dismissed })
  claim every place: (Text, Int) {
    if place != (puzzle.key, sign) {
      @drafts.get(place) == (old @drafts).get(place)
        and @dismissed.get(place) == (old @dismissed).get(place)
    }
  }

  @discard_draft(puzzle, sign)
  if @came_down(puzzle, sign) is some(text) { @dismissed[(puzzle.key, sign)] = text }
}

fn Progress.discard_draft(edit self, puzzle: Puzzle, sign: Int) {
  claim identical(self, Progress { ..old self, drafts: @drafts })
  claim every place: (Text, Int) {
    @drafts.get(place) == if place == (puzzle.key, sign) { none } else { (old @drafts).get(place) }
  }

  _ = @drafts.swap_remove((puzzle.key, sign))
}

pub fn Progress.forget(edit self, key: Text) {
  claim not @wordings.has(key)
  claim every sign: Int {
    not @taken_down.has((key, sign))
      and not @drafts.has((key, sign))
      and not @dismissed.has((key, sign))
  }

  claim differ_only_in(key, self, old self)

  _ = @wordings.swap_remove(key)
  @taken_down.retain((place, _) => place.0 != key)
  @drafts.retain((place, _) => place.0 != key)
  @dismissed.retain((place, _) => place.0 != key)
}

// No work is lost in any other park.
spec fn differ_only_in(key: Text, a: Progress, b: Progress) -> Bool {
  every other: Text {
    if other != key {
      a.wordings.get(other) == b.wordings.get(other) and every sign: Int {
        a.taken_down.get((other, sign)) == b.taken_down.get((other, sign))
          and a.drafts.get((other, sign)) == b.drafts.get((other, sign))
          and a.dismissed.get((other, sign)) == b.dismissed.get((other, sign))
      }
    }
  }
}
