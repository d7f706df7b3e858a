// What's kept between visits. It's only text, which is inspected again as it's loaded, so nothing
// in the browser's storage can change an order or open a gate.
import json { Json }
import ./inspection { Wording, inspect, is_obedient }
import ./park { Park }
import ./puzzle { Puzzle }
import ./visit { Visit }
import ./words { split_words }

// Parks are known by their keys, and a sign by its park and its index.
pub data Progress {
  last_park: Text = "",
  wordings: Map<Text, List<Text>> = Map(),
  // The last lawful wording that each sign had before the one in `wordings`.
  earlier_lawful: Map<(Text, Int), Text> = Map(),
  // What was left on the desk because it doesn't give its sign's order.
  drafts: Map<(Text, Int), Text> = Map(),
  // A saved wording that's now refused and has been cleared off the desk, so that it stays off.
  refused_off_desk: Map<(Text, Int), Text> = Map(),
}

// These two keep the names that they were first saved under.
pub Progress is Json {
  earlier_lawful as "taken_down"
  refused_off_desk as "dismissed"
}

pub fn Progress.visit(self, puzzle: Puzzle) -> Visit {
  claim result.park == puzzle.park

  // A sign gets its saved wording if that's faithful, and otherwise has its original.
  claim every sign, words in result.hung {
    words == match @wordings.get(puzzle.key)?.get(sign) {
      some(text) if puzzle.park.is_faithful(sign, split_words(text)) => split_words(text)
      else => puzzle.park.originals[sign]
    }
  }

  var visit = Visit(puzzle.park)
  saved = @wordings.get(puzzle.key) else return visit
  for sign, text in saved {
    if sign < visit.hung.size { visit.hang(sign, split_words(text)) }
  }

  visit
}

// This is blank for a sign that has never been reworded.
fn Progress.saved_text(self, puzzle: Puzzle, sign: Int) -> Text {
  @wordings.get(puzzle.key)?.get(sign) else ""
}

// What the sign said when it was last lawful, which may have been at the start.
pub fn Progress.last_lawful(self, puzzle: Puzzle, sign: Int) -> Wording? {
  require 0 <= sign < puzzle.park.size()
  claim if result is some(words) {
    puzzle.park.is_faithful(sign, words) and is_obedient(puzzle.park.orders, sign, words)
  }

  park = puzzle.park
  if if_lawful(park, sign, split_words(@saved_text(puzzle, sign))) is some(words) { return words }
  if @earlier_lawful.get((puzzle.key, sign)) is some(text)
      and if_lawful(park, sign, split_words(text)) is some(words) {
    return words
  }

  if_lawful(park, sign, park.originals[sign])
}

fn if_lawful(park: Park, sign: Int, words: Wording) -> Wording? {
  require 0 <= sign < park.size()

  spec is_lawful = park.is_faithful(sign, words) and is_obedient(park.orders, sign, words)
  claim result == if is_lawful { some(words) } else { none }

  // Looking for tape comes first, since that's quicker than reading.
  if inspect(park.orders, sign, words).is_empty() and park.is_faithful(sign, words) {
    words
  } else {
    none
  }
}

// A saved draft that gives the right order is left out, or the desk would pass a wording that never
// went up.
pub fn Progress.draft(self, puzzle: Puzzle, sign: Int) -> Text? {
  require 0 <= sign < puzzle.park.size()

  text = try @drafts.get((puzzle.key, sign))
  if puzzle.park.is_faithful(sign, split_words(text)) { none } else { text }
}

// The wordings that another version of the page put up on this sign, and that this one refuses.
pub fn Progress.refused_wordings(self, puzzle: Puzzle, sign: Int) -> List<Text> {
  require 0 <= sign < puzzle.park.size()

  // Whether it was on the sign or was kept as its last lawful one, none is left out.
  claim every text: Text {
    result.has(text)
      == (is_refused(puzzle.park, sign, text)
        and (@saved_text(puzzle, sign) == text or @earlier_lawful.get((puzzle.key, sign)) == text))
  }

  var saved: List<Text> = [@saved_text(puzzle, sign)]
  if @earlier_lawful.get((puzzle.key, sign)) is some(text) and text != saved[0] { saved.push(text) }
  saved.filter(text => is_refused(puzzle.park, sign, text))
}

// The sign's saved wording, if that's refused and is still waiting on the desk.
pub fn Progress.refused_on_desk(self, puzzle: Puzzle, sign: Int) -> Text? {
  require 0 <= sign < puzzle.park.size()

  text = @saved_text(puzzle, sign)
  if @refused_off_desk.get((puzzle.key, sign)) == text { return none }
  if is_refused(puzzle.park, sign, text) { text } else { none }
}

fn is_refused(park: Park, sign: Int, text: Str) -> Bool {
  require 0 <= sign < park.size()

  not text.is_empty() and not park.is_faithful(sign, split_words(text))
}

// A saved wording is always on its sign or listed as refused, and then it's never the way back.
pub proof fn no_wording_is_hidden(progress: Progress, puzzle: Puzzle, sign: Int) {
  require 0 <= sign < puzzle.park.size()

  spec text = progress.saved_text(puzzle, sign)
  claim if progress.visit(puzzle) returns visit {
    if progress.refused_wordings(puzzle, sign) returns refused {
      text.is_empty() or visit.hung[sign] == split_words(text) or refused.has(text)
    }
  }

  claim every refused in progress.refused_wordings(puzzle, sign) {
    progress.last_lawful(puzzle, sign) != split_words(refused)
  }
}

// A sign that's lawful has a wording to go back to, however it came to be so, and `write` never
// leaves it without one.
pub proof fn lawful_signs_have_a_way_back(progress: Progress, puzzle: Puzzle, sign: Int) {
  require 0 <= sign < puzzle.park.size()

  claim if progress.visit(puzzle) returns visit {
    if progress.last_lawful(puzzle, sign) returns way_back {
      if is_obedient(puzzle.park.orders, sign, visit.hung[sign]) { way_back is not none }
    }
  }
}

pub fn Progress.write(edit self, puzzle: Puzzle, sign: Int, text: Str) {
  require 0 <= sign < puzzle.park.size()
  claim differ_only_in(puzzle.key, self, old self)

  // A faithful wording is saved. No other text changes, even one that this build can't read.
  spec is_faithful = puzzle.park.is_faithful(sign, split_words(text))
  claim every other: Int {
    @saved_text(puzzle, other)
      == if other == sign and is_faithful {
        split_words(text).join(" ")
      } else {
        old @saved_text(puzzle, other)
      }
  }

  // Anything else becomes this sign's draft, and no other sign's.
  claim @draft(puzzle, sign) == if is_faithful { none } else { some(text) }
  claim every other: Int {
    other == sign or @drafts.get((puzzle.key, other)) == (old @drafts).get((puzzle.key, other))
  }

  // Whatever goes up, a last lawful wording is only ever replaced by another.
  claim every other in 0..puzzle.park.size() {
    if (old self).last_lawful(puzzle, other) returns earlier {
      if @last_lawful(puzzle, other) returns now {
        now == match if_lawful(puzzle.park, other, split_words(@saved_text(puzzle, other))) {
          some(lawful) => some(lawful)
          none => earlier
        }
      }
    }
  }

  words = split_words(text)
  if not puzzle.park.is_faithful(sign, words) {
    @drafts[(puzzle.key, sign)] = text
    return
  }

  @discard_draft(puzzle, sign)
  before = copy @saved_text(puzzle, sign)
  if if_lawful(puzzle.park, sign, split_words(before)) is not none {
    @earlier_lawful[(puzzle.key, sign)] = before
  }

  edit texts = @wordings.get_or_insert(puzzle.key, [])
  if texts.size <= sign { texts.grow_by(sign + 1 - texts.size, "") }
  texts[sign] = words.join(" ")
}

// Leaves the desk with just what's on the sign. A refused wording stays on offer.
pub fn Progress.clear_desk(edit self, puzzle: Puzzle, sign: Int) {
  require 0 <= sign < puzzle.park.size()
  claim @draft(puzzle, sign) is none and @refused_on_desk(puzzle, sign) is none
  claim identical(self, Progress {
    ..old self,
    drafts: @drafts,
    refused_off_desk: @refused_off_desk,
  })

  claim every place: (Text, Int) {
    if place != (puzzle.key, sign) {
      @drafts.get(place) == (old @drafts).get(place)
        and @refused_off_desk.get(place) == (old @refused_off_desk).get(place)
    }
  }

  @discard_draft(puzzle, sign)
  if @refused_on_desk(puzzle, sign) is some(text) { @refused_off_desk[(puzzle.key, sign)] = text }
}

fn Progress.discard_draft(edit self, puzzle: Puzzle, sign: Int) {
  claim identical(self, Progress { ..old self, drafts: @drafts })
  claim every place: (Text, Int) {
    @drafts.get(place) == if place == (puzzle.key, sign) { none } else { (old @drafts).get(place) }
  }

  _ = @drafts.swap_remove((puzzle.key, sign))
}

pub fn Progress.forget(edit self, key: Text) {
  claim not @wordings.has(key)
  claim every sign: Int {
    not @earlier_lawful.has((key, sign))
      and not @drafts.has((key, sign))
      and not @refused_off_desk.has((key, sign))
  }

  claim differ_only_in(key, self, old self)

  _ = @wordings.swap_remove(key)
  @earlier_lawful.retain((place, _) => place.0 != key)
  @drafts.retain((place, _) => place.0 != key)
  @refused_off_desk.retain((place, _) => place.0 != key)
}

// No work is lost in any other park.
spec fn differ_only_in(key: Text, a: Progress, b: Progress) -> Bool {
  every other: Text {
    if other != key {
      a.wordings.get(other) == b.wordings.get(other) and every sign: Int {
        a.earlier_lawful.get((other, sign)) == b.earlier_lawful.get((other, sign))
          and a.drafts.get((other, sign)) == b.drafts.get((other, sign))
          and a.refused_off_desk.get((other, sign)) == b.refused_off_desk.get((other, sign))
      }
    }
  }
}
