// The page's state: which sign is being reworded, and what the player has written.
import ./catalog { puzzles }
import ./draft { examine }
import ./visit { Visit }
import ./vocabulary { split_words }

pub live puzzle = puzzles[0]
pub var visit = Visit(puzzles[0].park)
pub var sign = 0

// What's in each sign's field. A sign keeps its last faithful wording while its draft is anything
// else, and a draft is kept while the player looks at other signs.
var drafts = Map<Int, Text>()

pub live text: Text = @drafts.get(@sign) else @visit.hung[@sign].join(" ")
pub live draft = examine(@puzzle.park, @sign, @text)

pub fn select_sign(chosen: Int) { @sign = chosen }

pub fn write(new_text: Str) {
  @drafts[@sign] = new_text
  @visit.hang(@sign, split_words(new_text))
}

// The space at the end leaves the field ready for another word.
pub fn write_words(words: [Text]) { write(words.map(word => "{word} ").join("")) }

pub fn discard_draft() { _ = @drafts.swap_remove(@sign) }

// The next sign after this one that still has tape on it.
pub live next_sign = List
  .filled_by(@visit.hung.size - 1, step => (@sign + step + 1) % @visit.hung.size)
  .first_where(other => not @visit.violations(other).is_empty())
