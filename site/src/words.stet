// How text becomes words, and words become text again. Nothing here knows the vocabulary.
import unicode

// How many characters a field for a wording holds. No sentence is as long.
pub const longest_wording = 240

// The space at the end leaves the field ready for another word.
pub fn field_text(words: [Text]) -> Text { words.map(word => "{word} ").join("") }

// The inspector pays no attention to capitals or punctuation, except that a list or a range of
// letters stays in one piece, as "a,e" or "a-m". That's never a word of the vocabulary.
pub fn split_words(text: Str) -> List<Text> { join_letter_lists(split_pieces(text)) }

// Of the words that `split_words` gives, only a list or a range of letters has a list mark in it.
pub fn has_letter_list(words: [Text]) -> Bool { words.any(word => word.chars.any(is_list_mark)) }

// A word with no punctuation round it, and the last list mark since the word before.
data Piece { list_mark: Char?, word: Text }

const apostrophe = ascii_set("'")

fn split_pieces(text: Str) -> List<Piece> {
  var pieces: List<Piece> = []
  var list_mark: Char? = none, spelled = ""

  // The space ends the last word.
  for c in "{text} ".chars {
    is_mark = is_list_mark(c)
    if c is '\'' | '‘' | '’' {
      spelled.push('\'')
    } else if is_mark or c.is_space() or is_silent_mark(c) {
      word = spelled.trim_chars(apostrophe).lower_ascii()
      if not word.is_empty() { pieces.push(Piece { list_mark: list_mark.take(), word }) }
      spelled = ""
      if is_mark { list_mark = c }
    } else if not unicode.is_default_ignorable(c) {
      spelled.push_char(c)
    }
  }

  pieces
}

// A list mark only counts between two single letters.
fn join_letter_lists(pieces: [Piece]) -> List<Text> {
  var words: List<Text> = []
  for at, piece in pieces {
    if piece.list_mark is some(mark)
        and at > 0
        and is_letter(pieces[at - 1].word)
        and is_letter(piece.word) {
      words[words.size - 1].add("{mark}{piece.word}")
    } else {
      words.push(piece.word)
    }
  }

  words
}

fn is_letter(word: Str) -> Bool { word.char_count() == 1 and word.chars.all(unicode.is_letter) }

// Commas and semicolons, with their wide, small, Chinese, Arabic, Armenian and Ethiopic forms, and
// the lookalikes of a semicolon, a hyphen and a dash that Unicode files elsewhere.
const list_marks = ",;，；﹐﹔、､﹑\u{60c}\u{61b}\u{55d}\u{1363}\u{1364}\u{37e}⁃⁓"

// Pd is Unicode's category for hyphens and dashes.
fn is_list_mark(c: Char) -> Bool {
  unicode.category(c).label == "Pd" or list_marks.chars.any(mark => mark == c)
}

// & and / stand for "and" and "or", so a sentence could mean something else without them.
fn is_silent_mark(c: Char) -> Bool {
  c is not '&' | '/' and unicode.category(c).label.starts_with("P")
}
