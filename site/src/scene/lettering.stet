// Sets a wording on a board. Each word's place is worked out here, and not by the browser, so that
// tape can be tied to it.
import ./geometry { board_height, board_width, header_height }

const margin = 13.0
const line_spacing = 1.3
const word_spacing = 0.48

// The widths of A to Z in Helvetica Bold, in thousandths of the font's size. The picture stretches
// each word to its width, in case the font is another.
const capital_widths = [
  722, 722, 722, 722, 667, 611, 778, 722, 278, 556, 722, 611, 833,
  722, 778, 667, 778, 722, 667, 611, 722, 667, 944, 667, 667, 611,
]

// A sign in the workshop can have any character on it.
const other_width = 722

// `x` is the word's left edge and `y` is its middle, from the board's top left corner.
pub data SetWord { text: Text, x: F64, y: F64, width: F64 }
pub data Lettering { font_size: F64, words: List<SetWord> }

// Uses the largest letters that fit.
pub fn set_wording(words: [Text]) -> Lettering {
  var size = 23.0
  while not fits(words, size) { size -= 1.0 }

  lines = break_lines(words, size)
  line_height = size * line_spacing
  var y = (header_height + board_height - line_height * F64(lines.size - 1)) / 2.0 - 2.0
  var set: List<SetWord> = []
  for line in lines {
    var x = (board_width - line_width(line, size)) / 2.0
    for word in line {
      width = word_width(word, size)
      set.push(SetWord { text: word.upper_ascii(), x, y, width })
      x += width + size * word_spacing
    }

    y += line_height
  }

  Lettering { font_size: size, words: set }
}

fn fits(words: [Text], size: F64) -> Bool {
  height = F64(break_lines(words, size).size) * size * line_spacing
  height <= board_height - header_height - margin
    and words.all(word => word_width(word, size) <= board_width - 2.0 * margin)
}

fn break_lines(words: [Text], size: F64) -> List<List<Text>> {
  var lines: List<List<Text>> = []
  var line: List<Text> = []
  for word in words {
    room = board_width - 2.0 * margin - line_width(line, size) - size * word_spacing
    if not line.is_empty() and word_width(word, size) > room { lines.push(replace(edit line, [])) }
    line.push(word)
  }

  lines + [line]
}

fn line_width(line: [Text], size: F64) -> F64 {
  line.sum(word => word_width(word, size)) + F64(line.size - 1) * size * word_spacing
}

fn word_width(word: Str, size: F64) -> F64 {
  var width = 0
  for c in word.chars {
    width += if c is 'a'..='z' { capital_widths[Int(c) - Int('a')] } else { other_width }
  }

  F64(width) * size / 1000.0
}
