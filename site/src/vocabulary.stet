// Every word that the inspector knows, in rows of synonyms.
import unicode

// The phrasebook keeps each row on one of these shelves.
pub type Shelf = bossing | signs | spelling | series

// A row is named after its first word, unless Stet reserves that name. A row on the `series` shelf
// isn't a row of synonyms: there, a word stands for its position.
pub table Sense | shelf: Shelf | text: Str {
  must          | :bossing     | "must shall should will"
  may           | :bossing     | "may can"
  do            | :bossing     | "do"
  negation      | :bossing     | "not never"
  cannot        | :bossing     | "cannot"
  use           | :bossing     | "use show contain display include carry"
  avoid         | :bossing     | "avoid omit skip shun drop"
  no            | :bossing     | "no"
  ban           | :bossing     | "ban forbid outlaw prohibit"
  are           | :bossing     | "is are"
  banned        | :bossing     | "banned forbidden taboo illegal unlawful"
  only          | :bossing     | "only just solely"
  on            | :bossing     | "on in upon amid among for from"
  the           | :bossing     | "the a an"

  signs         | :signs       | "signs notices boards placards plaques panels posts"
  sign          | :signs       | "sign notice board placard plaque panel post"
  everyone      | :signs       | "all any"
  apiece        | :signs       | "each every any"
  those         | :signs       | "those anything anybody whatever"
  other         | :signs       | "other"
  this          | :signs       | "this"
  me            | :signs       | "me myself"
  my            | :signs       | "my"
  neighbors     | :signs       | "neighbors neighbours neighbor neighbour"
  nearby        | :signs       | "nearby adjacent adjoining abutting"
  near          | :signs       | "near beside by touching"
  painted       | :signs       | "painted dyed tinted"
  red           | :signs       | "red crimson scarlet ruby"
  blue          | :signs       | "blue navy azure cobalt"
  green         | :signs       | "green jade emerald olive"
  yellow        | :signs       | "yellow gold amber lemon"
  lawn          | :signs       | "lawn grass turf"
  pond          | :signs       | "pond pool water lake"
  flowers       | :signs       | "flowers roses tulips blooms"
  plus          | :signs       | "and plus"
  but           | :signs       | "but except save excluding"
  that          | :signs       | "that which"
  mention       | :signs       | "mention mentions cite cites discuss discusses"
  about         | :signs       | "about citing mentioning regarding"
  colors        | :signs       | "colors colours hues tints"
  numbers       | :signs       | "numbers numerals figures amounts"

  words         | :spelling    | "words terms"
  word          | :spelling    | "word term"
  letters       | :spelling    | "letters glyphs runes symbols characters"
  letter        | :spelling    | "letter glyph rune symbol character"
  vowel         | :spelling    | "vowel"
  long          | :spelling    | "long lengthy big large huge"
  short         | :spelling    | "short tiny small brief little"
  double        | :spelling    | "double doubled twin"
  containing    | :spelling    | "with having containing"
  without       | :spelling    | "without lacking minus"
  of            | :spelling    | "of"
  starting      | :spelling    | "starting beginning opening"
  ending        | :spelling    | "ending finishing closing"
  initial       | :spelling    | "initial leading"
  final         | :spelling    | "final trailing"
  over          | :spelling    | "over above beyond past exceeding"
  under         | :spelling    | "under below beneath"
  more          | :spelling    | "more longer"
  fewer         | :spelling    | "fewer less shorter"
  than          | :spelling    | "than"
  either        | :spelling    | "or"
  following     | :spelling    | "after following past"
  preceding     | :spelling    | "before preceding"

  number        | :series      | "one two three four five six seven eight nine ten"
  ordinal       | :series      | "first second third fourth fifth sixth seventh eighth ninth tenth"
  alphabet      | :series      | "a b c d e f g h i j k l m n o p q r s t u v w x y z"
}

const rows: List<List<Text>> = Sense.all.map(sense => split_words(sense.text))

pub fn Sense.members(self) -> List<Text> { rows[Int(self)] }

pub fn Sense.has(self, word: Str) -> Bool { rows[Int(self)].has(word) }

// What a word in a series stands for, so that "five", "fifth" and "e" are all 5.
pub fn Sense.value(self, word: Str) -> Int {
  1 + (rows[Int(self)].find(word) else panic("the word isn't in this series"))
}

pub fn senses_of(word: Str) -> List<Sense> { Sense.all.filter(sense => sense.has(word)) }

pub fn is_known(word: Str) -> Bool {
  claim result == any sense: Sense { sense.has(word) }

  Sense.all.any(sense => sense.has(word))
}

// How many characters a field for a wording holds. No sentence is as long.
pub const longest_wording = 240

// The space at the end leaves the field ready for another word.
pub fn field_text(words: [Text]) -> Text { words.map(word => "{word} ").join("") }

const apostrophe = ascii_set("'")

// The inspector pays no attention to capitals or punctuation, except that a list or a range of
// letters stays in one piece, as "a,e" or "a-m". That's never a word of the vocabulary.
pub fn split_words(text: Str) -> List<Text> {
  plain = with_plain_punctuation(text)
  var words: List<Text> = []
  var follows_letter = false, mark = ""
  for part in plain.split_text(" ") {
    word = part.trim_chars(apostrophe).lower_ascii()
    if word.is_empty() { continue }
    if has_list_mark(word) {
      mark = word
      continue
    }

    is_letter = word.char_count() == 1 and word.chars.all(unicode.is_letter)
    if follows_letter and is_letter and not mark.is_empty() {
      words[words.size - 1].add(mark + word)
    } else {
      words.push(word)
    }

    (follows_letter, mark) = (is_letter, "")
  }

  words
}

// Of the words in a wording, only a list or a range of letters has one.
pub fn has_list_mark(word: Str) -> Bool { word.chars.any(is_list_mark) }

fn with_plain_punctuation(text: Str) -> Text {
  var plain = ""
  for c in text.chars {
    if c is '\'' | '‘' | '’' {
      plain.push('\'')
    } else if is_list_mark(c) {
      plain.add(" {c} ")
    } else if c.is_space() or is_silent_mark(c) {
      plain.push(' ')
    } else if not unicode.is_default_ignorable(c) {
      plain.push_char(c)
    }
  }

  plain
}

// Commas and semicolons, with their wide, small, Chinese, Arabic, Armenian and Ethiopic forms, and
// the lookalikes of a semicolon, a hyphen and a dash that Unicode files elsewhere.
const list_marks = ",;，；﹐﹔、､﹑\u{60c}\u{61b}\u{55d}\u{1363}\u{1364}\u{37e}⁃⁓"

// Pd is Unicode's category for hyphens and dashes.
fn is_list_mark(c: Char) -> Bool {
  unicode.category(c).label == "Pd" or list_marks.chars.any(mark => mark == c)
}

// & and / stand for "and" and "or", so a sentence could mean something else without them.
fn is_silent_mark(c: Char) -> Bool {
  c is not '&' | '/' and unicode.category(c).label.starts_with("P")
}
