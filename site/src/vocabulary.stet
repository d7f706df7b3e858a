// Every word that the inspector knows, in rows of synonyms.
import ./words { split_words }

// The phrasebook keeps each row on one of these shelves.
pub type Shelf = bossing | signs | spelling | series

// A row is named after its first word, unless Stet reserves that name. A row on the `series` shelf
// isn't a row of synonyms: there, a word stands for its position.
pub table Sense | shelf: Shelf | text: Str {
  must          | :bossing     | "must shall should will"
  may           | :bossing     | "may can"
  do            | :bossing     | "do"
  negation      | :bossing     | "not never"
  cannot        | :bossing     | "cannot"
  use           | :bossing     | "use show contain display include carry"
  avoid         | :bossing     | "avoid omit skip shun drop"
  no            | :bossing     | "no"
  ban           | :bossing     | "ban forbid outlaw prohibit"
  are           | :bossing     | "is are"
  banned        | :bossing     | "banned forbidden taboo illegal unlawful"
  only          | :bossing     | "only just solely"
  on            | :bossing     | "on in upon amid among for from"
  the           | :bossing     | "the a an"

  signs         | :signs       | "signs notices boards placards plaques panels posts"
  sign          | :signs       | "sign notice board placard plaque panel post"
  everyone      | :signs       | "all any"
  apiece        | :signs       | "each every any"
  those         | :signs       | "those anything anybody whatever"
  other         | :signs       | "other"
  this          | :signs       | "this"
  me            | :signs       | "me myself"
  my            | :signs       | "my"
  neighbors     | :signs       | "neighbors neighbours neighbor neighbour"
  nearby        | :signs       | "nearby adjacent adjoining abutting"
  near          | :signs       | "near beside by touching"
  painted       | :signs       | "painted dyed tinted"
  red           | :signs       | "red crimson scarlet ruby"
  blue          | :signs       | "blue navy azure cobalt"
  green         | :signs       | "green jade emerald olive"
  yellow        | :signs       | "yellow gold amber lemon"
  lawn          | :signs       | "lawn grass turf"
  pond          | :signs       | "pond pool water lake"
  flowers       | :signs       | "flowers roses tulips blooms"
  plus          | :signs       | "and plus"
  but           | :signs       | "but except save excluding"
  that          | :signs       | "that which"
  mention       | :signs       | "mention mentions cite cites discuss discusses"
  about         | :signs       | "about citing mentioning regarding"
  colors        | :signs       | "colors colours hues tints"
  numbers       | :signs       | "numbers numerals figures amounts"

  words         | :spelling    | "words terms"
  word          | :spelling    | "word term"
  letters       | :spelling    | "letters glyphs runes symbols characters"
  letter        | :spelling    | "letter glyph rune symbol character"
  vowel         | :spelling    | "vowel"
  long          | :spelling    | "long lengthy big large huge"
  short         | :spelling    | "short tiny small brief little"
  double        | :spelling    | "double doubled twin"
  containing    | :spelling    | "with having containing"
  without       | :spelling    | "without lacking minus"
  of            | :spelling    | "of"
  starting      | :spelling    | "starting beginning opening"
  ending        | :spelling    | "ending finishing closing"
  initial       | :spelling    | "initial leading"
  final         | :spelling    | "final trailing"
  over          | :spelling    | "over above beyond past exceeding"
  under         | :spelling    | "under below beneath"
  more          | :spelling    | "more longer"
  fewer         | :spelling    | "fewer less shorter"
  than          | :spelling    | "than"
  either        | :spelling    | "or"
  following     | :spelling    | "after following past"
  preceding     | :spelling    | "before preceding"

  number        | :series      | "one two three four five six seven eight nine ten"
  ordinal       | :series      | "first second third fourth fifth sixth seventh eighth ninth tenth"
  alphabet      | :series      | "a b c d e f g h i j k l m n o p q r s t u v w x y z"
}

const rows: List<List<Text>> = Sense.all.map(sense => split_words(sense.text))

pub fn Sense.members(self) -> List<Text> { rows[Int(self)] }

pub fn Sense.has(self, word: Str) -> Bool { rows[Int(self)].has(word) }

// What a word in a series stands for, so that "five", "fifth" and "e" are all 5.
pub fn Sense.value(self, word: Str) -> Int {
  1 + (rows[Int(self)].find(word) else panic("the word isn't in this series"))
}

pub fn senses_of(word: Str) -> List<Sense> { Sense.all.filter(sense => sense.has(word)) }

pub fn is_known(word: Str) -> Bool {
  claim result == any sense: Sense { sense.has(word) }

  Sense.all.any(sense => sense.has(word))
}
