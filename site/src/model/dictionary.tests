// What the vocabulary's words mean in English. This is the tests' own word on the matter, so it
// takes nothing from vocabulary.stet, and a word that's added there has to be defined here too.

// Each entry is a headword, and then the words that mean the same.
pub const thesaurus: List<Text> = [
  "about citing mentioning regarding",
  "after following past",
  "all any",
  "and plus",
  "are is",
  "avoid drop omit shun skip",
  "ban forbid outlaw prohibit",
  "banned forbidden illegal taboo unlawful",
  "before preceding",
  "blue azure cobalt navy",
  "but except excluding save",
  "cannot",
  "colors colours hues tints",
  "do",
  "double doubled twin",
  "ending closing finishing",
  "every any each",
  "fewer less shorter",
  "final trailing",
  "flowers blooms roses tulips",
  "green emerald jade olive",
  "initial leading",
  "lawn grass turf",
  "letter character glyph rune symbol",
  "letters characters glyphs runes symbols",
  "long big huge large lengthy",
  "may can",
  "me myself",
  "mention cite cites discuss discusses mentions",
  "more longer",
  "must shall should will",
  "my",
  "near beside by touching",
  "nearby abutting adjacent adjoining",
  "neighbors neighbor neighbour neighbours",
  "no",
  "not never",
  "numbers amounts figures numerals",
  "of",
  "on amid among for from in upon",
  "only just solely",
  "or",
  "other",
  "over above beyond exceeding past",
  "painted dyed tinted",
  "pond lake pool water",
  "red crimson ruby scarlet",
  "short brief little small tiny",
  "sign board notice panel placard plaque post",
  "signs boards notices panels placards plaques posts",
  "starting beginning opening",
  "than",
  "that which",
  "the a an",
  "this",
  "those anybody anything whatever",
  "under below beneath",
  "use carry contain display include show",
  "vowel",
  "with containing having",
  "without lacking minus",
  "word term",
  "words terms",
  "yellow amber gold lemon",
]

pub const counting: List<(Int, Text, Text)> = [
  (1, "one", "first"),
  (2, "two", "second"),
  (3, "three", "third"),
  (4, "four", "fourth"),
  (5, "five", "fifth"),
  (6, "six", "sixth"),
  (7, "seven", "seventh"),
  (8, "eight", "eighth"),
  (9, "nine", "ninth"),
  (10, "ten", "tenth"),
]

pub const letters: List<Text> = List.filled_by(26, at => "{Char('a' + u8(at))}")

pub const english_words: Set<Text> = Set.of(
  thesaurus.flat_map(entry => words_in(entry))
    + counting.map(row => row.1)
    + counting.map(row => row.2)
    + letters
)

pub fn words_in(text: Str) -> List<Text> { text.words().list().map(word => copy word) }

const headwords: Map<Text, Text> = index_thesaurus()

fn index_thesaurus() -> Map<Text, Text> {
  var index = Map<Text, Text>()
  for entry in thesaurus {
    words = words_in(entry)
    for word in words { index[word] = words[0] }
  }

  index
}

// A word with two meanings stands for itself, and it's for a sentence to say which is meant.
pub fn headword(word: Str) -> Text {
  if word is "a" | "past" { return word }
  headwords.get(word) else word
}

pub fn cardinal(word: Str) -> Int? { counting.first_where(row => row.1 == word).map(row => row.0) }

pub fn ordinal(word: Str) -> Int? { counting.first_where(row => row.2 == word).map(row => row.0) }

// The subject that a sign mentions by having this word on it.
pub fn subject_of(word: Str) -> Text? {
  match headword(word) {
    "sign" | "signs" => "signs"
    "colors" | "red" | "blue" | "green" | "yellow" => "colors"
    "numbers" => "numbers"
    else => if cardinal(word) is none and ordinal(word) is none { none } else { "numbers" }
  }
}
