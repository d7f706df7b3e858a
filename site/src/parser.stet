// Fits a wording to the sentence patterns, by trying every pattern at once.
import ./grammar { Choice, Pattern, Phrase }
import ./vocabulary { Sense }

// The job that a word does in its sentence: to give the order, to say which signs have to obey it,
// or to say which spelling it's about.
pub type Role = command | who | what

pub data Token { word: Text, sense: Sense, role: Role }

pub fn says(tokens: [Token], sense: Sense) -> Bool { tokens.any(token => token.sense == sense) }

// The tokens are the first words, one for one, each in a sense that it has in the vocabulary.
pub spec fn spells(tokens: [Token], words: [Text]) -> Bool {
  tokens.size <= words.size
    and every at, token in tokens { token.word == words[at] and token.sense.has(token.word) }
}

pub data Parse {
  // Every way to read the wording as a whole sentence. The tests look for one that has two
  // meanings.
  sentences: List<List<Token>>,
  // How many of the first words fit a pattern, and what could come after those.
  fitted: Int,
  expected: List<Sense>,
}

pub fn parse(words: [Text]) -> Parse {
  // No word is skipped, moved or made up.
  claim every tokens in result.sentences { tokens.size == words.size and spells(tokens, words) }
  claim 0 <= result.fitted <= words.size

  var search = Search { words, fitted: 0, expected: [] }
  starts = search.phrase(:order, :command, [[]])
  Parse {
    sentences: starts.filter(tokens => tokens.size == words.size),
    fitted: search.fitted,
    expected: Sense.all.filter(sense => search.expected.has(sense)),
  }
}

// Each method takes the ways in which some of the first words have been read, and returns the ways
// to carry those on through one more piece of the grammar.
type Search { words: [Text], fitted: Int, expected: List<Sense> }
  claim 0 <= @fitted <= @words.size

type Starts = List<List<Token>>

spec fn all_spell(starts: Starts, words: [Text]) -> Bool {
  every tokens in starts { spells(tokens, words) }
}

fn Search.phrase(edit self, phrase: Phrase, outer_role: Role, starts: Starts) -> Starts {
  proved require all_spell(starts, @words)
  claim @words == old @words and all_spell(result, @words)
  decreases (phrase.depth(), 0)

  role: Role = match phrase {
    :who => :who
    :what | :words => :what
    else => outer_role
  }

  var found: Starts = []
  for pattern in phrase.patterns() { found += @pattern(pattern, role, starts) }
  found
}

fn Search.pattern(edit self, pattern: Pattern, role: Role, starts: Starts) -> Starts {
  proved require all_spell(starts, @words)
  claim @words == old @words and all_spell(result, @words)
  decreases (pattern.depth(), 2)

  var current = starts
  for slot in pattern.slots {
    if current.is_empty() { break }
    var next: Starts = if slot.is_optional { current } else { [] }
    for choice in slot.choices { next += @choice(choice, role, current) }
    current = next
  }

  current
}

fn Search.choice(edit self, choice: Choice, role: Role, starts: Starts) -> Starts {
  proved require all_spell(starts, @words)
  claim @words == old @words and all_spell(result, @words)
  decreases (choice.depth(), 1)

  match choice {
    :phrase(phrase) => @phrase(phrase, role, starts)
    :word(sense) => @word(sense, role, starts)
  }
}

fn Search.word(edit self, sense: Sense, role: Role, starts: Starts) -> Starts {
  proved require all_spell(starts, @words)
  claim @words == old @words and all_spell(result, @words)

  var found: Starts = []
  for tokens in starts {
    if tokens.size == @fitted { @expected.push(sense) }
    word = copy (@words.get(tokens.size) else continue)
    if not sense.has(word) { continue }

    found.push(tokens + [Token { word, sense, role }])
    if tokens.size == @fitted {
      @fitted += 1
      @expected = []
    }
  }

  found
}
