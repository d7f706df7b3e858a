// Words to offer the player, so that nobody has to learn the vocabulary by heart. Nothing here
// knows the park's orders, since finding the lawful word is the puzzle.
import ./layout { Layout }
import ./order { read_sign }
import ./parser { parse }
import ./vocabulary { Sense, is_known, senses_of }

// What to offer in place of the word at `at`, when the words are on the given sign.
pub fn alternatives(layout: Layout, sign: Int, words: [Text], at: Int) -> List<Text> {
  others = synonyms(words, at)
  if read_sign(layout, sign, words) is not :understood(_) { return others }

  // THE can't always stand for A, nor NEIGHBOR for NEIGHBORS.
  others.filter(
    other => read_sign(layout, sign, words[..at] + [other] + words[at + 1..]) is not :misleading(_)
  )
}

// The other words in the same row of the vocabulary as the word at `at`.
pub fn synonyms(words: [Text], at: Int) -> List<Text> {
  word = words[at]
  senses = match parse(words).sentences.first() {
    some(sentence) => List.filled(1, sentence[at].sense)
    none => senses_of(word)
  }

  without_repeats(senses.flat_map(sense => sense.members()).filter(other => other != word))
}

// One offer stands for a whole series, by its first word and its last, as in "a" and "z".
pub data Offer { key word: Text, series_end: Text? = none }

// Words that would fit at index `at`, either in place of the word that's there or in front of it.
pub data Continuation { at: Int, replaces: Bool, offers: List<Offer> }

// `is_mid_word` says that the last word may not be all there yet.
pub fn continuation(words: [Text], is_mid_word: Bool = false) -> Continuation {
  parsed = parse(words)
  at = parsed.fitted
  heads = parsed.expected.map(offer_for)
  stray = words.get(at) else return Continuation { at, replaces: false, offers: heads }

  completions =
    parsed.expected.flat_map(sense => sense.members()).filter(word => word.starts_with(stray))
  is_being_typed = is_mid_word and at == words.size - 1
  if completions.is_empty() or (not is_being_typed and stands_as_it_is(words, at, heads)) {
    return Continuation { at, replaces: not is_known(stray), offers: heads }
  }

  Continuation {
    at,
    replaces: true,
    offers: without_repeats(completions).map(word => Offer { word }),
  }
}

// A word that doesn't fit may begin a longer one by chance, as S begins "skip". It's taken to be
// whole if it's a letter, or if it would fit with one of the offers in front of it.
fn stands_as_it_is(words: [Text], at: Int, offers: [Offer]) -> Bool {
  Sense.alphabet.has(words[at])
    or offers.any(offer => parse(words[..at] + [offer.word, words[at]]).fitted == at + 2)
}

pub fn Continuation.apply(self, words: [Text], word: Text) -> List<Text> {
  rest = if @replaces { @at + 1 } else { @at }
  words[..@at] + [word] + words[rest..]
}

fn offer_for(sense: Sense) -> Offer {
  members = sense.members()
  Offer { word: members[0], series_end: if sense.shelf == :series { members.last() } else { none } }
}

fn without_repeats(words: [Text]) -> List<Text> {
  var kept: List<Text> = []
  for word in words {
    if not kept.has(word) { kept.push(word) }
  }

  kept
}
