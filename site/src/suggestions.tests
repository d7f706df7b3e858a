import random
import ./model/inspector { meaning_of }
import ./model/wordings { babble, crowded_park }
import ./order { read_sign }
import ./words { split_words }

fn offered(text: Str) -> Text {
  continuation(split_words(text)).offers.map(offer => offer.word).join(" ")
}

fn accept(text: Str, word: Str) -> Text {
  words = split_words(text)
  continuation(words).apply(words, word).join(" ")
}

test "synonyms follow the sense that a word has in its sentence" {
  expect alternatives(crowded_park, 0, split_words("No letter past D on me"), 2)
    == ["after", "following"]
  expect alternatives(crowded_park, 0, split_words("No words past six letters on me"), 2)
    == ["over", "above", "beyond", "exceeding"]
  expect alternatives(crowded_park, 0, split_words("No E on me"), 0).is_empty()
}

test "a synonym on offer never changes what a sentence means" {
  var dice = random.new(5)
  for _ in 0..200 {
    words = babble(:order, edit dice)
    meant = read_sign(crowded_park, 0, words)
    if meant is :misleading(_) { continue }
    for at, token in parse(words).sentences[0] {
      if token.sense.shelf == :series { continue }
      for other in alternatives(crowded_park, 0, words, at) {
        expect read_sign(crowded_park, 0, words[..at] + [other] + words[at + 1..]) == meant
      }
    }
  }
}

fn is_objected_to(words: [Text]) -> Bool {
  meaning_of(crowded_park, 0, words) is some(meaning) and not meaning.objections.is_empty()
}

test "a synonym is only held back where it would get an understood sentence refused" {
  set_time_limit(120s)
  var dice = random.new(7)
  var held_back = 0
  for _ in 0..1000 {
    words = babble(:order, edit dice)
    is_understood = read_sign(crowded_park, 0, words) is :understood(_)
    for at in 0..words.size {
      all = synonyms(words, at)
      harmless = all.filter(other => {
        not is_understood or not is_objected_to(words[..at] + [other] + words[at + 1..])
      })

      expect (words, alternatives(crowded_park, 0, words, at)) == (words, harmless)
      held_back += all.size - harmless.size
    }
  }

  expect held_back > 20
}

test "outside a sentence, a word has the synonyms of all its senses" {
  expect alternatives(crowded_park, 0, split_words("any"), 0) == ["all", "each", "every"]
  expect alternatives(crowded_park, 0, split_words("xyzzy"), 0).is_empty()
}

test "an unfinished sentence is offered one word from each row that fits" {
  expect offered("Red signs must") == "not use avoid only"
  expect accept("Red signs must", "avoid") == "red signs must avoid"
  expect continuation(split_words("No words over")).offers
    == [Offer { word: "one", series_end: "ten" }]
}

test "a half-typed word is completed" {
  expect offered("No E on red pla") == "placards plaques"
  expect accept("No E on red pla", "plaques") == "no e on red plaques"
}

test "a whole word is only lengthened if nothing in front of it would help" {
  expect accept("Red sign must avoid E", "signs") == "red signs must avoid e"
  expect accept("Sign must avoid E", "each") == "each sign must avoid e"
  expect accept("Signs must use O", "only") == "signs must use only o"
}

test "an unknown word is replaced, and a misplaced one is kept" {
  expect accept("Red signs must eschew E", "avoid") == "red signs must avoid e"
  expect accept("No E red signs", "on") == "no e on red signs"
}

test "taking offers one after another never leads to a word that doesn't fit" (picks: List<u8>) {
  var words: List<Text> = []
  for pick in picks {
    next = continuation(words)
    if next.offers.is_empty() { break }
    words = next.apply(words, next.offers[Int(pick) % next.offers.size].word)
    expect parse(words).fitted == words.size
  }
}

test "where a sentence stumbles for want of a word, an offer puts one back and loses nothing" {
  set_time_limit(120s)
  var dice = random.new(6)
  for _ in 0..300 {
    words = babble(:order, edit dice)
    for at in 0..words.size {
      rest = words[..at] + words[at + 1..]
      next = continuation(rest)
      if next.at != at { continue }

      is_mended = next.offers.any(offer => {
        mended = next.apply(rest, offer.word)
        mended == words[..at] + [offer.word] + words[at + 1..]
          and not parse(mended).sentences.is_empty()
      })

      stuck = if is_mended { "" } else { rest.join(" ") }
      expect stuck == ""
    }
  }
}
