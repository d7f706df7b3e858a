import ./model/dictionary { counting, english_words, letters, thesaurus, words_in }

test "capitals, punctuation and spare spaces are dropped" {
  expect split_words("  Red signs: NO \"E\",\nplease! ") == ["red", "signs", "no", "e", "please"]
  expect split_words("No “E”—or ‘A’, or 'I'…") == ["no", "e", "or", "a", "or", "i"]
  expect split_words(" ... ").is_empty()
}

test "any mark parts two words, as a space does" {
  for mark in " \t\r\n.,:;!?\"()-“”–—…\u{a0}".chars {
    expect split_words("no{mark}E") == ["no", "e"]
  }
}

test "brackets, other countries' marks and odd spaces don't count either" {
  for mark in "[]\{}*_«»„‹›¡¿。，‐‑\u{2009}\u{202f}\u{3000}".chars {
    expect split_words("no{mark}E{mark}") == ["no", "e"]
  }
}

// Pasted text may have a soft hyphen, or a space of no width.
test "a character that can't be seen is ignored" {
  expect split_words("\u{feff}no E\u{200b} on neigh\u{ad}bors") == ["no", "e", "on", "neighbors"]
}

// Without it, "nearby & red signs" would be read as just the red ones that are nearby.
test "a mark that stands for a word isn't dropped" {
  expect split_words("nearby & red/blue + me") == ["nearby", "&", "red/blue", "+", "me"]
}

test "a list or a range of letters stays in one piece, with a mark between each two" {
  expect split_words(`No "A", "E"; I, on A – M`) == ["no", "a,e;i", "on", "a–m"]
  expect split_words("-A, an, A. E, 1-2, X-ray,") == ["a", "an", "a", "e", "1", "2", "x", "ray"]
}

test "a word that isn't English stays in one piece, so that it can be blamed" {
  expect split_words("don't café 42") == ["don't", "café", "42"]
}

test "a word in a series stands for its position" {
  expect Sense.number.value("one") == 1 and Sense.number.value("ten") == 10
  expect Sense.ordinal.value("fifth") == 5
  expect Sense.alphabet.value("e") == 5 and Sense.alphabet.value("z") == 26
}

test "every number, ordinal and letter stands for what it does in English" {
  for (value, cardinal, ordinal) in counting {
    expect (cardinal, Sense.number.value(cardinal)) == (cardinal, value)
    expect (ordinal, Sense.ordinal.value(ordinal)) == (ordinal, value)
  }

  expect Sense.alphabet.members() == letters
  expect Sense.number.members().size == 10 and Sense.ordinal.members().size == 10
}

fn alphabetical(words: [Text]) -> Text { words.sorted().join(" ") }

test "the words in a row are synonyms in English, and none is missing" {
  ours = Sense.all.filter(sense => sense.shelf != :series).map(it => alphabetical(it.members()))
  english = thesaurus.map(entry => alphabetical(words_in(entry)))
  expect ours.filter(row => not english.has(row)) == []
  expect english.filter(row => not ours.has(row)) == []
}

test "every word in the dictionary is known, in capitals too" {
  for word in english_words {
    expect split_words(word.upper_ascii()) == [word] and not senses_of(word).is_empty()
  }
}

test "a word may have several senses, or none" {
  expect senses_of("past") == [:over, :following]
  expect senses_of("a") == [:the, :alphabet]
  expect senses_of("please").is_empty()
}

// Spelling restrictions count bytes, which is right only for plain letters.
test "the vocabulary is spelled with the letters a to z" {
  for sense in Sense.all { expect sense.text.bytes.all(c => c is 'a'..='z' | ' ') }
}
