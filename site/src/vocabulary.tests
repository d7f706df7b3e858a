import ./model/dictionary { counting, english_words, letters, thesaurus, words_in }

test "a word in a series stands for its position" {
  expect Sense.number.value("one") == 1 and Sense.number.value("ten") == 10
  expect Sense.ordinal.value("fifth") == 5
  expect Sense.alphabet.value("e") == 5 and Sense.alphabet.value("z") == 26
}

test "every number, ordinal and letter stands for what it does in English" {
  for (value, cardinal, ordinal) in counting {
    expect (cardinal, Sense.number.value(cardinal)) == (cardinal, value)
    expect (ordinal, Sense.ordinal.value(ordinal)) == (ordinal, value)
  }

  expect Sense.alphabet.members() == letters
  expect Sense.number.members().size == 10 and Sense.ordinal.members().size == 10
}

fn alphabetical(words: [Text]) -> Text { words.sorted().join(" ") }

test "the words in a row are synonyms in English, and none is missing" {
  ours = Sense.all.filter(sense => sense.shelf != :series).map(it => alphabetical(it.members()))
  english = thesaurus.map(entry => alphabetical(words_in(entry)))
  expect ours.filter(row => not english.has(row)) == []
  expect english.filter(row => not ours.has(row)) == []
}

test "every word in the dictionary is known, in capitals too" {
  for word in english_words {
    expect split_words(word.upper_ascii()) == [word] and not senses_of(word).is_empty()
  }
}

test "a word may have several senses, or none" {
  expect senses_of("past") == [:over, :following]
  expect senses_of("a") == [:the, :alphabet]
  expect senses_of("please").is_empty()
}

// Spelling restrictions count bytes, which is right only for plain letters.
test "the vocabulary is spelled with the letters a to z" {
  for sense in Sense.all { expect sense.text.bytes.all(c => c is 'a'..='z' | ' ') }
}
