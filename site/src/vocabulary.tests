test "capitals, punctuation and spare spaces are dropped" {
  expect split_words("  Red signs: NO \"E\",\nplease! ") == ["red", "signs", "no", "e", "please"]
  expect split_words("No “E”—or ‘A’, or 'I'…") == ["no", "e", "or", "a", "or", "i"]
  expect split_words(" ... ").is_empty()
}

test "a word that isn't English stays in one piece, so that it can be blamed" {
  expect split_words("don't café 42") == ["don't", "café", "42"]
}

test "a word in a series stands for its position" {
  expect Sense.number.value("one") == 1 and Sense.number.value("ten") == 10
  expect Sense.ordinal.value("fifth") == 5
  expect Sense.alphabet.value("e") == 5 and Sense.alphabet.value("z") == 26
}

test "a word may have several senses, or none" {
  expect senses_of("past") == [:over, :following]
  expect senses_of("a") == [:the, :alphabet]
  expect senses_of("please").is_empty()
}

// Spelling restrictions count bytes, which is right only for plain letters.
test "the vocabulary is spelled with the letters a to z" {
  for sense in Sense.all { expect sense.text.bytes.all(c => c is 'a'..='z' | ' ') }
}
