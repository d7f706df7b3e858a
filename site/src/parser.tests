import ./words { split_words }

fn parsed(text: Str) -> Parse { parse(split_words(text)) }

fn in_role(text: Str, role: Role) -> Text {
  parsed(text).sentences[0].filter(token => token.role == role).map(token => token.word).join(" ")
}

test "each word of a sentence is given its role" {
  text = "Ban words ending in S on signs in the pond"
  expect in_role(text, :command) == "ban on"
  expect in_role(text, :what) == "words ending in s"
  expect in_role(text, :who) == "signs in the pond"
}

test "the word A is an article or a letter, as the sentence needs" {
  senses = parsed("A sign must avoid a final A").sentences[0].map(token => token.sense)
  expect senses == [:the, :sign, :must, :avoid, :the, :final, :alphabet]
}

test "an unfinished sentence says what could come next" {
  result = parsed("Red signs must")
  expect result.sentences.is_empty() and result.fitted == 3
  expect result.expected == [:negation, :use, :avoid, :only]
}

test "a sentence that goes astray says where, and what would have fitted" {
  result = parsed("Red signs may avoid E")
  expect result.sentences.is_empty() and result.fitted == 3
  expect result.expected == [:negation, :use, :only]
}

test "words after the end of a sentence don't fit" {
  result = parsed("Red signs must avoid long words please")
  expect result.sentences.is_empty() and result.fitted == 6 and result.expected.is_empty()
}

test "one sign needs a word such as every" {
  expect parsed("No E on red sign").sentences.is_empty()
  expect parsed("No E on every red sign").sentences.size == 1
}

test "a blank sign fits no pattern" {
  result = parsed("")
  expect result.sentences.is_empty() and result.fitted == 0 and result.expected.has(:no)
}
