// A spelling restriction, and how to read one from the words that describe it.
import ./parser { Token, says }
import ./vocabulary { Sense }

// The park's by-laws say how many letters make a word long, or short.
pub const long_is_over = 6
pub const short_is_under = 3

pub type Feature = has(u8) | starts_with(u8) | ends_with(u8) | double_letter | longer_than(Int)

// Every restriction either forbids a feature or requires it. That leaves one way to hold each, so
// "no words over five letters" and "only words under six letters" are the same value.
pub data Ban { feature: Feature, is_required: Bool = false }

pub fn Ban.forbids(self, word: Str) -> Bool {
  claim result
    == if @is_required { not has_feature(word, @feature) } else { has_feature(word, @feature) }

  has_feature(word, @feature) != @is_required
}

fn has_feature(word: Str, feature: Feature) -> Bool {
  claim result == match feature {
    :has(letter) => any at in 0..word.size { word[at] == letter }
    :starts_with(letter) => word.size > 0 and word[0] == letter
    :ends_with(letter) => word.size > 0 and word[word.size - 1] == letter
    :double_letter => any at in 1..word.size { word[at - 1] == word[at] }
    :longer_than(size) => word.size >= size + 1
  }

  match feature {
    :has(letter) => word.bytes.has(letter)
    :starts_with(letter) => word.bytes.first() == letter
    :ends_with(letter) => word.bytes.last() == letter
    :double_letter => has_double_letter(word)
    :longer_than(size) => word.size > size
  }
}

fn has_double_letter(word: Str) -> Bool {
  claim result == any at in 1..word.size { word[at - 1] == word[at] }

  for at in 1..word.size {
    if word[at - 1] == word[at] { return true }
  }

  false
}

// What "only" and "without" do to a ban.
fn Ban.opposite(self) -> Ban {
  claim every word: Text { result.forbids(word) != @forbids(word) }

  Ban { feature: @feature, is_required: not @is_required }
}

type Comparison = over | under | or_more | or_fewer

fn length_ban(comparison: Comparison, size: Size) -> Ban {
  claim every word: Text {
    result.forbids(word) == match comparison {
      :over => word.size > size
      :under => word.size < size
      :or_more => word.size >= size
      :or_fewer => word.size <= size
    }
  }

  match comparison {
    :over => Ban { feature: :longer_than(size) }
    :under => Ban { feature: :longer_than(size - 1), is_required: true }
    :or_more => Ban { feature: :longer_than(size - 1) }
    :or_fewer => Ban { feature: :longer_than(size), is_required: true }
  }
}

// Returns none if the sentence asks for a letter that doesn't exist, such as the sixth vowel. The
// grammar has already put the words in order, so all that matters here is which senses appear.
pub fn read_ban(sentence: [Token]) -> Ban? {
  tokens = sentence.filter(token => token.role == :what)
  var ban = try read_plain_ban(tokens)
  if says(tokens, :without) { ban = ban.opposite() }
  if says(sentence, :only) { ban = ban.opposite() }
  ban
}

fn read_plain_ban(tokens: [Token]) -> Ban? {
  if says(tokens, :long) { return length_ban(:over, long_is_over) }
  if says(tokens, :short) { return length_ban(:under, short_is_under) }
  if says(tokens, :double) { return Ban { feature: :double_letter } }
  if value_of(tokens, :number) is some(size) { return length_ban(read_comparison(tokens), size) }

  letter = try read_letter(tokens)
  if says(tokens, :starting) or says(tokens, :initial) {
    return Ban { feature: :starts_with(letter) }
  }

  if says(tokens, :ending) or says(tokens, :final) { return Ban { feature: :ends_with(letter) } }
  Ban { feature: :has(letter) }
}

fn read_comparison(tokens: [Token]) -> Comparison {
  is_upward = says(tokens, :over) or says(tokens, :more)
  if says(tokens, :either) {
    return if is_upward { :or_more } else { :or_fewer }
  }

  if is_upward { :over } else { :under }
}

fn read_letter(tokens: [Token]) -> u8? {
  if value_of(tokens, :ordinal) is some(position) {
    letters = if says(tokens, :vowel) { "aeiou" } else { alphabet }
    return letters.get(position - 1)
  }

  position = value_of(tokens, :alphabet) else panic("the grammar let a letter go unnamed")
  step = if says(tokens, :following) { 1 } else if says(tokens, :preceding) { -1 } else { 0 }
  alphabet.get(position + step - 1)
}

const alphabet = "abcdefghijklmnopqrstuvwxyz"

fn value_of(tokens: [Token], series: Sense) -> Int? {
  tokens.first_where(token => token.sense == series).map(token => series.value(token.word))
}
