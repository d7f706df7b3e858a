// Finds what's wrong with a sentence that fits the patterns, but says something else in English.
import ./audience { Naming, count_fitting, split_naming }
import ./layout { Layout }
import ./parser { Token, parse, says }
import ./vocabulary { Sense, is_known }

// `phrase` has the words that are to blame.
pub type Objection =
  | not_one_sign(phrase: List<Text>, count: Int)
  | unclear_other
  | unclear_letter(phrase: List<Text>)

pub fn find_objection(sentence: [Token], layout: Layout, speaker: Int) -> Objection? {
  naming = split_naming(sentence)

  // This comes first, since a group can't be counted until it's clear what "other" means.
  if has_unclear_other(naming) { return :unclear_other }
  for group in [naming.first, naming.second] {
    if not speaks_of_one_sign(group) { continue }
    count = count_fitting(group, layout, speaker)
    if count != 1 { return :not_one_sign(group.map(token => token.word), count) }
  }

  what = sentence.filter(token => token.role == :what)
  for at in 0..what.size {
    if is_unclear_letter(what[at..]) { return :unclear_letter(what[at..].map(token => token.word)) }
  }

  none
}

// The patterns have no room for ANY in "any fifth letter", so the parser stumbles on it, or just
// after it. That phrase gets the same objection as it would with A.
pub fn find_stray_quantifier(words: [Text], stumbled_at: Int) -> Objection? {
  if not words.all(word => is_known(word)) { return none }
  for at, word in words {
    if at != stumbled_at and at + 1 != stumbled_at { continue }
    if not Sense.everyone.has(word) and not Sense.apiece.has(word) { continue }
    sentence = parse(words[..at] + ["a"] + words[at + 1..]).sentences.first() else continue
    phrase = sentence[at..].filter(token => token.role == :what)
    if sentence[at].role == :what and is_unclear_letter(phrase) {
      return :unclear_letter(words[at..at + phrase.size])
    }
  }

  none
}

// In "red signs and all other signs", they may be other than the speaker or other than the red
// ones. Those come to the same if the first group is just the speaker.
fn has_unclear_other(naming: Naming) -> Bool {
  naming.joint == :plus and says(naming.second, :other) and naming.first[0].sense is not :me | :this
}

// "A fifth letter" and "any final letter after D" may be E, or any letter that's that far along.
fn is_unclear_letter(phrase: [Token]) -> Bool {
  if phrase[0].sense is not :the | :everyone | :apiece or phrase[0].word == "the" { return false }
  letter = phrase[1..].map(token => token.sense).filter(sense => sense is not :initial | :final)
  letter is [:ordinal, _] | [:letter, :following | :preceding, _]
}

// "The red sign" and "my neighbor" do, but "a red sign" is any of them. Only the first noun counts,
// since "signs near this sign" has two.
fn speaks_of_one_sign(group: [Token]) -> Bool {
  noun = group.first_where(token => token.sense is :sign | :signs | :neighbors | :those)
    else return false
  (noun.sense == :sign or noun.word is "neighbor" | "neighbour")
    and group[0].word is not "a" | "an" | "any" | "each" | "every"
}
