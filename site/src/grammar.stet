// The sentence patterns. They say which wordings are sentences, and nothing of what those mean.
import ./vocabulary { Sense }

// A phrase is made only of those that are listed after it, so none leads back to itself.
pub type Phrase =
  | order
  | who
  | group
  | signs
  | place
  | gossip
  | color
  | what
  | words
  | spelling
  | comparison
  | letter

// In a pattern, a name in capitals is a Phrase, and any other is a row of the vocabulary. A bar
// separates choices, and brackets mark what may be left out.
fn written_patterns(phrase: Phrase) -> List<Text> {
  match phrase {
    :order => [
      "WHO [must|may|do] negation use WHAT",
      "WHO cannot use WHAT",
      "WHO [must] avoid WHAT",
      "no|ban WHAT on WHO",
      "WHAT [are] banned on WHO",
      "WHO [must|may] only use WORDS",
      "WHO [must|may] use only WORDS",
      "only WORDS on WHO",
    ]
    :who => [
      "GROUP [GOSSIP]",
      "those GOSSIP",
      "GROUP plus|but GROUP",
      "everyone but GROUP",
      "[everyone] [the] COLOR plus COLOR signs",
    ]
    :group => ["SIGNS [PLACE]", "those PLACE", "this sign", "me"]
    :signs => [
      "[everyone] [the] [other|nearby] [COLOR] signs",
      "apiece|the [other|nearby] [COLOR] sign",
      "[everyone|apiece] [my|the] [COLOR] neighbors",
    ]
    :place => ["on [the] lawn|pond|flowers", "near me", "near this sign", "painted|on COLOR"]
    :gossip => ["that mention signs|colors|numbers", "about signs|colors|numbers"]
    :color => ["red|blue|green|yellow"]
    :what => [
      "WORDS",
      "LETTER",
      "[everyone|apiece|the] initial|final LETTER",
      "[everyone|apiece|the] double letters|letter",
    ]
    :words => [
      "[everyone|apiece|the] long|short words|word",
      "[everyone|apiece|the] words|word SPELLING",
    ]
    :spelling => [
      "containing|without LETTER",
      "containing|without [the] double letters|letter",
      "starting|ending containing|on LETTER",
      "[containing|of] COMPARISON number letters|letter",
      "containing|of number either more|fewer letters",
      "containing|of number letters|letter either more|fewer",
    ]
    :comparison => ["over|under", "more|fewer than"]
    :letter => [
      "[the] [letter] alphabet",
      "[the] ordinal letter|vowel",
      "[the] letter following|preceding alphabet",
    ]
  }
}

pub type Choice = word(Sense) | phrase(Phrase)
pub data Slot { choices: List<Choice>, is_optional: Bool }
pub data Pattern { slots: List<Slot> }

const compiled: List<List<Pattern>> = Phrase.all.map(phrase => compile(phrase))

pub fn Phrase.patterns(self) -> List<Pattern> {
  claim every pattern in result { pattern.depth() < @depth() }

  // The build works this out, and the proof fails if a pattern names an earlier phrase.
  prove is_layered
  compiled[Int(self)]
}

const is_layered: Bool = Phrase.all.all(phrase => {
  compiled[Int(phrase)].all(pattern => pattern.depth() < phrase.depth())
})

// No more than this many phrases can be nested in one, counting itself. That's why parsing ends.
pub fn Phrase.depth(self) -> Int { Phrase.all.size - Int(self) }

pub fn Choice.depth(self) -> Int {
  match self {
    :word(_) => 0
    :phrase(phrase) => phrase.depth()
  }
}

pub fn Pattern.depth(self) -> Int {
  claim result >= 0
  claim every slot in @slots {
    every choice in slot.choices { choice.depth() <= result }
  }

  var deepest = 0
  for slot in @slots {
    for choice in slot.choices { deepest = max(deepest, choice.depth()) }
  }

  deepest
}

fn compile(phrase: Phrase) -> List<Pattern> {
  written_patterns(phrase).map(text => Pattern { slots: text.words().list().map(compile_slot) })
}

fn compile_slot(text: Str) -> Slot {
  names = text.trim_prefix("[").trim_suffix("]").split_text("|")
  Slot { choices: names.map(compile_choice), is_optional: text.starts_with("[") }
}

fn compile_choice(name: Str) -> Choice {
  if Sense.from_name(name) is some(sense) { return :word(sense) }
  :phrase(Phrase.from_name(name.lower_ascii()) else panic("a pattern has an unknown name"))
}
