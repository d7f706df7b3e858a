// Wordings that the grammar allows, for the inspector and the model both to read.
import random
import ../grammar { Choice, Pattern, Phrase }
import ../layout { Color, Ground, Layout, Post }

// All of a phrase's wordings, with the first word of each row standing for its synonyms.
pub fn every_wording(phrase: Phrase) -> List<List<Text>> {
  phrase.patterns().flat_map(pattern => ways_to_fill(pattern))
}

fn ways_to_fill(pattern: Pattern) -> List<List<Text>> {
  var starts: List<List<Text>> = [[]]
  for slot in pattern.slots {
    var fillings = slot.choices.flat_map(choice => ways_to_say(choice))
    if slot.is_optional { fillings.push([]) }
    starts = starts.flat_map(start => fillings.map(filling => start + filling))
  }

  starts
}

fn ways_to_say(choice: Choice) -> List<List<Text>> {
  match choice {
    :phrase(phrase) => every_wording(phrase)
    :word(sense) => {
      members = sense.members()
      members[..if sense.shelf == :series { members.size } else { 1 }].map(word => [word])
    }
  }
}

// The wording with each choice among the synonyms that differ in grammar, as A and THE do.
pub fn in_every_inflection(words: [Text]) -> List<List<Text>> {
  var starts: List<List<Text>> = [[]]
  for word in words {
    choices: List<Text> = match word {
      "the" => ["the", "a", "an"]
      "all" => ["all", "any"]
      "each" => ["each", "every", "any"]
      "neighbors" => ["neighbors", "neighbours", "neighbor", "neighbour"]
      else => [word]
    }

    starts = starts.flat_map(start => choices.map(choice => start + [choice]))
  }

  starts
}

// One of a phrase's wordings, at random, with any of the synonyms.
pub fn babble(phrase: Phrase, edit dice: random.Rng) -> List<Text> {
  var words: List<Text> = []
  patterns = phrase.patterns()
  for slot in patterns[dice.below(patterns.size)].slots {
    if slot.is_optional and dice.below(2) == 0 { continue }
    match slot.choices[dice.below(slot.choices.size)] {
      :phrase(inner) => words += babble(inner, edit dice)
      :word(sense) => words.push(sense.members()[dice.below(sense.members().size)])
    }
  }

  words
}

// Besides sign 0, it has two signs of each paint on each ground, and just one of the two is that
// sign's neighbor. So a word that's misread or overlooked changes which signs are found.
pub const crowded_park = Layout {
  posts: List.filled_by(25, sign => Post {
    color: Color.all[sign % 4],
    ground: Ground.all[sign % 3],
    column: 0,
    row: 0,
  }),
  paths: List.filled_by(12, at => if at % 5 < 2 { (0, at + 1) } else { (at + 1, 0) })
    + [(1, 13), (14, 1)],
}
