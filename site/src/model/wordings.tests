// Wordings that the grammar allows, for the inspector and the model both to read.
import ../grammar { Choice, Pattern, Phrase }

// All of a phrase's wordings, with the first word of each row standing for its synonyms.
pub fn every_wording(phrase: Phrase) -> List<List<Text>> {
  phrase.patterns().flat_map(pattern => ways_to_fill(pattern))
}

fn ways_to_fill(pattern: Pattern) -> List<List<Text>> {
  var starts: List<List<Text>> = [[]]
  for slot in pattern.slots {
    var fillings = slot.choices.flat_map(choice => ways_to_say(choice))
    if slot.is_optional { fillings.push([]) }
    starts = starts.flat_map(start => fillings.map(filling => start + filling))
  }

  starts
}

fn ways_to_say(choice: Choice) -> List<List<Text>> {
  match choice {
    :phrase(phrase) => every_wording(phrase)
    :word(sense) => {
      members = sense.members()
      members[..if sense.shelf == :series { members.size } else { 1 }].map(word => [word])
    }
  }
}
