import ../catalog { puzzles }
import ../order { Order, read_sign }
import ../vocabulary { split_words }

fn meaning(chapter: Chapter, example: Str) -> Order? {
  sentence = match chapter {
    :sentences => "{example}"
    :who => "No E on {example}"
    :what => "No {example} on me"
  }

  reading = read_sign(puzzles[0].park.layout, 0, split_words(sentence))
  :understood(order) = reading else return none
  order
}

test "the inspector can read every example" {
  for chapter in Chapter.all {
    for entry in entries(chapter) {
      for example in entry.examples { expect meaning(chapter, example) is not none }
    }
  }
}

test "every example of a sentence gives the same order, as the phrasebook says" {
  for example in sentences.flat_map(entry => entry.examples) {
    expect meaning(:sentences, example) == meaning(:sentences, "no E on red signs")
  }
}

test "the examples of one spelling all mean the same, as the phrasebook says" {
  for entry in ways_to_name_spellings {
    for example in entry.examples {
      expect meaning(:what, example) == meaning(:what, entry.examples[0])
    }
  }
}
