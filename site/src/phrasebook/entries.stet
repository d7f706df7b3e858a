// The sentence patterns, taught by example.

pub type Chapter = sentences | who | what

// An example is a whole sentence in the first chapter, and a part of one in the others.
pub data Entry { key title: Text, note: Text = "", examples: List<Text> }

pub fn entries(chapter: Chapter) -> List<Entry> {
  match chapter {
    :sentences => sentences
    :who => ways_to_name_signs
    :what => ways_to_name_spellings
  }
}

const sentences: List<Entry> = [
  Entry {
    title: "Must not",
    examples: ["red signs must not use E", "red signs may not use E", "red signs cannot use E"],
  },
  Entry { title: "Avoid", examples: ["red signs must avoid E", "red signs avoid E"] },
  Entry { title: "No", examples: ["no E on red signs"] },
  Entry { title: "Ban", examples: ["ban E from red signs", "E is banned on red signs"] },
  Entry {
    title: "Only",
    note: "This bans all other words.",
    examples: ["red signs may only use words without E", "only words without E on red signs"],
  },
]

const ways_to_name_signs: List<Entry> = [
  Entry {
    title: "All of them",
    note: "That includes the sign that’s speaking.",
    examples: ["signs", "all signs", "every sign"],
  },
  Entry {
    title: "By paint",
    examples: ["red signs", "each red sign", "anything painted red", "those in red"],
  },
  Entry {
    title: "By ground",
    examples: ["signs in the pond", "any sign on the lawn", "anything in the flowers"],
  },
  Entry {
    title: "Neighbors",
    note: "Signs are neighbors if a path joins them.",
    examples: ["my neighbors", "nearby signs", "signs near me", "anything beside this sign"],
  },
  Entry { title: "Itself, or not", examples: ["this sign", "me", "all other signs"] },
  Entry {
    title: "Two groups",
    note: "The group after “and” can’t have “other” in it, unless the first group is “me” or “this sign”. It could be read two ways.",
    examples: [
      "red and blue signs",
      "my neighbors and me",
      "all but red signs",
      "nearby signs except those in the pond",
    ],
  },
  Entry {
    title: "By subject",
    note: "A sign mentions signs if it has any word for “sign”. A color’s name mentions colors, and “five” or “fifth” mentions numbers.",
    examples: ["signs that mention signs", "anything about colors", "signs citing numbers"],
  },
]

const ways_to_name_spellings: List<Entry> = [
  Entry {
    title: "A letter",
    note: "The inspector can count to ten. The vowels are A, E, I, O and U. Don’t put “a”, “an”, “any”, “each”, “every” or “all” in front of a letter that’s named by its place, even with “initial” or “final” between them, since “a fifth letter” could be read two ways.",
    examples: [
      "E",
      "the letter E",
      "the fifth letter",
      "the second vowel",
      "the letter after D",
      "the letter before F",
      "words with E",
    ],
  },
  Entry {
    title: "Long words",
    examples: [
      "long words",
      "words over six letters",
      "words of more than six letters",
      "words of seven or more letters",
    ],
  },
  Entry {
    title: "Short words",
    examples: ["short words", "words under three letters", "words of two letters or fewer"],
  },
  Entry { title: "A first letter", examples: ["words starting with T", "initial T"] },
  Entry { title: "A last letter", examples: ["words ending in S", "final S"] },
  Entry {
    title: "Double letters",
    note: "That’s the same letter twice in a row.",
    examples: ["double letters", "words with a double letter"],
  },
  Entry { title: "A missing letter", examples: ["words without O"] },
]
