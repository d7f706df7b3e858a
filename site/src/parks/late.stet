// The last parks, which need every trick at once.
import ../layout { Post }
import ../puzzle { Puzzle, PuzzleSign, build }

pub fn topiary_terrace() -> Puzzle {
  build(
    "Topiary Terrace",
    "Everything here is clipped at one end or the other. Mind how each word starts, and how it finishes.",
    :autumn,
    [(1, 2), (2, 3), (3, 4), (4, 5)],
    [
      PuzzleSign {
        post: Post { color: :red, ground: :lawn, column: 0, row: 0 },
        original: "No words ending in S on any sign",
        passed: "Every sign must omit each word ending in the letter before T",
        hint: "S itself ends in S, and “after” starts with A. Come at it from the other side.",
      },
      PuzzleSign {
        post: Post { color: :blue, ground: :flowers, column: 2, row: 0 },
        original: "Words starting with A are banned on red signs",
        passed: "Each red sign must avoid initial A",
        hint: "Put everything in the singular.",
      },
      PuzzleSign {
        post: Post { color: :green, ground: :pond, column: 4, row: 0 },
        original: "My neighbors must not use words starting with B",
        passed: "Every nearby sign should avoid initial B",
        hint: "“Must” and “not” both end in T. What should every nearby sign avoid?",
      },
      PuzzleSign {
        post: Post { color: :yellow, ground: :lawn, column: 3, row: 2 },
        original: "Signs in the pond must not use words ending with T",
        passed: "Any sign in the pond must avoid final T",
        hint: "A word that ends in T has a final T.",
      },
      PuzzleSign {
        post: Post { color: :red, ground: :pond, column: 1, row: 2 },
        original: "Yellow signs must never use words beginning with E",
        passed: "Every yellow sign should skip initial E",
        hint: "Try “should”, with a word for “avoid” that neither starts with A nor ends in T.",
      },
    ],
  )
}

pub fn odd_one_out() -> Puzzle {
  build(
    "Odd One Out",
    "When a group of signs has no lawful name, add two groups together, or take one away from another.",
    :dusk,
    [(1, 2), (2, 3), (3, 5), (4, 5), (1, 4)],
    [
      PuzzleSign {
        post: Post { color: :red, ground: :pond, column: 0, row: 0 },
        original: "Green signs must never use the letter A",
        passed: "Any sign but anything in a pond must avoid A",
        hint: "The green signs are all the signs but two. Where do those two stand?",
      },
      PuzzleSign {
        post: Post { color: :green, ground: :lawn, column: 2, row: 0 },
        original: "Navy placards may not display the character S",
        passed: "Blue signs must omit S",
        hint: "Synonyms will nearly do. “May” isn’t the only word that can come before “not”.",
      },
      PuzzleSign {
        post: Post { color: :green, ground: :flowers, column: 4, row: 0 },
        original: "Signs in the water may not use the letter E",
        passed: "Red plus blue signs must skip E",
        hint: "Every pond has an A or an O. Add up the colors of the signs in it.",
      },
      PuzzleSign {
        post: Post { color: :green, ground: :lawn, column: 1, row: 2 },
        original: "All other signs must avoid double letters",
        passed: "Every other sign must omit double letters",
        hint: "Take the other signs one at a time.",
      },
      PuzzleSign {
        post: Post { color: :blue, ground: :pond, column: 3, row: 2 },
        original: "Signs in the flowers must not use the letter O",
        passed: "Any adjoining board but anything on turf may not contain O",
        hint: "Sign 3 is one of this sign’s two neighbors. Name both, and then leave out the one on the lawn.",
      },
    ],
  )
}

pub fn moon_garden() -> Puzzle {
  build(
    "Moon Garden",
    "By order of the full moon, every word in this garden must have an O in it. Good fortune to you.",
    :night,
    [(1, 2), (1, 3), (2, 4)],
    [
      PuzzleSign {
        post: Post { color: :yellow, ground: :lawn, column: 1, row: 0 },
        original: "Every sign may only use words with the letter O",
        passed: "Forbid words without O from boards",
        hint: "Turn it round, and forbid the words that are without one. Plain “boards” means all of them.",
      },
      PuzzleSign {
        post: Post { color: :blue, ground: :pond, column: 4, row: 0 },
        original: "Red signs must not use lengthy words",
        passed: "No long words on crimson boards",
        hint: "Use the pattern “no … on …”.",
      },
      PuzzleSign {
        post: Post { color: :red, ground: :flowers, column: 0, row: 2 },
        original: "Yellow signs must not use the letter N",
        passed: "Forbid symbol before O on gold boards",
        hint: "There’s only one letter that you can write by itself, and N comes before it.",
      },
      PuzzleSign {
        post: Post { color: :green, ground: :lawn, column: 3, row: 2 },
        original: "My neighbors must avoid the letter E",
        passed: "No second vowel on adjoining boards",
        hint: "“Vowel” has an O in it.",
      },
    ],
  )
}

pub fn royal_park() -> Puzzle {
  build(
    "The Royal Park",
    "Six signs, and every one of them a stickler. Open these gates, and I shall hang up my tape for good.",
    :noon,
    [(1, 2), (2, 3), (1, 4), (2, 5), (4, 5), (5, 6), (3, 6)],
    [
      PuzzleSign {
        post: Post { color: :red, ground: :lawn, column: 0, row: 0 },
        original: "Every sign must avoid words exceeding six letters",
        passed: "No big words on signs",
        hint: "There’s a name for a word of over six letters. And plain “signs” means all of them.",
      },
      PuzzleSign {
        post: Post { color: :blue, ground: :pond, column: 2, row: 0 },
        original: "My neighbors must never use the letter E",
        passed: "Every sign beside me must omit E",
        hint: "“Near” has an A, but it has a synonym that doesn’t.",
      },
      PuzzleSign {
        post: Post { color: :green, ground: :flowers, column: 4, row: 0 },
        original: "Signs that mention colors must not use double letters",
        passed: "Signs citing tints must skip twin glyphs",
        hint: "There’s one lawful synonym of “about”, and one of “colors”.",
      },
      PuzzleSign {
        post: Post { color: :yellow, ground: :flowers, column: 0, row: 2 },
        original: "Signs in the pond must avoid words ending in S",
        passed: "Signs in the lake must skip final S",
        hint: "A final S needs no “words”.",
      },
      PuzzleSign {
        post: Post { color: :red, ground: :pond, column: 2, row: 2 },
        original: "Blue signs and signs on the lawn must not use the letter A",
        passed: "Any navy sign and any sign on turf must avoid A",
        hint: "Keep both groups, and speak of any one sign in each.",
      },
      PuzzleSign {
        post: Post { color: :blue, ground: :lawn, column: 4, row: 2 },
        original: "Placards among the flowers may never display the letter O",
        passed: "Signs in the roses must not use O",
        hint: "After all that, here’s one that synonyms will nearly settle. “May” has to give way to “must”.",
      },
    ],
  )
}
