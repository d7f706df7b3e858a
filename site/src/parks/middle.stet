// Parks where synonyms run out, and an order has to be put another way.
import ../layout { Post }
import ../puzzle { Puzzle, PuzzleSign, build }

pub fn paintbox_meadow() -> Puzzle {
  build(
    "Paintbox Meadow",
    "An order has to reach the same signs, but you may pick them out as you like: by their paint, their ground or their paths.",
    :autumn,
    [(1, 2), (1, 3), (2, 4), (3, 4)],
    [
      PuzzleSign {
        post: Post { color: :yellow, ground: :lawn, column: 1, row: 0 },
        original: "Green signs must not use the letter S",
        passed: "Abutting signs must skip S",
        hint: "Every green has an E in it. But follow the paths from this sign, and see where they lead.",
      },
      PuzzleSign {
        post: Post { color: :green, ground: :pond, column: 4, row: 0 },
        original: "No letter A on signs among the flowers",
        passed: "No letter A on the blue board",
        hint: "Every flower has an S in it. What else is special about the sign that stands in them?",
      },
      PuzzleSign {
        post: Post { color: :green, ground: :pond, column: 0, row: 2 },
        original: "My neighbors must not use the letter O",
        passed: "No O on any nearby board",
        hint: "Speak of one nearby board at a time.",
      },
      PuzzleSign {
        post: Post { color: :blue, ground: :flowers, column: 3, row: 2 },
        original: "Yellow signs must not use the letter E",
        passed: "Signs in the turf must skip the letter E",
        hint: "No yellow will do. What is the yellow sign standing on?",
      },
    ],
  )
}

pub fn yardstick_walk() -> Puzzle {
  build(
    "Yardstick Walk",
    "A long word is one of over six letters. There are many ways to say how long is too long, and I do check the arithmetic.",
    :noon,
    [(1, 2), (2, 3), (1, 4), (4, 5), (3, 5)],
    [
      PuzzleSign {
        post: Post { color: :red, ground: :lawn, column: 0, row: 0 },
        original: "Blue signs must not use words over five letters",
        passed: "Blue signs can only use words under six letters",
        hint: "You can’t say “five”, or “more”. So say which are the only words allowed.",
      },
      PuzzleSign {
        post: Post { color: :blue, ground: :flowers, column: 2, row: 0 },
        original: "My neighbors must never use the letter V",
        passed: "Signs near me must never use V",
        hint: "Neighbors are signs that are near me.",
      },
      PuzzleSign {
        post: Post { color: :green, ground: :lawn, column: 4, row: 0 },
        original: "Long words are forbidden on yellow signs",
        passed: "Words past six letters are taboo on yellow boards",
        hint: "Every word for long has a G. Give the number of letters instead.",
      },
      PuzzleSign {
        post: Post { color: :yellow, ground: :pond, column: 1, row: 2 },
        original: "Emerald notices must not contain the character G",
        passed: "Green signs must not show G",
        hint: "Shorter synonyms are all that this one needs.",
      },
      PuzzleSign {
        post: Post { color: :blue, ground: :lawn, column: 3, row: 2 },
        original: "Red signs must avoid words containing the letter M",
        passed: "Red signs must avoid M",
        hint: "To ban the words that contain a letter is just to ban the letter.",
      },
    ],
  )
}

pub fn gossip_corner() -> Puzzle {
  build(
    "Gossip Corner",
    "These signs police what others talk about. Each rule lets off a sign that never brings its subject up.",
    :dusk,
    [(1, 2), (2, 4), (3, 4)],
    [
      PuzzleSign {
        post: Post { color: :yellow, ground: :flowers, column: 0, row: 0 },
        original: "Any sign that mentions signs must not use words over five letters",
        passed: "Signs that cite signs must skip terms past five runes",
        hint: "This one can’t help mentioning signs and numbers. “Past” and “runes” will be useful.",
      },
      PuzzleSign {
        post: Post { color: :blue, ground: :lawn, column: 3, row: 0 },
        original: "Red signs must not use words starting with T",
        passed: "Anything in ruby must shun initial T",
        hint: "There’s no short word for “starting”. So don’t mention signs: begin with “anything”.",
      },
      PuzzleSign {
        post: Post { color: :red, ground: :pond, column: 1, row: 2 },
        original: "Signs that mention colors must not use the letter D",
        passed: "Signs about hues must skip rune after C",
        hint: "You can’t write D. Which letter does it come after?",
      },
      PuzzleSign {
        post: Post { color: :green, ground: :lawn, column: 4, row: 2 },
        original: "Signs that mention numbers must never use the letter O",
        passed: "Anything citing numbers must skip the letter after N",
        hint: "“Numbers” is too long for a sign that mentions signs. Try “anything”, and name O by its neighbor in the alphabet.",
      },
    ],
  )
}

pub fn hedge_maze() -> Puzzle {
  build(
    "Hedge Maze",
    "A short word is one of under three letters, and a lone letter is the shortest of all. You’ll have to count your way out.",
    :morning,
    [(1, 2), (2, 3), (3, 4), (4, 5), (5, 1)],
    [
      PuzzleSign {
        post: Post { color: :green, ground: :flowers, column: 0, row: 0 },
        original: "No short words on any sign",
        passed: "All signs must avoid tiny words",
        hint: "“No” and “on” are too short. Tell the signs what to avoid.",
      },
      PuzzleSign {
        post: Post { color: :red, ground: :lawn, column: 2, row: 0 },
        original: "No I on blue signs",
        passed: "Blue signs must skip the ninth letter",
        hint: "How far along the alphabet is I?",
      },
      PuzzleSign {
        post: Post { color: :blue, ground: :lawn, column: 4, row: 0 },
        original: "No O on my neighbors",
        passed: "Nearby boards must not use the fourth vowel",
        hint: "I can only count to ten, but the vowels are a much shorter list.",
      },
      PuzzleSign {
        post: Post { color: :yellow, ground: :lawn, column: 3, row: 2 },
        original: "No H on green signs",
        passed: "Green signs must skip the eighth letter",
        hint: "Count to H, and find a word for “avoid” that has no O.",
      },
      PuzzleSign {
        post: Post { color: :blue, ground: :pond, column: 1, row: 2 },
        original: "No E on signs in the flowers",
        passed: "Boards among the roses must not use the second vowel",
        hint: "“Fifth” has an I in it. Where does E come among the vowels?",
      },
    ],
  )
}
