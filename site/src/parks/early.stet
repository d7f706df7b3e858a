// The first parks, each of which teaches one way to reword a sign.
import ../layout { Post }
import ../puzzle { Puzzle, PuzzleSign, build }

pub fn welcome_green() -> Puzzle {
  build(
    "Welcome Green",
    "These signs break one another’s rules. Reword each until the red tape is gone, without changing the order that it gives.",
    :morning,
    [(1, 2), (2, 3)],
    [
      PuzzleSign {
        post: Post { color: :blue, ground: :lawn, column: 0, row: 2 },
        original: "Adjacent signs must never use the letter E",
        passed: "Nearby signs must never use the glyph E",
        hint: "Press a word that has tape on it, and I’ll show you its synonyms.",
      },
      PuzzleSign {
        post: Post { color: :red, ground: :flowers, column: 2, row: 0 },
        original: "Prohibit lengthy words on every sign",
        passed: "Ban long words on any sign",
        hint: "“Every sign” includes this one. Three synonyms will see you through.",
      },
      PuzzleSign {
        post: Post { color: :yellow, ground: :pond, column: 4, row: 2 },
        original: "Placards that mention signs must not use double letters",
        passed: "Boards that cite signs must not use double glyphs",
        hint: "This sign mentions signs, so it has to obey itself. Look at how “letters” is spelled.",
      },
    ],
  )
}

pub fn duck_pond() -> Puzzle {
  build(
    "Duck Pond",
    "Some words have no lawful synonym. When that happens, try another sentence pattern from the phrasebook.",
    :noon,
    [(1, 2), (1, 3)],
    [
      PuzzleSign {
        post: Post { color: :green, ground: :lawn, column: 2, row: 0 },
        original: "Signs in the pond must not use the letter N",
        passed: "Signs in the pond may not show the glyph N",
        hint: "Every synonym of “must” is trouble. What else can come before “not”?",
      },
      PuzzleSign {
        post: Post { color: :red, ground: :pond, column: 0, row: 2 },
        original: "No letter U on green signs",
        passed: "Outlaw the letter U for jade boards",
        hint: "You can’t say “no”, but you can start with a word that means “ban”.",
      },
      PuzzleSign {
        post: Post { color: :blue, ground: :pond, column: 4, row: 2 },
        original: "Nearby signs must never use double letters",
        passed: "Boards beside me must avoid double letters",
        hint: "To avoid a thing is never to use it. And a nearby sign is one that’s beside me.",
      },
    ],
  )
}

pub fn gadsby_garden() -> Puzzle {
  build(
    "Gadsby Garden",
    "A sign here bans the letter E from every sign, itself included. How will it say what it bans?",
    :morning,
    [(1, 2), (1, 3), (2, 4), (3, 4)],
    [
      PuzzleSign {
        post: Post { color: :red, ground: :flowers, column: 0, row: 0 },
        original: "Every sign must avoid the letter E",
        passed: "All signs must skip fifth glyph",
        hint: "Count along the alphabet: A is the first glyph. You may always leave out “the”.",
      },
      PuzzleSign {
        post: Post { color: :blue, ground: :lawn, column: 3, row: 0 },
        original: "Red notices may never use the letter O",
        passed: "No O on any ruby board",
        hint: "To lose the S of a plural, speak of “any board”.",
      },
      PuzzleSign {
        post: Post { color: :green, ground: :pond, column: 1, row: 2 },
        original: "The letter S is forbidden on blue notices",
        passed: "Cobalt boards must avoid S",
        hint: "A letter can stand alone, without the word “letter”.",
      },
      PuzzleSign {
        post: Post { color: :yellow, ground: :lawn, column: 4, row: 2 },
        original: "Notices in the water must never use the letter N",
        passed: "Signs in a pool must not show N",
        hint: "Synonyms will do, if you keep clear of “the”.",
      },
    ],
  )
}
