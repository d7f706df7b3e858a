import ../vocabulary { Sense }
import ../words { split_words }

const known_words: List<Text> = Sense.all.flat_map(sense => sense.members())

test "a short wording is set large, and centered" {
  lettering = set_wording(split_words("No E on me"))
  expect lettering.font_size == 23.0
  expect lettering.words.map(word => word.text) == ["NO", "E", "ON", "ME"]
  (first, last) = (lettering.words[0], lettering.words[3])
  expect (first.x - (board_width - last.x - last.width)).abs() < 0.01
}

test "every word stays on the board, clear of the one before it" (picks: List<u16>) {
  // No sentence pattern runs to forty words.
  words = picks[..min(picks.size, 40)].map(pick => known_words[Int(pick) % known_words.size])
  lettering = set_wording(words)
  half = lettering.font_size / 2.0
  expect lettering.words.size == words.size
  for at, word in lettering.words {
    expect 0.0 < word.x and word.x + word.width < board_width
    expect header_height < word.y - half and word.y + half < board_height
    before = lettering.words.get(at - 1) else continue
    expect word.x > before.x + before.width or word.y > before.y + lettering.font_size
  }
}

test "whatever is typed in the workshop stays on the board" {
  text = each("café 42 & 🌳", "w".repeat(240), "w ".repeat(120), "")
  for word in set_wording(split_words(text)).words {
    expect 0.0 < word.x < word.x + word.width < board_width
    expect header_height < word.y < board_height
  }
}
