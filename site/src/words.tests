test "capitals, punctuation and spare spaces are dropped" {
  expect split_words("  Red signs: NO \"E\",\nplease! ") == ["red", "signs", "no", "e", "please"]
  expect split_words("No “E”—or ‘A’, or 'I'…") == ["no", "e", "or", "a", "or", "i"]
  expect split_words(" ... ").is_empty()
}

test "any mark parts two words, as a space does" {
  for mark in " \t\r\n.,:;!?\"()-“”–—…\u{a0}".chars {
    expect split_words("no{mark}E") == ["no", "e"]
  }
}

test "brackets, other countries' marks and odd spaces don't count either" {
  for mark in "[]\{}*_«»„‹›¡¿。，‐‑\u{2009}\u{202f}\u{3000}".chars {
    expect split_words("no{mark}E{mark}") == ["no", "e"]
  }
}

// Pasted text may have a soft hyphen, or a space of no width.
test "a character that can't be seen is ignored" {
  expect split_words("\u{feff}no E\u{200b} on neigh\u{ad}bors") == ["no", "e", "on", "neighbors"]
}

// Without it, "nearby & red signs" would be read as just the red ones that are nearby.
test "a mark that stands for a word isn't dropped" {
  expect split_words("nearby & red/blue + me") == ["nearby", "&", "red/blue", "+", "me"]
}

test "a list or a range of letters stays in one piece, with a mark between each two" {
  expect split_words(`No "A", "E"; I, on A – M`) == ["no", "a,e;i", "on", "a–m"]
  expect split_words("-A, an, A. E, 1-2, X-ray,") == ["a", "an", "a", "e", "1", "2", "x", "ray"]
}

test "a word that isn't English stays in one piece, so that it can be blamed" {
  expect split_words("don't café 42") == ["don't", "café", "42"]
}
