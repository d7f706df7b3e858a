// Why a reader would balk at a phrase that makes sense, slowly and by the README. It takes words as
// they're written, since headwords don't tell A from THE, or one neighbor from many.
import ./dictionary { headword, ordinal }
import ./signs { Speaker }

// `fits` is for a phrase that speaks of one sign, and has how many signs it really describes.
pub type Objection = fits(Int) | two_readings

pub fn objections_to_signs(speaker: Speaker, phrase: [Text]) -> List<Objection> {
  words = phrase.map(word => headword(word))
  end = words.find_where(word => word is "that" | "about") else words.size
  joint =
    words.find_where(word => word is "and" | "but") else return miscount(speaker, phrase[..end])
  var found = miscount(speaker, phrase[..joint]) + miscount(speaker, phrase[joint + 1..end])
  if words[..joint] is ["me"] | ["this", "sign"] { return found }
  if words[joint] == "and" and words[joint..].has("other") { found.push(:two_readings) }
  found
}

// A letter that's named by its place is always at the end of its phrase, so this works backward.
pub fn objections_to_spelling(phrase: [Text]) -> List<Objection> {
  words = phrase.map(word => if word is "an" | "any" | "each" | "every" | "all" {
    "a"
  } else {
    headword(word)
  })

  in_front = match words {
    [.., nth, "letter" | "vowel"] if ordinal(nth) is not none => words[..words.size - 2]
    [.., "letter", "after" | "past" | "before", _] => words[..words.size - 3]
    else => return []
  }

  if in_front is [.., "a"] | [.., "a", "initial" | "final"] { [:two_readings] } else { [] }
}

fn miscount(speaker: Speaker, group: [Text]) -> List<Objection> {
  if group[0] is "a" | "an" | "any" | "each" | "every" { return [] }

  // What comes after NEAR only says where the group stands.
  words = group.map(word => headword(word))
  name = group[..words.find("near") else group.size]
  if not name.any(word => headword(word) == "sign" or word is "neighbor" | "neighbour") {
    return []
  }

  named = speaker.read_signs(words) else panic("the model can't read a group")
  if named.signs.size == 1 { [] } else { [:fits(named.signs.size)] }
}
