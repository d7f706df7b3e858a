// Why a reader would balk at a phrase that makes sense, slowly and by the README. It takes words as
// they're written, since headwords don't tell A from THE, or one neighbor from many.
import ./dictionary { headword }
import ./signs { Speaker }

// `fits` is for a phrase that speaks of one sign, and has how many signs it really describes.
pub type Objection = fits(Int)

pub fn objections_to_signs(speaker: Speaker, phrase: [Text]) -> List<Objection> {
  words = phrase.map(word => headword(word))
  end = words.find_where(word => word is "that" | "about") else words.size
  joint =
    words.find_where(word => word is "and" | "but") else return miscount(speaker, phrase[..end])
  miscount(speaker, phrase[..joint]) + miscount(speaker, phrase[joint + 1..end])
}

fn miscount(speaker: Speaker, group: [Text]) -> List<Objection> {
  if group[0] is "a" | "an" | "any" | "each" | "every" { return [] }

  // What comes after NEAR only says where the group stands.
  words = group.map(word => headword(word))
  name = group[..words.find("near") else group.size]
  if not name.any(word => headword(word) == "sign" or word is "neighbor" | "neighbour") {
    return []
  }

  named = speaker.read_signs(words) else panic("the model can't read a group")
  if named.signs.size == 1 { [] } else { [:fits(named.signs.size)] }
}
