// The tests' own inspector, who reads whole sentences and ties tape, slowly and by the README.
import ../layout { Layout }
import ./dictionary { english_words, headword, subject_of, words_in }
import ./objections { Objection, objections_to_signs, objections_to_spelling }
import ./signs { Named, Speaker }
import ./spelling { Spelling, read_spelling, specimens }

// A sentence that has any objections has to be refused.
pub data Meaning { named: Named, banned: Spelling, objections: List<Objection> }

// A sentence is an opening, a phrase, a link and another phrase. One phrase names the signs, and
// the other a kind of word, which is banned unless it's the only kind that's allowed.
data Form { opening: Text = "", link: Text, has_signs_first: Bool = true, allows: Bool = false }

const forms: List<Form> = [
  Form { link: "must not use" },
  Form { link: "may not use" },
  Form { link: "do not use" },
  Form { link: "not use" },
  Form { link: "cannot use" },
  Form { link: "must avoid" },
  Form { link: "avoid" },
  Form { opening: "no", link: "on", has_signs_first: false },
  Form { opening: "ban", link: "on", has_signs_first: false },
  Form { link: "are banned on", has_signs_first: false },
  Form { link: "banned on", has_signs_first: false },
  Form { link: "must only use", allows: true },
  Form { link: "may only use", allows: true },
  Form { link: "only use", allows: true },
  Form { link: "must use only", allows: true },
  Form { link: "may use only", allows: true },
  Form { link: "use only", allows: true },
  Form { opening: "only", link: "on", has_signs_first: false, allows: true },
]

// One sentence in each form, as in "ban {what} on {who}".
pub fn in_every_form(who: Str, what: Str) -> List<List<Text>> {
  forms.map(form => {
    (first, second) = if form.has_signs_first { (who, what) } else { (what, who) }
    words_in("{form.opening} {first} {form.link} {second}")
  })
}

pub fn meaning_of(layout: Layout, sign: Int, wording: [Text]) -> Meaning? {
  (speaker, words) = (Speaker { layout, sign }, wording.map(word => headword(word)))
  for form in forms {
    (opening, link) = (words_in(form.opening), words_in(form.link))
    if not is_at(words, 0, opening) { continue }
    for at in opening.size..words.size {
      if not is_at(words, at, link) { continue }
      (first, second) = (wording[opening.size..at], wording[at + link.size..])
      (who, what) = if form.has_signs_first { (first, second) } else { (second, first) }

      // "Only E" would mean a sign with no other letter on it.
      if form.allows and not what.any(word => headword(word) is "word" | "words") { continue }
      named = speaker.read_signs(who.map(word => headword(word))) else continue
      spelling = read_spelling(what.map(word => headword(word))) else continue
      return Meaning {
        named,
        banned: if form.allows { :anything_but(spelling) } else { spelling },
        objections: objections_to_signs(speaker, who) + objections_to_spelling(what),
      }
    }
  }

  none
}

fn is_at(words: [Text], at: Int, part: [Text]) -> Bool {
  at + part.size <= words.size and words[at..at + part.size] == part
}

pub fn Meaning.is_same_as(self, other: Meaning) -> Bool {
  @named == other.named
    and specimens.all(word => @banned.describes(word) == other.banned.describes(word))
}

// What each of a park's wordings means.
pub fn laws_of(layout: Layout, wordings: [List<Text>]) -> List<Meaning> {
  List.filled_by(
    wordings.size,
    sign => meaning_of(layout, sign, wordings[sign]) else panic("the model can't read a sign"),
  )
}

// The index of each word that breaks a law, and the sign whose law it is.
pub fn tape_on(laws: [Meaning], sign: Int, words: [Text]) -> List<(Int, Int)> {
  subjects = words.filter_map(word => subject_of(word))
  var tape: List<(Int, Int)> = []
  for at, word in words {
    for giver, law in laws {
      if not law.named.signs.has(sign) or not english_words.has(word) { continue }
      if law.named.subject is some(subject) and not subjects.has(subject) { continue }
      if law.banned.describes(word) { tape.push((at, giver)) }
    }
  }

  tape
}
