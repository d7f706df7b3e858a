import ./model/dictionary { headword, words_in }
import ./model/spelling { Spelling, read_spelling, specimens }
import ./model/wordings { every_wording }
import ./parser { parse }
import ./words { split_words }

fn ban_in(sentence: Str) -> Ban? { read_ban(parse(split_words(sentence)).sentences[0]) }

fn ban_on(what: Str) -> Ban? { ban_in("Ban {what} on me") }

// Returns those of the given words that a sentence forbids.
fn caught_by(sentence: Str, words: Str) -> Text {
  ban = ban_in(sentence) else panic("the sentence has no ban")
  split_words(words).filter(word => ban.forbids(word)).join(" ")
}

test "each kind of ban catches the words that it says" {
  words = "e to see tree tenet street letters neighbor"
  expect caught_by("No R on me", words) == "tree street letters neighbor"
  expect caught_by("No words without R on me", words) == "e to see tenet"
  expect caught_by("No initial T on me", words) == "to tree tenet"
  expect caught_by("No words ending in T on me", words) == "tenet street"
  expect caught_by("No double letters on me", words) == "see tree street letters"
  expect caught_by("No long words on me", words) == "letters neighbor"
  expect caught_by("No short words on me", words) == "e to"
  expect caught_by("No words over four letters on me", words) == "tenet street letters neighbor"
  expect caught_by("No words under four letters on me", words) == "e to see"
  expect caught_by("Only words with O on me", words) == "e see tree tenet street letters"
  expect caught_by("Only words without O on me", words) == "to neighbor"
}

test "a letter has many names" {
  name = each("E", "the fifth glyph", "the second vowel", "the rune after D", "the letter before F")
  expect ban_on(name) == Ban { feature: :has('e') }
}

test "a length has many names" {
  sentence = each(
    "No long words on me",
    "No words past six letters on me",
    "No words of more than six letters on me",
    "No words of seven or more letters on me",
    "No words with seven letters or longer on me",
    "Only words under seven letters on me",
    "Only words shorter than seven letters on me",
    "This sign may use only words of six letters or fewer",
  )
  expect ban_in(sentence) == Ban { feature: :longer_than(6) }
}

test "the alphabet and the vowels have ends" {
  expect ban_on(each("the letter before A", "the letter after Z", "the sixth vowel")) is none
  expect ban_on("the letter after Y") == ban_on("Z")
  expect ban_on("the letter before B") == ban_on("A")
  expect ban_on("the fifth vowel") == ban_on("U")
}

// Each ban that a sentence ending in one of the phrases gives, beside what the model says it bans.
// A phrase that names no real letter has to be refused by both.
fn both_readings(opening: Str, phrases: [List<Text>]) -> Map<(Ban, Spelling), Text> {
  var readings = Map<(Ban, Spelling), Text>()
  for phrase in phrases {
    words = words_in(opening) + phrase
    text = words.join(" ")
    sentences = parse(words).sentences
    named = read_spelling(phrase.map(word => headword(word)))
    expect (text, sentences.is_empty()) == (text, false)
    for sentence in sentences {
      ban = read_ban(sentence)
      expect (text, ban is none) == (text, named is none)
      (some(read), some(spelling)) = (ban, named) else continue
      readings[(read, if words.has("only") { :anything_but(spelling) } else { spelling })] = text
    }
  }

  readings
}

test "every way to describe a spelling bans the words that it does in English" {
  set_time_limit(180s)
  (avoided, allowed) = (every_wording(:what), every_wording(:words))

  // These fall if a pattern is lost.
  expect avoided.size == 17_104 and allowed.size == 14_864

  var bans = Map<List<Text>, Ban>()
  for readings in [
    both_readings("signs avoid", avoided),
    both_readings("signs only use", allowed),
  ] {
    for (ban, spelling), text in readings {
      caught = specimens.filter(word => spelling.describes(word))
      expect (text, specimens.filter(word => ban.forbids(word))) == (text, caught)

      // Bans that catch the same words have to be equal, or a fair rewording would be refused.
      expect (text, bans.get_or_insert(caught, ban)) == (text, ban)
    }
  }
}
