import random
import ./model/dictionary { english_words, headword, subject_of, words_in }
import ./model/signs { Named, Speaker }
import ./model/wordings { babble, crowded_park, every_wording }
import ./parser { parse }

test "each word mentions the subject that it does in English, and no other" {
  for word in english_words {
    raised: List<Text> = Topic.all.filter(topic => topic.is_raised_by(word)).map(it => it.name)
    expected: List<Text> = if subject_of(word) is some(subject) { [subject] } else { [] }
    expect (word, raised) == (word, expected)
  }
}

// The first of the phrases that the inspector and the model don't read alike.
fn first_misread(phrases: [List<Text>], sign: Int) -> Text? {
  speaker = Speaker { layout: crowded_park, sign }
  for phrase in phrases {
    named = speaker.read_signs(phrase.map(word => headword(word)))
    readings = parse(words_in("no e on") + phrase).sentences.map(sentence => {
      audience = read_audience(sentence, crowded_park, sign)
      Named { signs: audience.signs, subject: audience.topic.map(topic => copy topic.name) }
    })

    if readings.is_empty() or readings.any(read => read != named) { return phrase.join(" ") }
  }

  none
}

test "every way to name a group, with any subject, finds the signs that it does in English" {
  set_time_limit(120s)
  (groups, subjects) = (every_wording(:group), every_wording(:gossip))

  // These fall if a pattern is lost.
  expect groups.size == 2313 and subjects.size == 6

  phrases = groups + groups.flat_map(group => subjects.map(subject => group + subject))
  expect first_misread(phrases, each(0, 1, 24)) is none
}

// There are millions of pairs, so these are sampled.
test "groups are added together and taken away as they are in English" {
  set_time_limit(120s)
  speaker = each(0, 1, 24)
  var dice = random.new(speaker)
  expect first_misread(List.filled_by(5000, _ => babble(:who, edit dice)), speaker) is none
}
