import ./model/dictionary { english_words, subject_of }

test "each word mentions the subject that it does in English, and no other" {
  for word in english_words {
    raised: List<Text> = Topic.all.filter(topic => topic.is_raised_by(word)).map(it => it.name)
    expected: List<Text> = if subject_of(word) is some(subject) { [subject] } else { [] }
    expect (word, raised) == (word, expected)
  }
}
