import ../grammar { Choice, Phrase }
import ../workshop/plan { Change }
import ../workshop/samples { misshapen_plans, tea_lawn, tea_lawn_with }

test "any plan comes back from its link as it was" (plan: Plan) {
  expect unpack(write_link(plan)) == plan
}

test "tidying a plan again changes nothing, so its receiver has the same park" (plan: Plan) {
  expect plan.tidied().tidied() == plan.tidied()
}

test "a link has nothing that needs escaping, and no wording to be read in it" {
  plan = tea_lawn_with([:name("Café #1 & 🌳? 100%")]).tidied()
  link = write_link(plan)
  expect read_link(link) == plan and is_link(link)
  expect link.bytes.all(c => c is 'a'..='z' | 'A'..='Z' | '0'..='9' | '-' | '_' | '.' | '=')
  expect ["navy", "skip", "neighbor"].all(word => not link.lower_ascii().contains(word))
}

test "a link that's cut short, or has any one character dropped or changed, is damaged" {
  link = write_link(tea_lawn.tidied())
  for at in 0..link.size {
    other = if link[at] == 'A' { "B" } else { "A" }
    for slip in ["", other] {
      spoiled = "{link[..at]}{slip}{link[at + 1..]}"
      expect is_link(spoiled)
      expect read_link(spoiled) fails :damaged
    }

    expect read_link(link[..at]) fails :damaged
  }
}

test "a forged link is refused unless the workshop would allow and approve its plan" {
  changes: List<Change> = [
    :write(:top_left, :passed, "BLUE SIGNS MUST SKIP S"),
    :write(:top_left, :passed, "NAVY SIGNS MUST SKIP Q"),
    :write(:top_left, :passed, "NAVY SIGNS MUST SKIP S{"!".repeat(240)}"),
    :write(:top_left, :original, "Keep off the grass"),
    :name(" "),
    :name("w".repeat(31)),
  ]

  var opens_itself = tea_lawn
  for edit sign in opens_itself.signs { sign.original = sign.passed }
  for plan in changes.map(change => tea_lawn_with([change])) + misshapen_plans() + [opens_itself] {
    expect read_link(write_link(plan)) fails :unapproved
  }
}

fn forge(text: Str) -> Text {
  body = codec.base64_url(text)
  "park={crc.crc32(0, body)}.{body}"
}

test "a forged link with something that no plan has is refused" {
  text = json.encode(tea_lawn)
  expect read_link(forge(text)) == tea_lawn
  (before, after) = each(
    ("morning", "fog"),
    ("\"red\"", "\"purple\""),
    ("top_middle", "moon"),
    ("\"name\"", "\"hints\":[],\"name\""),
    ("\"Tea Lawn\"", "[".repeat(100_000)),
  )
  expect read_link(forge(text.replace(before, after))) fails :damaged
}

test "any text at all is refused without a panic" (text: Text) {
  expect read_link(text) fails :damaged
  expect read_link(forge(text)) fails :damaged
}

// The most characters that it can take, with a space after each word.
fn longest(choice: Choice) -> Int {
  match choice {
    :word(sense) => sense.members().map(word => word.size + 1).max() else 0
    :phrase(phrase) => phrase.patterns()
        .map(pattern => pattern.slots.sum(slot => slot.choices.map(longest).max() else 0))
        .max()
      else 0
  }
}

test "every sentence fits the field, so no approved park's link is refused for its length" {
  expect 150 < longest(:phrase(Phrase.order)) <= longest_wording
}
