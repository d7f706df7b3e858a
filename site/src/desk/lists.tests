// A list or a range of letters is refused, at the desk and in the workshop.
import test_tabs { css }
import ../helpers { gates, obstacles, on_board, open_workshop, reword }
import ../workshop/samples { tea_lawn }

with test_tabs

const refusal = "I don’t understand lists or ranges of letters. A sign can only name one."

test "a ban on two letters isn't taken for a ban on the second" {
  tab = open_workshop(tea_lawn)
  tab.click("Add to My parks")
  reword(tab, 1, "COBALT SIGNS MUST OMIT S")
  reword(tab, 2, "NO A, E ON A RUBY BOARD")
  for _ in 0..2 {
    expect on_board(tab, 2) == tea_lawn.signs[1].original and gates(tab) == "CLOSED"
    expect tab.value("Wording") == "NO A, E ON A RUBY BOARD"
    expect tab.texts(css("#verdict")) == [refusal]
    tab.reload()
    tab.click("Sign 2")
  }

  // Swapping another word rewrites the field, which mustn't lose the comma.
  tab.click("Change ruby")
  tab.click(css(".offer", text: "crimson"))
  expect tab.texts(css("#verdict")) == [refusal] and gates(tab) == "CLOSED"

  tab.type("Wording", "NO E, ON A RUBY BOARD!")
  expect gates(tab) == "OPEN"
}

test "a plan isn't approved with a list or a range in an original" {
  tab = open_workshop(tea_lawn)
  tab.type(
    "Original wording",
    each(
      "NO WORDS STARTING WITH A-M ON BLUE SIGNS",
      "NO WORDS STARTING WITH A – M ON BLUE SIGNS",
      `BLUE SIGNS MUST NOT USE "A", "E"`,
      "BLUE SIGNS MUST NOT USE A; E",
    ),
  )
  expect tab.texts(css("#verdict-original")) == [refusal]
  expect obstacles(tab) == ["Sign 1’s original wording isn’t understood. {refusal}"]
  expect tab.is_disabled("Add to My parks")
}

test "other punctuation beside a letter still doesn't count" {
  (text, rule) = each(
    (`BLUE SIGNS MUST NOT USE A "Q"`, "no letter Q"),
    ("NO A, ON BLUE SIGNS!", "no letter A"),
    ("BLUE SIGNS MUST NOT USE A DOUBLE-LETTER", "no double letters"),
  )
  tab = open_workshop(tea_lawn)
  tab.type("Original wording", text)
  expect tab.has_text(css("#verdict-original"), "That says “{rule} on sign 2”.")
}
