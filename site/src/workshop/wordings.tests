import test_tabs { css }
import ../helpers { gates, obstacles, on_board, open_workshop, write_sign }
import ./plan { blank_plan }
import ./samples { tea_lawn }

with test_tabs

test "a blank plan's obstacles are listed, and go as they're dealt with" {
  tab = open_workshop(blank_plan())
  expect obstacles(tab) == [
    "The park needs a name of 1 to 30 characters.",
    "Sign 1 has no original wording.",
    "Sign 1 has no passed wording.",
    "Sign 2 has no original wording.",
    "Sign 2 has no passed wording.",
  ]

  tab.type("Name", "Café")
  write_sign(tab, 1, "No E on signs", "No E on all signs")
  write_sign(tab, 2, "Keep off", "No Q on me")
  expect on_board(tab, 2) == "KEEP OFF"
  expect tab.texts(css("#verdict-passed"))
    == ["That says “no letter Q on sign 2”. I can’t pass it until I understand the original."]
  expect obstacles(tab) == [
    "E in sign 1’s passed wording offends sign 1: it has the letter E.",
    "Sign 2’s original wording isn’t understood. “KEEP” isn’t in my phrasebook.",
    "ME in sign 2’s passed wording offends sign 1: it has the letter E.",
  ]
}

test "a passed wording has to be lawful, and the gates have to start shut" {
  tab = open_workshop(tea_lawn)
  expect obstacles(tab) == []
  tab.type("Passed wording", "BLUE SIGNS MUST SKIP S")
  expect obstacles(tab) == ["BLUE in sign 1’s passed wording offends sign 2: it has the letter E."]

  write_sign(tab, 1, "NAVY SIGNS MUST SKIP S", "NAVY SIGNS MUST SKIP S")
  write_sign(tab, 2, "NO E ON MY NEIGHBOR", "NO E ON MY NEIGHBOR")
  expect obstacles(tab) == ["No original wording has tape on it, so the gates would start open."]
  expect gates(tab) == "OPEN"
}

test "the plan is judged afresh when a paint, a sign or a path changes" {
  tab = open_workshop(tea_lawn)
  tab.type("Paint", "green")
  expect obstacles(tab) == [
    "Sign 2’s passed wording doesn’t give its original’s order. That says “no letter E on sign 1”. It has to be for no sign at all.",
  ]

  tab.type("Paint", "red")
  expect obstacles(tab) == []
  tab.click("Add a sign, top right")
  tab.type("Paint", "green")
  tab.type("Ground", "flowers")
  write_sign(tab, 3, "NO Q ON RED SIGNS", "NO Q ON RED SIGNS")
  expect obstacles(tab) == []

  tab.click("Path between signs 2 and 3")
  expect obstacles(tab) == [
    "Sign 2’s passed wording doesn’t give its original’s order. “MY NEIGHBOR” means a single sign, but 2 signs fit. Say which, or use a plural or “EVERY”.",
  ]

  tab.click("Remove sign")
  tab.click("Remove it")
  expect obstacles(tab) == []
}

test "each wording has its own synonyms and findings" {
  tab = open_workshop(tea_lawn)
  expect tab.texts(css("#verdict-original"))
    == ["That says “no letter S on sign 2”. It will start with tape on 5 words."]
  expect tab.has_text(css("#verdict-passed"), "Lawful!")

  tab.click(css("#tile-0-passed"))
  expect tab.texts(css(".offer")).map(it => it.lower_ascii()) == ["blue", "azure", "cobalt"]
  tab.click(css(".offer", text: "azure"))
  expect tab.value("Passed wording") == "azure signs must skip s "
  expect tab.is_focused(css("#tile-0-passed"))
  expect tab.texts(css("#citations-passed li")) == ["AZURE offends sign 2: it has the letter E."]

  tab.click(css("#tile-0-original"))
  tab.click(css(".offer", text: "navy"))
  expect on_board(tab, 1) == "NAVY SIGNS MUST NEVER USE THE LETTER S"
  expect tab.count(css("#citations-original li")) == 4 and tab.count(css("#phrasebook")) == 1
}

test "a plan isn't approved with a list or a range in an original" {
  refusal = "I don’t understand lists or ranges of letters. A sign can only name one."
  tab = open_workshop(tea_lawn)
  tab.type(
    "Original wording",
    each(
      "NO WORDS STARTING WITH A-M ON BLUE SIGNS",
      "NO WORDS STARTING WITH A – M ON BLUE SIGNS",
      `BLUE SIGNS MUST NOT USE "A", "E"`,
      "BLUE SIGNS MUST NOT USE A; E",
    ),
  )
  expect tab.texts(css("#verdict-original")) == [refusal]
  expect obstacles(tab) == ["Sign 1’s original wording isn’t understood. {refusal}"]
  expect tab.is_disabled("Add to My parks")
}

test "other punctuation beside a letter still doesn't count" {
  (text, rule) = each(
    (`BLUE SIGNS MUST NOT USE A "Q"`, "no letter Q"),
    ("NO A, ON BLUE SIGNS!", "no letter A"),
    ("BLUE SIGNS MUST NOT USE A DOUBLE-LETTER", "no double letters"),
  )
  tab = open_workshop(tea_lawn)
  tab.type("Original wording", text)
  expect tab.has_text(css("#verdict-original"), "That says “{rule} on sign 2”.")
}
