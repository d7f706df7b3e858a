import test_tabs { css, open_tab, wait }
import ./helpers { gates, on_board, reword, solve_first_park }
import ./vocabulary { Sense }

with test_tabs

test "the first park shows its signs, with tape on the words that break an order" {
  tab = open_tab("/")
  expect tab.texts(css("#writing-2 .word")).join(" ") == "PROHIBIT LENGTHY WORDS ON EVERY SIGN"
  expect tab.texts(css("#writing-1 .taped")) == ["ADJACENT", "LETTER"]
  expect tab.texts(css("#writing-2 .taped")) == ["PROHIBIT", "LENGTHY", "EVERY"]
  expect tab.texts(css("#writing-3 .taped")) == ["PLACARDS", "MENTION", "LETTERS"]
}

test "the picture shows each sign's paint and ground, and the paths between neighbors" {
  tab = open_tab("/")
  expect tab.texts(css(".paint-name")).map(name => name.lower_ascii()) == ["blue", "red", "yellow"]
  expect tab.attribute(css(".plot-pond"), "transform") == "translate(804.0 504.0)"
  first_path = tab.attribute(css(".footpath:has(+ .footpath) .gravel"), "d") else ""
  expect first_path.starts_with("M156.0 500.0C") and first_path.ends_with(" 480.0 236.0")
  expect tab.count(css(".footpath")) == 2
}

test "the desk says what a sign must say and obey, and cites each violation" {
  tab = open_tab("/")
  expect tab.texts(css("#duties .disc")) == ["2", "3"]
  tab.click("Sign 2")
  expect tab.texts(css("#desk h2")) == ["2 The red sign in the flowers"]
  expect tab.texts(css("#order")) == ["no words over 6 letters on signs 1, 2 and 3"]
  expect tab.texts(css("#duties li"))
    == ["1 no letter E", "2 no words over 6 letters", "3 no double letters, if it mentions signs"]
  expect tab.texts(css("#citations li")) == [
    "PROHIBIT offends sign 2: it has 8 letters.",
    "LENGTHY offends sign 1: it has the letter E.",
    "LENGTHY offends sign 2: it has 7 letters.",
    "EVERY offends sign 1: it has the letter E.",
  ]
}

test "a faithful wording goes up as it's typed, and a lawful one is stamped" {
  tab = open_tab("/")
  tab.type("Wording", "No letter E on red signs!")
  expect on_board(tab, 1) == "NO LETTER E ON RED SIGNS"
  expect tab.texts(css("#writing-1 .taped")) == ["LETTER"]
  expect tab.count(css(".stamp")) == 0 and not tab.is_visible("Next sign")

  tab.type("Wording", "No E on red signs")
  expect tab.count(css("#writing-1 .taped")) == 0 and tab.count(css("#writing-1 .stamp")) == 1
  tab.click("Next sign")
  expect tab.value("Wording") == "prohibit lengthy words on every sign "
}

test "a wording that changes the order stays on the desk, even while another sign is looked at" {
  tab = open_tab("/")
  tab.type("Wording", "No A on red signs")
  expect tab.has_text(css("#verdict"), "The rule has to be “no letter E”.")
  expect on_board(tab, 1) == "ADJACENT SIGNS MUST NEVER USE THE LETTER E"

  tab.click("Sign 3")
  tab.click("Sign 1")
  expect tab.value("Wording") == "No A on red signs"
  tab.click("Back to what’s on the sign")
  expect tab.value("Wording") == "adjacent signs must never use the letter e "
}

test "README's example opens the gates of Welcome Green" {
  tab = open_tab("/")
  expect tab.texts(css("#park-name")) == ["Welcome Green"]
  for at, (original, reworded) in [
    ("ADJACENT SIGNS MUST NEVER USE THE LETTER E", "NO E ON RED SIGNS"),
    ("PROHIBIT LENGTHY WORDS ON EVERY SIGN", "BAN LONG WORDS ON ANY SIGN"),
    (
      "PLACARDS THAT MENTION SIGNS MUST NOT USE DOUBLE LETTERS",
      "NO TWIN RUNES ON SIGNS ABOUT SIGNS",
    ),
  ] {
    expect on_board(tab, at + 1) == original and gates(tab) == "CLOSED"
    reword(tab, at + 1, reworded)
    expect tab.has_text(css("#verdict"), "Lawful!")
  }

  expect tab.is_visible("The gates are open!") and gates(tab) == "OPEN"
}

test "the gates open only while every sign is lawful" {
  tab = open_tab("/")
  reword(tab, 1, "No E on red signs")
  reword(tab, 2, "Ban long words on any sign")
  expect gates(tab) == "CLOSED"

  // This has no tape on it, but it isn't the sign's order.
  reword(tab, 3, "No twin runes on me")
  expect gates(tab) == "CLOSED" and tab.count(css(".admitted")) == 0

  reword(tab, 3, "No twin runes on signs about signs")
  expect gates(tab) == "OPEN" and tab.count(css(".admitted")) == 1
  reword(tab, 1, "No E on crimson signs")
  expect gates(tab) == "CLOSED" and tab.count(css("#certificate")) == 0
}

test "the certificate compares each wording with the original and the inspector's" {
  tab = open_tab("/")
  solve_first_park(tab)
  expect tab.texts(css("#certificate del"))[1] == "PROHIBIT LENGTHY WORDS ON EVERY SIGN"
  expect tab.texts(css("#certificate strong"))
    == ["NO E ON RED SIGNS", "BAN LONG WORDS ON ANY SIGN", "NO TWIN RUNES ON SIGNS ABOUT SIGNS"]
  expect tab.texts(css("#certificate small"))[..2] == [
    "The inspector had “NEARBY SIGNS MUST NEVER USE THE GLYPH E”.",
    "Word for word what the inspector had on file.",
  ]
}

test "the phrasebook has examples, and every row of the vocabulary" {
  tab = open_tab("/")
  expect tab.texts(css(".example")).has("no E on red signs")
  tab.click("Which signs")
  expect tab.texts(css(".example")).has("my neighbors")
  expect tab.has_text(css("#phrasebook"), "has to fit exactly one sign")
  expect tab.has_text(css("#phrasebook"), "can’t have “other” in it")
  tab.click("What to ban")
  expect tab.texts(css(".example")).has("the second vowel")
  expect tab.has_text(css("#phrasebook"), "“a fifth letter” could be read two ways")
  tab.click("Vocabulary")
  expect tab.texts(css("#phrasebook li")).has("pond, pool, water, lake")
  expect tab.count(css("#phrasebook li")) == Sense.all.size
}

test "on a phone the park is turned on its side, and choosing a sign brings up its wording" {
  tab = open_tab("/")
  expect tab.attribute(css(".scene"), "viewBox") == "0 0 960 690"
  tab.resize(360, 700)
  tab.click("The Royal Park")
  expect tab.attribute(css(".scene"), "viewBox") == "0 0 590 940"
  tab.click("Sign 1")
  wait(1s)
  field = tab.bounding_box("Wording")
  expect 0.0 < field.y and field.y + field.height < 700.0

  tab.type("Wording", "w".repeat(200))
  expect not tab.overflows_horizontally(css("html"))
}

test "pressing and typing at random never breaks the page" {
  set_time_limit(180s)
  tab = open_tab("/")
  tab.click(each("Welcome Green", "Gossip Corner", "The Royal Park"))
  tab.run_random_steps(80)

  // The steps may have ended in the workshop or in My parks.
  if tab.address().contains("screen=") { tab.visit("/") }
  expect tab.count(css(".board")) >= 3 and tab.count(css("#verdict")) == 1
}
