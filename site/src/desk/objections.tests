// Sentences that are refused because a reader wouldn't take them as the inspector does.
import test_tabs { BrowserTab, css, open_tab }
import ../helpers { on_board, reword, tray }

with test_tabs

fn at_sign(park: Str, number: Int) -> BrowserTab {
  tab = open_tab("/")
  tab.click(park)
  tab.click("Sign {number}")
  tab
}

// The sign keeps its wording, and the text stays on the desk, through a reload too.
fn expect_refused(tab: BrowserTab, number: Int, text: Str, reason: Str) {
  before = on_board(tab, number)
  tab.type("Wording", text)
  expect on_board(tab, number) == before and tab.has_text(css("#verdict"), reason)
  tab.reload()
  tab.click("Sign {number}")
  expect on_board(tab, number) == before and tab.value("Wording") == text
}

fn expect_lawful(tab: BrowserTab, number: Int, text: Str) {
  tab.type("Wording", text)
  expect on_board(tab, number) == text and tab.has_text(css("#verdict"), "Lawful!")
}

test "one sign isn't taken for the two in the pond" {
  tab = at_sign("Duck Pond", 1)
  expect_refused(tab, 1, "THE SIGN IN THE POND MAY NOT SHOW N", "2 signs fit")
  expect_refused(tab, 1, "MY NEIGHBOR MAY NOT SHOW N", "2 signs fit")
  expect_lawful(tab, 1, "A SIGN IN THE POND MAY NOT SHOW N")
  tab.click("Change a")
  expect tray(tab) == "an"
}

test "one sign may be named where just one fits, whatever the subject" {
  tab = at_sign("Duck Pond", 2)
  expect_lawful(tab, 2, "OUTLAW U FOR THE JADE BOARD")
  tab.click("Welcome Green")
  tab.click("Sign 3")
  expect_refused(tab, 3, "THE SIGN THAT CITES SIGNS MUST NOT USE DOUBLE GLYPHS", "3 signs fit")
}

test "OTHER can't follow AND, unless the first group is this sign" {
  tab = at_sign("Odd One Out", 4)
  expect_refused(tab, 4, "RED SIGNS PLUS EVERY OTHER SIGN MUST OMIT DOUBLE LETTERS", "two ways")
  expect_lawful(tab, 4, "EVERY OTHER SIGN MUST OMIT DOUBLE LETTERS")

  tab.click("Welcome Green")
  reword(tab, 2, "NO LONG WORDS ON ME AND ALL OTHER SIGNS")
  expect on_board(tab, 2) == "NO LONG WORDS ON ME AND ALL OTHER SIGNS"
  expect tab.texts(css("#writing-2 .taped")) == ["ME", "ALL", "OTHER"]
  expect tab.texts(css("#citations li")) == [
    "ME offends sign 1: it has the letter E.",
    "ALL offends sign 3: it has a double letter.",
    "OTHER offends sign 1: it has the letter E.",
  ]
}

test "a letter that's named by its place can't have A in front" {
  letter = each("FIFTH GLYPH", "GLYPH PAST D")
  tab = at_sign("Gadsby Garden", 1)
  expect_refused(tab, 1, "ALL SIGNS MUST SKIP A {letter}", "two ways")
  expect_lawful(tab, 1, "ALL SIGNS MUST SKIP {letter}")
}

test "nor can it have EVERY in front, even before FINAL, though a letter that's spelled out can" {
  tab = at_sign("Topiary Terrace", 1)
  expect_refused(tab, 1, "EVERY SIGN MUST OMIT EVERY FINAL RUNE PAST R", "two ways")
  expect_lawful(tab, 1, "EVERY SIGN MUST OMIT THE FINAL RUNE PAST R")
  tab.click("Sign 2")
  expect_lawful(tab, 2, "EACH RED SIGN MUST AVOID EVERY INITIAL A")
}
