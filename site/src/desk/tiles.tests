import test_tabs { css, open_tab }
import ../helpers { on_board, tray }

with test_tabs

test "a sign can be made lawful by swapping synonyms" {
  tab = open_tab("/")
  tab.click("Change adjacent")
  expect tray(tab) == "nearby adjoining abutting"
  tab.click(css(".offer", text: "nearby"))
  expect tab.is_focused("Change nearby") and tray(tab) == ""
  tab.click("Change letter")
  tab.click(css(".offer", text: "glyph"))
  expect on_board(tab, 1) == "NEARBY SIGNS MUST NEVER USE THE GLYPH E"
  expect tab.has_text(css("#verdict"), "Lawful!")
}

test "a taped tile carries the number of each sign that it offends" {
  tab = open_tab("/")
  expect tab.texts(css("#tile-0 .disc")) == ["2"]
  expect tab.texts(css("#tile-6 .disc")) == ["3"]
  tab.click("Sign 2")
  expect tab.texts(css("#tile-1 .disc")) == ["1", "2"]
  expect tab.count(css(".tile.taped")) == 3
}

test "a whole sentence can be built by pressing what fits" {
  tab = open_tab("/")
  tab.type("Wording", "")
  for word in ["no", "a…z", "e", "on", "red", "signs"] { tab.click(css(".offer", text: word)) }
  expect on_board(tab, 1) == "NO E ON RED SIGNS"
}

test "a word can be removed, and one that's needed can be put back" {
  tab = open_tab("/")
  tab.click("Change letter")
  tab.click("Remove")
  expect on_board(tab, 1) == "ADJACENT SIGNS MUST NEVER USE THE E"
  tab.click("Change use")
  tab.click("Remove")
  expect tab.texts(css(".puzzling .text")).map(word => word.lower_ascii()) == ["the"]
  expect tray(tab) == "use"
  tab.click(css(".offer", text: "use"))
  expect tab.value("Wording") == "adjacent signs must never use the e "
}

test "the synonyms close on a second press, on Escape, on typing and on changing signs" {
  tab = open_tab("/")
  tab.click("Change e")
  expect tray(tab).starts_with("a b c d f")
  match each(0..4) {
    0 => tab.click("Change e")
    1 => tab.press("escape")
    2 => tab.type("Wording", "No E on red signs")
    else => tab.click("Sign 2")
  }

  expect tray(tab) == ""
}

test "putting a word back doesn't take away the one after it" {
  tab = open_tab("/")
  tab.type("Wording", "Red signs must avoid S")
  tab.click("Change avoid")
  tab.click("Remove")
  expect tray(tab) == "not use avoid only"
  tab.click(css(".offer", text: "avoid"))
  expect tab.value("Wording") == "red signs must avoid s "
}

test "a letter that has just been typed is still completed" {
  tab = open_tab("/")
  tab.type("Wording", "Red signs must s")
  expect tray(tab) == "show skip shun solely"
  tab.click(css(".offer", text: "skip"))
  expect tab.value("Wording") == "red signs must skip "
}

test "the synonyms on offer depend on which sign is speaking" {
  (sign, offered) = each(("Sign 1", "neighbours neighbor neighbour"), ("Sign 2", "neighbours"))
  tab = open_tab("/")
  tab.click(sign)
  tab.type("Wording", "No E on my neighbors")
  tab.click("Change neighbors")
  expect tray(tab) == offered
}

test "A isn't offered in front of a letter that's named by its place" {
  tab = open_tab("/")
  tab.click("Change the")
  expect tray(tab) == "a an"
  tab.type("Wording", "Red signs must avoid the fifth glyph")
  tab.click("Change the")
  expect tray(tab) == "" and tab.is_visible("“THE” has no synonyms to offer here.")
}
