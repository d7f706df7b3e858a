// A list or a range of letters is refused at the desk.
import test_tabs { BrowserTab, css, open_tab }
import ../helpers { add_park, gates, on_board, reword }
import ../workshop/samples { tea_lawn }

with test_tabs

const refusal = "I don’t understand lists or ranges of letters. A sign can only name one."

test "a ban on two letters isn't taken for a ban on the second" {
  tab = open_tab("/")
  add_park(tab, tea_lawn)
  reword(tab, 1, "COBALT SIGNS MUST OMIT S")
  reword(tab, 2, "NO A, E ON A RUBY BOARD")
  for _ in 0..2 {
    expect on_board(tab, 2) == tea_lawn.signs[1].original and gates(tab) == "CLOSED"
    expect tab.value("Wording") == "NO A, E ON A RUBY BOARD"
    expect tab.texts(css("#verdict")) == [refusal]
    tab.reload()
    tab.click("Sign 2")
  }

  // Swapping another word rewrites the field, which mustn't lose the comma.
  tab.click("Change ruby")
  tab.click(css(".offer", text: "crimson"))
  expect tab.texts(css("#verdict")) == [refusal] and gates(tab) == "CLOSED"

  tab.type("Wording", "NO E, ON A RUBY BOARD!")
  expect gates(tab) == "OPEN"
}

fn tiles(tab: BrowserTab, selector: Str) -> List<Text> {
  tab.texts(css("{selector} .text")).map(word => word.upper_ascii())
}

test "a list is the reason that's given, though the puzzling tile is the first that doesn't fit" {
  tab = open_tab("/")
  tab.type("Wording", "PLEASE NO A, E ON SIGN 2")
  expect tab.texts(css("#verdict")) == [refusal]
  expect tiles(tab, ".tile") == ["PLEASE", "NO", "A,E", "ON", "SIGN", "2"]
  expect tiles(tab, ".puzzling") == ["PLEASE"]

  tab.type("Wording", "PLEASE NO E ON SIGN 2")
  expect tab.has_text(css("#verdict"), "Those numbers are for my own use.")

  for (text, puzzling) in [("NO A, E ON RED SIGNS", "A,E"), ("NO MUST A, E", "MUST")] {
    tab.type("Wording", text)
    expect tab.texts(css("#verdict")) == [refusal] and tiles(tab, ".puzzling") == [puzzling]
  }
}
