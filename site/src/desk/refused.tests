// What becomes of a wording that another version of the page saved, and that this one refuses.
import test_tabs { BrowserTab, css }
import ../helpers { gates, on_board, open_with_progress, reword }

with test_tabs

const original = "ADJACENT SIGNS MUST NEVER USE THE LETTER E"
const refused = "no e on cherry signs"

// These are the parts of a save, each for sign 1 of Welcome Green.
const hung = `"wordings": {"Welcome Green": ["no e on cherry signs"]}`
const drafted = `"drafts": [[["Welcome Green", 0], "Ban E"]]`

fn open_with(parts: [Str]) -> BrowserTab { open_with_progress("\{{parts.join(", ")}}") }

test "a refused wording comes down, and waits on the desk unless there's a draft already" {
  tab = open_with([hung])
  expect on_board(tab, 1) == original and tab.value("Wording") == refused
  tab.reload()
  expect on_board(tab, 1) == original and tab.value("Wording") == refused
  expect open_with([hung, drafted]).value("Wording") == "Ban E"
}

// Sign 1 bans the letter E on sign 2, which is red.
const lawful = "no e on red signs"
const taped = "no letter e on red signs"

test "whatever is saved for a sign, each refused wording is on the desk, and never as lawful" {
  set_time_limit(120s)
  wording = each<Text>("", lawful, taped, refused)
  earlier = each<Text>("", lawful, refused, "no e on rosy signs")
  draft = each<Text?>(none, "", "ban e")
  var parts: List<Text> = [
    `"wordings": {"Welcome Green": ["` + wording + `"]}`,
    `"taken_down": [[["Welcome Green", 0], "` + earlier + `"]]`,
  ]
  if draft is some(text) {
    parts.push(`"drafts": [[["Welcome Green", 0], "` + text + `"]]`)
  }

  tab = open_with(parts)
  is_up = wording == lawful or wording == taped
  expect on_board(tab, 1) == if is_up { wording.upper_ascii() } else { original }
  in_field = draft else if wording.is_empty() { original.lower_ascii() } else { wording }
  expect tab.value("Wording").trim() == in_field
  expect tab.is_visible("Back to my lawful wording") == (earlier == lawful and wording != lawful)

  others = [wording, earlier].filter(text => not ["", lawful, taped, in_field].has(text))
  expect tab.texts(css("#refused button")) == Set.of(others).keys().map(text => text.upper_ascii())
}

test "a refused wording can be cleared off the desk for good, and still be had back" {
  tab = open_with(each<List<Text>>([hung], [hung, drafted]))
  if each(false, true) { tab.type("Wording", "No Q") }
  tab.click("Back to what’s on the sign")
  expect tab.value("Wording").trim() == original.lower_ascii()
  tab.reload()
  expect tab.value("Wording").trim() == original.lower_ascii()

  tab.click(refused.upper_ascii())
  expect tab.value("Wording").trim() == refused and on_board(tab, 1) == original
  expect tab.count(css("#refused")) == 0
}

test "a refused wording is only offered on its own sign, until another goes up there" {
  tab = open_with([hung, drafted])
  tab.click("Sign 2")
  expect tab.count(css("#refused")) == 0 and tab.value("Wording").starts_with("prohibit")
  tab.click("Sign 1")
  expect tab.count(css("#refused")) == 1
  tab.type("Wording", lawful)
  tab.reload()
  expect tab.count(css("#refused")) == 0 and tab.value("Wording").trim() == lawful
}

// The page saved this while it still took THE SIGN for every sign.
const solved_terrace = `{"last_park":"Topiary Terrace","wordings":{"Topiary Terrace":[`
  + `"the sign must omit final rune past r","each red sign must avoid initial a",`
  + `"every nearby sign should avoid initial b","any sign in the pond must avoid final t",`
  + `"every yellow sign should skip initial e"]},"taken_down":[],"drafts":[]}`

test "a park that was solved with THE SIGN shuts, until that's mended on the desk" {
  tab = open_with_progress(solved_terrace)
  for _ in 0..2 {
    expect on_board(tab, 1) == "NO WORDS ENDING IN S ON ANY SIGN" and gates(tab) == "CLOSED"
    expect tab.value("Wording") == "the sign must omit final rune past r"
    expect not tab.is_visible("Back to my lawful wording")
    tab.reload()
  }

  reword(tab, 1, "every sign must omit final rune past r")
  expect gates(tab) == "OPEN"
}
