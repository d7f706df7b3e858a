// What becomes of a wording that another version of the page saved, and that this one refuses.
import test_tabs { BrowserTab, open_blank_tab }
import ../helpers { on_board }

with test_tabs

const original = "ADJACENT SIGNS MUST NEVER USE THE LETTER E"
const refused = "no e on cherry signs"

// These are the parts of a save, each for sign 1 of Welcome Green.
const hung = `"wordings": {"Welcome Green": ["no e on cherry signs"]}`
const drafted = `"drafts": [[["Welcome Green", 0], "Ban E"]]`

fn open_with(parts: [Str]) -> BrowserTab {
  tab = open_blank_tab()
  tab.store(:local, "park-of-signs", "\{{parts.join(", ")}}")
  tab.visit("/")
  tab
}

test "a refused wording comes down, and waits on the desk unless there's a draft already" {
  tab = open_with([hung])
  expect on_board(tab, 1) == original and tab.value("Wording") == refused
  tab.reload()
  expect on_board(tab, 1) == original and tab.value("Wording") == refused
  expect open_with([hung, drafted]).value("Wording") == "Ban E"
}
