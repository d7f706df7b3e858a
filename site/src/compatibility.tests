// Links and saves that are already in players' hands, written out just as the page wrote them.
import test_tabs { css, open_blank_tab, open_tab }
import ./helpers { add_park, copy_link, listed, on_board, open_with_progress, progress_key, reword }
import ./workshop/samples { tea_lawn }

with test_tabs

const tea_lawn_link = "#park=4263108689.eyJuYW1lIjoiVGVhIExhd24iLCJ3ZWF0aGVyIjoibW9ybmluZyIsInNpZ25zIjpbeyJwbG90IjoidG9wX2xlZnQiLCJjb2xvciI6InJlZCIsImdyb3VuZCI6Imxhd24iLCJvcmlnaW5hbCI6ImJsdWUgc2lnbnMgbXVzdCBuZXZlciB1c2UgdGhlIGxldHRlciBzIiwicGFzc2VkIjoibmF2eSBzaWducyBtdXN0IHNraXAgcyJ9LHsicGxvdCI6InRvcF9taWRkbGUiLCJjb2xvciI6ImJsdWUiLCJncm91bmQiOiJwb25kIiwib3JpZ2luYWwiOiJyZWQgc2lnbnMgbXVzdCBub3QgdXNlIHRoZSBsZXR0ZXIgZSIsInBhc3NlZCI6Im5vIGUgb24gbXkgbmVpZ2hib3IifV0sInBhdGhzIjpbWyJ0b3BfbGVmdCIsInRvcF9taWRkbGUiXV19"

const saved_park = `{"number":1,"plan":{"name":"Tea Lawn","weather":"morning","signs":[{"plot":"top_left","color":"red","ground":"lawn","original":"blue signs must never use the letter s","passed":"navy signs must skip s"},{"plot":"top_middle","color":"blue","ground":"pond","original":"red signs must not use the letter e","passed":"no e on my neighbor"}],"paths":[["top_left","top_middle"]]}}`

const saved_progress = `{"last_park":"park-of-signs/parks/2e3e310b","wordings":{"park-of-signs/parks/2e3e310b":["blue signs must omit s"]},"taken_down":[[["park-of-signs/parks/2e3e310b",0],"cobalt signs must omit s"]],"drafts":[[["park-of-signs/parks/2e3e310b",1],"NO E ON"]],"dismissed":[]}`

test "a link opens its park, whose link is the same text" {
  tab = open_tab("/{tea_lawn_link}")
  expect tab.texts(css("#park-name")) == ["Tea Lawn"] and copy_link(tab) == "/{tea_lawn_link}"
  expect tab.stored(:local, "park-of-signs/parks/2e3e310b") == saved_park

  builder = open_tab("/", browser: "builder")
  add_park(builder, tea_lawn)
  expect copy_link(builder) == "/{tea_lawn_link}"
}

test "a saved park opens with its wording, its way back and its draft, and its link leads to it" {
  tab = open_blank_tab()
  tab.store(:local, "park-of-signs/parks/2e3e310b", saved_park)
  tab.store(:local, progress_key, saved_progress)
  tab.visit("/")
  expect tab.texts(css("#park-name")) == ["Tea Lawn"]
  expect tab.has_text(css(".welcome"), "No. 1 in My parks.")
  expect on_board(tab, 1) == "BLUE SIGNS MUST OMIT S"
  tab.click("Back to my lawful wording")
  expect on_board(tab, 1) == "COBALT SIGNS MUST OMIT S"
  tab.click("Sign 2")
  expect tab.value("Wording") == "NO E ON"

  tab.click("Duck Pond")
  tab.visit("/{tea_lawn_link}")
  expect tab.has_text(css(".welcome"), "No. 1 in My parks.")
  expect on_board(tab, 1) == "COBALT SIGNS MUST OMIT S" and listed(tab).size == 1
}

test "progress is saved in the same text as ever" {
  tab = open_tab("/{tea_lawn_link}")
  reword(tab, 1, "COBALT SIGNS MUST OMIT S")
  reword(tab, 1, "BLUE SIGNS MUST OMIT S")
  reword(tab, 2, "NO E ON")
  expect tab.stored(:local, progress_key) == saved_progress
}

test "a refused wording that was saved as cleared off the desk stays off" {
  tab = open_with_progress(
    `{"wordings": {"Welcome Green": ["no e on cherry signs"]}, `
      + `"dismissed": [[["Welcome Green", 0], "no e on cherry signs"]]}`
  )
  expect tab.value("Wording") == "adjacent signs must never use the letter e "
  expect tab.texts(css("#refused button")) == ["NO E ON CHERRY SIGNS"]
}
