// A player who has only a keyboard must never lose their place.
import test_tabs { BrowserTab, css, open_tab }
import ./helpers { fill_in, in_chromium, on_board, open_with_progress, press_on }

with test_tabs

test "after starting over, the park's first sign has the focus" {
  set_time_limit(120s)
  tab = in_chromium(open_tab("/"))
  press_on(tab, "Sign 2", "enter")
  fill_in(tab, "Wording", "Ban long words on any sign")
  press_on(tab, "Start this park over", "enter")
  tab.press("escape")
  expect tab.is_focused("Start this park over")

  tab.press("enter")
  press_on(tab, "Start over", "enter")
  expect on_board(tab, 2) == "PROHIBIT LENGTHY WORDS ON EVERY SIGN"
  expect tab.is_focused("Sign 1")
}

// Between them, these have every button that the desk can show.
type Situation = one_sign_done | all_done | gone_astray | swapping

fn open_in(situation: Situation, browser: Str) -> BrowserTab {
  saved = match situation {
    :one_sign_done | :swapping => `{"wordings": {"Welcome Green": ["no e on red signs"]}}`
    :all_done => `{"wordings": {"Welcome Green": ["no e on red signs", `
      + `"ban long words on any sign", "no twin runes on signs about signs"]}}`
    :gone_astray => `{"wordings": {"Welcome Green": ["no e on the sign"]}, `
      + `"taken_down": [[["Welcome Green", 0], "no e on red signs"]], `
      + `"drafts": [[["Welcome Green", 0], "red signs must"]]}`
  }

  tab = open_with_progress(saved, browser: browser)
  if situation == :swapping {
    tab.click("Change red")
    tab.click("Hint")
    tab.click("Peek at a wording that I’ve passed")
    for _ in 0..3 { tab.click("Show another word") }
  }

  tab
}

test "whichever button is pressed, something that can be used has the focus afterward" {
  set_time_limit(180s)
  situation = each(Situation.all)
  var pressed = 0
  for steps in 0..100 {
    tab = open_in(situation, "browser {steps}")
    tab.focus("The Royal Park")
    for _ in 0..steps { tab.press("tab") }
    if tab.count(css("#phrasebook :focus")) == 1 { break }

    if tab.texts(css(":is(button, [role=button]):focus")) is [label] {
      tab.press("enter")
      if tab.is_visible("Start over") { tab.press_in("Start over", "enter") }
      lost_by = if tab.count(css(":focus:not(:disabled, body)")) == 1 { "" } else { label }
      expect lost_by == ""
      pressed += 1
    }

    tab.close()
  }

  expect pressed > 10
}
