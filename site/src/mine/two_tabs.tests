// Nothing that one tab does to My parks loses what another has saved.
import random
import test_tabs { BrowserTab, css, open_tab }
import ../helpers {
  add_park, all_saved, listed, on_board, press_for, remove_park, rename_park, reword,
  start_park_over,
}
import ../puzzle { Weather }
import ../workshop/samples { tea_lawn, tea_lawn_with }

with test_tabs

test "a park that's added in one tab and a wording from another are both kept" {
  (left, right) = (open_tab("/"), open_tab("/"))
  add_park(left, tea_lawn)
  reword(right, 1, "No E on red signs")
  expect listed(right).size == 1
  for tab in [left, right] {
    tab.reload()
    expect listed(tab) == ["Tea Lawn No. 1: 2 signs · morning · gates shut"]
    tab.click("Welcome Green")
    expect on_board(tab, 1) == "NO E ON RED SIGNS"
  }
}

test "a tab that missed another's save doesn't lose that park when it adds its own" {
  tab = open_tab("/")
  other = open_tab("/", browser: "other")
  add_park(other, tea_lawn)
  for (key, text) in all_saved(other) { tab.store(:local, key, text, is_heard: false) }
  add_park(tab, tea_lawn_with([:name("Cake Lawn")]))
  expect listed(tab).map(it => it.cut(':').0) == ["Tea Lawn No. 1", "Cake Lawn No. 2"]
}

data Kept { number: Int, name: Text, weather: Weather, wording: Text }

const wordings: List<Text> = ["NAVY SIGNS OMIT S", "NO S ON BLUE SIGNS", "BAN S ON AZURE SIGNS"]
const names: List<Text> = ["Welcome Green", "Cake Walk"]
const original = tea_lawn.signs[0].original

fn add(tab: BrowserTab, edit parks: List<Kept>, weather: Weather) {
  add_park(tab, tea_lawn_with([:name(names[0]), :weather(weather)]))
  if parks.any(park => park.name == names[0] and park.weather == weather) { return }
  number = (parks.last()?.number else 0) + 1
  parks.push(Kept { number, name: names[0], weather, wording: original })
}

fn swap_name(tab: BrowserTab, edit parks: List<Kept>, at: Int) {
  name = if parks[at].name == names[0] { names[1] } else { names[0] }
  rename_park(tab, parks[at].number, name)
  if parks.any(park => park.name == name and park.weather == parks[at].weather) {
    tab.click("Cancel")
  } else {
    parks[at].name = name
  }
}

// Two tabs take turns at random, beside a plain list of the parks and what's on their first signs.
test "nothing that's done to one park, or in the workshop, loses another or its progress" {
  set_time_limit(180s)
  var dice = random.new(each(0..3))
  tabs = [open_tab("/"), open_tab("/")]
  tabs[0].type("Wording", "No E on red signs")
  var parks: List<Kept> = []
  for _ in 0..38 {
    (tab, step, at) = (tabs[dice.below(2)], dice.below(10), dice.below(max(parks.size, 1)))
    if step < 2 or parks.is_empty() {
      add(tab, edit parks, Weather.all[dice.below(5)])
    } else if step < 5 {
      press_for(tab, parks[at].number, "Play")
      expect on_board(tab, 1) == parks[at].wording
      if step == 4 and parks[at].wording != original {
        start_park_over(tab)
        parks[at].wording = original
      } else {
        parks[at].wording = wordings[dice.below(wordings.size)]
        tab.type("Wording", parks[at].wording)
      }
    } else if step == 5 {
      remove_park(tab, parks.remove(at).number)
    } else if step == 6 {
      press_for(tab, parks[at].number, "Copy to the workshop")
      tab.click("Replace")
      expect tab.value("Name") == parks[at].name
    } else if step == 7 {
      tab.reload()
    } else {
      swap_name(tab, edit parks, at)
    }
  }

  for tab in tabs[..] + [open_tab("/")] {
    expect listed(tab)
      == parks.map(it => "{it.name} No. {it.number}: 2 signs · {it.weather.name} · gates shut")
    for park in parks {
      press_for(tab, park.number, "Play")
      expect on_board(tab, 1) == park.wording and tab.texts(css("#park-name")) == [park.name]
    }

    tab.click(css("nav button", text: "1"))
    expect on_board(tab, 1) == "NO E ON RED SIGNS"
  }
}
