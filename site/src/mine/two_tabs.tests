// Two tabs take turns at random, beside a plain list of the parks and what's on their first signs.
import random
import test_tabs { BrowserTab, css, open_tab }
import ../helpers { on_board }
import ../puzzle { Weather }
import ../workshop/samples { tea_lawn, tea_lawn_with }
import ./steps { add_park, listed, press_for, remove_park }

with test_tabs

data Kept { number: Int, weather: Weather, wording: Text }

const wordings: List<Text> = ["NAVY SIGNS OMIT S", "NO S ON BLUE SIGNS", "BAN S ON AZURE SIGNS"]
const original = tea_lawn.signs[0].original

fn add(tab: BrowserTab, edit parks: List<Kept>, weather: Weather) {
  add_park(tab, tea_lawn_with([:name("Welcome Green"), :weather(weather)]))
  if parks.any(park => park.weather == weather) { return }
  parks.push(Kept { number: (parks.last()?.number else 0) + 1, weather, wording: original })
}

test "nothing that's done to one park, or in the workshop, loses another or its progress" {
  set_time_limit(180s)
  var dice = random.new(each(0..3))
  tabs = [open_tab("/"), open_tab("/")]
  tabs[0].type("Wording", "No E on red signs")
  var parks: List<Kept> = []
  for _ in 0..30 {
    (tab, step, at) = (tabs[dice.below(2)], dice.below(8), dice.below(max(parks.size, 1)))
    if step < 2 or parks.is_empty() {
      add(tab, edit parks, Weather.all[dice.below(5)])
    } else if step < 5 {
      press_for(tab, parks[at].number, "Play")
      expect on_board(tab, 1) == parks[at].wording
      if step == 4 and parks[at].wording != original {
        tab.click("Start this park over")
        tab.click("Start over")
        parks[at].wording = original
      } else {
        parks[at].wording = wordings[dice.below(wordings.size)]
        tab.type("Wording", parks[at].wording)
      }
    } else if step == 5 {
      remove_park(tab, parks.remove(at).number)
    } else if step == 6 {
      press_for(tab, parks[at].number, "Copy to the workshop")
      tab.click("Replace")
    } else {
      tab.reload()
    }
  }

  for tab in tabs[..] + [open_tab("/")] {
    expect listed(tab)
      == parks.map(it => "Welcome Green No. {it.number}: 2 signs · {it.weather.name} · gates shut")
    for park in parks {
      press_for(tab, park.number, "Play")
      expect on_board(tab, 1) == park.wording
    }

    tab.click(css("nav button", text: "1"))
    expect on_board(tab, 1) == "NO E ON RED SIGNS"
  }
}
