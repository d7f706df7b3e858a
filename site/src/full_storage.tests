// Playing and adding parks while storage is full, and again once there's room.
import test_tabs { BrowserTab, css, in_row, open_tab }
import ./helpers {
  add_park, gates, listed, open_workshop, remove_park, solve_first_park, solve_tea_lawn,
}
import ./mine/link { write_link }
import ./workshop/plan { Plan }
import ./workshop/samples { tea_lawn, tea_lawn_with }

with test_tabs

test "a park can still be opened when nothing can be saved" {
  tab = open_tab("/")
  tab.set_storage_full(true)
  solve_first_park(tab)
  expect gates(tab) == "OPEN"
}

test "a park that can't be saved says so, and can still be played" {
  tab = open_workshop(tea_lawn)
  tab.set_storage_full(true)
  tab.click("Add to My parks")
  expect tab.has_text(css(".toasts"), "This park couldn’t be saved")
  solve_tea_lawn(tab)
  expect gates(tab) == "OPEN"

  tab.set_storage_full(false)
  add_park(tab, tea_lawn_with([:weather(:dusk)]))
  expect listed(tab).size == 2
}

type Way = button | link

// Returns whether the page said that the park couldn't be saved.
fn is_warned_on_adding(tab: BrowserTab, plan: Plan, way: Way) -> Bool {
  while tab.count(css(".toast")) > 0 { tab.click(css(".toast:first-child button")) }
  match way {
    :button => add_park(tab, plan)
    :link => tab.visit("/#{write_link(plan)}")
  }

  tab.count(css(".toast"), showing: "This park couldn’t be saved") > 0
}

test "a park that's added again warns again, or is saved with its progress if there's room" {
  (way, is_solved_while_full) = (each(Way.all), each(false, true))
  tab = open_tab("/")
  tab.set_storage_full(true)
  expect is_warned_on_adding(tab, tea_lawn, way)
  expect is_warned_on_adding(tab, tea_lawn, way)

  tab.set_storage_full(is_solved_while_full)
  solve_tea_lawn(tab)
  tab.set_storage_full(false)
  expect not is_warned_on_adding(tab, tea_lawn, way) and listed(tab).size == 1
  tab.reload()
  expect listed(tab) == ["Tea Lawn No. 1: 2 signs · morning · gates open"]
}

type Interlude = nothing | reload | removed | other_park_added | added_in_other_tab

fn copies_listed(tab: BrowserTab) -> Int { listed(tab).count(it => it.starts_with("Tea Lawn")) }

test "whenever a park is added, either it's saved or the player is told that it isn't" {
  set_time_limit(180s)
  (way, interlude) = (each(Way.all), each(Interlude.all))
  (was_full, is_full) = (each(true, false), each(true, false))
  (tab, other) = (open_tab("/"), open_tab("/"))
  tab.set_storage_full(was_full)
  expect is_warned_on_adding(tab, tea_lawn, way) == was_full

  tab.set_storage_full(false)
  match interlude {
    :nothing => {}
    :reload => tab.reload()
    :removed => remove_park(tab, 1)
    :other_park_added => add_park(tab, tea_lawn_with([:name("Cake Walk")]))
    :added_in_other_tab => add_park(other, tea_lawn)
  }

  was_saved = interlude == :added_in_other_tab or (not was_full and interlude != :removed)
  is_saved = was_saved or not is_full
  tab.set_storage_full(is_full)
  expect is_warned_on_adding(tab, tea_lawn, way) != is_saved and copies_listed(tab) == 1
  expect copies_listed(other) == if is_saved { 1 } else { 0 }

  // Once it's saved, the tab keeps no copy of its own that would outlast its removal.
  if is_saved {
    tab.set_storage_full(false)
    other.click(in_row("Tea Lawn", "Remove"))
    other.click("Remove park")
    expect copies_listed(tab) == 0
  }
}
