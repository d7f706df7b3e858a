// Adding a park while storage is full, and again once there's room.
import test_tabs { BrowserTab, css, open_tab }
import ../workshop/plan { Plan }
import ../workshop/samples { tea_lawn }
import ./link { write_link }
import ./steps { add_park, listed, solve_tea_lawn }

with test_tabs

type Way = button | link

// Returns whether the page said that the park couldn't be saved.
fn is_warned_on_adding(tab: BrowserTab, plan: Plan, way: Way) -> Bool {
  while tab.count(css(".toast")) > 0 { tab.click(css(".toast:first-child button")) }
  match way {
    :button => add_park(tab, plan)
    :link => tab.visit("/#{write_link(plan)}")
  }

  tab.count(css(".toast"), showing: "This park couldn’t be saved") > 0
}

test "a park that's added again warns again, or is saved with its progress if there's room" {
  (way, is_solved_while_full) = (each(Way.all), each(false, true))
  tab = open_tab("/")
  tab.set_storage_full(true)
  expect is_warned_on_adding(tab, tea_lawn, way)
  expect is_warned_on_adding(tab, tea_lawn, way)

  tab.set_storage_full(is_solved_while_full)
  solve_tea_lawn(tab)
  tab.set_storage_full(false)
  expect not is_warned_on_adding(tab, tea_lawn, way) and listed(tab).size == 1
  tab.reload()
  expect listed(tab) == ["Tea Lawn No. 1: 2 signs · morning · gates open"]
}
