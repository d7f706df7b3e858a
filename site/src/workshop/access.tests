// The workshop and My parks, by keyboard alone and on a phone.
import test_tabs { css, open_tab, wait }
import ../helpers {
  add_park, fill_in, gates, in_chromium, listed, obstacles, open_on_phone, open_workshop, press_on,
  solve_tea_lawn,
}
import ./plan { Change, Plot, sides }
import ./samples { tea_lawn, tea_lawn_with }

with test_tabs

test "a park can be built, added and removed by keyboard alone" {
  set_time_limit(180s)
  tab = in_chromium(open_tab("/"))
  press_on(tab, "Workshop", "enter")
  fill_in(tab, "Name", "Tea Lawn")
  press_on(tab, "Weather", "down")
  press_on(tab, "Path between signs 1 and 2", "space")
  press_on(tab, "Add a sign, top right", "enter")
  expect tab.is_focused("Sign 3, top right")
  press_on(tab, "Remove sign", "enter")
  press_on(tab, "Remove it", "enter")
  expect tab.is_focused("Add a sign, top right")

  for at, sign in tea_lawn.signs {
    press_on(tab, "Sign {at + 1}", "enter")
    fill_in(tab, "Original wording", sign.original)
    fill_in(tab, "Passed wording", sign.passed)
  }

  press_on(tab, "Add to My parks", "enter")
  expect tab.is_focused(css("#park-name")) and tab.count(css(".scene.weather-noon")) == 1
  press_on(tab, "My parks", "enter")
  press_on(tab, "Remove", "enter")
  press_on(tab, "Remove park", "enter")
  expect tab.is_focused(css("#my-parks-name")) and tab.count(css(".park")) == 0
}

test "the largest park, with the widest name, fits a small phone and a narrow window" {
  set_time_limit(180s)
  var changes: List<Change> = [
    :name("W".repeat(30)),
    :write(:top_middle, :passed, "No E on a ruby board"),
  ]
  for plot in Plot.all[2..] {
    changes += [:add_sign(plot), :paint(plot, :green)]
    changes += [
      :write(plot, :original, "No Q on red signs"),
      :write(plot, :passed, "No Q on red signs"),
    ]
  }

  tab = open_workshop(tea_lawn_with(changes + sides.map(side => Change.lay_path(side))))
  tab.resize(each(320, 970), 700)
  expect obstacles(tab) == [] and not tab.overflows_horizontally(css("html, main > *"))
  tab.click("Add to My parks")
  solve_tea_lawn(tab)
  expect gates(tab) == "OPEN" and not tab.overflows_horizontally(css("html, main > *"))
  expect listed(tab).size == 1 and not tab.overflows_horizontally(css("html, main > *"))
  tab.click("Remove")
  expect not tab.overflows_horizontally(css("dialog"))
}

test "on a phone, pressing a sign in the picture brings up its paint and its wording" {
  set_time_limit(120s)
  tab = open_on_phone("/?screen=workshop")
  tab.tap("Sign 2")
  wait(1s)
  for field in [tab.bounding_box("Paint"), tab.bounding_box("Original wording")] {
    expect 0.0 < field.y and field.y + field.height < 700.0
  }

  tab.type("Original wording", "w".repeat(240))
  expect not tab.overflows_horizontally(css("html"))
}

test "pressing and typing at random never breaks the workshop or My parks" {
  set_time_limit(180s)
  tab = open_tab("/")
  add_park(tab, tea_lawn)
  tab.click(each("Workshop", "My parks"))
  tab.run_random_steps(80)
  tab.visit("/?screen=workshop")
  expect 2 <= tab.count(css(".board")) <= 6 and tab.count(css("#approval")) == 1
}
