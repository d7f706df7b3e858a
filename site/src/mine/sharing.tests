import test_tabs { css, open_tab }
import ../helpers {
  add_park, all_saved, copy_link, gates, listed, on_board, remove_park, rename_park, reword,
  solve_tea_lawn,
}
import ../workshop/samples { misshapen, tea_lawn, tea_lawn_with }
import ./link { write_link }

with test_tabs

test "a link gives a friend the park and none of the progress, and acts only once" {
  tab = open_tab("/")
  add_park(tab, tea_lawn)
  unplayed = copy_link(tab)
  solve_tea_lawn(tab)
  tab.click("My parks")
  link = copy_link(tab)
  expect link == unplayed

  friend = open_tab(link, browser: "friend")
  expect friend.texts(css("#park-name")) == ["Tea Lawn"] and gates(friend) == "CLOSED"
  expect on_board(friend, 1) == "BLUE SIGNS MUST NEVER USE THE LETTER S"
  expect on_board(friend, 2) == "RED SIGNS MUST NOT USE THE LETTER E"
  expect friend.address() == "/" and copy_link(friend) == link

  solve_tea_lawn(friend)
  friend.click("Workshop")
  friend.visit(link)
  expect gates(friend) == "OPEN"
  expect listed(friend) == ["Tea Lawn No. 1: 2 signs · morning · gates open"]

  remove_park(friend, 1)
  friend.reload()
  expect listed(friend) == []
  friend.back()
  friend.reload()
  expect listed(friend) == []
}

test "a link that's pasted into an open tab works too, each time, and leaves the workshop's plan" {
  tab = open_tab("/")
  add_park(tab, tea_lawn_with([:name("Cake Lawn")]))
  for _ in 0..2 {
    tab.click("Duck Pond")
    tab.visit("/#{write_link(tea_lawn)}")
    expect tab.texts(css("#park-name")) == ["Tea Lawn"] and tab.address() == "/"
  }

  expect listed(tab).size == 2
  tab.click("Workshop")
  expect tab.value("Name") == "Cake Lawn"
}

test "a damaged or forged link gets a message, once, and changes nothing that's saved" {
  good = write_link(tea_lawn)
  (link, message) = each<(Text, Str)>(
    (good[..good.size - 10], "That link is damaged"),
    ("park=%E0%A4%A", "That link is damaged"),
    (
      write_link(tea_lawn_with([:write(:top_left, :passed, "BLUE SIGNS MUST SKIP S")])),
      "won’t approve",
    ),
    (write_link(misshapen(:two_on_one_plot)), "won’t approve"),
    (write_link(misshapen(:path_to_empty_plot)), "won’t approve"),
  )
  tab = open_tab("/")
  add_park(tab, tea_lawn_with([:name("Cake Lawn")]))
  reword(tab, 1, "half a thought")
  before = all_saved(tab)

  other = open_tab("/#{link}")
  expect other.has_text(css(".toasts"), message) and all_saved(other) == before
  other.reload()
  expect other.count(css(".toast")) == 0 and all_saved(other) == before
}

test "the page's own anchors aren't taken for links" {
  tab = open_tab(each("/#phrasebook", "/#certificate"))
  expect tab.count(css(".toast")) == 0 and tab.address().has('#')

  tab.click("Workshop")
  tab.click("Phrasebook")
  expect tab.address() == "/?screen=workshop#phrasebook"
}

type LockedClipboard {}

LockedClipboard is Copier {
  fn write(self, _text: Str) -> Copier.write { :refused }
}

test "a link is shown if it can't be copied" with Copier = LockedClipboard {} {
  tab = open_tab("/")
  add_park(tab, tea_lawn)
  tab.click("Copy link")
  expect tab.value("Link").ends_with("/#{write_link(tea_lawn.tidied())}")
  expect tab.is_focused("Link") and tab.count(css(".toast")) == 0
  tab.click("Done")
  expect tab.is_focused("Copy link")
}

test "a link that's on show follows a renaming in another tab" with Copier = LockedClipboard {} {
  tab = open_tab("/")
  add_park(tab, tea_lawn)
  if each(false, true) { tab.click("My parks") }
  tab.click("Copy link")
  rename_park(open_tab("/"), 1, "Cake Walk")
  expect tab.value("Link").ends_with("/#{write_link(tea_lawn_with([:name("Cake Walk")]).tidied())}")
}
