// What's written in the desk's field is kept, whether or not it goes up on its sign.
import random
import test_tabs { BrowserTab, open_tab }
import ../catalog { puzzles }
import ../helpers { reword, start_park_over }
import ../words { split_words }

with test_tabs

test "each park has its own drafts, and a smaller park can follow a larger one" {
  tab = open_tab("/")
  tab.type("Wording", "half a thought")
  tab.click("Gadsby Garden")
  expect tab.value("Wording") == "every sign must avoid the letter e "
  tab.click("Sign 4")
  tab.click("Welcome Green")
  expect tab.value("Wording") == "half a thought"
}

test "a half-written draft outlasts a reload" {
  tab = open_tab("/")
  reword(tab, 3, "No twin runes on signs about")
  tab.reload()
  tab.click("Sign 3")
  expect tab.value("Wording") == "No twin runes on signs about"
}

test "a draft that was discarded, or finished, doesn't come back at a reload" {
  tab = open_tab("/")
  reword(tab, 1, "No E on")
  tab.click("Back to what’s on the sign")
  reword(tab, 2, "Ban long words on any sign")
  tab.reload()
  expect tab.value("Wording") == "adjacent signs must never use the letter e "
  tab.click("Sign 2")
  expect tab.value("Wording") == "ban long words on any sign "
}

test "two tabs that draft the same sign each keep their own, and the later one is saved" {
  (left, right) = (open_tab("/"), open_tab("/"))
  left.type("Wording", "No E")
  expect right.value("Wording") == "No E"
  right.type("Wording", "Ban E")
  expect left.value("Wording") == "No E" and right.value("Wording") == "Ban E"
  expect open_tab("/").value("Wording") == "Ban E"
}

type Attempt = passed | original | other_order | unfinished | unknown_word | blank

fn text_of(attempt: Attempt, park: Int, sign: Int) -> Text {
  match attempt {
    :passed => puzzles[park].park.passed[sign].join(" ")
    :original => puzzles[park].park.originals[sign].join(" ")
    :other_order => "No Q on me"
    :unfinished => "No Q"
    :unknown_word => "Café"
    :blank => ""
  }
}

fn choose(tab: BrowserTab, park: Int, sign: Int) {
  tab.click(puzzles[park].name)
  tab.click("Sign {sign + 1}")
}

// Plays at random beside a plain list of what the player last left in each sign's field.
test "every field keeps what was written in it, until its park is started over" {
  set_time_limit(180s)
  var dice = random.new(each(0..6))
  var tab = open_tab("/")
  var expected = puzzles.map(puzzle => puzzle.park.originals)
  for _ in 0..30 {
    // With only two parks and two signs, the steps often meet.
    (park, sign) = (dice.below(2), dice.below(2))
    choose(tab, park, sign)
    expect split_words(tab.value("Wording")) == expected[park][sign]

    match dice.below(8) {
      0 => tab.reload()
      1 => {
        tab.close()
        tab = open_tab("/")
      }
      2 if not tab.is_disabled("Start this park over") => {
        start_park_over(tab)
        expected[park] = puzzles[park].park.originals
      }
      else => {
        text = text_of(Attempt.all[dice.below(Attempt.all.size)], park, sign)
        tab.type("Wording", text)
        expected[park][sign] = split_words(text)
      }
    }
  }
}
