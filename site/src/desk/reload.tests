// Plays at random beside a plain list of what the player last left in each sign's field.
import random
import test_tabs { BrowserTab, open_tab }
import ../catalog { puzzles }
import ../helpers { start_park_over }
import ../vocabulary { split_words }

with test_tabs

type Attempt = passed | original | other_order | unfinished | unknown_word | blank

fn text_of(attempt: Attempt, park: Int, sign: Int) -> Text {
  match attempt {
    :passed => puzzles[park].park.passed[sign].join(" ")
    :original => puzzles[park].park.originals[sign].join(" ")
    :other_order => "No Q on me"
    :unfinished => "No Q"
    :unknown_word => "Café"
    :blank => ""
  }
}

fn choose(tab: BrowserTab, park: Int, sign: Int) {
  tab.click(puzzles[park].name)
  tab.click("Sign {sign + 1}")
}

test "every field keeps what was written in it, until its park is started over" {
  set_time_limit(180s)
  var dice = random.new(each(0..6))
  var tab = open_tab("/")
  var expected = puzzles.map(puzzle => puzzle.park.originals)
  for _ in 0..30 {
    // With only two parks and two signs, the steps often meet.
    (park, sign) = (dice.below(2), dice.below(2))
    choose(tab, park, sign)
    expect split_words(tab.value("Wording")) == expected[park][sign]

    match dice.below(8) {
      0 => tab.reload()
      1 => {
        tab.close()
        tab = open_tab("/")
      }
      2 if not tab.is_disabled("Start this park over") => {
        start_park_over(tab)
        expected[park] = puzzles[park].park.originals
      }
      else => {
        text = text_of(Attempt.all[dice.below(Attempt.all.size)], park, sign)
        tab.type("Wording", text)
        expected[park][sign] = split_words(text)
      }
    }
  }
}
