// Plays at random beside a plain list of what the player last left in each sign's field.
import test_tabs { BrowserTab, open_tab }
import ../catalog { puzzles }
import ../vocabulary { split_words }

with test_tabs

// With only two parks and two signs, random steps often meet.
type Index = Int where 0 <= it < 2
type Attempt = passed | original | other_order | unfinished | unknown_word | blank
type Step = write(park: Index, sign: Index, Attempt) | start_over(park: Index) | reload | reopen

fn text_of(attempt: Attempt, park: Int, sign: Int) -> Text {
  match attempt {
    :passed => puzzles[park].park.passed[sign].join(" ")
    :original => puzzles[park].park.originals[sign].join(" ")
    :other_order => "No Q on me"
    :unfinished => "No Q"
    :unknown_word => "Café"
    :blank => ""
  }
}

fn choose(tab: BrowserTab, park: Int, sign: Int) {
  tab.click(puzzles[park].name)
  tab.click("Sign {sign + 1}")
}

test "every field keeps what was written in it, until its park is started over" (steps: [Step; 5]) {
  set_time_limit(180s)
  var tab = open_tab("/")
  var expected = puzzles.map(puzzle => puzzle.park.originals)
  for step in steps {
    match step {
      :write(park, sign, attempt) => {
        choose(tab, park, sign)
        tab.type("Wording", text_of(attempt, park, sign))
        expected[park][sign] = split_words(text_of(attempt, park, sign))
      }
      :start_over(park) => {
        choose(tab, park, 0)
        if tab.is_disabled("Start this park over") { continue }
        tab.click("Start this park over")
        tab.click("Start over")
        expected[park] = puzzles[park].park.originals
      }
      :reload => tab.reload()
      :reopen => {
        tab.close()
        tab = open_tab("/")
      }
    }
  }

  for park in 0..2 {
    for sign in 0..2 {
      choose(tab, park, sign)
      expect split_words(tab.value("Wording")) == expected[park][sign]
    }
  }
}
