// Reads the picture and the desk back, in every park, and compares them with the model's inspector.
import test_tabs { BrowserTab, css, open_tab }
import ./catalog { puzzles }
import ./helpers { on_board, reword }
import ./model/dictionary { words_in }
import ./model/inspector { laws_of, tape_on }
import ./park { Park }
import ./scene/geometry { Point }
import ./speech { audience_text, offense_text, rule_text }

with test_tabs

fn tape(park: Park, sign: Int, words: [Text]) -> List<(Int, Int)> {
  tape_on(laws_of(park.layout, park.originals), sign, words)
}

fn taped_words(park: Park, sign: Int, words: [Text]) -> List<Text> {
  Set.of(tape(park, sign, words).map(it => it.0)).keys().map(at => words[at].upper_ascii())
}

fn numbers_in(tab: BrowserTab, selector: Str, attribute: Str) -> List<F64> {
  var text = tab.attribute(css(selector), attribute) else panic("{selector} has no {attribute}")
  for mark in ["translate(", ")", "M", "Q", "C"] { text = text.replace(mark, " ") }
  text.words().list().filter_map(part => part.to_float())
}

fn origin_of(tab: BrowserTab, selector: Str) -> Point {
  numbers = numbers_in(tab, selector, "transform")
  Point { x: numbers[0], y: numbers[1] }
}

fn ends_of(tab: BrowserTab, selector: Str) -> (Point, Point) {
  [x, y, .., last_x, last_y] = numbers_in(tab, selector, "d") else panic("the path has no ends")
  (Point { x, y }, Point { x: last_x, y: last_y })
}

// Exactly one of the places has to be within reach.
fn index_near(point: Point, places: [Point], reach: F64) -> Int {
  is_near = places.map(place => place.distance(point) <= reach)
  expect is_near.count(it => it) == 1
  is_near.find(true) else panic("nothing is near")
}

// The word that each of the chosen sign's ribbons is tied to, and the sign that it runs to.
fn ribbons(tab: BrowserTab, park: Park, sign: Int) -> List<(Int, Int)> {
  writing = "#writing-{sign + 1}"
  corner = origin_of(tab, writing)
  bows = List.filled_by(tab.count(css("{writing} .word")), at => {
    word = "{writing} > g:nth-of-type({at + 1})"
    (place, bow) = (origin_of(tab, word), numbers_in(tab, "{word} .bow", "transform"))
    corner.plus(place.x + bow[0], place.y + bow[1])
  })

  discs = List.filled_by(park.size(), other => {
    disc = "#sign-{other + 1} .number-disc"
    origin_of(tab, "#sign-{other + 1}")
      .plus(numbers_in(tab, disc, "cx")[0], numbers_in(tab, disc, "cy")[0])
  })

  List.filled_by(tab.count(css(".in-front .ribbon")), at => {
    (from, to) = ends_of(tab, ".in-front .ribbon:nth-child({at + 1})")
    (index_near(from, bows, 1.0), index_near(to, discs, 18.0))
  })
}

// The boards that have been cut out of one of the chosen sign's ribbons.
fn boards_hiding(tab: BrowserTab, park: Park, ribbon: Int) -> List<Int> {
  clip = tab.attribute(css(".in-front .ribbon:nth-child({ribbon + 1})"), "clip-path") else ""
  outline = tab.attribute(css("{clip.trim_prefix("url(").trim_suffix(")")} path"), "d") else ""
  List.filled_by(park.size(), sign => sign).filter(sign => {
    outline.contains("M{origin_of(tab, "#sign-{sign + 1}").plus(0.0, 12.0).pair()}")
  })
}

// The sign has to be the chosen one.
fn expect_sign(tab: BrowserTab, park: Park, sign: Int, words: [Text]) {
  expected = tape(park, sign, words)
  expect on_board(tab, sign + 1) == words.join(" ").upper_ascii()
  expect tab.texts(css("#writing-{sign + 1} .taped")) == taped_words(park, sign, words)
  expect tab.count(css("#writing-{sign + 1} .stamp")) == if expected.is_empty() { 1 } else { 0 }
  expect tab.attribute("Sign {sign + 1}", "aria-description")
    == "{words.join(" ")}. {expected.size.with_noun("violation", "violations")}."
  expect ribbons(tab, park, sign) == expected
  for ribbon, (_, offended) in expected {
    untied = List.filled_by(park.size(), it => it).filter(it => it != sign and it != offended)
    expect boards_hiding(tab, park, ribbon) == untied
  }
}

fn expect_desk(tab: BrowserTab, park: Park, sign: Int, words: [Text]) {
  expected = tape(park, sign, words)
  expect tab.texts(css("#citations li")) == expected.map(((at, offended)) => {
    offense = offense_text(park.orders[offended].ban, words[at])
    "{words[at].upper_ascii()} offends sign {offended + 1}: it {offense}."
  })

  expect tab.texts(css(".tile.taped .text")).map(it => it.upper_ascii())
    == taped_words(park, sign, words)
  for at in 0..words.size {
    offended = expected.filter(it => it.0 == at).map(it => "{it.1 + 1}")
    expect tab.texts(css("#tile-{at} .disc")) == offended
  }
}

fn expect_brief(tab: BrowserTab, park: Park, sign: Int) {
  (post, order) = (park.layout.posts[sign], park.orders[sign])
  heading = tab.texts(css("#desk h2"))[0]
  expect heading.starts_with("{sign + 1} The {post.color.name} sign ")
  expect heading.ends_with(" the {post.ground.name}")
  expect tab.texts(css("#order")) == ["{rule_text(order.ban)} on {audience_text(order.audience)}"]

  var duties: List<Text> = []
  for giver, law in laws_of(park.layout, park.originals) {
    condition = law.named.subject.map(subject => ", if it mentions {subject}") else ""
    if law.named.signs.has(sign) {
      duties.push("{giver + 1} {rule_text(park.orders[giver].ban)}{condition}")
    }
  }

  expect tab.texts(css("#duties li")) == duties
}

test "every sign of every park shows its duties, and its tape, ribbons and citations" {
  set_time_limit(180s)
  puzzle = puzzles[each(0..puzzles.size)]
  tab = open_tab("/")
  tab.click(puzzle.name)
  var ribbon_count = 0
  for sign, words in puzzle.park.originals {
    tab.click("Sign {sign + 1}")
    expect_brief(tab, puzzle.park, sign)
    expect_sign(tab, puzzle.park, sign, words)
    expect_desk(tab, puzzle.park, sign, words)
    ribbon_count += tape(puzzle.park, sign, words).size
  }

  expect tab.count(css(".ribbon")) == ribbon_count
}

// Sign 5 of the Royal Park, at great length. Words at both ends offend, and some offend twice.
const long_winded = "all the other cobalt placards painted azure plus every placard among the grass should never display each word containing the character preceding b"

test "a long wording has tape to its last word, on the sign and on the desk" {
  set_time_limit(120s)
  (park, words) = (puzzles[10].park, words_in(long_winded))
  expected = tape(park, 4, words)
  expect expected.size > 20 and expected.any(it => it.0 > 20)

  tab = open_tab("/")
  tab.resize(each(1280, 360), 800)
  tab.click("The Royal Park")
  reword(tab, 5, long_winded)
  expect_sign(tab, park, 4, words)
  expect_desk(tab, park, 4, words)
  expect tab.has_text(css("#verdict"), "but {taped_words(park, 4, words).size} words break the law")

  // The same ribbons run behind the boards once another sign is chosen.
  paths = List.filled_by(
    expected.size,
    at => tab.attribute(css(".in-front .ribbon:nth-child({at + 1})"), "d") else "",
  )
  tab.click("Sign 1")
  for path in paths {
    expect tab.count(css(".ribbons:not(.in-front) .ribbon[d='{path}']")) == 1
  }
}

test "a draft that's refused is cited on the desk, while its sign keeps its own tape" {
  set_time_limit(120s)
  park = puzzles[10].park
  draft = each(long_winded.replace("preceding", "following"), "please {long_winded}")
  tab = open_tab("/")
  tab.click("The Royal Park")
  reword(tab, 5, draft)
  expect_sign(tab, park, 4, park.originals[4])
  expect_desk(tab, park, 4, words_in(draft))
}

// The player can only tell which signs a phrase names by looking at the picture.
test "every park's picture has its paints, its grounds and its paths" {
  set_time_limit(180s)
  tab = open_tab("/")
  tab.resize(each(1280, 360), 800)
  for puzzle in puzzles {
    tab.click(puzzle.name)
    layout = puzzle.park.layout
    var feet: List<Point> = []
    for sign, post in layout.posts {
      board = "#sign-{sign + 1}"
      expect tab.texts(css("{board}.paint-{post.color.name} .sign-number")) == ["{sign + 1}"]
      expect tab.texts(css("#writing-{sign + 1} .paint-name"))[0].lower_ascii() == post.color.name

      // A board is 256 wide, and its legs end 170 below its top.
      foot = origin_of(tab, board).plus(128.0, 170.0)
      plot = ".plot-{post.ground.name}[transform='translate({foot.plus(0.0, 4.0).pair()})']"
      expect tab.count(css(plot)) == 1
      feet.push(foot)
    }

    drawn = List.filled_by(tab.count(css(".footpath")), at => {
      (from, to) = ends_of(tab, ".footpath:nth-child({at + 1} of .footpath) .gravel")
      (index_near(from, feet, 1.0), index_near(to, feet, 1.0))
    })

    expect drawn == layout.paths
  }
}
