// The page's state: which park and sign are being reworded, and what the player has written.
import storage
import ./catalog { puzzles }
import ./draft { examine }
import ./mine/shelf
import ./progress { Progress }
import ./puzzle { Puzzle }
import ./screen
import ./words { field_text }

live store = storage.slot("park-of-signs", Progress {}, on.outside_change: drop_stale_drafts())

// Each tab stays in its own park, so the saved one only says where to begin.
var place: (Text, Int) = (@store.value.last_park, 0)

// What has been typed in this tab, for each park and sign. It comes before the saved draft, so that
// another tab can't overwrite it.
var drafts = Map<(Text, Int), Text>()

// Just the progress that's on the signs. A draft is saved at every keystroke, and that needn't have
// all the parks inspected again.
live hung_progress = Progress { wordings: @store.value.wordings }

// One of My parks may be removed, or stop being approved, while it's being played.
pub live puzzle = find_puzzle(@place.0) else puzzles[0]

pub live sign = if @place.0 == @puzzle.key and @place.1 < @puzzle.park.size() {
  @place.1
} else {
  0
}

// The park's index among the eleven, or else its entry in My parks.
pub live park_index = puzzles.find_where(it => it.key == @puzzle.key)
pub live entry = shelf.find(@puzzle.key)

pub live visit = @hung_progress.visit(@puzzle)

pub live text: Text = @drafts.get((@puzzle.key, @sign))
  else @store.value.draft(@puzzle, @sign)
  else @store.value.refused_on_desk(@puzzle, @sign)
  else field_text(@visit.hung[@sign])

pub live draft = examine(@puzzle.park, @sign, @text)
pub live last_lawful = @store.value.last_lawful(@puzzle, @sign)
pub live refused_wordings = @store.value.refused_wordings(@puzzle, @sign)
pub live open_parks = puzzles.map(it => is_open(it))

// The next sign that still has tape on it, and the next park that's still shut.
pub live next_sign =
  after(@sign, @visit.hung.size).first_where(it => not @visit.violations(it).is_empty())

pub live next_park_index: Int? = if @park_index is some(index) {
  after(index, puzzles.size).first_where(it => not @open_parks[it])
} else {
  none
}

// The other indexes below `count`, going round from `start`.
fn after(start: Int, count: Int) -> List<Int> {
  List.filled_by(count - 1, step => (start + step + 1) % count)
}

pub fn is_open(one: Puzzle) -> Bool { @hung_progress.visit(one).are_gates_open() }

fn find_puzzle(key: Text) -> Puzzle? {
  puzzles.first_where(it => it.key == key) else shelf.find(key)?.puzzle
}

pub fn enter_park(key: Text) {
  @place = (key, 0)
  @store.change(it => it.last_park = key)
  screen.show(:park)
}

pub fn select_sign(chosen: Int) { @place = (@puzzle.key, chosen) }

pub fn write(new_text: Str) {
  (here, chosen) = (@puzzle, @sign)
  @drafts[(here.key, chosen)] = new_text
  @store.change(it => it.write(here, chosen, new_text))
}

pub fn write_words(words: [Text]) { write(field_text(words)) }

pub fn clear_desk() {
  (here, chosen) = (@puzzle, @sign)
  _ = @drafts.swap_remove((here.key, chosen))
  @store.change(it => it.clear_desk(here, chosen))
}

pub fn start_over(key: Text) {
  if @place.0 == key { @place.1 = 0 }
  @drafts.retain((drafted, _) => drafted.0 != key)
  @store.change(it => it.forget(key))
}

// A faithful draft is only a copy of what's on its sign, which another tab may now have changed.
// That tab may also have removed the park.
fn drop_stale_drafts() {
  @drafts.retain((drafted, text) => {
    its_park = find_puzzle(drafted.0)?.park else return false
    drafted.1 < its_park.size() and not examine(its_park, drafted.1, text).is_faithful()
  })
}
