// The page's state: which park and sign are being reworded, and what the player has written.
import storage
import ./catalog { puzzles }
import ./draft { examine }
import ./progress { Progress }
import ./screen
import ./vocabulary { field_text }

live store = storage.slot("park-of-signs", Progress {}, on.outside_change: drop_stale_drafts())

// Each tab stays in its own park, so the saved one only says where to begin.
pub var park: Int = puzzles.find_where(it => it.name == @store.value.last_park) else 0
pub var sign = 0

// What has been typed in this tab, for each park and sign. It comes before the saved draft, so that
// another tab can't overwrite it.
var drafts = Map<(Int, Int), Text>()

// A draft is saved at every keystroke, and that needn't have all the parks inspected again.
live signs = Progress { wordings: @store.value.wordings }

pub live puzzle = puzzles[@park]
pub live visit = @signs.visit(@puzzle)

pub live text: Text = @drafts.get((@park, @sign))
  else @store.value.draft(@puzzle, @sign)
  else @store.value.came_down(@puzzle, @sign)
  else field_text(@visit.hung[@sign])

pub live draft = examine(@puzzle.park, @sign, @text)
pub live solution = @store.value.solution(@puzzle, @sign)
pub live refused = @store.value.refused(@puzzle, @sign)
pub live open_parks = puzzles.map(it => @signs.visit(it).are_gates_open())

// The next sign that still has tape on it, and the next park that's still shut.
pub live next_sign =
  after(@sign, @visit.hung.size).first_where(it => not @visit.violations(it).is_empty())

pub live next_park = after(@park, puzzles.size).first_where(it => not @open_parks[it])

// The other indexes below `count`, going round from `start`.
fn after(start: Int, count: Int) -> List<Int> {
  List.filled_by(count - 1, step => (start + step + 1) % count)
}

pub fn enter_park(chosen: Int) {
  @sign = 0
  @park = chosen
  @store.change(it => it.last_park = puzzles[chosen].name)
  screen.show(:park)
}

pub fn select_sign(chosen: Int) { @sign = chosen }

pub fn write(new_text: Str) {
  (here, chosen) = (@park, @sign)
  @drafts[(here, chosen)] = new_text
  @store.change(it => it.write(puzzles[here], chosen, new_text))
}

pub fn write_words(words: [Text]) { write(field_text(words)) }

pub fn discard_draft() {
  (here, chosen) = (@park, @sign)
  _ = @drafts.swap_remove((here, chosen))
  @store.change(it => it.clear_desk(puzzles[here], chosen))
}

pub fn start_park_over() {
  here = @park
  @sign = 0
  @drafts.retain((place, _) => place.0 != here)
  @store.change(it => it.forget(puzzles[here].key))
}

// A faithful draft is only a copy of what's on its sign, which another tab may now have changed.
fn drop_stale_drafts() {
  @drafts.retain((place, text) => not examine(puzzles[place.0].park, place.1, text).is_faithful())
}
