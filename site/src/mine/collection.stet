// My parks, as they're kept in the browser's storage. Each is a text under a key of its own, so a
// save can't overwrite another park, and one that's damaged takes no other with it.
import crc
import json { Json }
import unicode
import ../puzzle { Puzzle }
import ../workshop/approval { approve, is_name }
import ../workshop/plan { Plan }

// A park's progress is saved under the same key, which none of the eleven could have.
pub const key_prefix = "park-of-signs/parks/"

// Only the plan is saved, so the inspector has to approve it again each time that it's loaded.
data Saved { number: u32, plan: Plan }

Saved is Json { is_saved = true }

// What's under each key that has the prefix.
pub type Texts = Map<Text, Text>

// `plan` is none if the text can't be read, and `puzzle` is none unless the plan is approved.
pub data Entry { key key: Text, number: Int, plan: Plan?, puzzle: Puzzle? }

pub fn Entry.name(self) -> Text {
  name = @plan?.name else return "A park that can’t be read"
  if name.is_blank() { "A park with no name" } else { name }
}

pub fn Entry.title(self) -> Text { "{@name()} (No. {@number})" }

// The parks in the order that they were added. Each keeps the number that it was given, unless two
// tabs gave out the same one, so that's what tells two of a name apart.
pub fn list_entries(texts: Texts) -> List<Entry> {
  claim every key, _ in texts {
    any entry in result { entry.key == key }
  }

  claim every entry in result { is_judged(entry) }
  claim every at in 1..result.size { result[at - 1].number < result[at].number }

  var entries: List<Entry> = []
  for key, text in texts { entries.push(read_entry(key, text)) }
  entries.sort_by(entry => (entry.plan is none, entry.number, entry.key[..]))

  var last = 0
  for edit entry in entries {
    last = max(entry.number, last + 1)
    entry.number = last
  }

  entries
}

// It can be played just when its plan is approved, and then it's that park, with its own progress,
// under the name that it's listed by.
spec fn is_judged(entry: Entry) -> Bool {
  match (entry.plan, entry.puzzle) {
    (some(plan), some(puzzle)) =>
      approve(plan) == puzzle.park and puzzle.key == entry.key and puzzle.name == plan.name
    (some(plan), none) => approve(plan) is none
    (none, puzzle) => puzzle is none
  }
}

fn read_entry(key: Text, text: Str) -> Entry {
  claim result.key == key and is_judged(result)

  saved = json.try_decode<Saved>(text)
    else return Entry { key, number: 0, plan: none, puzzle: none }
  Entry { key, number: saved.number, plan: saved.plan, puzzle: puzzle_for(key, saved.plan) }
}

const welcome =
  "Reword each sign until the red tape is gone, without changing the order that it gives."

fn puzzle_for(key: Text, plan: Plan) -> Puzzle? {
  park = try approve(plan)
  Puzzle { key, name: plan.name, welcome, weather: plan.weather, park, hints: [] }
}

// Where a park is already, or else what to save for it and where.
pub type Place = known(key: Text) | fresh(key: Text, text: Text)

pub fn place_for(texts: Texts, plan: Plan) -> Place {
  // Adding a park never overwrites another, or lists the same one twice.
  claim match result {
    :known(key) => texts.get(key) is some(text) and holds(text, plan)
    :fresh(key, text) => not texts.has(key)
      and (any saved: Saved { json.spells(text, saved) and saved.plan == plan.tidied() })
      and every _, other in texts { not holds(other, plan) }
  }

  wanted = plan.tidied()
  var last: u32 = 0
  for key, text in texts {
    saved = json.try_decode<Saved>(text) else continue
    if saved.plan.tidied() == wanted { return :known(key) }
    last = max(last, saved.number)
  }

  // The key comes from the plan, so two tabs that add it at the same moment still list it once.
  // A park that has been renamed may still have this one.
  var key = "{key_prefix}{crc.crc32(0, json.encode(wanted)).hex(8)}"
  while texts.has(key) { key.add("+") }
  :fresh(key, json.encode(Saved { number: last.checked_add(1) else last, plan: wanted }))
}

spec fn holds(text: Text, plan: Plan) -> Bool {
  json.try_decode<Saved>(text) is some(saved) and saved.plan.tidied() == plan.tidied()
}

pub type RenameRefusal = unplayable | bad_name | same_as(key: Text) | not_saved

// What to save in place of a park's text, or none if it has that name already. It keeps its key,
// and so its progress.
pub fn renamed_text(texts: Texts, key: Text, typed: Str) -> Text? {
  spec wanted = unicode.trim(typed)

  // Only a playable park is renamed, and a name is only refused if it's no name or makes a twin.
  claim succeeds
    == (saved_under(texts, key) is some(before)
      and approve(before.plan) is not none
      and is_name(wanted)
      and (wanted == unicode.trim(before.plan.name)
        or every _, other in texts { not holds(other, Plan { ..before.plan, name: wanted }) }))

  // Nothing but the name is any different in what's saved.
  claim if succeeds and saved_under(texts, key) is some(before) {
    (result is none) == (wanted == unicode.trim(before.plan.name))
      and if result is some(text) {
        json.spells(text, Saved { ..before, plan: Plan { ..before.plan, name: wanted } })
      }
  }

  // No name can leave a park unplayable, or make it another puzzle than the one that was solved.
  claim if succeeds and result is some(text) and texts.get(key) is some(old_text) {
    if read_entry(key, old_text) returns before {
      if read_entry(key, text) returns after {
        after.number == before.number
          and before.puzzle is some(puzzle)
          and after.puzzle == Puzzle { ..puzzle, name: wanted }
      }
    }
  }

  saved = saved_under(texts, key) else fail RenameRefusal.unplayable
  if approve(saved.plan) is none { fail RenameRefusal.unplayable }

  name = unicode.trim(typed)
  if not is_name(name) { fail RenameRefusal.bad_name }
  if name == unicode.trim(saved.plan.name) { return none }

  plan = Plan { ..saved.plan, name }
  if place_for(texts, plan) is :known(twin) { fail RenameRefusal.same_as(twin) }
  renamed = Saved { ..saved, plan }
  text = json.encode(renamed)
  proof reads_back(text, renamed)
  text
}

proof fn reads_back(text: Text, saved: Saved) {
  require json.spells(text, saved)
  claim json.try_decode<Saved>(text) == saved
}

fn saved_under(texts: Texts, key: Text) -> Saved? { json.try_decode<Saved>(try texts.get(key)) }
