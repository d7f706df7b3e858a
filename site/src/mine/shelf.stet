// The state of My parks, which follows the browser's storage.
import storage
import widgets/toasts
import ../workshop/plan { Plan }
import ./collection {
  Entry, RenameRefusal, Texts, key_prefix, list_entries, place_for, renamed_text,
}

var texts = stored_texts()

// Parks that storage wouldn't take. They last as long as this tab does.
var unsaved: Texts = Map()

live other_tabs = storage.watch(key_prefix, on.outside_change: read_again())

pub live entries = list_entries(@texts)

pub fn find(key: Text) -> Entry? { @entries.first_where(it => it.key == key) }

fn stored_texts() -> Texts {
  var found: Texts = Map()
  for key in Storage.keys(:local) {
    if key.starts_with(key_prefix) and Storage.get(:local, key) is some(text) { found[key] = text }
  }

  found
}

fn read_again() {
  var found = stored_texts()
  @unsaved.retain((key, _) => not found.has(key))
  for key, text in @unsaved { found[key] = text }
  @texts = found
}

// Returns the park's key, whether or not it was here already.
pub fn add(plan: Plan) -> Text {
  // Storage has the park already, or takes it now, or else the player is told.
  claim Storage.get(:local, result) returned some(_)
    or toasts.show called
    or any Storage.set(area, key, text) returned true {
      area == :local and key == result and text is not none
    }

  read_again()
  (key, text) = match place_for(@texts, plan) {
    :known(key) => (key, @texts[key])
    :fresh(key, text) => (key, text)
  }

  // A park that's listed already may be one that storage wouldn't take.
  if Storage.get(:local, key) is none { save(key, text) }
  key
}

fn save(key: Text, text: Text) {
  @texts[key] = text
  if Storage.set(:local, key, text) {
    _ = @unsaved.swap_remove(key)
    return
  }

  @unsaved[key] = text
  toasts.show(
    "This park couldn’t be saved, so it will be gone when this page is closed.",
    kind: :error,
    duration: 0s,
  )
}

// A name that storage won't take is refused, or other tabs would go on showing the old one.
pub fn rename(key: Text, typed: Str) {
  // It leaves other parks, all progress and the workshop's plan alone, and never removes the park.
  claim before Storage.set(_, written, text) { written == key and text is not none }

  read_again()
  text = renamed_text(@texts, key, typed) else return
  if not Storage.set(:local, key, text) { fail RenameRefusal.not_saved }
  read_again()
}

pub fn remove(key: Text) {
  _ = Storage.set(:local, key, none)
  _ = @unsaved.swap_remove(key)
  read_again()
}
