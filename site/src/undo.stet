// A browser keeps a field's undo steps when the page fills it, and then plays them on the wrong
// text. They only go with the element, so a field that the page fills needs a new one.

// Give the field with this id `key` as its key, and call `note_typing` on each input. `owner`
// changes when the field becomes another sign's or plan's, whose text may happen to be the same.
pub helper undo_steps(id: HtmlName, owner: Int, text: Str) {
  var typed: (Int, Text)? = none
  var typed_key = 0

  // An element that's been typed in lasts only while it shows what was typed.
  pub live key = if @typed == (owner, text) { @typed_key } else { @typed_key + 1 }

  pub fn note_typing(new_text: Str) {
    @typed_key = @key
    @typed = (owner, new_text)
  }

  // This runs while the old element is still there.
  task pass_focus_on {
    restart on @key

    if Window.find("#{id}", "id") is [(_, true)] { Window.focus(id) }
  }
}
