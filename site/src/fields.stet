// Fields that the page fills, as well as the player. A browser keeps a field's undo steps when the
// page fills it, and then plays them on the wrong text. They only go with the element, so these
// views make a new one.
//
// `owner` changes when the field becomes another sign's or plan's, whose text may happen to be the
// same.

pub view Input(id: HtmlName, owner: Int, text: Str, on.write: Text, ...input) {
  live undo = undo_steps(id, owner, text, on.write: on.write(value))

  <input id={id} key={@undo.key} value={text} on.input={@undo.write(value)} .../>
}

pub view TextArea(id: HtmlName, owner: Int, text: Str, on.write: Text, ...textarea) {
  live undo = undo_steps(id, owner, text, on.write: on.write(value))

  <textarea id={id} key={@undo.key} value={text} on.input={@undo.write(value)} ...></textarea>
}

helper undo_steps(id: HtmlName, owner: Int, text: Str, on.write: Text) {
  var typed: (Int, Text)? = none
  var typed_key = 0

  // An element that's been typed in lasts only while it shows what was typed.
  pub live key = if @typed == (owner, text) { @typed_key } else { @typed_key + 1 }

  pub fn write(new_text: Str) {
    @typed_key = @key
    @typed = (owner, new_text)
    on.write(new_text)
  }

  // This runs while the old element is still there.
  task pass_focus_on {
    restart on @key

    if Window.find("#{id}", "id") is [(_, true)] { Window.focus(id) }
  }
}
