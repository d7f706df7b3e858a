// Giving one of My parks another name.
import icons { Icon }
import widgets/dialog
import widgets/toasts
import ../workshop/approval { longest_name }
import ./collection { Entry, RenameRefusal }
import ./shelf

pub view Rename(entry: Entry, name: Str, title: Str) {
  var is_asking = false

  // Some browsers don't focus a button as it's pressed, so the dialog couldn't give the focus back.
  fn close() {
    @is_asking = false
    Window.focus("rename-{entry.number}")
  }

  <button
    id="rename-{entry.number}"
    class="ghost small"
    aria-description={title}
    on.click={@is_asking = true}
  >
    <Icon name={icons.pencil}/>
    "Rename"
  </button>
  if @is_asking {
    <dialog.Dialog aria-label="Rename {title}" on.close={close()}>
      <NameForm park_key={entry.key} name={name} title={title} on.done={close()}/>
    </dialog.Dialog>
  }
}

view NameForm(park_key: Text, name: Str, title: Str, on.done) {
  var typed: Text = name
  var refusal: RenameRefusal? = none

  fn submit() {
    shelf.rename(park_key, @typed) catch reason {
      refuse(reason)
      return
    }

    on.done()
  }

  fn refuse(reason: RenameRefusal) {
    // This tab missed another's change, and the form is about to go with its button.
    if reason == :unplayable {
      toasts.show(refusal_text(reason), kind: :error)
      Window.focus("my-parks-name")
    } else {
      @refusal = reason
      Window.focus("new-name")
    }
  }

  <form on.submit={submit()}>
    <h2>"Rename " <bdi>{title}</bdi></h2>
    <label>
      "New name"
      <input
        id="new-name"
        autocomplete="off"
        autofocus
        aria-invalid={@refusal is not none}
        aria-describedby={if @refusal is not none { "name-refusal" }}
        value={edit @typed}
        on.input={@refusal = none}
      />
    </label>
    if @refusal is some(reason) {
      <small id="name-refusal" class="field-error" role="alert">{refusal_text(reason)}</small>
    }
    <footer>
      <button type="button" on.click={on.done()}>"Cancel"</button>
      <button class="primary">"Rename park"</button>
    </footer>
  </form>
}

fn refusal_text(refusal: RenameRefusal) -> Text {
  match refusal {
    :bad_name => "The park needs a name of 1 to {longest_name} characters."
    :same_as(key) => {
      twin = shelf.find(key).map(it => "No. {it.number}")
      "{twin else "Another of My parks"} is just like this park, and has that name already. Choose another."
    }
    :unplayable => "That park has been removed or can no longer be played, so it wasn’t renamed."
    :not_saved => "This browser couldn’t save the new name, so the park keeps its old one."
  }
}
