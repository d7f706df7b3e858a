// Copying a park's link, and opening one.
import browser
import icons { Icon }
import router
import widgets/dialog
import widgets/toasts
import ../game
import ../screen
import ../workshop/plan { Plan }
import ./link { Refusal, is_link, read_link, write_link }
import ./shelf

// A link that's pasted into an open tab only changes the fragment.
task open_link {
  restart on router.fragment()

  fragment = router.fragment()
  if not is_link(fragment) { return }

  // Once it's out of the address, neither a reload nor Back can open it again.
  router.replace(screen.address_of(screen.current))
  plan = read_link(fragment) catch refusal {
    toasts.show(refusal_text(refusal), kind: :error, duration: 0s)
    return
  }

  game.enter_park(shelf.add(plan))
}

table refusal_text(refusal: Refusal) -> Str {
  :damaged    => "That link is damaged, so no park was added. Ask for it again, and copy all of it."
  :unapproved => "That link holds a park that the inspector won’t approve, so it wasn’t added."
}

// The clipboard is behind a port, so that a test can have it refuse.
pub port Copier {
  write(text: Str) within 10s -> copied | refused
}

pub data BrowserCopier {}

pub BrowserCopier is Copier {
  fn write(self, text: Str) -> Copier.write {
    if await Clipboard.write(text) { :copied } else { :refused }
  }
}

pub view CopyLink(plan: Plan, title: Str) {
  // Only the page's address is kept, since another tab may rename the park while its link shows.
  var uncopied: Text? = none

  fn link_from(address: Str) -> Text { "{address}#{write_link(plan.tidied())}" }

  action copy_link() {
    skip if running

    address = "{window.origin}{screen.address_of(:park)}"
    if await Copier.write(link_from(address)) is :copied {
      toasts.show("The link has been copied.", kind: :success)
    } else {
      @uncopied = address
    }
  }

  <button class="ghost small" aria-description={title} on.click={copy_link()}>
    <Icon name={icons.link}/>
    "Copy link"
  </button>
  if @uncopied is some(address) {
    <dialog.Dialog aria-label="Copy this link" on.close={@uncopied = none}>
      <div class="stack">
        <p>"This browser wouldn’t copy the link to {title}, so here it is to copy by hand."</p>
        <textarea aria-label="Link" readonly autofocus value={link_from(address)}></textarea>
        <button on.click={@uncopied = none}>"Done"</button>
      </div>
    </dialog.Dialog>
  }
}
