// The list of parks that the player has built or been sent.
import icons { Icon }
import widgets/dialog
import ../game
import ../screen
import ../tour { go_to }
import ../workshop/approval { review }
import ../workshop/bench
import ../workshop/obstacles { Obstacles }
import ./collection { Entry }
import ./renaming { Rename }
import ./sharing { CopyLink }
import ./shelf

// The park that an open question is about, as it was when its button was pressed.
var copying: Entry? = none
var removing: Entry? = none

pub view MyParks() {
  if shelf.entries.is_empty() {
    <div class="empty">
      <p>"There are no parks here yet. Build one, or open a link from a friend."</p>
      <button on.click={go_to_workshop()}>"Build a park"</button>
    </div>
  } else {
    <ul id="my-parks">
      for entry in shelf.entries { <Row entry={entry}/> }
    </ul>
  }
}

view Row(entry: Entry) {
  live title = title_of(entry)

  <li class="park">
    <div>
      <h3><bdi>{name_of(entry)}</bdi> " " <span class="serial">"No. {entry.number}"</span></h3>
      if entry.plan is some(plan) {
        <p>
          "{plan.signs.size.with_noun("sign", "signs")} · {plan.weather.name} · {status_of(entry)}"
        </p>
        if entry.puzzle is none { <Obstacles review={review(plan)}/> }
      } else {
        <p>"What’s saved for it is damaged, or comes from another version of this page."</p>
      }
    </div>
    <div class="buttons">
      if entry.puzzle is not none and entry.plan is some(plan) {
        <button class="small" aria-description={@title} on.click={go_to(entry.key)}>
          <Icon name={icons.play}/>
          "Play"
        </button>
        <CopyLink plan={plan} title={@title}/>
        <Rename entry={entry} name={plan.name} title={@title}/>
      }
      if entry.plan is not none {
        <button class="ghost small" aria-description={@title} on.click={@copying = entry}>
          <Icon name={icons.hammer}/>
          "Copy to the workshop"
        </button>
      }
      <button class="ghost small" aria-description={@title} on.click={@removing = entry}>
        <Icon name={icons.trash_2}/>
        "Remove"
      </button>
    </div>
  </li>
}

fn name_of(entry: Entry) -> Text {
  name = entry.plan?.name else return "A park that can’t be read"
  if name.is_blank() { "A park with no name" } else { name }
}

fn title_of(entry: Entry) -> Text { "{name_of(entry)} (No. {entry.number})" }

fn status_of(entry: Entry) -> Text {
  puzzle = entry.puzzle else return "no longer approved"
  if game.is_open(puzzle) { "gates open" } else { "gates shut" }
}

// Another tab may rename the park while a question is open, and then it's asked afresh.
fn latest(asked: Entry?) -> Entry? {
  entry = try asked
  if shelf.find(entry.key) is some(now) and now.plan is not none { now } else { entry }
}

task confirm_copying {
  restart on latest(@copying).map(title_of)

  entry = latest(@copying) else return
  plan = entry.plan else return
  is_sure = await dialog.confirm(
    "Replace the workshop’s plan?",
    detail: "A copy of {title_of(entry)} will take its place. Its passed wordings will be on show, which gives away its answers.",
    accept: "Replace",
    is_destructive: true,
  )
  @copying = none
  if not is_sure { return }
  bench.replace_plan(plan)
  go_to_workshop()
}

task confirm_removal {
  restart on latest(@removing).map(title_of)

  entry = latest(@removing) else return
  is_sure = await dialog.confirm(
    "Remove {title_of(entry)}?",
    detail: "Your progress in it will go too.",
    accept: "Remove park",
    is_destructive: true,
  )
  @removing = none
  if not is_sure { return }
  shelf.remove(entry.key)
  game.start_over(entry.key)
  Window.focus("my-parks-name")
}

fn go_to_workshop() {
  screen.show(:workshop)
  Window.focus("workshop-name")
}
