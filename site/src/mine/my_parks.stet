// The list of parks that the player has built or been sent.
import icons { Icon }
import widgets/dialog
import ../game
import ../screen
import ../tour { go_to }
import ../workshop/approval { review }
import ../workshop/bench
import ../workshop/obstacles { Obstacles }
import ../workshop/plan { Plan }
import ./collection { Entry }
import ./renaming { Rename }
import ./sharing { CopyLink }
import ./shelf

pub view MyParks() {
  if shelf.entries.is_empty() {
    <div class="empty">
      <p>"There are no parks here yet. Build one, or open a link from a friend."</p>
      <button on.click={go_to_workshop()}>"Build a park"</button>
    </div>
  } else {
    <ul id="my-parks">
      for entry in shelf.entries { <Row entry={entry}/> }
    </ul>
  }
}

view Row(entry: Entry) {
  live title = title_of(entry)

  <li class="park">
    <div>
      <h3><bdi>{name_of(entry)}</bdi> " " <span class="serial">"No. {entry.number}"</span></h3>
      if entry.plan is some(plan) {
        <p>
          "{plan.signs.size.with_noun("sign", "signs")} · {plan.weather.name} · {status_of(entry)}"
        </p>
        if entry.puzzle is none { <Obstacles review={review(plan)}/> }
      } else {
        <p>"What’s saved for it is damaged, or comes from another version of this page."</p>
      }
    </div>
    <div class="buttons">
      if entry.puzzle is not none and entry.plan is some(plan) {
        <button class="small" aria-description={@title} on.click={go_to(entry.key)}>
          <Icon name={icons.play}/>
          "Play"
        </button>
        <CopyLink plan={plan} title={@title}/>
        <Rename entry={entry} name={plan.name} title={@title}/>
      }
      if entry.plan is some(plan) {
        <button
          class="ghost small"
          aria-description={@title}
          on.click={confirm_copying(plan, @title)}
        >
          <Icon name={icons.hammer}/>
          "Copy to the workshop"
        </button>
      }
      <button
        class="ghost small"
        aria-description={@title}
        on.click={confirm_removal(entry.key, @title)}
      >
        <Icon name={icons.trash_2}/>
        "Remove"
      </button>
    </div>
  </li>
}

fn name_of(entry: Entry) -> Text {
  name = entry.plan?.name else return "A park that can’t be read"
  if name.is_blank() { "A park with no name" } else { name }
}

fn title_of(entry: Entry) -> Text { "{name_of(entry)} (No. {entry.number})" }

fn status_of(entry: Entry) -> Text {
  puzzle = entry.puzzle else return "no longer approved"
  if game.is_open(puzzle) { "gates open" } else { "gates shut" }
}

action confirm_copying(plan: Plan, title: Text) {
  skip if running

  is_sure = await dialog.confirm(
    "Replace the workshop’s plan?",
    detail: "A copy of {title} will take its place. Its passed wordings will be on show, which gives away its answers.",
    accept: "Replace",
    is_destructive: true,
  )
  if not is_sure { return }
  bench.replace_plan(plan)
  go_to_workshop()
}

action confirm_removal(key: Text, title: Text) {
  skip if running

  is_sure = await dialog.confirm(
    "Remove {title}?",
    detail: "Your progress in it will go too.",
    accept: "Remove park",
    is_destructive: true,
  )
  if not is_sure { return }
  shelf.remove(key)
  game.start_over(key)
  Window.focus("my-parks-name")
}

fn go_to_workshop() {
  screen.show(:workshop)
  Window.focus("workshop-name")
}
