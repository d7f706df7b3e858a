// The list of parks that the player has built or been sent.
import icons { Icon }
import ../game
import ../questions { ask }
import ../tour { go_to, go_to_workshop }
import ../workshop/approval { review }
import ../workshop/obstacles { Obstacles }
import ./collection { Entry }
import ./renaming { Rename }
import ./sharing { CopyLink }
import ./shelf

pub view MyParks() {
  if shelf.entries.is_empty() {
    <div class="empty">
      <p>"There are no parks here yet. Build one, or open a link from a friend."</p>
      <button on.click={go_to_workshop()}>"Build a park"</button>
    </div>
  } else {
    <ul id="my-parks">
      for entry in shelf.entries { <Row entry={entry}/> }
    </ul>
  }
}

view Row(entry: Entry) {
  live title = entry.title()

  <li class="park">
    <div>
      <h3><bdi>{entry.name()}</bdi> " " <span class="serial">"No. {entry.number}"</span></h3>
      if entry.plan is some(plan) {
        <p>
          "{plan.signs.size.with_noun("sign", "signs")} · {plan.weather.name} · {status_of(entry)}"
        </p>
        if entry.puzzle is none { <Obstacles review={review(plan)}/> }
      } else {
        <p>"What’s saved for it is damaged, or comes from another version of this page."</p>
      }
    </div>
    <div class="buttons">
      if entry.puzzle is not none and entry.plan is some(plan) {
        <button class="small" aria-description={@title} on.click={go_to(entry.key)}>
          <Icon name={icons.play}/>
          "Play"
        </button>
        <CopyLink plan={plan} title={@title}/>
        <Rename entry={entry} name={plan.name} title={@title}/>
      }
      if entry.plan is not none {
        <button
          class="ghost small"
          aria-description={@title}
          on.click={ask(:copy_to_workshop(entry))}
        >
          <Icon name={icons.hammer}/>
          "Copy to the workshop"
        </button>
      }
      <button class="ghost small" aria-description={@title} on.click={ask(:remove_park(entry))}>
        <Icon name={icons.trash_2}/>
        "Remove"
      </button>
    </div>
  </li>
}

fn status_of(entry: Entry) -> Text {
  puzzle = entry.puzzle else return "no longer approved"
  if game.is_open(puzzle) { "gates open" } else { "gates shut" }
}
