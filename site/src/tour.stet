// Getting from one park or screen to another.
import icons { Icon }
import ./catalog { puzzles }
import ./game
import ./screen

pub view ParkList() {
  <nav aria-label="Parks">
    for index, puzzle in puzzles key index {
      is_open = game.open_parks[index]
      <button
        class="plain"
        class.open={is_open}
        aria-label={puzzle.name}
        aria-description={if is_open { "Open" } else { "Closed" }}
        aria-current={if screen.current == :park and index == game.park_index { "true" }}
        data-tip={if is_open { "{puzzle.name} (open)" } else { puzzle.name }}
        on.click={game.enter_park(puzzle.key)}
      >
        "{index + 1}"
      </button>
    }
  </nav>
  <div class="places">
    <button
      class="small"
      aria-current={if screen.current == :mine { "page" }}
      on.click={screen.show(:mine)}
    >
      <Icon name={icons.trees}/>
      "My parks"
    </button>
    <button
      class="small"
      aria-current={if screen.current == :workshop { "page" }}
      on.click={screen.show(:workshop)}
    >
      <Icon name={icons.hammer}/>
      "Workshop"
    </button>
  </div>
}

pub view Opening() {
  live is_the_end = game.park_index is not none and game.next_park_index is none

  <section id="opening">
    <div role="status">
      <h2>
        if @is_the_end { "Every park is open!" } else { "The gates are open!" }
      </h2>
      <p>
        if @is_the_end { "The inspector has run out of tape. " }
        <a href="#certificate">"Read your certificate"</a>
      </p>
    </div>
    if game.next_park_index is some(next) {
      <button on.click={go_to(puzzles[next].key)}>
        "Next park" <Icon name={icons.arrow_right}/>
      </button>
    }
  </section>
}

pub fn go_to(key: Text) {
  game.enter_park(key)
  Window.focus("park-name")
}

pub fn go_to_workshop() {
  screen.show(:workshop)
  Window.focus("workshop-name")
}
