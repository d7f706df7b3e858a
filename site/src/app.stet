import ./catalog { puzzles }
import ./scene/scene { Scene }
import ./visit { Visit }

var selected = 0

view Page() {
  <main>
    <Scene
      visit={Visit(puzzles[0].park)}
      weather={puzzles[0].weather}
      frame={:wide}
      selected={@selected}
      on.select={@selected = value}
    />
  </main>
}
