import ./certificate { Certificate }
import ./desk/desk { Desk }
import ./game
import ./scene/scene { Scene }

view Page() {
  <header class="masthead"><h1>"The Park of Signs"</h1></header>
  <main>
    <hgroup class="welcome">
      <h2>{game.puzzle.name}</h2>
      <p>{game.puzzle.welcome}</p>
    </hgroup>
    <div class="picture">
      <Scene
        visit={game.visit}
        weather={game.puzzle.weather}
        frame={:wide}
        selected={game.sign}
        on.select={game.select_sign(value)}
      />
    </div>
    <div class="side"><Desk/></div>
    <div class="below">
      if game.visit.are_gates_open() {
        <Certificate name={game.puzzle.name} visit={game.visit}/>
      }
    </div>
  </main>
}
