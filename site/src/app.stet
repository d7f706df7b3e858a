import widgets/dialog
import widgets/tooltips
import ./certificate { Certificate }
import ./desk/desk { Desk }
import ./game
import ./phrasebook/phrasebook { Phrasebook }
import ./scene/scene { Scene }
import ./tour { Opening, ParkList, StartOver }

view Page() {
  live is_open = game.visit.are_gates_open()

  <header class="masthead"><h1>"The Park of Signs"</h1><ParkList/></header>
  <main>
    <hgroup class="welcome">
      <h2 id="park-name" tabindex="-1">{game.puzzle.name}</h2>
      <p>{game.puzzle.welcome}</p>
    </hgroup>
    <div class="picture">
      <Scene
        key={game.park}
        visit={game.visit}
        weather={game.puzzle.weather}
        frame={:wide}
        selected={game.sign}
        on.select={game.select_sign(value)}
      />
    </div>
    <div class="side">
      <Desk key={game.park}/>
      if @is_open { <Opening/> }
      <footer><StartOver/></footer>
    </div>
    <div class="below">
      if @is_open {
        <Certificate name={game.puzzle.name} visit={game.visit}/>
      }
      <Phrasebook/>
    </div>
  </main>
  <dialog.ConfirmDialog/>
  <tooltips.Tooltips/>
}
