import widgets/dialog
import widgets/toasts
import widgets/tooltips
import ./certificate { Certificate }
import ./desk/desk { Desk, StartOver }
import ./game
import ./mine/my_parks { MyParks }
import ./mine/sharing { BrowserCopier, Copier, CopyLink }
import ./mine/shelf
import ./phrasebook/phrasebook { Phrasebook, PhrasebookLink }
import ./progress { Progress }
import ./scene/faces { faces_of }
import ./scene/geometry { Frame }
import ./scene/scene { Scene }
import ./screen
import ./tour { Opening, ParkList }
import ./workshop/bench
import ./workshop/plan { Plan }
import ./workshop/workshop { Approval, ClearPlan, PlanOverview, Preview, SignBench }

with Copier = BrowserCopier {}

// A park's wordings are only thrown away once the player has said yes.
claim before Progress.forget(_, _) { dialog.confirm returned true }

// So are the plan in the workshop, and each of My parks.
claim before bench.replace_plan(_) { dialog.confirm returned true }
claim before shelf.remove(_) { dialog.confirm returned true }

// So is each of the plan's signs, which no other change can take away.
claim before Plan.apply(_, change) {
  if change is :remove_sign(_) { dialog.confirm returned true }
}

// A window that's narrower than this has the park turned on its side.
const phone_width = 620

var window_width = Window.size().0
live frame: Frame = if @window_width < phone_width { :tall } else { :wide }

task follow_window {
  loop {
    await Window.wait_for(["resize"])
    @window_width = Window.size().0
  }
}

// In a narrow window the desk is below the picture, where it would change unseen.
fn choose_sign(sign: Int) {
  game.select_sign(sign)
  Window.scroll_into_view("wording")
}

view Page() {
  <header class="masthead"><h1>"The Park of Signs"</h1><ParkList/></header>
  match screen.current {
    :park => <ParkScreen/>
    :mine => <MyParksScreen/>
    :workshop => <WorkshopScreen/>
  }
  <dialog.ConfirmDialog/>
  <toasts.ToastList/>
  <tooltips.Tooltips/>
}

view ParkScreen() {
  live is_open = game.visit.are_gates_open()

  <main>
    <hgroup class="welcome">
      <h2 id="park-name" tabindex="-1">{game.puzzle.name}</h2>
      <p>
        if game.entry is some(entry) { "No. {entry.number} in My parks. " } {game.puzzle.welcome}
      </p>
    </hgroup>
    <div class="picture">
      <Scene
        key={game.puzzle.key}
        layout={game.puzzle.park.layout}
        faces={faces_of(game.visit)}
        is_open={@is_open}
        weather={game.puzzle.weather}
        frame={@frame}
        selected={game.sign}
        on.select={choose_sign(value)}
      />
    </div>
    <div class="side">
      <Desk key={game.puzzle.key}>
        if @is_open { <Opening/> }
      </Desk>
      <footer>
        if game.entry?.plan is some(plan) {
          <CopyLink key={game.puzzle.key} plan={plan} title={game.puzzle.name}/>
        }
        <StartOver/>
      </footer>
    </div>
    <div class="below">
      if @is_open {
        <Certificate name={game.puzzle.name} visit={game.visit}/>
      }
      <Phrasebook/>
    </div>
  </main>
}

view MyParksScreen() {
  <main class="listing">
    <hgroup class="welcome">
      <h2 id="my-parks-name" tabindex="-1">"My parks"</h2>
      <p>"The parks that you’ve built, and those that you’ve been sent."</p>
    </hgroup>
    <div><MyParks/></div>
  </main>
}

view WorkshopScreen() {
  <main>
    <hgroup class="welcome">
      <h2 id="workshop-name" tabindex="-1">"Workshop"</h2>
      <p>
        "Build a park of your own. Give each sign an original wording for the player to meet, and a passed wording that shows it can be made lawful."
      </p>
    </hgroup>
    <div class="picture"><PlanOverview/><Preview frame={@frame}/></div>
    <div class="side">
      <SignBench/>
      <footer><PhrasebookLink/><ClearPlan/></footer>
    </div>
    <div class="below"><Approval/><Phrasebook/></div>
  </main>
}
