// Where a plan is drawn up.
import icons { Icon }
import ../desk/brief { Number }
import ../fields { Input }
import ../layout { Color, Ground }
import ../mine/shelf
import ../puzzle { Weather }
import ../questions { ask }
import ../scene/faces { Face }
import ../scene/geometry { Frame }
import ../scene/scene { Scene }
import ../tour { go_to }
import ./approval { longest_name }
import ./bench
import ./obstacles { Obstacles }
import ./plan { Version }
import ./site_map { SiteMap }
import ./wordings { WordingField }

// What concerns the whole plan: its name, its weather, and the map of its signs and paths.
pub view PlanOverview() {
  <section id="overview" class="sheet" aria-label="The plan">
    <div class="stack">
      <label>
        "Name"
        <Input
          id="plan-name"
          class="name"
          autocomplete="off"
          placeholder="Up to {longest_name} characters"
          owner={bench.times_replaced}
          text={bench.plan.name}
          on.write={bench.change(:name(value))}
        />
      </label>
      <label>
        "Weather"
        <select value={bench.plan.weather} on.change={bench.change(:weather(value))}>
          for weather in Weather.all { <option value={weather.name}>{weather.name}</option> }
        </select>
      </label>
    </div>
    <div>
      <SiteMap/>
      <small>
        "Press a plot to put up a sign. Tick a box between two signs to join them by a path."
      </small>
    </div>
  </section>
}

// The park as a player will meet it.
pub view Preview(frame: Frame) {
  live faces = bench.findings.originals.map(it => Face {
    words: it.words,
    violations: it.violations,
    is_lawful: it.verdict == :lawful,
  })

  fn choose(sign: Int) {
    bench.select_plot(bench.plan.signs[sign].plot)
    Window.scroll_into_view("sign-heading")
  }

  <Scene
    layout={bench.findings.layout}
    faces={@faces}
    is_open={@faces.all(face => face.is_lawful)}
    weather={bench.plan.weather}
    frame={frame}
    selected={bench.sign}
    on.select={choose(value)}
  />
}

pub view SignBench() {
  live planned = bench.plan.signs[bench.sign]

  <section id="bench" class="sheet" aria-label="The sign that you’re building">
    <header>
      <h2 id="sign-heading">
        <Number layout={bench.findings.layout} sign={bench.sign}/>
        " The {@planned.plot.label} sign"
      </h2>
      <button
        class="ghost small"
        disabled={not bench.plan.can_spare(@planned)}
        on.click={ask(:remove_sign(@planned))}
      >
        <Icon name={icons.trash_2}/>
        "Remove sign"
      </button>
    </header>
    <div class="pair">
      <label>
        "Paint"
        <select value={@planned.color} on.change={bench.change(:paint(@planned.plot, value))}>
          for color in Color.all { <option value={color.name}>{color.name}</option> }
        </select>
      </label>
      <label>
        "Ground"
        <select value={@planned.ground} on.change={bench.change(:ground(@planned.plot, value))}>
          for ground in Ground.all { <option value={ground.name}>{ground.name}</option> }
        </select>
      </label>
    </div>
    for version in Version.all { <WordingField key={@planned.plot} version={version}/> }
  </section>
}

pub view Approval() {
  live is_approved = bench.findings.obstacles.is_empty()

  <section id="approval" class="sheet" class.approved={@is_approved}>
    <header>
      <div role="status">
        <h2>
          if @is_approved { "Approved" } else { "Not approved yet" }
        </h2>
      </div>
      <button class="primary" disabled={not @is_approved} on.click={go_to(shelf.add(bench.plan))}>
        "Add to My parks"
      </button>
    </header>
    <Obstacles review={bench.findings}/>
  </section>
}

pub view ClearPlan() {
  <button class="ghost small" on.click={ask(:clear_plan)}>
    <Icon name={icons.rotate_ccw}/>
    "Clear the plan"
  </button>
}
