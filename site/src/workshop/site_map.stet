// The six plots and the sides between them, where signs are put up and paths are laid.
import icons { Icon }
import ../desk/brief { Number }
import ./bench
import ./plan { Plot, Side, sides }

pub view SiteMap() {
  <div id="site-map" role="group" aria-label="Plots and paths">
    for plot in Plot.all {
      <PlotButton plot={plot}/>
      for at, side in sides if side.0 == plot and bench.plan.can_join(side) key at {
        <PathBox side={side}/>
      }
    }
  </div>
}

// One button both puts a sign up and chooses it, so it keeps the focus.
view PlotButton(plot: Plot) {
  live is_taken = bench.plan.has_sign(plot)
  live sign = bench.plan.index_at(plot)

  <button
    id="plot-{plot.name}"
    class="plain plot"
    class.taken={@is_taken}
    style.grid-column="{plot.column + 1}"
    style.grid-row="{plot.row + 1}"
    aria-label={
      if @is_taken { "Sign {@sign + 1}, {plot.label}" } else { "Add a sign, {plot.label}" }
    }
    aria-current={if @is_taken and @sign == bench.sign { "true" }}
    on.click={
      if not @is_taken { bench.change(:add_sign(plot)) }
      bench.select_plot(plot)
    }
  >
    if @is_taken {
      <Number layout={bench.findings.layout} sign={@sign}/>
    } else {
      <Icon name={icons.plus}/>
      "Sign"
    }
  </button>
}

view PathBox(side: Side) {
  (from, to) = side

  <label
    class="path"
    class.across={from.row == to.row}
    style.grid-column="{(from.column + to.column) / 2 + 1}"
    style.grid-row="{(from.row + to.row) / 2 + 1}"
  >
    <input
      type="checkbox"
      aria-label="Path between signs {bench.plan.index_at(from) + 1} and {bench.plan.index_at(to) + 1}"
      checked={bench.plan.paths.has(side)}
      on.change={bench.change(if checked { :lay_path(side) } else { :remove_path(side) })}
    />
  </label>
}
