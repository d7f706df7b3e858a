// A park as its builder has described it, which the inspector may or may not approve.
import json { Json }
import unicode
import ../inspection { Wording }
import ../layout { Color, Ground, Layout, Post }
import ../puzzle { Weather }
import ../words { split_words }

const fewest_signs = 2

// The plots are in reading order. Their columns and rows are those of the picture's grid.
pub table Plot  | column: Int | row: Int | label: Str {
  top_left      | 0           | 0        | "top left"
  top_middle    | 2           | 0        | "top middle"
  top_right     | 4           | 0        | "top right"
  bottom_left   | 0           | 2        | "bottom left"
  bottom_middle | 2           | 2        | "bottom middle"
  bottom_right  | 4           | 2        | "bottom right"
}

// A path is known by its plots, so it stays put when signs are renumbered.
pub type Side = (Plot, Plot)

pub const sides: List<Side> = [
  (:top_left, :top_middle),
  (:top_left, :bottom_left),
  (:top_middle, :top_right),
  (:top_middle, :bottom_middle),
  (:top_right, :bottom_right),
  (:bottom_left, :bottom_middle),
  (:bottom_middle, :bottom_right),
]

pub data PlannedSign { plot: Plot, color: Color, ground: Ground, original: Text, passed: Text }

// A plan may come from a link or from storage, so its type promises nothing. See `is_laid_out`.
pub data Plan { name: Text, weather: Weather, signs: List<PlannedSign>, paths: List<Side> }

pub Plan is Json

pub type Version = original | passed

pub type Change =
  | name(Text)
  | weather(Weather)
  | add_sign(Plot)
  | remove_sign(Plot)
  | paint(Plot, Color)
  | ground(Plot, Ground)
  | write(Plot, Version, Text)
  | lay_path(Side)
  | remove_path(Side)

pub fn blank_plan() -> Plan {
  Plan { name: "", weather: :morning, signs: [], paths: [] }.repaired()
}

// Whether the workshop could have put the signs and the paths where they are.
pub fn Plan.is_laid_out(self) -> Bool {
  @signs.size >= fewest_signs
    and (every later, b in @signs { @signs[..later].all(a => Int(a.plot) < Int(b.plot)) })
    and (every later, path in @paths { @can_join(path) and not @paths[..later].has(path) })
}

pub fn Plan.can_join(self, side: Side) -> Bool {
  sides.has(side) and @has_sign(side.0) and @has_sign(side.1)
}

pub fn Plan.has_sign(self, plot: Plot) -> Bool { @signs.any(sign => sign.plot == plot) }

// Whether this very sign is in the plan, and there are enough without it.
pub fn Plan.can_spare(self, sign: PlannedSign) -> Bool {
  @signs.has(sign) and @signs.size > fewest_signs
}

// The index of the sign on this plot, or of one that was put there.
pub fn Plan.index_at(self, plot: Plot) -> Int { @signs.count(sign => Int(sign.plot) < Int(plot)) }

// A change that doesn't fit the plan does nothing, since another tab may have got there first.
pub fn Plan.apply(edit self, change: Change) {
  claim if (old self).is_laid_out() { @is_laid_out() }

  // Only the sign that a change is about can be lost or altered, however the others are renumbered.
  claim every sign in old @signs { change.is_about(sign.plot) or @signs.has(sign) }

  // A sign only leaves its plot if the change is to remove it.
  claim every sign in old @signs { @has_sign(sign.plot) or change == :remove_sign(sign.plot) }

  claim if change is :remove_sign(plot)
      and (old self).is_laid_out()
      and old @signs.size > fewest_signs {
    not @has_sign(plot) and every path in @paths { path.0 != plot and path.1 != plot }
  }

  // A path only goes if it's taken up, or if one of its signs is removed.
  claim every path in old @paths {
    @paths.has(path)
      or change == :remove_path(path)
      or change == :remove_sign(path.0)
      or change == :remove_sign(path.1)
  }

  match change {
    :name(name) => @name = name
    :weather(weather) => @weather = weather
    :add_sign(plot) => @add_sign(plot)
    :remove_sign(plot) => @remove_sign(plot)
    :paint(plot, color) => if edit @sign_on(plot) is some(sign) { sign.color = color }
    :ground(plot, ground) => if edit @sign_on(plot) is some(sign) { sign.ground = ground }
    :write(plot, :original, text) => if edit @sign_on(plot) is some(sign) { sign.original = text }
    :write(plot, :passed, text) => if edit @sign_on(plot) is some(sign) { sign.passed = text }
    :lay_path(side) => if @can_join(side) and not @paths.has(side) { @paths.push(side) }
    :remove_path(side) => @paths.retain(path => path != side)
  }
}

spec fn Change.is_about(self, plot: Plot) -> Bool {
  match self {
    :remove_sign(it) | :paint(it, _) | :ground(it, _) | :write(it, _, _) => it == plot
    else => false
  }
}

fn Plan.sign_on(self, plot: Plot) -> edit PlannedSign? {
  @signs[try @signs.find_where(sign => sign.plot == plot)]
}

fn Plan.add_sign(edit self, plot: Plot) {
  if @has_sign(plot) { return }
  at = @signs.find_where(sign => Int(sign.plot) > Int(plot)) else @signs.size
  color = Color.all[Int(plot) % Color.all.size]
  @signs.insert(at, PlannedSign { plot, color, ground: :lawn, original: "", passed: "" })
}

fn Plan.remove_sign(edit self, plot: Plot) {
  if @signs.size <= fewest_signs { return }
  _ = @signs.remove(@signs.find_where(sign => sign.plot == plot) else return)
  @paths.retain(path => path.0 != plot and path.1 != plot)
}

// As much of the plan as the workshop can hold, which is all of it unless storage was tampered
// with.
pub fn Plan.repaired(self) -> Plan {
  if @is_laid_out() { return self }

  signs = Plot.all.filter_map(plot => @signs.first_where(sign => sign.plot == plot))
  var plan = Plan { ..self, signs, paths: [] }
  for path in @paths { plan.apply(:lay_path(path)) }
  for plot in Plot.all {
    if plan.signs.size < fewest_signs { plan.add_sign(plot) }
  }

  plan
}

// Two plans are of the same park just when they're equal once they've been tidied.
pub fn Plan.tidied(self) -> Plan {
  Plan {
    name: unicode.trim(@name),
    weather: @weather,
    signs: @signs.map(sign => PlannedSign {
      ..sign,
      original: split_words(sign.original).join(" "),
      passed: split_words(sign.passed).join(" "),
    }),
    paths: @paths.sorted_by(path => (Int(path.0), Int(path.1))),
  }
}

// No plan that's laid out has a seventh sign, or two on one plot.
pub proof fn signs_fit_the_plots(plan: Plan) {
  require plan.is_laid_out()
  claim 2 <= plan.signs.size <= 6
  claim every i, a in plan.signs {
    every j, b in plan.signs { i == j or a.plot != b.plot }
  }
}

pub fn Plan.layout(self) -> Layout {
  Layout {
    posts: @signs.map(it => Post {
      color: it.color,
      ground: it.ground,
      column: it.plot.column,
      row: it.plot.row,
    }),
    paths: @paths.map(path => (@index_at(path.0), @index_at(path.1))),
  }
}

pub fn Plan.wordings(self, version: Version) -> List<Wording> {
  @signs.map(sign => split_words(sign.text(version)))
}

pub fn PlannedSign.text(self, version: Version) -> Text {
  if version == :original { @original } else { @passed }
}
