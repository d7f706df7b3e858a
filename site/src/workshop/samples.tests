// Plans that tests share.
import ./plan { Change, Plan, PlannedSign }

pub const tea_lawn = Plan {
  name: "Tea Lawn",
  weather: :morning,
  signs: [
    PlannedSign {
      plot: :top_left,
      color: :red,
      ground: :lawn,
      original: "BLUE SIGNS MUST NEVER USE THE LETTER S",
      passed: "NAVY SIGNS MUST SKIP S",
    },
    PlannedSign {
      plot: :top_middle,
      color: :blue,
      ground: :pond,
      original: "RED SIGNS MUST NOT USE THE LETTER E",
      passed: "NO E ON MY NEIGHBOR",
    },
  ],
  paths: [(:top_left, :top_middle)],
}

pub fn tea_lawn_with(changes: List<Change>) -> Plan {
  var plan = tea_lawn
  for change in changes { plan.apply(change) }
  plan
}

// Sign 3's original is lawful as it stands.
pub const three_signs = tea_lawn_with([
  :name("Three Signs"),
  :write(:top_middle, :passed, "NO E ON ANY RUBY BOARD"),
  :add_sign(:top_right),
  :paint(:top_right, :red),
  :ground(:top_right, :flowers),
  :write(:top_right, :original, "NO Q ON NAVY SIGNS"),
  :write(:top_right, :passed, "NO Q ON COBALT SIGNS"),
])

// Plans that no use of the workshop leads to.
pub fn misshapen_plans() -> List<Plan> {
  (first, second) = (tea_lawn.signs[0], tea_lawn.signs[1])
  [
    Plan { ..tea_lawn, signs: [first, second, second] },
    Plan { ..tea_lawn, paths: [(:top_left, :top_middle), (:top_left, :bottom_left)] },
    Plan { ..tea_lawn, signs: [second, first] },
    Plan { ..tea_lawn, signs: [first], paths: [] },
    Plan { ..tea_lawn, signs: [], paths: [] },
    Plan { ..tea_lawn, paths: tea_lawn.paths + tea_lawn.paths },
    Plan { ..tea_lawn, paths: [(:top_left, :top_middle), (:top_left, :top_left)] },
    Plan {
      ..tea_lawn,
      signs: [first, PlannedSign { ..second, plot: :top_right }],
      paths: [(:top_left, :top_right)],
    },
    Plan {
      ..tea_lawn,
      signs: [first, PlannedSign { ..second, plot: :bottom_middle }],
      paths: [(:top_left, :bottom_middle)],
    },
  ]
}
