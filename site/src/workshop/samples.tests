// Plans that tests share.
import ./plan { Change, Plan, PlannedSign, Plot }

pub const tea_lawn = Plan {
  name: "Tea Lawn",
  weather: :morning,
  signs: [
    PlannedSign {
      plot: :top_left,
      color: :red,
      ground: :lawn,
      original: "BLUE SIGNS MUST NEVER USE THE LETTER S",
      passed: "NAVY SIGNS MUST SKIP S",
    },
    PlannedSign {
      plot: :top_middle,
      color: :blue,
      ground: :pond,
      original: "RED SIGNS MUST NOT USE THE LETTER E",
      passed: "NO E ON MY NEIGHBOR",
    },
  ],
  paths: [(:top_left, :top_middle)],
}

pub fn tea_lawn_with(changes: List<Change>) -> Plan {
  var plan = tea_lawn
  for change in changes { plan.apply(change) }
  plan
}

// Sign 3's original is lawful as it stands.
pub const three_signs = tea_lawn_with([
  :name("Three Signs"),
  :write(:top_middle, :passed, "NO E ON ANY RUBY BOARD"),
  :add_sign(:top_right),
  :paint(:top_right, :red),
  :ground(:top_right, :flowers),
  :write(:top_right, :original, "NO Q ON NAVY SIGNS"),
  :write(:top_right, :passed, "NO Q ON COBALT SIGNS"),
])

// Faults that no use of the workshop leads to.
pub type Misshape =
  | two_on_one_plot
  | signs_out_of_order
  | one_sign
  | no_signs
  | path_to_empty_plot
  | repeated_path
  | path_to_itself
  | path_over_a_plot
  | diagonal_path

// Tea Lawn, with that fault.
pub fn misshapen(fault: Misshape) -> Plan {
  (first, second) = (tea_lawn.signs[0], tea_lawn.signs[1])
  path = tea_lawn.paths[0]
  match fault {
    :two_on_one_plot => Plan { ..tea_lawn, signs: [first, second, second] }
    :signs_out_of_order => Plan { ..tea_lawn, signs: [second, first] }
    :one_sign => Plan { ..tea_lawn, signs: [first], paths: [] }
    :no_signs => Plan { ..tea_lawn, signs: [], paths: [] }
    :path_to_empty_plot => Plan { ..tea_lawn, paths: [path, (:top_left, :bottom_left)] }
    :repeated_path => Plan { ..tea_lawn, paths: [path, path] }
    :path_to_itself => Plan { ..tea_lawn, paths: [path, (:top_left, :top_left)] }
    :path_over_a_plot => with_second_sign_on(:top_right)
    :diagonal_path => with_second_sign_on(:bottom_middle)
  }
}

fn with_second_sign_on(plot: Plot) -> Plan {
  Plan {
    ..tea_lawn,
    signs: [tea_lawn.signs[0], PlannedSign { ..tea_lawn.signs[1], plot }],
    paths: [(:top_left, plot)],
  }
}

pub fn misshapen_plans() -> List<Plan> { Misshape.all.map(misshapen) }
