// The inspector's judgment of a plan.
import unicode
import ../audience { Audience }
import ../ban { Ban }
import ../draft { Draft, examine_among }
import ../inspection { Violation, Wording }
import ../layout { Layout }
import ../order { Order, read_sign }
import ../park { Park, all_obey, can_be_passed }
import ../visit { Visit }
import ./plan { Plan, Version }

pub const longest_name = 30

// A name has to fit the workshop's field, which has one line.
pub fn is_name(text: Str) -> Bool {
  name = unicode.trim(text)
  1 <= name.char_count() <= longest_name and not name.has('\n') and not name.has('\r')
}

// Some original has tape on it.
spec fn starts_shut(layout: Layout, originals: [Wording]) -> Bool {
  any giver, words in originals {
    read_sign(layout, giver, words) is :understood(order) and not all_obey(order, originals)
  }
}

// The park that's played, if the plan is approved.
pub fn approve(plan: Plan) -> Park? {
  spec originals = plan.wordings(:original)
  spec passed = plan.wordings(:passed)
  claim (result is not none)
    == (is_name(plan.name)
      and plan.is_laid_out()
      and can_be_passed(plan.layout(), originals, passed)
      and starts_shut(plan.layout(), originals))
  claim if result is some(park) {
    park.layout == plan.layout() and park.originals == originals and park.passed == passed
  }

  // Nobody is handed a park that's been solved for them.
  claim if result is some(park) { not Visit(park).are_gates_open() }

  if not is_name(plan.name) or not plan.is_laid_out() { return none }
  park = Park.approve(plan.layout(), plan.wordings(:original), plan.wordings(:passed)) catch _ {
    return none
  }

  if Visit(park).are_gates_open() { none } else { park }
}

pub type Obstacle =
  | unnamed
  | misshapen
  | unreadable_original(sign: Int)
  | unfaithful_passed(sign: Int)
  | unlawful_passed(sign: Int, violation: Violation)
  | starts_open

// What the inspector makes of each wording, and all that keeps him from approving the plan.
pub data Review {
  layout: Layout,
  orders: List<Order>,
  originals: List<Draft>,
  passed: List<Draft>,
  obstacles: List<Obstacle>,
}

pub fn Review.draft(self, sign: Int, version: Version) -> Draft {
  if version == :original { @originals[sign] } else { @passed[sign] }
}

// This stands in for an original that isn't understood. It's for no sign, and no sentence gives it.
const no_order = Order { audience: Audience { signs: [] }, ban: Ban { feature: :has(0) } }

pub fn review(plan: Plan) -> Review {
  var obstacles: List<Obstacle> = if is_name(plan.name) { [] } else { [:unnamed] }
  if not plan.is_laid_out() {
    obstacles.push(:misshapen)
    return Review {
      layout: Layout { posts: [], paths: [] },
      orders: [],
      originals: [],
      passed: [],
      obstacles,
    }
  }

  layout = plan.layout()
  var orders: List<Order> = []
  for sign, words in plan.wordings(:original) {
    orders.push(if read_sign(layout, sign, words) is :understood(order) { order } else { no_order })
  }

  originals = examine_all(plan, orders, :original)
  passed = examine_all(plan, orders, :passed)
  for sign in 0..orders.size {
    obstacles += obstacles_on(sign, originals[sign], passed[sign])
  }

  if originals.all(draft => draft.verdict == :lawful) { obstacles.push(:starts_open) }
  Review { layout, orders, originals, passed, obstacles }
}

fn examine_all(plan: Plan, orders: [Order], version: Version) -> List<Draft> {
  require orders.size == plan.signs.size

  layout = plan.layout()
  List.filled_by(
    orders.size,
    sign => examine_among(layout, orders, sign, plan.signs[sign].text(version)),
  )
}

fn obstacles_on(sign: Int, original: Draft, passed: Draft) -> List<Obstacle> {
  var found: List<Obstacle> = []
  if not original.is_faithful() { found.push(:unreadable_original(sign)) }

  // A passed wording can't be faulted for differing from an original that isn't understood.
  if passed.verdict is :unreadable(_) or (original.is_faithful() and not passed.is_faithful()) {
    found.push(:unfaithful_passed(sign))
  }

  for violation in passed.violations { found.push(:unlawful_passed(sign, violation)) }
  found
}
