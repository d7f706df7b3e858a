// The workshop's state: its one plan, and which sign is being worked on.
import storage
import ./approval { review }
import ./plan { Change, Plan, PlannedSign, Plot, blank_plan }

// It has a key of its own, so saving it can't touch a park or anyone's progress.
live store = storage.slot("park-of-signs/workshop", blank_plan())

var chosen = Plot.top_left

// This tells one plan's fields from the next one's, so that undo can't carry a text across.
pub var times_replaced = 0

pub live plan = @store.value.repaired()
pub live findings = review(@plan)

// Another tab may have removed the chosen sign.
pub live sign = @plan.signs.find_where(it => it.plot == @chosen) else 0

pub fn select_plot(plot: Plot) { @chosen = plot }

pub fn change(change: Change) { update(it => it.apply(change)) }

// Another tab may have put a different sign on its plot, and this one may not have heard yet.
pub fn remove_sign(unwanted: PlannedSign) {
  update(it => if it.can_spare(unwanted) { it.apply(:remove_sign(unwanted.plot)) })
}

// Edits the newest plan that's saved.
fn update(step: fn(edit Plan)) {
  @store.change(it => {
    it = it.repaired()
    step(edit it)
  })
}

pub fn replace_plan(new_plan: Plan) {
  @chosen = :top_left
  @times_replaced += 1
  @store.set(new_plan.repaired())
}
