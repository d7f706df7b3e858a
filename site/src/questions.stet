// Asking first. Whatever would throw away the player's work is a Request, which a button passes to
// `ask`, and which is only carried out after a yes. app.stet has the claims about that.
import widgets/dialog
import ./game
import ./mine/collection { Entry }
import ./mine/shelf
import ./puzzle { Puzzle }
import ./tour { go_to_workshop }
import ./workshop/bench
import ./workshop/plan { PlannedSign, blank_plan }

// Each holds what it's about, so a yes can't fall on another park or sign that has taken its place.
pub type Request =
  | start_over(Puzzle)
  | copy_to_workshop(Entry)
  | remove_park(Entry)
  | remove_sign(PlannedSign)
  | clear_plan

data Question { title: Text, detail: Text, accept: Text }

var asked: Request? = none
live current: Request? = if @asked is some(request) { brought_up_to_date(request) } else { none }

pub fn ask(request: Request) { @asked = request }

// Restarting takes the open question away, so it's asked afresh if its words change, and withdrawn
// if it lapses.
task confirm {
  restart on @asked, @current.map(question_for)

  request = @current else {
    @asked = none
    return
  }

  question = question_for(request)
  is_sure = await dialog.confirm(
    question.title,
    detail: question.detail,
    accept: question.accept,
    is_destructive: true,
  )
  @asked = none
  if is_sure { carry_out(request) }
}

// Another tab may change things while a question is open. This is none if the request has lapsed.
fn brought_up_to_date(request: Request) -> Request? {
  match request {
    // A park is the same park under a new name. If it's gone, a yes can't harm any other.
    :start_over(puzzle) => :start_over(saved_now(puzzle.key)?.puzzle else puzzle)
    :copy_to_workshop(entry) => :copy_to_workshop(saved_now(entry.key) else entry)
    :remove_park(entry) => :remove_park(saved_now(entry.key) else entry)
    // A sign has no key, so one that has changed may be a new sign on the same plot.
    :remove_sign(sign) => if bench.plan.can_spare(sign) { request } else { none }
    // There's only one plan, and the question says nothing that could go out of date.
    :clear_plan => request
  }
}

// One of My parks, if it's still there and can be read.
fn saved_now(key: Text) -> Entry? {
  entry = try shelf.find(key)
  if entry.plan is none { none } else { entry }
}

fn question_for(request: Request) -> Question {
  match request {
    :start_over(puzzle) => Question {
      title: "Start {puzzle.name} over?",
      detail: "Its signs will go back to their original wordings.",
      accept: "Start over",
    }
    :copy_to_workshop(entry) => Question {
      title: "Replace the workshop’s plan?",
      detail: "A copy of {entry.title()} will take its place. Its passed wordings will be on show, which gives away its answers.",
      accept: "Replace",
    }
    :remove_park(entry) => Question {
      title: "Remove {entry.title()}?",
      detail: "Your progress in it will go too.",
      accept: "Remove park",
    }
    // It's named by its plot, which stays the same when the signs are renumbered.
    :remove_sign(sign) => Question {
      title: "Remove the {sign.plot.label} sign?",
      detail: "Its wordings and its paths will be lost.",
      accept: "Remove it",
    }
    :clear_plan => Question {
      title: "Clear the plan?",
      detail: "Its name, signs and paths will be lost.",
      accept: "Clear",
    }
  }
}

// The dialog gives the focus back to the button that asked. Only "Clear the plan" is sure to be
// there and enabled afterward, so the others move the focus on.
fn carry_out(request: Request) {
  match request {
    :start_over(puzzle) => {
      game.start_over(puzzle.key)
      Window.focus("sign-1")
    }
    :copy_to_workshop(entry) => {
      bench.replace_plan(entry.plan else panic("a park that can't be read was copied"))
      go_to_workshop()
    }
    :remove_park(entry) => {
      shelf.remove(entry.key)
      game.start_over(entry.key)
      Window.focus("my-parks-name")
    }
    :remove_sign(sign) => {
      bench.remove_sign(sign)
      bench.select_plot(bench.plan.signs[0].plot)
      Window.focus("plot-{sign.plot.name}")
    }
    :clear_plan => bench.replace_plan(blank_plan())
  }
}
