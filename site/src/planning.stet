// The choice of a goal, and the plan that hasn't been begun.
import ./game
import ./rules/grid { Cell }
import ./rules/passage
import ./rules/plan { Goal, Plan, nearest_spot }

pub var is_open = false

// A plan is good only for the voyage as it was when that was made.
data Draft { plan: Plan, version: game.Version }
var draft: Draft? = none
pub live offered: Plan? = if @draft?.version == game.version { @draft?.plan } else { none }

pub fn open() {
  game.halt()
  @is_open = true
  Window.focus("goal-0")
  show_with_chart()
}

// On a phone, they may not both be on the screen.
fn show_with_chart() {
  Window.scroll_into_view("chart")
  Window.scroll_into_view("planner")
}

pub fn close() { (@is_open, @draft) = (false, none) }

task close_for_another_delta {
  restart on game.number

  close()
}

// The boat may have been set going since Passage was opened, which would drop the plan at once.
pub fn choose(goal: Goal) {
  game.halt()
  plan = passage.plan_for(game.voyage, goal) else panic("there's always a way back")
  @draft = Draft { plan, version: game.version }
  show_with_chart()
}

pub fn choose_near(cell: Cell) { choose(:spot(nearest_spot(game.voyage.track, cell))) }

pub fn go() {
  game.embark(@offered else return)
  close()

  // That's where the readings and the arrival are told.
  Window.scroll_into_view("remark")
}
