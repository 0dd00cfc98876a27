// The voyage that's under way, and all that the person can do to it.
import ./remarks
import ./rules/helm { Control, Helm, longest_frame }
import ./rules/terrain
import ./rules/voyage { Outcome, Voyage }

pub var voyage = Voyage(terrain.generate(1))
pub var helm = Helm(@voyage, 0.0)
pub var remark: Text = remarks.welcome
pub var held = List<Control>()

pub fn hold(control: Control) {
  if not @held.has(control) { @held.push(control) }
}

pub fn release(control: Control) { @held.retain(other => other != control) }

pub fn halt() {
  @held.clear()
  @helm.stop()
}

// A key that's let go in another window is never reported.
task halt_when_unfocused {
  loop {
    await Window.wait_for(["blur"])
    halt()
  }
}

task move_boat {
  run while @helm.is_moving() or not @held.is_empty()

  var last_frame = await Window.next_frame()
  loop {
    now = await Window.next_frame()
    advance(min((now - last_frame) / 1000.0, longest_frame))
    last_frame = now
  }
}

fn advance(seconds: F64) {
  before = @voyage.boat
  if @helm.steer(edit @voyage, @held, seconds) is some(obstacle) {
    // A key that's still down mustn't run the boat aground again.
    halt()
    report(obstacle)
  } else if @voyage.boat != before {
    report(:moved)
  }
}

fn report(outcome: Outcome) { @remark = remarks.on_outcome(outcome, @voyage) }
