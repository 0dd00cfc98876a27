// The buttons under the view, and the keys that do the same.
import icons { Icon }
import widgets/shortcuts { Command }
import ./game
import ./planning
import ./rules/helm { Control }
import ./rules/leadsman { Aim }

pub type Order = cast(Aim) | toggle_sounding | plan_passage

pub const commands: List<Command<Order>> = [
  Command { id: :cast(:ahead), label: "Cast ahead", keys: "space" },
  Command { id: :cast(:left), label: "Cast to the left", keys: "q" },
  Command { id: :cast(:right), label: "Cast to the right", keys: "e" },
  Command { id: :toggle_sounding, label: "Keep sounding as you go", keys: "k" },
  Command { id: :plan_passage, label: "Plan a passage", keys: "p" },
]

var listener = shortcuts.Listener()

fn obey(order: Order) {
  match order {
    :cast(aim) => game.cast(aim)
    :toggle_sounding => game.toggle_sounding()
    :plan_passage => planning.open()
  }
}

// These go by where a key is, so that W, A, S and D make a cross on any keyboard.
table control_for(code: Str) -> Control? {
  "ArrowUp" or "KeyW"    => :ahead
  "ArrowDown" or "KeyS"  => :astern
  "ArrowLeft" or "KeyA"  => :left
  "ArrowRight" or "KeyD" => :right
  else                   => none
}

// On some keyboards an order's letter is missing, or is on that cross, so its place will do too.
table order_for(code: Str) -> Order? {
  "KeyQ" => :cast(:left)
  "KeyE" => :cast(:right)
  "KeyK" => :toggle_sounding
  "KeyP" => :plan_passage
  else   => none
}

type Meaning = steer(Control) | give(Order)

fn meaning_of(edit keys: shortcuts.Listener, event: KeyEvent) -> Meaning? {
  if event.ctrl or event.meta or event.alt { return none }
  if control_for(event.code) is some(control) { return :steer(control) }
  if keys.press(event, commands) is some(order) { return :give(order) }
  :give(try order_for(event.code))
}

pub fn press(event: KeyEvent) {
  if event.key == "Escape" {
    planning.close()
    return game.end_passage()
  }

  meaning = meaning_of(edit @listener, event) else return
  event.prevent_default()
  if event.repeat { return }
  match meaning {
    :steer(control) => game.hold(control)
    :give(order) => obey(order)
  }
}

pub fn lift(event: KeyEvent) { game.release(control_for(event.code) else return) }

pub view Controls() {
  <section class="controls" aria-label="Controls">
    <div role="group" aria-label="Pole and steer">
      <HoldButton control={:left}><Icon name={icons.arrow_left}/></HoldButton>
      <HoldButton control={:ahead}><Icon name={icons.arrow_up}/></HoldButton>
      <HoldButton control={:astern}><Icon name={icons.arrow_down}/></HoldButton>
      <HoldButton control={:right}><Icon name={icons.arrow_right}/></HoldButton>
    </div>
    <div role="group" aria-label="Cast the line">
      <button aria-label="Cast left" on.click={game.cast(:left)}>"Left" <kbd>"Q"</kbd></button>
      <button class="primary" aria-label="Cast ahead" on.click={game.cast(:ahead)}>
        "Cast ahead" <kbd>"Space"</kbd>
      </button>
      <button aria-label="Cast right" on.click={game.cast(:right)}>"Right" <kbd>"E"</kbd></button>
    </div>
    <button
      aria-label="Keep sounding"
      aria-pressed={game.keeps_sounding}
      data-tip="Cast again and again as the boat moves"
      on.click={game.toggle_sounding()}
    >
      "Keep sounding" <kbd>"K"</kbd>
    </button>
    <button
      aria-label="Passage"
      aria-expanded={planning.is_open}
      data-tip="Plan a way back through proven water"
      on.click={planning.open()}
    >
      "Passage" <kbd>"P"</kbd>
    </button>
  </section>
}

view HoldButton(control: Control, children: view()) {
  <button
    class="hold"
    class.held={game.held.has(control)}
    aria-label={control.label}
    data-tip={control.label}
    on.pointerdown={if event.button == 0 { game.hold(control) }}
    on.pointerup={game.release(control)}
    on.pointerleave={if event.pressure > 0.0 { game.release(control) }}
    on.pointercancel={game.release(control)}
    on.contextmenu={event.prevent_default()}
    on.click={if event.click_count == 0 { game.nudge(control) }}
  >
    children()
  </button>
}
