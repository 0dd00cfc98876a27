// The buttons under the view, and the keys that do the same.
import icons { Icon }
import ./game
import ./rules/helm { Control }

// These go by where a key is, so that W, A, S and D make a cross on any keyboard.
table control_for(code: Str) -> Control? {
  "ArrowUp" or "KeyW"    => :ahead
  "ArrowDown" or "KeyS"  => :astern
  "ArrowLeft" or "KeyA"  => :left
  "ArrowRight" or "KeyD" => :right
  else                   => none
}

pub fn press(event: KeyEvent) {
  if event.ctrl or event.meta or event.alt { return }
  control = control_for(event.code) else return
  event.prevent_default()
  if not event.repeat { game.hold(control) }
}

pub fn lift(event: KeyEvent) { game.release(control_for(event.code) else return) }

// A button that's pressed by a key or a screen reader can't be held, so it gives one short push.
action nudge(control: Control) {
  queue if running

  game.hold(control)
  await sleep(400ms)
  game.release(control)
}

pub view Controls() {
  <section class="controls" aria-label="Controls">
    <div role="group" aria-label="Pole and steer">
      <HoldButton control={:left}><Icon name={icons.arrow_left}/></HoldButton>
      <HoldButton control={:ahead}><Icon name={icons.arrow_up}/></HoldButton>
      <HoldButton control={:astern}><Icon name={icons.arrow_down}/></HoldButton>
      <HoldButton control={:right}><Icon name={icons.arrow_right}/></HoldButton>
    </div>
  </section>
}

view HoldButton(control: Control, children: view()) {
  <button
    class="hold"
    class.held={game.held.has(control)}
    aria-label={control.label}
    data-tip={control.label}
    on.pointerdown={if event.button == 0 { game.hold(control) }}
    on.pointerup={game.release(control)}
    on.pointerleave={if event.pressure > 0.0 { game.release(control) }}
    on.pointercancel={game.release(control)}
    on.contextmenu={event.prevent_default()}
    on.click={if event.click_count == 0 { nudge(control) }}
  >
    children()
  </button>
}
