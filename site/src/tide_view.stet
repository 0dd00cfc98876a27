// The tide to come, and the buttons that wait for it.
import ./game
import ./rules/tide { Minute, clock, high_water, period }

pub view TideView() {
  live now = game.voyage.minute

  <section class="tide" aria-label="The tide">
    <p class="tide-now">
      "Tide " <strong>"{tide.height(@now)} in"</strong>
      if tide.is_rising(@now) { " and rising" } else { " and falling" }
    </p>
    <div class="waits" role="group" aria-label="Wait">
      if game.foreseen is some(later) {
        <button class="small primary" on.click={game.wait_until(later)}>
          "Wait until {clock(later)}, at {tide.height(later)} in"
        </button>
        <button class="small" on.click={game.look_ahead(0)}>"Back to now"</button>
      } else {
        <span>"Wait for"</span>
        if not game.voyage.is_afloat() {
          <WaitButton what="water to float" until={game.voyage.afloat_at()} class="primary"/>
        }
        <WaitButton what="high water" until={tide.next_high_water(@now)}/>
        if game.voyage.is_afloat() {
          <WaitButton what="low water" until={tide.next_low_water(@now)}/>
        }
      }
    </div>
    <Curve now={@now}/>
  </section>
}

view WaitButton(what: Str, until: Minute, ...button) {
  <button
    class="small"
    aria-label="Wait for {what} at {clock(until)}"
    on.click={game.wait_until(until)}
    ...
  >
    "{what} at {clock(until)}"
  </button>
}

// The slider lies over the curve, so that its thumb is a cursor on it.
view Curve(now: Minute) {
  live shown = game.foreseen else now

  <div class="curve">
    <svg viewBox="0 -4 {period} {high_water + 10}" preserveAspectRatio="none" aria-hidden="true">
      <path d="M -20 99 {curve_from(now)} L {period + 20} 99"/>
    </svg>
    <input
      type="range"
      aria-label="Look ahead"
      aria-valuetext="{clock(@shown)}, {tide.height(@shown)} inches"
      min="0"
      max={period}
      step="12"
      value={@shown - now}
      on.input={game.look_ahead(value)}
      on.keydown={if event.key is "ArrowLeft" | "ArrowRight" { event.stop_propagation() }}
      on.pointerup={Window.focus("game")}
    />
  </div>
  <p class="curve-legend">
    <span>"now"</span>
    <span>"Drag along the tide to see your chart at a later hour"</span>
    <span>{clock(now + period)}</span>
  </p>
}

fn curve_from(now: Minute) -> Text {
  step = 24
  List
    .filled_by(period / step + 1, i => "L {i * step} {high_water - tide.height(now + i * step)}")
    .join(" ")
}
