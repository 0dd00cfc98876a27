// The chart, and its key.
import browser
import extra/gestures { Motion }
import extra/zoomable/buttons
import ./game
import ./paint/pen { fit }
import ./paper/inks { Wash }
import ./paper/sheet { Sheet }
import ./planning
import ./remarks { signed }
import ./rules/contours { Level }
import ./rules/grid { Cell, Point }
import ./rules/tide
import ./rules/tracing { Tracing }
import ./saving
import ./viewport { Viewport }

pub const first_scale = 2.2

var framing = Viewport(first_scale)
var pointers = gestures.Pointers()
var wants_bed = false
var canvas_size = Point { x: 1.0, y: 1.0 }

pub fn show_all() { @framing.magnify(0.0) }

task reset_for_another_delta {
  restart on game.number

  reset()
}

task reset_when_finished_chart_is_torn_up {
  run while not game.voyage.is_complete()

  reset()
}

fn reset() {
  @framing = Viewport(first_scale)
  @wants_bed = false
}

// The chart is drawn again only when one of these has changed.
data Shown { page: Sheet, pixels: Int, version: game.Version }

fn keep_drawn(canvas: HTMLCanvasElement) {
  pen = canvas.get_context("2d") else return
  var tracing = Tracing()
  var last_drawn: Shown? = none
  loop {
    _ = await Window.next_frame()
    frame = @framing.frame(fit(pen), game.helm.position)
    page = Sheet {
      frame,
      number: game.number,
      name: saving.name,
      height: tide.height(game.foreseen else game.voyage.minute),
      helm: game.helm,
      course: planning.offered?.course else game.helm.passage()?.ahead() else [],
      shows_bed: @wants_bed,
    }

    shown = Shown { page, pixels: canvas.width, version: game.version }
    if last_drawn == shown { continue }
    last_drawn = shown
    @canvas_size = frame.size

    page.draw(pen, game.voyage, edit tracing)
  }
}

fn follow(motion: Motion, event: PointerEvent) {
  @framing.follow(motion, Point { x: event.width, y: event.height }, game.helm.position)
}

// While the chart has the focus, the arrows move the paper and not the boat.
fn follow_key(event: KeyEvent) {
  motion = gestures.key(event, @canvas_size.x, @canvas_size.y) else return
  event.prevent_default()
  event.stop_propagation()
  @framing.follow(motion, @canvas_size, game.helm.position)
}

fn make_for_pointer(event: PointerEvent) {
  frame = @framing.frame(Point { x: event.width, y: event.height }, game.helm.position)
  cell = Cell.nearest(frame.point_at(Point { x: event.x, y: event.y }))
  if planning.is_open { planning.choose_near(cell) } else { game.make_for(cell) }
}

pub view ChartView() {
  <section id="chart" class="chart light">
    <canvas
      role="img"
      aria-label="Your chart, with {game.voyage.chart.figures.size.with_noun("depth", "depths")}"
      tabindex="0"
      on.mount={await keep_drawn(element)}
      on.keydown={follow_key(event)}
      on.mousedown.prevent={Window.focus("game")}
      on.pointerdown={if event.button == 0 { @pointers.press(event) }}
      on.pointermove={if @pointers.move(event) is some(motion) { follow(motion, event) }}
      on.pointerup={if @pointers.lift(event) { make_for_pointer(event) }}
      on.pointercancel={@pointers.cancel(event)}
      on.wheel={
        event.prevent_default()
        follow(gestures.wheel(event, always_zooms: true), event)
      }
    ></canvas>
    if game.foreseen is some(later) {
      <p class="foreseen">"As it will be at {tide.clock(later)}"</p>
    }
    <buttons.Buttons
      can_zoom_in={@framing.scale() < viewport.closest}
      can_zoom_out={@framing.scale() > 1.0}
      on.zoom={@framing.magnify(value)}
    />
  </section>
  <ul class="key light" aria-label="Key to the chart">
    for wash in reverse Wash.all {
      <li><i style.background-color={wash.color}></i>{wash.label}</li>
    }
    <li><i class="doubtful"></i>"Doubtful"</li>
    <li class="lines">
      "Track:"
      <span><i style.color={inks.track}></i>"proven on this tide"</span>
      <span><i class="broken" style.color={inks.track}></i>"not proven"</span>
    </li>
    <li class="lines">
      "Contours:"
      for level in Level.all {
        (color, weight) = inks.of_contour(level)

        // The line is under its depth, since in front it would be read as a minus.
        <u style.border-color={color} style.border-bottom-width="{(weight * 2.2).round()}px">
          {signed(level.depth)}
        </u>
      }
      "in"
    </li>
    if game.voyage.is_complete() {
      <li>
        <button class="link" on.click={@wants_bed = not @wants_bed}>
          if @wants_bed { "Hide the true bed" } else { "Show the true bed" }
        </button>
      </li>
    }
  </ul>
}
