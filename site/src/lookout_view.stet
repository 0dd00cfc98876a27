// The view from the boat.
import browser
import ./game
import ./lookout/camera { Camera }
import ./lookout/lead_line
import ./lookout/reeds { Reeds }
import ./lookout/scene
import ./paint/pen { fit }
import ./remarks
import ./rules/compass
import ./rules/grid { Point }

// The eye is this far behind the boat's position, so that the bow is drawn over the water it's in.
pub const setback = 2.2

fn camera_for(size: Point) -> Camera {
  Camera(game.helm.position - compass.along(game.helm.heading) * setback, game.helm.heading, size)
}

// The view is drawn again only when one of these has changed.
data Shown { eye: Camera, pixels: Int, version: game.Version, seconds: F64 }

fn animate(canvas: HTMLCanvasElement) {
  pen = canvas.get_context("2d") else return
  var reeds = Reeds() else return
  var last_drawn: Shown? = none
  var throw = game.last_throw, thrown_at = 0.0
  loop {
    now = await Window.next_frame()
    is_still = Window.matches_media("(prefers-reduced-motion: reduce)")
    seconds = if is_still { 0.0 } else { now / 1000.0 }
    eye = camera_for(fit(pen))
    shown = Shown { eye, pixels: canvas.width, version: game.version, seconds }
    if last_drawn == shown { continue }
    last_drawn = shown

    scene.draw(pen, edit reeds, eye, game.voyage, seconds)
    if throw != game.last_throw { (throw, thrown_at) = (game.last_throw, seconds) }
    if throw is some(latest) and not is_still {
      lead_line.draw_throw(pen, eye, latest.cell.middle(), seconds - thrown_at)
    }

    lead_line.draw_tags(pen, eye, game.voyage)
  }
}

fn cast_at_pointer(event: PointerEvent) {
  eye = camera_for(Point { x: event.width, y: event.height })
  point = eye.water_at(Point { x: event.x, y: event.y }) else return
  game.cast_at(point)
}

pub view Lookout() {
  // The keyboard casts by the buttons and their keys.
  <div class="lookout" role="presentation" on.click={cast_at_pointer(event)}>
    <canvas
      role="img"
      aria-label="The view from the boat"
      on.mount={await animate(element)}
    ></canvas>
    <p class="hour">{remarks.day_and_hour(game.voyage.minute)}</p>
    <p class="heading">"Heading {compass.name(game.helm.heading)}"</p>
    <div aria-live="polite">
      if game.landfall is some(landfall) {
        <div class="banner landfall"><h2>{landfall.name}</h2><p>{landfall.news}</p></div>
      } else if not game.voyage.has_begun() {
        <div class="banner">
          <h2>"Find five villages and the sea"</h2>
          <p>"Cast the line to feel for the channel, and pole along it with the arrows."</p>
        </div>
      }
    </div>
  </div>
  <p id="remark" class="remark" role="status">{game.remark}</p>
}
