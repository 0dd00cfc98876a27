// The view from the boat.
import browser
import ./game
import ./lookout/camera { Camera }
import ./lookout/reeds { Reeds }
import ./lookout/scene
import ./paint/pen { fit }

fn animate(canvas: HTMLCanvasElement) {
  pen = canvas.get_context("2d") else return
  var reeds = Reeds() else return
  loop {
    now = await Window.next_frame()
    scene.draw(
      pen,
      edit reeds,
      Camera(game.voyage.boat.middle(), 0.0, fit(pen)),
      game.voyage,
      now / 1000.0,
    )
  }
}

pub view Lookout() {
  <section class="lookout">
    <canvas
      role="img"
      aria-label="The view from the boat"
      on.mount={await animate(element)}
    ></canvas>
  </section>
}
