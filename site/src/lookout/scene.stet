// What the boatman sees, painted from the back to the front.
import ../paint/pen { Pen }
import ../rules/voyage { Voyage }
import ./banks
import ./camera { Camera }
import ./light { Light }
import ./sky
import ./water

// `seconds` moves the ripples and the clouds, which go on while the voyage's clock stands still.
pub fn draw(pen: Pen, camera: Camera, voyage: Voyage, seconds: F64) {
  light = Light.at(voyage.minute)
  cells = camera.cells_in_view()
  sky.draw(pen, camera, light, seconds)
  water.draw(pen, camera, light)
  water.draw_ripples(pen, camera, light, seconds)
  banks.draw(pen, camera, light, voyage.delta.bed, cells, voyage.tide())
}
