// What the boatman sees, painted from the back to the front.
import browser
import math { tau }
import ../paint/pen { Pen, fill_oval }
import ../paint/scatter { scatter }
import ../rules/compass
import ../rules/network
import ../rules/sight { Sight }
import ../rules/voyage { Voyage }
import ./banks
import ./boat
import ./camera { Camera, range }
import ./light { Light }
import ./props { Stage }
import ./reeds { Reeds }
import ./sky
import ./water

// `seconds` moves the ripples and the clouds, which go on while the voyage's clock stands still.
pub fn draw(pen: Pen, edit reeds: Reeds, camera: Camera, voyage: Voyage, seconds: F64) {
  light = Light.at(voyage.minute)
  reeds.relight(light)
  cells = camera.cells_in_view()
  stage = Stage { camera, light, reeds, height: voyage.tide(), seconds }
  seen = Sight(voyage)
  standing = props.gather(camera, seen, voyage.delta.places, cells)

  sky.draw(pen, camera, light, seconds)
  water.draw(pen, camera, light)
  props.draw_reflections(pen, stage, standing)
  water.draw_ripples(pen, camera, light, seconds)
  draw_far_shore(pen, camera, light)
  banks.draw(pen, camera, light, seen, cells)
  props.draw(pen, stage, standing)
  boat.draw(pen, camera, light, seconds)
}

// A line of hazy trees stands in for the marsh that's out of range, in every direction but the
// sea's.
fn draw_far_shore(pen: Pen, camera: Camera, light: Light) {
  trees = 260
  foot = camera.row_at(F64(range) * 0.8)
  pen.fill_style = light.on(0x3f5a38, 55.0).css()
  for tree in 0..trees {
    bearing = F64(tree) / F64(trees) * tau
    x = camera.column_of(bearing) else continue
    if network.offshore(camera.position + compass.along(bearing) * F64(range)) > 0.0 { continue }
    top = camera.horizon - camera.focal_length * 0.035 * scatter(tree, 0) * scatter(tree / 6, 1)
    fill_oval(pen, x, (top + foot) / 2.0, camera.focal_length * 0.045, (foot - top) / 2.0 + 2.0)
  }
}
