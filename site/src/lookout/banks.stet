// The mud that the tide has uncovered, drawn as terraces that are paler the higher and drier they
// are.
import browser
import ../paint/pen { Pen, fill_region }
import ../rules/bed { Bed }
import ../rules/grid { Cell }
import ../rules/tide
import ./camera { Camera, inch }
import ./light { Light }

// Inches above the water, and the mud's color there.
const terraces: List<(Int, u32)> = [
  (0, 0x4a3b2b), (3, 0x5a4a38), (9, 0x675744), (17, 0x73644f), (28, 0x6d6547),
]

const marsh_color: u32 = 0x5a6330

pub fn draw(pen: Pen, camera: Camera, light: Light, bed: Bed, cells: [Cell], height: tide.Height) {
  marsh = tide.high_water - height
  for (above, color) in terraces.filter(terrace => terrace.0 < marsh) + [(marsh, marsh_color)] {
    pen.fill_style = fading(pen, camera, light, color)
    fill_region(
      pen,
      cells,
      cell => 0.5 - F64(bed.at(cell) + height + above),
      point => camera.project(point, lift: F64(above) * inch),
    )
  }
}

// A color that pales toward the horizon.
fn fading(pen: Pen, camera: Camera, light: Light, color: u32) -> CanvasGradient {
  nearest = 2.0
  gradient = pen.create_linear_gradient(0, camera.horizon, 0, camera.row_at(nearest))
  for distance in [60.0, 30.0, 15.0, 7.0, nearest] {
    gradient.add_color_stop(nearest / distance, light.on(color, distance).css())
  }

  gradient
}
