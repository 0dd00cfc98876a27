// The mud that the tide has uncovered, drawn as terraces up to the floor of the marsh.
import browser
import math { tau }
import ../paint/pen { Pen, set_loops }
import ../paint/region { Area, outlines }
import ../paint/scatter { scatter_at, somewhere_in }
import ../rules/bed { is_reeds }
import ../rules/grid { Cell, Point }
import ../rules/sight { Sight }
import ../rules/tide
import ./camera { Camera, inch, range }
import ./light { Light }

// Inches above the water, and the mud's color there.
const terraces: List<(Int, u32)> = [
  (0, 0x51412f), (2, 0x64564a), (7, 0x706254), (15, 0x7a6c59), (28, 0x736b4c),
]

const marsh_color: u32 = 0x5a6330

pub fn draw(pen: Pen, camera: Camera, light: Light, seen: Sight, cells: [Cell]) {
  height = seen.height
  reach = Point { x: F64(range), y: F64(range) }
  area = Area.between(camera.position - reach, camera.position + reach)
  marsh = tide.high_water - height
  pen.stroke_style = light.haze.css(opacity: 0.3)
  pen.line_width = 3
  for (above, color) in terraces.filter(terrace => terrace.0 < marsh) + [(marsh, marsh_color)] {
    loops = outlines(area, cell => {
      rise = 0.5 - F64(seen.depth(cell) + height + above)
      if rise > 0.0 and not camera.sees(cell.middle(), 3.0) { -1.0 } else { rise }
    })

    set_loops(pen, loops, point => camera.project(point, lift: F64(above) * inch))
    if above == 0 { pen.stroke() }
    pen.fill_style = fading(pen, camera, light, color)
    pen.fill()
  }

  draw_puddles(
    pen,
    camera,
    light,
    cells.filter(cell => seen.depth(cell) + height < -1 and not is_reeds(seen.depth(cell))),
  )
}

fn draw_puddles(pen: Pen, camera: Camera, light: Light, mud: [Cell]) {
  pen.fill_style = light.haze.mix(light.zenith, 0.4).css(opacity: 0.22)
  pen.begin_path()
  for cell in mud {
    for salt in [4, 7] {
      point = somewhere_in(cell, salt)
      if not 1.0 < camera.ahead(point) < 18.0 { continue }
      (at, size) =
        (camera.project(point), camera.scale_at(point) * 0.22 * scatter_at(cell, salt + 2))
      pen.move_to(at.x + size, at.y)
      pen.ellipse(at.x, at.y, size, size * 0.5 / camera.ahead(point) + 0.3, 0, 0, tau)
    }
  }

  pen.fill()
}

// A color that pales toward the horizon.
fn fading(pen: Pen, camera: Camera, light: Light, color: u32) -> CanvasGradient {
  nearest = 2.0
  gradient = pen.create_linear_gradient(0, camera.horizon, 0, camera.row_at(nearest))
  for distance in [60.0, 30.0, 15.0, 7.0, nearest] {
    gradient.add_color_stop(nearest / distance, light.on(color, distance).css())
  }

  gradient
}
