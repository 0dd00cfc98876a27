// Shapes that both canvases use.
import browser
import math { tau }
import ../rules/grid { Cell, Point }
import ./color { Color }

pub type Pen = CanvasRenderingContext2D

pub const serif =
  "'Iowan Old Style', 'Palatino Linotype', Palatino, Georgia, 'Liberation Serif', serif"

// Gives the canvas as many pixels as it covers, and returns its size in the CSS pixels that the pen
// then draws in.
pub fn fit(pen: Pen) -> Point {
  canvas = pen.canvas
  size = Point { x: F64(max(1, canvas.client_width)), y: F64(max(1, canvas.client_height)) }
  ratio = min(window.device_pixel_ratio, 2.0)
  (width, height) =
    ((size.x * ratio).to_int_clamped(1, 8192), (size.y * ratio).to_int_clamped(1, 8192))
  if canvas.width != width { canvas.width = width }
  if canvas.height != height { canvas.height = height }
  pen.reset_transform()
  pen.scale(ratio, ratio)
  size
}

pub fn add_line(pen: Pen, from_x: F64, from_y: F64, to_x: F64, to_y: F64) {
  pen.move_to(from_x, from_y)
  pen.line_to(to_x, to_y)
}

pub fn fill_polygon(pen: Pen, color: Str, corners: [(F64, F64)]) {
  pen.fill_style = color
  pen.begin_path()
  for corner in corners { pen.line_to(corner.0, corner.1) }
  pen.fill()
}

pub fn fill_oval(pen: Pen, x: F64, y: F64, half_width: F64, half_height: F64) {
  pen.begin_path()
  pen.ellipse(x, y, half_width, half_height, 0, 0, tau)
  pen.fill()
}

pub fn glow(pen: Pen, x: F64, y: F64, radius: F64, color: Color, strength: F64) {
  halo = pen.create_radial_gradient(x, y, 0, x, y, radius)
  halo.add_color_stop(0, color.css(opacity: strength))
  halo.add_color_stop(0.35, color.css(opacity: strength * 0.35))
  halo.add_color_stop(1, color.css(opacity: 0.0))
  pen.fill_style = halo
  pen.fill_rect(x - radius, y - radius, 2.0 * radius, 2.0 * radius)
}

// Fills the ground where `value` is above 0, with an edge that runs smoothly between the cells.
// Each of `cells` stands for the square to its south-east, and `place` puts a point on the canvas.
pub fn fill_region(pen: Pen, cells: [Cell], value: fn(Cell) -> F64, place: fn(Point) -> Point) {
  pen.begin_path()
  for cell in cells {
    far = Cell.at(cell.x + 1, cell.y + 1) else continue
    corners = [cell, Cell { x: far.x, y: cell.y }, far, Cell { x: cell.x, y: far.y }]
    var is_begun = false
    var previous = corners[3], before = value(corners[3])
    for corner in corners {
      here = value(corner)
      if (here > 0.0) != (before > 0.0) {
        edge = previous.middle().mix(corner.middle(), before / (before - here))
        add_corner(pen, place(edge), edit is_begun)
      }

      if here > 0.0 { add_corner(pen, place(corner.middle()), edit is_begun) }
      (previous, before) = (corner, here)
    }
  }

  pen.fill()
}

fn add_corner(pen: Pen, point: Point, edit is_begun: Bool) {
  if is_begun { pen.line_to(point.x, point.y) } else { pen.move_to(point.x, point.y) }
  is_begun = true
}
