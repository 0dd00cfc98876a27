// Shapes that both canvases use.
import browser
import math { tau }
import ../rules/grid { Point }
import ./color { Color }

pub type Pen = CanvasRenderingContext2D

pub const serif =
  "'Iowan Old Style', 'Palatino Linotype', Palatino, Georgia, 'Liberation Serif', serif"

// Gives the canvas as many pixels as it covers, and returns its size in the CSS pixels that the pen
// then draws in.
pub fn fit(pen: Pen) -> Point {
  canvas = pen.canvas
  size = Point { x: F64(max(1, canvas.client_width)), y: F64(max(1, canvas.client_height)) }
  ratio = min(window.device_pixel_ratio, 2.0)
  (width, height) =
    ((size.x * ratio).to_int_clamped(1, 8192), (size.y * ratio).to_int_clamped(1, 8192))
  if canvas.width != width { canvas.width = width }
  if canvas.height != height { canvas.height = height }
  pen.reset_transform()
  pen.scale(ratio, ratio)
  size
}

pub fn add_line(pen: Pen, from_x: F64, from_y: F64, to_x: F64, to_y: F64) {
  pen.move_to(from_x, from_y)
  pen.line_to(to_x, to_y)
}

pub fn fill_polygon(pen: Pen, color: Str, corners: [(F64, F64)]) {
  pen.fill_style = color
  pen.begin_path()
  for corner in corners { pen.line_to(corner.0, corner.1) }
  pen.fill()
}

pub fn fill_oval(pen: Pen, x: F64, y: F64, half_width: F64, half_height: F64) {
  pen.begin_path()
  pen.ellipse(x, y, half_width, half_height, 0, 0, tau)
  pen.fill()
}

pub fn glow(pen: Pen, x: F64, y: F64, radius: F64, color: Color, strength: F64) {
  halo = pen.create_radial_gradient(x, y, 0, x, y, radius)
  halo.add_color_stop(0, color.css(opacity: strength))
  halo.add_color_stop(0.35, color.css(opacity: strength * 0.35))
  halo.add_color_stop(1, color.css(opacity: 0.0))
  pen.fill_style = halo
  pen.fill_rect(x - radius, y - radius, 2.0 * radius, 2.0 * radius)
}

// Makes the pen's path from closed loops, with their corners rounded off. `place` puts a point on
// the canvas.
pub fn set_loops(pen: Pen, loops: [List<Point>], place: fn(Point) -> Point) {
  pen.begin_path()
  for points in loops {
    start = place(points[points.size - 1].mix(points[0], 0.5))
    pen.move_to(start.x, start.y)
    for index, point in points {
      (corner, end) = (place(point), place(point.mix(points[(index + 1) % points.size], 0.5)))
      pen.quadratic_curve_to(corner.x, corner.y, end.x, end.y)
    }
  }
}
