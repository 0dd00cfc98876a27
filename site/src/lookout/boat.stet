// The bow of the boat, at the bottom of the view.
import browser
import math { tau }
import ../paint/color { hex }
import ../paint/pen { Pen, add_line, fill_oval, fill_polygon, glow }
import ./camera { Camera }
import ./light { Light }

// The bow is drawn 100 units high, up from the middle of the bottom edge.
pub fn draw(pen: Pen, camera: Camera, light: Light, seconds: F64) {
  scale = min(camera.height * 0.22, camera.width * 0.2) / 100.0
  pen.save()
  pen.translate(camera.width / 2.0, camera.height + scale * (6.0 + 2.0 * (seconds * 1.4).sin()))
  pen.scale(scale, scale)
  pen.rotate(0.012 * (seconds * 0.9).sin())
  draw_hull(pen, light)
  draw_coil(pen, light)
  draw_lantern(pen, light)
  pen.restore()
}

fn draw_hull(pen: Pen, light: Light) {
  pen.line_join = :round
  outline(pen, 134.0, 104.0)
  pen.fill_style = "rgb(20 12 4 / 22%)"
  pen.fill()
  for (half_width, length, color) in [
    (112.0, 98.0, 0x4e321c), (90.0, 80.0, 0x3f2816), (68.0, 60.0, 0x5d3f24),
  ] {
    outline(pen, half_width, length)
    pen.fill_style = light.on(u32(color), 0.0).css()
    pen.fill()
  }

  fill_polygon(pen, light.on(0x8a6238, 0.0).css(), [(-56.0, -66.0), (0.0, -98.0), (56.0, -66.0)])
  outline(pen, 112.0, 98.0)
  for (width, color) in [(13.0, 0x27585c), (7.0, 0xc79c62)] {
    pen.stroke_style = light.on(u32(color), 0.0).css()
    pen.line_width = width
    pen.stroke()
  }
}

fn outline(pen: Pen, half_width: F64, length: F64) {
  pen.begin_path()
  pen.move_to(-half_width, 4)
  pen.quadratic_curve_to(-half_width * 0.72, -length * 0.64, 0, -length)
  pen.quadratic_curve_to(half_width * 0.72, -length * 0.64, half_width, 4)
}

fn draw_coil(pen: Pen, light: Light) {
  pen.stroke_style = light.on(0xd9c79c, 0.0).css()
  pen.line_width = 2.2
  for turn in 0..5 {
    pen.begin_path()
    pen.ellipse(14, -20.0 - F64(turn), 28.0 - F64(turn) * 4.5, 13.0 - F64(turn) * 2.4, 0, 0, tau)
    pen.stroke()
  }
}

fn draw_lantern(pen: Pen, light: Light) {
  flame = hex(0xffd27a)
  pen.fill_style = light.on(0xd8d2b0, 0.0).mix(flame, min(1.0, light.darkness * 2.5)).css()
  fill_oval(pen, 0.0, -88.0, 7.0, 10.0)
  iron = light.on(0x2a221b, 0.0).css()
  fill_polygon(pen, iron, [(-8.0, -95.0), (0.0, -103.0), (8.0, -95.0)])
  pen.fill_rect(-8, -80, 16, 5)
  pen.stroke_style = iron
  pen.line_width = 1.2
  pen.begin_path()
  for x in [-7.0, 0.0, 7.0] { add_line(pen, x, -96.0, x, -78.0) }
  pen.stroke()
  if light.darkness > 0.0 { glow(pen, 0.0, -88.0, 170.0, flame, 0.42 * light.darkness) }
}
