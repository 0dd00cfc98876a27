// Each of these is drawn standing at the origin, in boat lengths, with y downward.
import browser
import ../paint/pen { Pen, add_line, fill_oval, fill_polygon }
import ./light { Light }

pub fn draw_palm(pen: Pen, light: Light, distance: F64, quirk: F64, seconds: F64) {
  (x, y) = ((quirk - 0.5) * 1.1, -2.7 - quirk)
  pen.stroke_style = light.on(0x4d3c2a, distance).css()
  pen.line_width = 0.09
  pen.begin_path()
  pen.move_to(0, 0)
  pen.quadratic_curve_to(0, y * 0.6, x, y)
  pen.stroke()
  for frond in 0..11 {
    angle = (F64(frond) - 5.0) * 0.42 + 0.04 * (seconds + quirk * 40.0).sin()
    (dx, dy) = (angle.sin() * 1.05, -angle.cos() * 0.75)
    pen.fill_style = light.on(if frond % 2 == 0 { 0x2c4a26 } else { 0x44632d }, distance).css()
    pen.begin_path()
    pen.move_to(x, y)
    pen.quadratic_curve_to(x + dx * 0.7, y + dy * 0.7 - 0.3, x + dx, y + dy + 0.22)
    pen.quadratic_curve_to(x + dx * 0.45, y + dy * 0.6 - 0.03, x, y)
    pen.fill()
  }
}

pub fn draw_egret(pen: Pen, light: Light, distance: F64, quirk: F64, seconds: F64) {
  pen.scale(if quirk < 0.5 { 0.8 } else { -0.8 }, 0.8)
  pen.stroke_style = light.on(0x2d2820, distance).css()
  pen.line_width = 0.014
  pen.begin_path()
  add_line(pen, -0.03, 0.0, -0.01, -0.3)
  add_line(pen, 0.05, 0.0, 0.02, -0.3)
  pen.stroke()

  stoop = 0.03 * (seconds * 0.7 + quirk * 30.0).sin()
  (x, y) = (0.15 + stoop, -0.66 + stoop)
  fill_polygon(pen, light.on(0xe0a63a, distance).css(), [
    (x, y - 0.02),
    (x + 0.15, y + 0.03),
    (x, y + 0.02),
  ])
  plumage = light.on(0xfbf8f0, distance).css()
  pen.fill_style = plumage
  pen.begin_path()
  pen.move_to(-0.21, -0.24)
  pen.bezier_curve_to(-0.02, -0.56, 0.36, -0.35, -0.21, -0.24)
  pen.fill()
  fill_oval(pen, x, y, 0.04, 0.026)
  pen.stroke_style = plumage
  pen.line_width = 0.034
  pen.begin_path()
  pen.move_to(0.05, -0.37)
  pen.bezier_curve_to(0.25, -0.45, 0.02, -0.58, x - 0.02, y)
  pen.stroke()
}
