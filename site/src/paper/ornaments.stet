// What was on the sheet before the voyage began. It's all measured in boat lengths.
import browser
import math { tau }
import ../paint/color { hex }
import ../paint/pen { Pen, add_line, fill_polygon, glow, serif }
import ../paint/scatter { scatter }
import ../rules/grid { Point, columns, rows }
import ./bounds { Bounds }
import ./frame { Frame }
import ./inks

const widest_title = 16.0

pub fn draw(pen: Pen, frame: Frame, number: Int, name: Text?) {
  pen.save()
  pen.transform(frame.scale, 0, 0, frame.scale, frame.origin.x, frame.origin.y)
  for stain in 0..26 {
    (x, y) = (scatter(stain, 0) * F64(columns), scatter(stain, 1) * F64(rows))
    glow(pen, x, y, 2.0 + 12.0 * scatter(stain, 2), hex(0xa87c3c), 0.1)
  }

  draw_rulings(pen)
  draw_title(pen, number, name)
  draw_rose(pen)
  pen.restore()
}

fn draw_rulings(pen: Pen) {
  (right, bottom) = (F64(columns) - 0.5, F64(rows) - 0.5)
  pen.stroke_style = "rgb(90 70 40 / 18%)"
  pen.line_width = 0.09
  pen.begin_path()
  for x in 16..columns by 16 { add_line(pen, F64(x), -0.5, F64(x), bottom) }
  for y in 16..rows by 16 { add_line(pen, -0.5, F64(y), right, F64(y)) }
  pen.stroke()

  pen.stroke_style = inks.ink
  pen.stroke_rect(-0.5, -0.5, columns, rows)
  pen.stroke_rect(-1, -1, columns + 1, rows + 1)
  pen.line_width = 0.5
  pen.line_cap = :butt
  pen.set_line_dash([4.0, 4.0])
  pen.stroke_rect(-0.75, -0.75, right + 1.0, bottom + 1.0)
  pen.set_line_dash(List<F64>())
}

// Browsers lay out very small type badly, so this is set ten times too large and scaled down.
fn draw_title(pen: Pen, number: Int, name: Text?) {
  delta = "Delta no. {number}"
  pen.save()
  pen.transform(0.1, 0, 0, 0.1, 37.5, 121)
  pen.fill_style = inks.ink
  write_line(pen, 13, -26, if name is none { "A chart of" } else { delta })
  write_line(pen, 22, 0, name else delta)
  write_line(pen, 11, 24, "Inches below low water")
  pen.restore()
}

// A line that's too wide is set smaller. Italics lean out of their width, so the ink counts too.
fn write_line(pen: Pen, size: Int, y: Int, words: Str) {
  pen.font = "italic {size}px {serif}"
  ink = Bounds.of_text(pen, words, Point { x: 0.0, y: 0.0 })
  width = max(pen.measure_text(words).width, 2.0 * max(-ink.left, ink.right)) / 10.0
  shrink = widest_title / max(width, widest_title)
  pen.save()
  pen.transform(shrink, 0, 0, shrink, 0, y)
  pen.fill_text(words, 0, 0)
  pen.restore()
}

fn draw_rose(pen: Pen) {
  pen.translate(74, 120.5)
  pen.line_width = 0.08
  for radius in [2.9, 3.2] {
    pen.begin_path()
    pen.arc(0, 0, radius, 0, tau)
    pen.stroke()
  }

  for point in [1, 3, 5, 7, 2, 4, 6, 0] {
    length = if point == 0 { 5.6 } else if point % 2 == 0 { 4.4 } else { 2.8 }
    pen.save()
    pen.rotate(F64(point) * tau / 8.0)
    fill_polygon(pen, "#c9ab72", [(0.0, 0.0), (0.0, -length), (-0.65, -0.65)])
    fill_polygon(pen, if point == 0 { inks.red_ink } else { inks.ink }, [
      (0.0, 0.0),
      (0.0, -length),
      (0.65, -0.65),
    ])
    pen.restore()
  }
}
