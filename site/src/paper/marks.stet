// The symbols on the chart.
import browser
import ../paint/pen { Pen, add_line, fill_oval }
import ../rules/grid { Point }
import ../rules/helm { Helm }
import ../rules/voyage { Grounding }
import ./frame { Frame }
import ./inks

// Puts the pen's origin at a point. Symbols grow more slowly than the chart does.
fn with_symbol_at(pen: Pen, frame: Frame, point: Point, draw: fn()) {
  (at, size) = (frame.pixel_of(point), (frame.scale / 10.0).sqrt().clamp(0.8, 1.5))
  pen.save()
  pen.transform(size, 0, 0, size, at.x, at.y)
  draw()
  pen.restore()
}

pub fn draw_groundings(pen: Pen, frame: Frame, groundings: [Grounding]) {
  pen.stroke_style = inks.red_ink
  pen.line_width = 1.5
  for grounding in groundings {
    with_symbol_at(pen, frame, grounding.cell.middle(), () => {
      pen.begin_path()
      add_line(pen, -3.0, -3.0, 3.0, 3.0)
      add_line(pen, 3.0, -3.0, -3.0, 3.0)
      pen.stroke()
    })
  }
}

pub fn draw_course(pen: Pen, frame: Frame, helm: Helm) {
  pen.fill_style = inks.red_ink
  for index in 1..helm.course.size {
    at = frame.pixel_of(helm.course[index - 1].middle().mix(helm.course[index].middle(), 0.5))
    fill_oval(pen, at.x, at.y, 1.7, 1.7)
  }
}

pub fn draw_boat(pen: Pen, frame: Frame, helm: Helm) {
  with_symbol_at(pen, frame, helm.position, () => {
    pen.rotate(helm.heading)
    pen.begin_path()
    pen.move_to(-3.5, 8)
    pen.quadratic_curve_to(-7, -2, 0, -12)
    pen.quadratic_curve_to(7, -2, 3.5, 8)
    pen.close_path()
    pen.stroke_style = "#fffaf0"
    pen.line_width = 3
    pen.stroke()
    pen.fill_style = inks.red_ink
    pen.fill()
  })
}
