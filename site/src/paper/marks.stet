// The symbols on the chart.
import browser
import math { tau }
import ../paint/pen { Pen, add_line, fill_oval, fill_polygon, serif }
import ../rules/grid { Point, columns }
import ../rules/helm { Helm }
import ../rules/rumor { Rumor }
import ../rules/voyage { Grounding, Voyage }
import ./frame { Frame }
import ./inks

// Puts the pen's origin at a point. Symbols grow more slowly than the chart does.
fn with_symbol_at(pen: Pen, frame: Frame, point: Point, draw: fn()) {
  (at, size) = (frame.pixel_of(point), (frame.scale / 10.0).sqrt().clamp(0.8, 1.5))
  pen.save()
  pen.transform(size, 0, 0, size, at.x, at.y)
  draw()
  pen.restore()
}

pub fn draw_groundings(pen: Pen, frame: Frame, groundings: [Grounding]) {
  pen.stroke_style = inks.red_ink
  pen.line_width = 1.5
  for grounding in groundings {
    with_symbol_at(pen, frame, grounding.cell.middle(), () => {
      pen.begin_path()
      add_line(pen, -3.0, -3.0, 3.0, 3.0)
      add_line(pen, 3.0, -3.0, -3.0, 3.0)
      pen.stroke()
    })
  }
}

pub fn draw_places(pen: Pen, frame: Frame, voyage: Voyage) {
  if rumor.latest(voyage) is some(word) { draw_rumor(pen, frame, word) }
  for arrival in voyage.arrivals {
    site = voyage.delta.places[arrival.place].site
    with_symbol_at(pen, frame, site.cell.middle(), () => match site.kind {
      :village => for (x, y) in [(-13.0, -8.0), (0.0, -12.0), (13.0, -8.0)] { draw_hut(pen, x, y) }
      :sea => fill_polygon(pen, inks.red_ink, [(-6.0, 4.0), (0.0, -13.0), (6.0, 4.0)])
    })

    write_name(pen, frame, site.cell.middle(), site.name, inks.ink)
  }
}

fn draw_hut(pen: Pen, x: F64, y: F64) {
  fill_polygon(pen, inks.red_ink, [(x - 7.0, y - 4.0), (x, y - 11.0), (x + 7.0, y - 4.0)])
  pen.fill_style = inks.ink
  pen.fill_rect(x - 4.5, y - 4.0, 9, 5)
  for stilt in [-4.0, -0.5, 3.0] { pen.fill_rect(x + stilt, y, 1, 7) }
}

// A loose ring in pencil, whose ends don't meet.
fn draw_rumor(pen: Pen, frame: Frame, word: Rumor) {
  pen.stroke_style = inks.pencil
  pen.line_width = 1
  pen.begin_path()
  for step in 0..=54 {
    angle = F64(step) / 48.0 * tau
    radius = rumor.vagueness * (0.95 + 0.012 * angle + 0.025 * (angle * 3.0).sin())
    at = frame.pixel_of(word.middle + Point { x: angle.cos(), y: angle.sin() } * radius)
    pen.line_to(at.x, at.y)
  }

  pen.stroke()
  write_name(pen, frame, word.middle, "{word.site.name}?", inks.pencil)
}

// Writes a name under a point, or as near as it can without crossing the chart's border.
fn write_name(pen: Pen, frame: Frame, point: Point, name: Str, color: Str) {
  size = (frame.scale * 1.7).clamp(13.0, 24.0)
  pen.font = "italic bold {size}px {serif}"
  half = pen.measure_text(name).width / 2.0
  at = frame.pixel_of(point)
  x = at.x.clamp(frame.origin.x + half, frame.origin.x + F64(columns - 1) * frame.scale - half)
  pen.stroke_style = inks.paper
  pen.line_width = 4
  pen.line_join = :round
  pen.stroke_text(name, x, at.y + size)
  pen.fill_style = color
  pen.fill_text(name, x, at.y + size)
}

pub fn draw_course(pen: Pen, frame: Frame, helm: Helm) {
  pen.fill_style = inks.red_ink
  for index in 1..helm.course.size {
    at = frame.pixel_of(helm.course[index - 1].middle().mix(helm.course[index].middle(), 0.5))
    fill_oval(pen, at.x, at.y, 1.7, 1.7)
  }
}

pub fn draw_boat(pen: Pen, frame: Frame, helm: Helm) {
  with_symbol_at(pen, frame, helm.position, () => {
    pen.rotate(helm.heading)
    pen.begin_path()
    pen.move_to(-3.5, 8)
    pen.quadratic_curve_to(-7, -2, 0, -12)
    pen.quadratic_curve_to(7, -2, 3.5, 8)
    pen.close_path()
    pen.stroke_style = "#fffaf0"
    pen.line_width = 3
    pen.stroke()
    pen.fill_style = inks.red_ink
    pen.fill()
  })
}
