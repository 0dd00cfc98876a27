// The symbols on the chart.
import browser
import math { tau }
import ../paint/pen { Pen, add_line, fill_oval, fill_polygon, serif }
import ../rules/compass
import ../rules/delta { Site }
import ../rules/grid { Cell, Point, columns }
import ../rules/helm { Helm }
import ../rules/rumor { Rumor }
import ../rules/voyage { Grounding, Voyage }
import ./bounds { Bounds }
import ./frame { Frame }
import ./inks

// Draws them all, and returns what's covered by those that a figure has to give way to. The rumor's
// ring and the pilot's dots just run under the figures. Without a helm, there's no boat.
pub fn draw(pen: Pen, frame: Frame, voyage: Voyage, helm: Helm?) -> List<Bounds> {
  pen.line_join = :round
  var covered = voyage.groundings.flat_map(grounding => draw_cross(pen, frame, grounding))
  if rumor.latest(voyage) is some(word) { covered.push(draw_rumor(pen, frame, word)) }
  for arrival in voyage.arrivals {
    covered += draw_place(pen, frame, voyage.delta.places[arrival.place].site)
  }

  if helm is some(steered) {
    if steered.guide is :pilot(course) { draw_course(pen, frame, course) }
    covered += draw_boat(pen, frame, steered)
  }

  covered
}

// What `draw` would cover. Nothing shows through an empty clip.
pub fn measure(pen: Pen, frame: Frame, voyage: Voyage, helm: Helm?) -> List<Bounds> {
  pen.save()
  pen.begin_path()
  pen.clip()
  covered = draw(pen, frame, voyage, helm)
  pen.restore()
  covered
}

// Puts the pen's origin at a point. Symbols grow more slowly than the chart does. `paint` returns
// what it covers in the symbol's own measure, and this returns that in pixels.
fn with_symbol_at(
  pen: Pen,
  frame: Frame,
  point: Point,
  paint: fn() -> List<Bounds>,
) -> List<Bounds> {
  (at, size) = (frame.pixel_of(point), (frame.scale / 10.0).sqrt().clamp(0.8, 1.5))
  pen.save()
  pen.transform(size, 0, 0, size, at.x, at.y)
  covered = paint()
  pen.restore()
  covered.map(part => part.placed(at, size))
}

fn draw_cross(pen: Pen, frame: Frame, grounding: Grounding) -> List<Bounds> {
  with_symbol_at(pen, frame, grounding.cell.middle(), () => {
    pen.stroke_style = inks.red_ink
    pen.line_width = 1.5
    pen.begin_path()
    add_line(pen, -3.0, -3.0, 3.0, 3.0)
    add_line(pen, 3.0, -3.0, -3.0, 3.0)
    pen.stroke()
    [Bounds { left: -3.0, top: -3.0, right: 3.0, bottom: 3.0 }.grown(0.75)]
  })
}

fn draw_place(pen: Pen, frame: Frame, site: Site) -> List<Bounds> {
  symbol = with_symbol_at(pen, frame, site.cell.middle(), () => match site.kind {
    :village => [(-13.0, -8.0), (0.0, -12.0), (13.0, -8.0)].map(((x, y)) => draw_hut(pen, x, y))
    :sea => [draw_buoy(pen)]
  })

  symbol + [write_name(pen, frame, site.cell.middle(), site.name, inks.ink)]
}

fn draw_buoy(pen: Pen) -> Bounds {
  fill_polygon(pen, inks.red_ink, [(-6.0, 4.0), (0.0, -13.0), (6.0, 4.0)])
  Bounds { left: -6.0, top: -13.0, right: 6.0, bottom: 4.0 }
}

fn draw_hut(pen: Pen, x: F64, y: F64) -> Bounds {
  fill_polygon(pen, inks.red_ink, [(x - 7.0, y - 4.0), (x, y - 11.0), (x + 7.0, y - 4.0)])
  pen.fill_style = inks.ink
  pen.fill_rect(x - 4.5, y - 4.0, 9, 5)
  for stilt in [-4.0, -0.5, 3.0] { pen.fill_rect(x + stilt, y, 1, 7) }
  Bounds { left: x - 7.0, top: y - 11.0, right: x + 7.0, bottom: y + 7.0 }
}

// A loose ring in pencil, whose ends don't meet. Returns what its name covers.
fn draw_rumor(pen: Pen, frame: Frame, word: Rumor) -> Bounds {
  pen.stroke_style = inks.pencil
  pen.line_width = 1
  pen.begin_path()
  for step in 0..=54 {
    angle = F64(step) / 48.0 * tau
    radius = rumor.vagueness * (0.95 + 0.012 * angle + 0.025 * (angle * 3.0).sin())
    at = frame.pixel_of(word.middle + Point { x: angle.cos(), y: angle.sin() } * radius)
    pen.line_to(at.x, at.y)
  }

  pen.stroke()
  write_name(pen, frame, word.middle, "{word.site.name}?", inks.pencil)
}

// Writes a name under a point, or as near as it can without crossing the chart's border.
fn write_name(pen: Pen, frame: Frame, point: Point, name: Str, color: Str) -> Bounds {
  size = (frame.scale * 1.7).clamp(13.0, 24.0)
  pen.font = "italic bold {size}px {serif}"
  half = pen.measure_text(name).width / 2.0
  at = frame.pixel_of(point)
  x = at.x.clamp(frame.origin.x + half, frame.origin.x + F64(columns - 1) * frame.scale - half)
  pen.stroke_style = inks.paper
  pen.line_width = 4
  pen.stroke_text(name, x, at.y + size)
  pen.fill_style = color
  pen.fill_text(name, x, at.y + size)
  Bounds.of_text(pen, name, Point { x, y: at.y + size }).grown(2.0)
}

// The pilot's dots. A passage has none, since they would hide whether the track under it is broken.
fn draw_course(pen: Pen, frame: Frame, course: [Cell]) {
  pen.fill_style = inks.red_ink
  for index in 1..course.size {
    at = frame.pixel_of(course[index - 1].middle().mix(course[index].middle(), 0.5))
    fill_oval(pen, at.x, at.y, 1.7, 1.7)
  }
}

fn draw_boat(pen: Pen, frame: Frame, helm: Helm) -> List<Bounds> {
  with_symbol_at(pen, frame, helm.position, () => {
    pen.rotate(helm.heading)
    pen.begin_path()
    pen.move_to(-3.5, 8)
    pen.quadratic_curve_to(-7, -2, 0, -12)
    pen.quadratic_curve_to(7, -2, 3.5, 8)
    pen.close_path()
    pen.stroke_style = "#fffaf0"
    pen.line_width = 3
    pen.stroke()
    pen.fill_style = inks.red_ink
    pen.fill()
    hull_slices(helm.heading).map(slice => slice.grown(1.5))
  })
}

// One rectangle round a slanting boat would be mostly water, so there's one for each slice of it.
fn hull_slices(heading: F64) -> List<Bounds> {
  ahead = compass.along(heading)
  List.filled_by(6, slice => {
    Bounds.around([slice, slice + 1].flat_map(rib => {
      // This follows the curve of the boat's side, from the stern to the bow.
      share = F64(rib) / 6.0
      middle = ahead * (20.0 * share - 8.0)
      side = ahead.perpendicular() * ((1.0 - share) * (3.5 + 10.5 * share))
      [middle - side, middle + side]
    }))
  })
}
