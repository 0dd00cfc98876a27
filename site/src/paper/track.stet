// Where the boat has been, and where a passage will take it.
import browser
import ../paint/pen { Pen, add_line, fill_oval }
import ../rules/grid { Cell }
import ../rules/plan { Waypoint }
import ../rules/proven { Proven }
import ../rules/tide
import ./bounds { Bounds }
import ./frame { Frame }
import ./inks

// Nothing is drawn in the `gaps`.
pub fn draw(
  pen: Pen,
  frame: Frame,
  track: [Cell],
  proven: Proven,
  height: tide.Height,
  gaps: [Bounds],
) {
  claim before add_length(_, _, from, to, is_solid, _) {
    is_solid == (proven.has(from, height) and proven.has(to, height))
  }

  area = frame.area()
  pen.stroke_style = inks.track
  pen.line_width = (frame.scale * 0.16).clamp(1.3, 2.4)
  pen.line_cap = :round
  pen.begin_path()
  avoided = gaps.map(gap => gap.grown(pen.line_width / 2.0))

  // A long voyage passes the same way many times, so each length is drawn once, by its middle.
  var drawn = Set<(Int, Int)>()
  for index in 1..track.size {
    (from, to) = (track[index - 1], track[index])
    if not area.has(to.x, to.y) or not drawn.add((from.x + to.x, from.y + to.y)) { continue }
    is_solid = proven.has(from, height) and proven.has(to, height)
    add_length(pen, frame, from, to, is_solid, avoided)
  }

  pen.stroke()
}

// A broken length is a dash at its middle. The pen's own dashes would shift as the track grows.
fn add_length(pen: Pen, frame: Frame, from: Cell, to: Cell, is_solid: Bool, avoided: [Bounds]) {
  (start, end) = (frame.pixel_of(from.middle()), frame.pixel_of(to.middle()))
  gap = if is_solid { 0.0 } else { min(0.49, 0.25 + pen.line_width / 2.0 / frame.scale) }

  // It runs along a row or a column, so it's a rectangle with no thickness.
  for part in Bounds.around([start.mix(end, gap), end.mix(start, gap)]).without(avoided) {
    add_line(pen, part.left, part.top, part.right, part.bottom)
  }
}

// A broad stroke of color for the track to run over, with a blot at the goal.
pub fn draw_course(pen: Pen, frame: Frame, course: [Waypoint]) {
  goal = frame.pixel_of(course.last()?.cell.middle() else return)
  width = (frame.scale * 0.7).clamp(5.0, 12.0)
  pen.stroke_style = inks.course
  pen.line_width = width
  pen.line_join = :round
  pen.line_cap = :round
  pen.begin_path()
  for waypoint in course {
    at = frame.pixel_of(waypoint.cell.middle())
    pen.line_to(at.x, at.y)
  }

  pen.stroke()
  pen.fill_style = inks.course
  fill_oval(pen, goal.x, goal.y, width * 1.2, width * 1.2)
}
