// The contours and the figures.
import browser
import ../paint/pen { Pen, serif }
import ../paint/scatter { scatter_at }
import ../remarks { signed }
import ../rules/chart { Figure }
import ../rules/contours { Stroke }
import ../rules/grid { Cell, Grid, mark_around }
import ./bounds { Bounds }
import ./frame { Frame }
import ./inks

// How far a figure's halo reaches beyond its ink. It's given a pixel more, since type is moved to
// whole pixels and its edges are blurred.
const halo = 1.25
const clearance = halo + 1.0

// Each stroke bows a little, as a hand's would.
pub fn draw_contours(pen: Pen, frame: Frame, strokes: [Stroke]) {
  area = frame.area()
  pen.line_cap = :round
  for level in contours.Level.all {
    (color, weight) = inks.of_contour(level)
    pen.stroke_style = color
    pen.line_width = weight * (frame.scale / 10.0).sqrt()
    pen.begin_path()
    for stroke in strokes {
      if stroke.level != level or not area.has(stroke.from.deep.x, stroke.from.deep.y) { continue }
      (from, to) = (frame.pixel_of(stroke.from.point), frame.pixel_of(stroke.to.point))
      bow = from.mix(to, 0.5)
        + (to - from).perpendicular() * (0.24 * scatter_at(stroke.from.deep, 0) - 0.12)
      pen.move_to(from.x, from.y)
      pen.quadratic_curve_to(bow.x, bow.y, to.x, to.y)
    }

    pen.stroke()
  }
}

// A figure that there's room for among the others.
pub type Lettering { cell: Cell, text: Text, ink: Bounds }

fn Lettering.is_clear_of(self, marks: [Bounds]) -> Bool {
  reach = @ink.grown(clearance)
  not marks.any(mark => mark.touches(reach))
}

// Returns the size of the type.
fn set_font(pen: Pen, frame: Frame) -> F64 {
  size = (frame.scale * 0.9).clamp(10.5, 16.0)
  pen.font = "italic {size}px {serif}"
  size
}

// This takes no notice of the marks. So a figure that one displaces keeps its room, and the others
// don't reshuffle as the boat passes.
pub fn lay_out(pen: Pen, frame: Frame, figures: [Figure]) -> List<Lettering> {
  // What's to be lettered at a cell is that cell's figure, in whole inches and with its sign.
  claim every placed in result {
    any figure in figures {
      figure.cell == placed.cell and placed.text == spelled(figure.depth)
    }
  }

  claim every placed in result {
    any ink_of(_, _, cell, text) returned ink {
      cell == placed.cell and text == placed.text and identical(ink, placed.ink)
    }
  }

  size = set_font(pen, frame)
  area = frame.area()
  var layout = List<Lettering>()
  for figure in spaced_out(figures, u8((size * 2.0 / frame.scale).to_int_clamped(0, 20))) {
    if not area.has(figure.cell.x, figure.cell.y) { continue }
    text = signed(figure.depth)
    ink = ink_of(pen, frame, figure.cell, text)
    reach = ink.grown(clearance)

    // Long figures can meet though their spots are spaced out.
    if layout.any(other => other.ink.touches(reach)) { continue }
    layout.push(Lettering { cell: figure.cell, text, ink })
  }

  layout
}

// Where a line would be read as a minus sign: for a digit's width before each figure that will be
// lettered, and in the open side of its first digit. There's a pixel to spare for blurred edges.
pub fn sign_spaces(pen: Pen, frame: Frame, layout: [Lettering], marks: [Bounds]) -> List<Bounds> {
  _ = set_font(pen, frame)
  digit = pen.measure_text("0").width
  layout.filter(placed => placed.is_clear_of(marks)).map(placed => {
    Bounds {
      ..placed.ink,
      left: placed.ink.left - digit,
      right: placed.ink.left + digit / 2.0,
    }.grown(1.0)
  })
}

// A figure is lettered whole or not at all, so one that would touch any of the `marks` is left out.
pub fn draw_figures(pen: Pen, frame: Frame, layout: [Lettering], marks: [Bounds]) {
  claim before letter(_, _, cell, text) {
    any placed in layout {
      placed.cell == cell
        and placed.text == text
        and not marks.any(mark => mark.touches(placed.ink.grown(clearance)))
    }
  }

  _ = set_font(pen, frame)
  pen.fill_style = inks.ink

  // A halo keeps a contour from being read as a minus sign.
  pen.stroke_style = "rgb(244 234 208 / 60%)"
  pen.line_width = 2.0 * halo
  pen.line_join = :round
  for placed in layout {
    if placed.is_clear_of(marks) { letter(pen, frame, placed.cell, placed.text) }
  }
}

spec fn spelled(depth: Int) -> Text {
  if depth >= 0 { "{depth}" } else { "−{-depth}" }
}

fn ink_of(pen: Pen, frame: Frame, cell: Cell, text: Str) -> Bounds {
  Bounds.of_text(pen, text, frame.pixel_of(cell.middle()))
}

fn letter(pen: Pen, frame: Frame, cell: Cell, text: Str) {
  at = frame.pixel_of(cell.middle())
  pen.stroke_text(text, at.x, at.y)
  pen.fill_text(text, at.x, at.y)
}

// Leaves out each figure that's within `gap` of one that was kept. The newest is always kept, and
// after it the oldest have first choice, so that the chart doesn't reshuffle at each cast.
fn spaced_out(figures: [Figure], gap: u8) -> List<Figure> {
  claim result.first() == figures.last()
  claim every kept in result { figures.has(kept) }
  claim every figure in figures {
    any kept in result { kept.cell.is_within(gap, figure.cell) }
  }

  var is_crowded = Grid.filled(false)
  var kept = List<Figure>()
  newest = figures.last() else return kept
  candidates = [newest] + figures
  for done, figure in candidates {
    invariant kept.first() == (if done == 0 { none } else { some(newest) })
    invariant every earlier in candidates[..done] { is_crowded.at(earlier.cell) }
    invariant every cell: Cell {
      is_crowded.at(cell) == kept.any(other => other.cell.is_within(gap, cell))
    }

    if is_crowded.at(figure.cell) { continue }
    kept.push(figure)
    mark_around(edit is_crowded, figure.cell, gap)
  }

  kept
}

test "crowded figures are thinned, and all show when there's room" {
  figures = List.filled_by(7, x => Figure { cell: Cell { x, y: 0 }, depth: x })
  expect spaced_out(figures, 2).map(figure => figure.depth) == [6, 0, 3]
  expect spaced_out(figures, 0).sorted_by(figure => figure.depth) == figures
}
