// The watercolor on the chart.
import browser
import ../paint/pen { Pen, add_line, set_loops }
import ../paint/region { outlines }
import ../paint/scatter { scatter_at, somewhere_in }
import ../rules/bed { Depth, draft, floats, is_reeds }
import ../rules/chart { Chart, spots_for_certainty }
import ../rules/grid { Cell }
import ../rules/tide
import ./frame { Frame }
import ./inks { Wash }

fn fill_where(pen: Pen, frame: Frame, color: Str, value: fn(Cell) -> F64) {
  set_loops(pen, outlines(frame.area(), value), point => frame.pixel_of(point))
  pen.fill_style = color
  pen.fill()
}

// The channels swell and shrink with `height`, since they're wherever the boat would float.
pub fn draw_depths(pen: Pen, frame: Frame, height: tide.Height, depth_at: fn(Cell) -> Int?) {
  for wash in Wash.all {
    least = least_depth(wash, height)
    fill_where(pen, frame, wash.color, cell => {
      depth = depth_at(cell) else return -40.0
      F64(depth - least) + 0.5
    })
  }
}

fn least_depth(wash: Wash, height: tide.Height) -> Int {
  // Each color means what the chart's key says.
  claim every depth: Depth {
    (depth >= result) == match wash {
      :shoal => true
      :tidal => floats(depth, height)
      :channel => floats(depth, 0)
    }
  }

  match wash {
    :shoal => bed.highest
    :tidal => draft - height
    :channel => draft
  }
}

// Lays a veil of the paper's color for each reading that a cell lacks.
pub fn pale_doubts(pen: Pen, frame: Frame, chart: Chart) {
  pen.global_alpha = 0.48
  for wanted in 1..=spots_for_certainty {
    fill_where(pen, frame, inks.paper, cell => F64(wanted - chart.support(cell)) - 0.5)
  }

  pen.global_alpha = 1
}

// The reeds are sketched by eye, as the boat passes them.
pub fn draw_marsh(pen: Pen, frame: Frame, depth_at: fn(Cell) -> Depth?) {
  fill_where(pen, frame, "#d3d4a0", cell => {
    depth = depth_at(cell) else return -20.0
    0.5 - F64(depth + tide.high_water)
  })

  pen.stroke_style = "#6f7a3e"
  pen.line_width = max(0.6, frame.scale * 0.07)
  pen.begin_path()
  area = frame.area()
  for y in area.first.y..=area.last.y {
    for x in area.first.x..=area.last.x {
      cell = Cell { x, y }
      if (x + 2 * y) % 5 != 0 { continue }
      if depth_at(cell) is some(depth) and is_reeds(depth) { add_tuft(pen, frame, cell) }
    }
  }

  pen.stroke()
}

fn add_tuft(pen: Pen, frame: Frame, cell: Cell) {
  at = frame.pixel_of(somewhere_in(cell, 1))
  size = frame.scale * (0.4 + 0.25 * scatter_at(cell, 0))
  add_line(pen, at.x - size * 0.8, at.y + 1.0, at.x + size * 0.8, at.y + 1.0)
  for lean in [-0.6, 0.0, 0.6] {
    add_line(
      pen,
      at.x + lean * size * 0.5,
      at.y,
      at.x + lean * size,
      at.y - size * (1.0 - lean * lean),
    )
  }
}
