// The boatman's chart. It's made from his readings alone, and never sees the bed.
import ./grid { Cell, Grid, columns, rows }
import ./tide { Minute }

// A reading says something about the cells that are this near it, and nothing about any others.
pub const nearby = 4

// It takes three spots to show how the bottom slopes.
pub const spots_for_certainty = 3

// What the line showed, in inches, and where and when.
pub data Sounding { cell: Cell, minute: Minute, reading: Int }

pub fn Sounding.corrected(self) -> Int { @reading - tide.height(@minute) }

// A depth that's written on the chart.
pub data Figure { cell: Cell, depth: Int }

// What the chart makes of one cell. `support` counts the figures nearby, `weight` and `total` give
// their weighted mean, and `measured` is the cell's own figure.
data Patch { support: Size = 0, weight: Size = 0, total: Int = 0, measured: Int? = none }

pub type Chart { pub readonly figures: List<Figure>, patches: Grid<Patch> }
  claim every figure in @figures { @patches.at(figure.cell).measured == figure.depth }
  claim every cell: Cell {
    if @patches.at(cell).measured is some(depth) {
      @figures.has(Figure { cell, depth }) and @patches.at(cell).support > 0
    }
  }
  // A spot that's sounded again and again still counts once.
  claim every later in 0..@figures.size {
    every earlier in 0..later { @figures[earlier].cell != @figures[later].cell }
  }
  claim every cell: Cell { @patches.at(cell).support == count_nearby(@figures, cell) }
  claim every cell: Cell {
    @patches.at(cell).weight == total_weight(@figures, cell)
      and @patches.at(cell).total == weighted_depths(@figures, cell)
  }

// The 4 is written out, so that a change to `nearby` can't change the rule with it.
pub spec fn count_nearby(figures: [Figure], cell: Cell) -> Int {
  figures.count(figure => figure.cell.is_within(4, cell))
}

// The depth that these figures give a cell: its own, or else the weighted mean of those nearby.
pub spec fn charted_depth(figures: [Figure], cell: Cell) -> Int? {
  if figures.first_where(figure => figure.cell == cell) is some(own) { return own.depth }
  weight = total_weight(figures, cell)
  if count_nearby(figures, cell) == 0 or weight <= 0 { return none }
  (2 * weighted_depths(figures, cell) + weight).floor_div(2 * weight)
}

spec fn total_weight(figures: [Figure], cell: Cell) -> Int {
  figures.sum(figure => weight_at(figure, cell))
}

spec fn weighted_depths(figures: [Figure], cell: Cell) -> Int {
  figures.sum(figure => weight_at(figure, cell) * figure.depth)
}

spec fn weight_at(figure: Figure, cell: Cell) -> Int {
  if figure.cell.is_within(4, cell) {
    180 / (1 + figure.cell.squared_distance(cell)) - 9
  } else {
    0
  }
}

pub fn Chart.new() -> Chart { Chart { figures: [], patches: Grid.filled(Patch {}) } }

pub fn Chart.add(edit self, sounding: Sounding) {
  spec added = Figure { cell: sounding.cell, depth: sounding.corrected() }
  claim @figures
    == if old @has_figure(sounding.cell) { old @figures } else { old @figures + [added] }

  if @has_figure(sounding.cell) { return }
  figure = Figure { cell: sounding.cell, depth: sounding.corrected() }
  spread(edit @patches, figure)
  @figures.push(figure)
}

fn spread(edit patches: Grid<Patch>, figure: Figure) {
  claim is_spread(patches, old patches, figure, rows, 0)

  for y in max(0, figure.cell.y - nearby)..min(rows, figure.cell.y + nearby + 1) {
    for x in 0..columns {
      invariant is_spread(patches, old patches, figure, y, x)

      cell = Cell { x, y }
      if figure.cell.is_within(nearby, cell) {
        patches.set(cell, patches.at(cell).with_figure(figure, cell))
      }
    }
  }
}

// Whether the figure has been added to each patch near it, as far as column `x` of row `y`.
spec fn is_spread(after: Grid<Patch>, before: Grid<Patch>, figure: Figure, y: Int, x: Int) -> Bool {
  every cell: Cell {
    is_done = (cell.y < y or cell.y == y and cell.x < x) and figure.cell.is_within(nearby, cell)
    (now, was) = (after.at(cell), before.at(cell))
    now.support == was.support + (if is_done { 1 } else { 0 })
      and now.weight == was.weight + (if is_done { weight_at(figure, cell) } else { 0 })
      and now.total
        == was.total + (if is_done { weight_at(figure, cell) * figure.depth } else { 0 })
      and now.measured
        == (if is_done and cell == figure.cell { some(figure.depth) } else { was.measured })
  }
}

// A figure counts for more the nearer it is, and for next to nothing at the edge of its reach.
fn Patch.with_figure(self, figure: Figure, cell: Cell) -> Patch {
  weight = 180 / (1 + figure.cell.squared_distance(cell)) - 9
  Patch {
    support: @support + 1,
    weight: @weight + weight,
    total: @total + weight * figure.depth,
    measured: if cell == figure.cell { figure.depth } else { @measured },
  }
}

pub fn Chart.has_figure(self, cell: Cell) -> Bool { @patches.at(cell).measured is not none }

// How many different spots have been sounded near the cell.
pub fn Chart.support(self, cell: Cell) -> Size { @patches.at(cell).support }

pub fn Chart.is_sure(self, cell: Cell) -> Bool {
  claim result == (count_nearby(@figures, cell) >= 3)

  @support(cell) >= spots_for_certainty
}

// A cell's own figure if it has one, or else an estimate from those nearby, to the nearest inch.
pub fn Chart.depth(self, cell: Cell) -> Int? {
  claim every figure in @figures {
    if figure.cell == cell { result == figure.depth }
  }

  claim (result is none) == (count_nearby(@figures, cell) == 0)
  claim result == charted_depth(@figures, cell)

  patch = @patches.at(cell)
  if patch.measured is some(depth) { return depth }
  if patch.support == 0 { return none }
  (2 * patch.total + patch.weight).floor_div(2 * patch.weight)
}
