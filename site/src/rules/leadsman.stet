// Where the line lands, and where it's thrown when the boatman doesn't pick the very spot.
import ./compass
import ./grid { Cell, Point }
import ./helm { Helm }
import ./voyage { Voyage, longest_cast }

const throw_length = 4.0

// With this many figures nearby, another would add little.
const ample_support = 9

pub table Aim | angle: F64 {
  ahead       | 0.0
  left        | -0.5
  right       | 0.5
}

pub fn Aim.target(self, helm: Helm) -> Point {
  helm.position + compass.along(helm.heading + @angle) * throw_length
}

pub type Landing = on(Cell) | too_far | off_paper

pub fn landing(boat: Cell, target: Point) -> Landing {
  x = target.x.round().to_int() else return :too_far
  y = target.y.round().to_int() else return :too_far
  landing_at(boat, x, y)
}

fn landing_at(boat: Cell, x: Int, y: Int) -> Landing {
  spec is_in_reach = (x - boat.x) * (x - boat.x) + (y - boat.y) * (y - boat.y) <= 7 * 7
  claim (result == :too_far) == not is_in_reach
  claim (result is :on(_)) == (is_in_reach and 0 <= x < grid.columns and 0 <= y < grid.rows)
  claim if result is :on(cell) { cell.x == x and cell.y == y }

  // Just under the horizon, a point is too far off for its distance to be squared.
  if x < boat.x - longest_cast or x > boat.x + longest_cast { return :too_far }
  if y < boat.y - longest_cast or y > boat.y + longest_cast { return :too_far }
  (across, down) = (x - boat.x, y - boat.y)
  if across * across + down * down > longest_cast * longest_cast { return :too_far }
  :on(Cell.at(x, y) else return :off_paper)
}

// Takes the aims in turn, and passes over bare mud, a charted spot and one that's off the paper.
pub fn next_target(voyage: Voyage, helm: Helm) -> Cell? {
  for offset in 0..Aim.all.size {
    target = Aim.all[(voyage.log.size + offset) % Aim.all.size].target(helm)
    cell = Cell.under(target) else continue
    is_covered = voyage.delta.bed.at(cell) + voyage.tide() > 0
    if is_covered
        and not voyage.chart.has_figure(cell)
        and voyage.chart.support(cell) < ample_support {
      return cell
    }
  }

  none
}

// If the same ground is covered in two voyages, it makes no difference how deeply.
pub proof fn tells_no_depth(one: Voyage, other: Voyage, helm: Helm) {
  require one.log == other.log and identical(one.chart, other.chart)
  require every cell: Cell {
    (one.delta.bed.at(cell) + one.tide() > 0) == (other.delta.bed.at(cell) + other.tide() > 0)
  }

  claim next_target(one, helm) == next_target(other, helm)
}
