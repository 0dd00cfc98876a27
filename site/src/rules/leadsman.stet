// Where the line is thrown, when the boatman doesn't pick the very spot.
import ./compass
import ./grid { Cell }
import ./helm { Helm }
import ./voyage { Voyage }

const throw_length = 4.0

// With this many figures nearby, another would add little.
const ample_support = 9

pub table Aim | angle: F64 {
  ahead       | 0.0
  left        | -0.5
  right       | 0.5
}

pub fn Aim.target(self, helm: Helm) -> Cell {
  Cell.nearest(helm.position + compass.along(helm.heading + @angle) * throw_length)
}

// Takes the aims in turn, and wastes no time on bare mud or on a spot that's already charted.
pub fn next_target(voyage: Voyage, helm: Helm) -> Cell? {
  for offset in 0..Aim.all.size {
    cell = Aim.all[(voyage.log.size + offset) % Aim.all.size].target(helm)
    is_covered = voyage.delta.bed.at(cell) + voyage.tide() > 0
    if is_covered
        and not voyage.chart.has_figure(cell)
        and voyage.chart.support(cell) < ample_support {
      return cell
    }
  }

  none
}

// If the same ground is covered in two voyages, it makes no difference how deeply.
pub proof fn tells_no_depth(one: Voyage, other: Voyage, helm: Helm) {
  require one.log == other.log and identical(one.chart, other.chart)
  require every cell: Cell {
    (one.delta.bed.at(cell) + one.tide() > 0) == (other.delta.bed.at(cell) + other.tide() > 0)
  }

  claim next_target(one, helm) == next_target(other, helm)
}
