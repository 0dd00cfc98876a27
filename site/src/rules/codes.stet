// A long voyage has thousands of acts, so each is saved as one number.
import ./grid { Cell, Direction, columns, rows }
import ./tide
import ./voyage { Act }

// A wait is its minutes made negative, 0 to 3 are the directions, and the rest are casts at each
// cell.
const first_cast = 4
pub type Code = Int where -tide.period <= it < first_cast + columns * rows

pub fn encode(act: Act) -> Code {
  claim decode(result) == act

  match act {
    :wait(minutes) => -minutes
    :pole(direction) => Int(direction)
    :cast(cell) => first_cast + cell.y * columns + cell.x
  }
}

pub fn decode(code: Code) -> Act {
  if code < 0 { return :wait(-code) }
  if code < first_cast { return :pole(Direction.all[code]) }
  :cast(Cell { x: (code - first_cast) % columns, y: (code - first_cast) / columns })
}
