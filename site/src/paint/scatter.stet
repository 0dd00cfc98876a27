// Numbers from 0 to 1 that look random, and are the same in every frame.
import ../rules/grid { Cell, Point }

// Each `salt` gives another number for the same index.
pub fn scatter(index: Int, salt: Int) -> F64 {
  wild = (F64(index) * 12.9898 + F64(salt) * 78.233).sin() * 43758.5453
  wild - wild.floor()
}

pub fn scatter_at(cell: Cell, salt: Int) -> F64 { scatter(cell.y * 131 + cell.x, salt) }

pub fn somewhere_in(cell: Cell, salt: Int) -> Point {
  cell.middle() + Point { x: scatter_at(cell, salt) - 0.5, y: scatter_at(cell, salt + 1) - 0.5 }
}
