import ../rules/bed { Depth }
import ../rules/delta { Delta }
import ../rules/grid { Grid }
import ../rules/voyage { Voyage }

// The egrets in view at half tide, where the whole bed is under this much water.
fn egrets_in(water: Int) -> Int {
  start = Cell { x: 56, y: 118 }
  var ground = Grid.filled<Depth>(water - 24)
  ground.set(start, 60)
  trip = Voyage(Delta(ground, start, []))
  eye = Camera(start.middle(), 0.0, Point { x: 800.0, y: 500.0 })
  gather(eye, Sight(trip), [], eye.cells_in_view()).count(prop => prop.kind == :egret)
}

test "egrets wade in ten inches of water, and never in more" {
  expect egrets_in(10) > 0 and egrets_in(11) == 0 and egrets_in(200) == 0
}
