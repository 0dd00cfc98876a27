import ./samples { along, creek }

fn village(name: Str, cell: Cell) -> Site { Site { name, kind: :village, cell } }

fn names_kept(ground: Bed, sites: [Site]) -> List<Text> {
  Delta(ground, along(0), sites).places.map(place => place.site.name)
}

test "a village is kept behind a bar that high water just clears, and not behind a higher one" {
  sites = [village("near", along(2)), village("far", along(4))]
  expect names_kept(creek([60, -12, 60, -13, 60]), sites) == ["near"]
}

test "no village is placed in the reeds, on a shoal, or across a corner" {
  var ground = creek([60, 60, -20])
  corner = Cell { x: 9, y: 49 }
  ground.set(corner, 60)
  sites = [village("reeds", along(5)), village("shoal", along(2)), village("corner", corner)]
  expect names_kept(ground, sites).is_empty()
}

test "nothing connects to a start that never floats the boat" {
  expect names_kept(creek([-30, 60]), [village("next door", along(1))]).is_empty()
}

test "a village is reached from three lengths off, and the sea from anywhere level with its buoy" {
  landing = village("landing", along(0))
  expect landing.is_reached_from(along(3)) and not landing.is_reached_from(along(4))
  sea = Site { name: "sea", kind: :sea, cell: Cell { x: 5, y: 9 } }
  expect sea.is_reached_from(Cell { x: 90, y: 9 }) and not sea.is_reached_from(Cell { x: 5, y: 10 })
}
