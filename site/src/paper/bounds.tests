type Pixel = Int where 0 <= it <= 6
type Corners = (Pixel, Pixel, Pixel, Pixel)

fn between(corners: Corners) -> Bounds {
  (x, y, other_x, other_y) = corners
  Bounds.around([Point { x: F64(x), y: F64(y) }, Point { x: F64(other_x), y: F64(other_y) }])
}

test "what's left is just what no hole covers" (corners: Corners, cuts: List<Corners>) {
  // The holes' edges fall between the points that are tried.
  (whole, holes) = (between(corners), cuts.map(cut => between(cut).grown(0.25)))
  parts = whole.without(holes)
  for x in 0..=12 {
    for y in 0..=12 {
      point = Bounds.around([Point { x: F64(x), y: F64(y) } / 2.0])
      expect parts.any(part => part.touches(point))
        == (whole.touches(point) and not holes.any(hole => hole.touches(point)))
    }
  }
}

test "cutting the same hole again makes no more parts" {
  (whole, hole) = (between((4, 0, 6, 6)), between((5, 0, 6, 0)).grown(0.25))
  expect whole.without(List.filled(155, hole)) == whole.without([hole])
}
