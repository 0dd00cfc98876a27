// The upright rectangle of pixels that something on the chart covers.
import browser
import ../paint/pen { Pen }
import ../rules/grid { Point }

pub data Bounds { left: F64, top: F64, right: F64, bottom: F64 }

pub fn Bounds.around(points: [Point]) -> Bounds {
  var (least, most) = (points[0], points[0])
  for point in points { (least, most) = (least.min(point), most.max(point)) }
  Bounds { left: least.x, top: least.y, right: most.x, bottom: most.y }
}

// The ink of a text, as the pen would now write it there.
pub fn Bounds.of_text(pen: Pen, text: Str, at: Point) -> Bounds {
  size = pen.measure_text(text)
  Bounds {
    left: at.x - size.actual_bounding_box_left,
    top: at.y - size.actual_bounding_box_ascent,
    right: at.x + size.actual_bounding_box_right,
    bottom: at.y + size.actual_bounding_box_descent,
  }
}

pub fn Bounds.grown(self, margin: F64) -> Bounds {
  Bounds {
    left: @left - margin,
    top: @top - margin,
    right: @right + margin,
    bottom: @bottom + margin,
  }
}

pub fn Bounds.placed(self, origin: Point, scale: F64) -> Bounds {
  Bounds {
    left: origin.x + @left * scale,
    top: origin.y + @top * scale,
    right: origin.x + @right * scale,
    bottom: origin.y + @bottom * scale,
  }
}

pub fn Bounds.touches(self, other: Bounds) -> Bool {
  // Two that have any point in common touch, and two with a gap between them don't.
  claim every x: F64 {
    every y: F64 {
      if holds(self, x, y) and holds(other, x, y) { result }
    }
  }

  claim if @right < other.left or other.right < @left { not result }
  claim if @bottom < other.top or other.bottom < @top { not result }

  @left <= other.right and other.left <= @right and @top <= other.bottom and other.top <= @bottom
}

// Rectangles that cover all of this one that's outside the holes.
pub fn Bounds.without(self, holes: [Bounds]) -> List<Bounds> {
  claim every part in result {
    every hole in holes { stops_at(part, hole) }
  }

  var parts: List<Bounds> = [self]
  for done, hole in holes {
    invariant every part in parts { is_inside(part, self) }
    invariant every part in parts {
      every earlier in holes[..done] { stops_at(part, earlier) }
    }

    if @touches(hole) { parts = parts.flat_map(part => part.beside(hole)) }
  }

  parts
}

fn Bounds.beside(self, hole: Bounds) -> List<Bounds> {
  claim every part in result { is_inside(part, self) and stops_at(part, hole) }

  // No part overlaps another, and one that only meets the hole is left whole, or they'd multiply.
  is_cut = @left < hole.right and hole.left < @right and @top < hole.bottom and hole.top < @bottom
  if not is_cut { return [self] }
  var parts = List<Bounds>(), rest = self
  if @left < hole.left {
    parts.push(Bounds { ..rest, right: hole.left })
    rest.left = hole.left
  }

  if hole.right < @right {
    parts.push(Bounds { ..rest, left: hole.right })
    rest.right = hole.right
  }

  if @top < hole.top { parts.push(Bounds { ..rest, bottom: hole.top }) }
  if hole.bottom < @bottom { parts.push(Bounds { ..rest, top: hole.bottom }) }
  parts
}

spec fn holds(bounds: Bounds, x: F64, y: F64) -> Bool {
  bounds.left <= x <= bounds.right and bounds.top <= y <= bounds.bottom
}

// It may meet the hole's edge, but goes no further.
spec fn stops_at(part: Bounds, hole: Bounds) -> Bool {
  not (part.left < hole.right
    and hole.left < part.right
    and part.top < hole.bottom
    and hole.top < part.bottom)
}

spec fn is_inside(part: Bounds, whole: Bounds) -> Bool {
  (identical(part.left, whole.left) or whole.left <= part.left)
    and (identical(part.top, whole.top) or whole.top <= part.top)
    and (identical(part.right, whole.right) or part.right <= whole.right)
    and (identical(part.bottom, whole.bottom) or part.bottom <= whole.bottom)
}
