// How the chart is panned and zoomed. It follows the boat until it's dragged away, and goes back
// when the boat next moves.
import extra/gestures { Motion }
import extra/zoomable/zoom { Extent, Zoom, drawn_at }
import ./paper/frame { Frame }
import ./rules/grid { Point, columns, rows }

pub const closest = 7.0

// The paper runs on past the delta by this many boat lengths.
const margin = Point { x: 3.0, y: 3.0 }
const paper_size = Point { x: F64(columns - 1), y: F64(rows - 1) } + margin * 2.0

// `left_at` is where the boat was when the chart was last moved by hand.
pub type Viewport { zoom: Zoom, left_at: Point? = none }

pub fn Viewport.new(scale: F64) -> Viewport { Viewport { zoom: Zoom(scale: scale) } }

pub fn Viewport.scale(self) -> F64 { @zoom.scale }

pub fn Viewport.frame(self, size: Point, boat: Point) -> Frame {
  (across, down) = extents(size)
  shown = @shown(size, boat)
  scale = shown.scale * across.picture / paper_size.x
  corner = Point {
    x: drawn_at(0.0, shown.x, shown.scale, across),
    y: drawn_at(0.0, shown.y, shown.scale, down),
  }

  Frame { size, origin: corner + margin * scale, scale }
}

pub fn Viewport.follow(edit self, motion: Motion, size: Point, boat: Point) {
  (across, down) = extents(size)
  @zoom = @shown(size, boat)
  @zoom.follow(motion, across, down, closest)
  @left_at = boat
}

pub fn Viewport.magnify(edit self, factor: F64) {
  @zoom = Zoom(scale: (@zoom.scale * factor).clamp(1.0, closest), x: @zoom.x, y: @zoom.y)
}

fn Viewport.shown(self, size: Point, boat: Point) -> Zoom {
  middle = (boat + margin).over(paper_size)
  var shown = if @left_at == boat {
    @zoom
  } else {
    Zoom(scale: @zoom.scale, x: middle.x, y: middle.y)
  }

  // A motion of nothing still brings the paper's edges back to the frame's.
  (across, down) = extents(size)
  shown.follow(Motion { x: 0.0, y: 0.0 }, across, down, closest)
  shown
}

fn extents(size: Point) -> (Extent, Extent) {
  fitted = paper_size * min(size.x / paper_size.x, size.y / paper_size.y)
  (Extent(size.x, fitted.x), Extent(size.y, fitted.y))
}

test "the chart stays where it's dragged, until the boat moves" {
  (size, boat) = (Point { x: 400.0, y: 600.0 }, Point { x: 50.0, y: 60.0 })
  var view = Viewport(3.0)
  view.follow(Motion { x: 100.0, y: 100.0, dx: 30.0 }, size, boat)
  expect (view.frame(size, boat).pixel_of(boat) - Point { x: 230.0, y: 300.0 }).length() < 0.1
  moved = Point { x: 51.0, y: 60.0 }
  expect (view.frame(size, moved).pixel_of(moved) - size / 2.0).length() < 0.1
}
