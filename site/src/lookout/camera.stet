// The boatman's eye. Lengths in the world are in boat lengths, and on the canvas in CSS pixels.
import ../rules/compass
import ../rules/grid { Cell, Point }

pub const range = 38
const eye_height = 1.45

// Heights are exaggerated, so that the banks are seen to rise as the tide falls.
pub const inch = 0.006

pub type Camera {
  pub readonly position: Point,
  pub readonly heading: F64,
  pub readonly width: F64,
  pub readonly height: F64,
  pub readonly horizon: F64,
  pub readonly focal_length: F64,
  forward: Point,
}

pub fn Camera.new(position: Point, heading: F64, size: Point) -> Camera {
  Camera {
    position,
    heading,
    width: size.x,
    height: size.y,
    horizon: (size.y * 0.4).round(),
    focal_length: min(size.x * 0.56, size.y * 0.95),
    forward: compass.along(heading),
  }
}

// How far in front of the eye a point is.
pub fn Camera.ahead(self, point: Point) -> F64 { (point - @position).dot(@forward) }

// The pixels that a boat's length covers at a point.
pub fn Camera.scale_at(self, point: Point) -> F64 { @focal_length / max(@ahead(point), 0.2) }

// Where a point is drawn, if it's `lift` above the water.
pub fn Camera.project(self, point: Point, lift: F64 = 0.0) -> Point {
  scale = @scale_at(point)
  across = (point - @position).dot(@forward.perpendicular())
  Point { x: @width / 2.0 + across * scale, y: @horizon + (eye_height - lift) * scale }
}

// The row in which the water is drawn, at this distance ahead.
pub fn Camera.row_at(self, distance: F64) -> F64 {
  @horizon + eye_height * @focal_length / distance
}

// The point on the water that's drawn at a pixel, or none if that's in the sky.
pub fn Camera.water_at(self, pixel: Point) -> Point? {
  if pixel.y <= @horizon { return none }
  scale = (pixel.y - @horizon) / eye_height
  @position
    + (@forward * @focal_length + @forward.perpendicular() * (pixel.x - @width / 2.0)) / scale
}

// Whether anything within `margin` of a point could be in the picture.
pub fn Camera.sees(self, point: Point, margin: F64) -> Bool {
  across = (point - @position).dot(@forward.perpendicular()).abs()
  @ahead(point) > 0.2 and (across - margin) * @focal_length < @ahead(point) * @width / 2.0
}

pub fn Camera.cells_in_view(self) -> List<Cell> {
  Cell.nearest(@position).around(range).filter(cell => @sees(cell.middle(), 2.5))
}

// The column in which something very far off is drawn, unless it's behind the boatman.
pub fn Camera.column_of(self, bearing: F64) -> F64? {
  angle = compass.turn(@heading, bearing)
  if angle.abs() > 1.25 { return none }
  @width / 2.0 + angle.tan() * @focal_length
}

test "facing east, the south is on the right, and a pixel leads back to its point" {
  camera = Camera(Point { x: 10.0, y: 10.0 }, 1.5708, Point { x: 800.0, y: 500.0 })
  point = Point { x: 15.0, y: 12.0 }
  pixel = camera.project(point)
  expect pixel.x > 400.0 and pixel.y > camera.horizon
  expect camera.water_at(pixel) is some(found) and (found - point).length() < 0.001
  expect camera.water_at(Point { x: 400.0, y: camera.horizon }) is none
}
