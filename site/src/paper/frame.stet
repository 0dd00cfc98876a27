// Which part of the chart is on a canvas.
import ../paint/region { Area }
import ../rules/grid { Point }

// `origin` is the pixel of the north-west cell, and `scale` is the pixels in a boat's length.
pub data Frame { size: Point, origin: Point, scale: F64 }

pub fn Frame.pixel_of(self, point: Point) -> Point { @origin + point * @scale }

pub fn Frame.point_at(self, pixel: Point) -> Point { (pixel - @origin) / @scale }

// The cells that show, and a few more so that nothing is seen to end at the edge.
pub fn Frame.area(self) -> Area {
  spare = Point { x: 3.0, y: 3.0 }
  Area.between(@point_at(Point { x: 0.0, y: 0.0 }) - spare, @point_at(@size) + spare)
}
