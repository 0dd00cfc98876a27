// A bearing is an angle in radians, clockwise from north.
import math { pi, tau }
import ./grid { Point }

const points: List<Text> = [
  "north", "north-east", "east", "south-east", "south", "south-west", "west", "north-west",
]

// One boat's length along a bearing.
pub fn along(angle: F64) -> Point { Point { x: angle.sin(), y: -angle.cos() } }

pub fn bearing(from: Point, to: Point) -> F64 { (to.x - from.x).atan2(from.y - to.y) }

// The shortest turn from one bearing to another, which is positive to the right.
pub fn turn(from: F64, to: F64) -> F64 { (to - from + pi).floor_mod(tau) - pi }

pub fn name(angle: F64) -> Text {
  points[(angle.floor_mod(tau) / tau * 8.0).round().to_int_clamped(0, 8) % 8]
}

expect [name(-0.1), name(pi / 2.0), name(-pi / 4.0)] == ["north", "east", "north-west"]
expect name(bearing(Point { x: 5.0, y: 5.0 }, Point { x: 1.0, y: 9.0 })) == "south-west"
expect turn(0.1, tau - 0.1).is_near(-0.2, 0.001)
