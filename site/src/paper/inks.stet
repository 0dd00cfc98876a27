// The chart's colors, which its key shows too.
import ../rules/contours { Level }

pub const paper: Literal = "#f4ead0"
pub const ink: Literal = "#3a2d20"
pub const red_ink: Literal = "#a5321f"
pub const pencil: Literal = "#6f6758"
pub const track: Literal = "#8140a8"
pub const course: Literal = "#ffd21f"

// Each contour's color, and its width in pixels at ten to a boat's length. No two are alike, since
// it's by these that the key tells their depths.
pub table of_contour(level: Level) -> (Literal, F64) {
  :high_water => ("#8a5422", 1.2)
  :half_tide  => ("#3f6f1f", 0.9)
  :low_water  => ("#1f4a5e", 1.3)
  :fathom     => ("#1460c8", 0.9)
}

// Each is painted over the one before it.
pub table Wash | color: Literal | label: Str {
  shoal        | "#dcb273"      | "Too shallow"
  tidal        | "#b4dab8"      | "Open on this tide"
  channel      | "#86bdd1"      | "Always open"
}
