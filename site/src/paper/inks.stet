// The chart's colors, which its key shows too.
pub const paper: Literal = "#f4ead0"
pub const ink: Literal = "#3a2d20"
pub const red_ink: Literal = "#a5321f"
pub const pencil: Literal = "#6f6758"

// Each is painted over the one before it.
pub table Wash | color: Literal | label: Str {
  shoal        | "#dcb273"      | "Too shallow"
  tidal        | "#b4dab8"      | "Open on this tide"
  channel      | "#86bdd1"      | "Always open"
}
