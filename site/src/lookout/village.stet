// What people have built. Each is drawn standing at the origin, in boat lengths, with y downward.
import browser
import ../paint/color { hex }
import ../paint/pen { Pen, add_line, fill_oval, fill_polygon, glow }
import ./light { Light }

const lamplight: u32 = 0xffc060

// `floor` is how high the floor is above the water, so more of the stilts shows at low tide.
pub fn draw_hut(pen: Pen, light: Light, distance: F64, quirk: F64, floor: F64) {
  pen.scale(if quirk < 0.5 { 1.0 } else { -1.0 }, 1.0)
  draw_stilts(pen, light, distance, floor)
  pen.translate(0, -floor)
  draw_walls(pen, light, distance, quirk)
  draw_thatch(pen, light, distance, -1.3 - 0.35 * quirk)
  if light.darkness > 0.0 {
    glow(pen, -0.3, -0.42, 0.9, hex(lamplight), 0.6 * light.darkness)
  }
}

fn draw_stilts(pen: Pen, light: Light, distance: F64, floor: F64) {
  pen.fill_style = light.on(0x1e160c, distance).css(opacity: 0.3)
  fill_oval(pen, 0.0, 0.05, 1.0, 0.1)
  pen.stroke_style = light.on(0x382818, distance).css()
  pen.line_width = 0.055
  pen.begin_path()
  for x in [-0.78, -0.3, 0.2, 0.78] { add_line(pen, x * 1.05, 0.0, x, -floor - 0.28) }
  pen.stroke()

  // The braces, the rail and the ladder.
  pen.line_width = 0.025
  pen.begin_path()
  add_line(pen, -0.8, -0.15, -0.3, -floor)
  add_line(pen, -0.3, -0.15, -0.78, -floor)
  add_line(pen, -0.8, -floor - 0.25, 0.8, -floor - 0.25)
  add_line(pen, 0.46, 0.0, 0.44, -floor)
  for rung in 1..7 {
    add_line(pen, 0.2, -floor * F64(rung) / 7.0, 0.45, -floor * F64(rung) / 7.0)
  }

  pen.stroke()
}

fn draw_walls(pen: Pen, light: Light, distance: F64, quirk: F64) {
  paints: [u32; 4] = [0x96663a, 0x3f7a78, 0xa8503a, 0xb08c4c]
  pen.fill_style = light.on(paints[(quirk * 64.0).to_int_clamped(0, 63) % 4], distance).css()
  pen.fill_rect(-0.6, -0.78, 1.2, 0.78)
  pen.fill_style = light.on(0x20150c, distance).css(opacity: 0.3)
  for plank in 1..8 { pen.fill_rect(F64(plank) * 0.15 - 0.6, -0.78, 0.014, 0.78) }
  pen.fill_rect(-0.6, -0.78, 1.2, 0.18)
  pen.fill_style = light.on(0x2e2013, distance).css()
  pen.fill_rect(-0.9, -0.02, 1.8, 0.08)
  pen.fill_rect(0.18, -0.56, 0.27, 0.56)
  pen.fill_style =
    light.on(0x2e2013, distance).mix(hex(lamplight), min(1.0, light.darkness * 2.5)).css()
  pen.fill_rect(-0.43, -0.53, 0.26, 0.22)
}

fn draw_thatch(pen: Pen, light: Light, distance: F64, ridge: F64) {
  eaves = -0.68
  fill_polygon(pen, light.on(0xbf9c5a, distance).css(), [
    (-0.92, eaves),
    (-0.36, ridge),
    (0.36, ridge),
    (0.92, eaves),
  ])
  pen.stroke_style = light.on(0x80622f, distance).css()
  pen.line_width = 0.018
  pen.begin_path()
  for straw in -8..=8 {
    add_line(pen, F64(straw) * 0.045, ridge, F64(straw) * 0.118, eaves + 0.04)
  }

  add_line(pen, -0.48, ridge, 0.48, ridge)
  pen.stroke()
}

// A cooking fire's smoke, which shows over the reeds long before its village does.
pub fn draw_smoke(pen: Pen, light: Light, distance: F64, seconds: F64) {
  color = light.on(0x57524f, distance * 0.4).mix(hex(0xc9b8a8), light.darkness * 0.7)
  for puff in 0..26 {
    age = (F64(puff) / 26.0 + seconds * 0.025).floor_mod(1.0)
    x = 2.6 * age * age + 0.35 * age * (age * 11.0 - seconds * 0.4).sin()
    glow(
      pen,
      x,
      -1.6 - 10.0 * age,
      0.4 + 1.5 * age,
      color,
      0.55 * (1.0 - age) * min(1.0, age * 20.0),
    )
  }
}

pub fn draw_buoy(pen: Pen, light: Light, distance: F64, seconds: F64) {
  pen.rotate(0.07 * (seconds * 1.3).sin())
  red = light.on(0xc8372a, distance * 0.5).css()
  fill_polygon(pen, red, [
    (-0.45, 0.0), (-0.5, -0.22), (-0.3, -0.25), (-0.06, -1.9), (0.06, -1.9), (0.3, -0.25),
    (0.5, -0.22), (0.45, 0.0),
  ])
  white = light.on(0xf7f1e2, distance * 0.5).css()
  fill_polygon(pen, white, [(-0.225, -0.8), (-0.165, -1.2), (0.165, -1.2), (0.225, -0.8)])
  fill_oval(pen, 0.0, -2.0, 0.12, 0.14)
  glow(pen, 0.0, -2.0, 1.2, hex(lamplight), light.darkness * (0.6 + 0.4 * (seconds * 2.0).sin()))
}
