import browser
import math { pi, tau }
import ../paint/color { Color, hex }
import ../paint/pen { Pen, fill_oval, glow }
import ../paint/scatter { scatter }
import ./camera { Camera }
import ./light { Light }

const sunrise = 5.0
const day_length = 14.5

// The sun or the moon. Its `altitude` is from 0 at the horizon to 1 at its highest.
pub data Orb { bearing: F64, altitude: F64, color: Color }

// The delta is south of the equator, so both pass through the north, where the boat is bound.
pub fn orb_at(hour: F64) -> Orb {
  since_dawn = (hour - sunrise).floor_mod(24.0)
  is_day = since_dawn < day_length
  share = if is_day {
    since_dawn / day_length
  } else {
    (since_dawn - day_length) / (24.0 - day_length)
  }

  Orb {
    bearing: 0.9 - 1.8 * share,
    altitude: (share * pi).sin(),
    color: hex(if is_day { 0xfff3cf } else { 0xdfe8ff }),
  }
}

pub fn draw(pen: Pen, camera: Camera, light: Light, seconds: F64) {
  dome = pen.create_linear_gradient(0, 0, 0, camera.horizon)
  dome.add_color_stop(0, light.zenith.css())
  dome.add_color_stop(0.92, light.haze.css())
  pen.fill_style = dome
  pen.fill_rect(0, 0, camera.width, camera.horizon + 1.0)
  if light.darkness > 0.3 { draw_stars(pen, camera, light, seconds) }
  draw_orb(pen, camera, light)
  draw_clouds(pen, camera, light, seconds)
  if light.darkness < 0.5 { draw_birds(pen, camera, light, seconds) }
}

fn draw_stars(pen: Pen, camera: Camera, light: Light, seconds: F64) {
  pen.fill_style = hex(0xffffff).css(opacity: light.darkness - 0.25)
  for star in 0..420 {
    x = camera.column_of(scatter(star, 0) * tau) else continue
    size = 0.7 + scatter(star, 1) + 0.3 * (seconds * 2.0 + F64(star)).sin()
    pen.fill_rect(x, scatter(star, 2) * camera.horizon * 0.85, size, size)
  }
}

fn draw_orb(pen: Pen, camera: Camera, light: Light) {
  orb = orb_at(light.hour)
  x = camera.column_of(orb.bearing) else return
  radius = camera.focal_length * 0.036
  y = camera.horizon * (1.0 - 0.9 * orb.altitude) + radius
  glow(
    pen,
    x,
    y,
    radius * 9.0,
    orb.color,
    (0.8 - 0.5 * light.darkness) * min(1.0, orb.altitude * 8.0),
  )
  pen.fill_style = orb.color.mix(hex(0xffffff), 0.5).css()
  fill_oval(pen, x, y, radius, radius)
}

fn draw_clouds(pen: Pen, camera: Camera, light: Light, seconds: F64) {
  pen.fill_style = light.haze.mix(light.lamp, 0.6).css(opacity: 0.24)
  for cloud in 0..22 {
    x = camera.column_of(scatter(cloud, 3) * tau + seconds * 0.003) else continue
    altitude = 0.2 + 0.72 * scatter(cloud, 4)
    size = camera.focal_length * (0.06 + 0.15 * altitude)
    for puff in 0..7 {
      (across, down) = (scatter(cloud, 10 + puff) - 0.5, scatter(cloud, 20 + puff) - 0.5)
      y = camera.horizon * (1.0 - altitude) + down * size * 0.22
      fill_oval(pen, x + across * size * 1.7, y, size * (0.7 + 0.6 * down), size * 0.07)
    }
  }
}

fn draw_birds(pen: Pen, camera: Camera, light: Light, seconds: F64) {
  pen.stroke_style = light.on(0x2b2b30, 20.0).css()
  pen.line_width = 1.2
  pen.begin_path()
  for bird in 0..14 {
    (flock, rank) = (F64(bird / 7), F64(bird % 7) - 3.0)
    x = camera.column_of(flock * 2.9 - 0.4 + seconds * 0.02 - rank.abs() * 0.03) else continue
    y = camera.horizon * 0.42 + rank * 5.0 + 6.0 * scatter(bird, 5)
    wing = 2.5 * (seconds * 5.0 + F64(bird)).sin()
    pen.move_to(x - 5.0, y - wing)
    pen.quadratic_curve_to(x - 2.0, y - 2.5, x, y)
    pen.quadratic_curve_to(x + 2.0, y - 2.5, x + 5.0, y - wing)
  }

  pen.stroke()
}
