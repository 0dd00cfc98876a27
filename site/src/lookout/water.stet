// The brown water. Nothing here is given the bed, so the surface can't betray a depth.
import browser
import math { tau }
import ../paint/pen { Pen }
import ../paint/scatter { scatter }
import ../rules/grid { Point }
import ../rules/network
import ./camera { Camera }
import ./light { Light }
import ./sky

const ripple_range = 20

pub fn draw(pen: Pen, camera: Camera, light: Light) {
  // The silt thins out beyond the sands.
  saltiness = ((network.offshore(camera.position) - 2.0) / 12.0).clamp(0.0, 1.0)
  body = light.on(0x7d5a32, 0.0).mix(light.on(0x2f7478, 0.0), saltiness)
  sheet = pen.create_linear_gradient(0, camera.horizon, 0, camera.height)
  sheet.add_color_stop(0, body.mix(light.haze, 0.75).css())
  sheet.add_color_stop(0.14, body.mix(light.haze, 0.52).css())
  sheet.add_color_stop(0.45, body.mix(light.haze, 0.2).css())
  sheet.add_color_stop(1, (body * 0.82).css())
  pen.fill_style = sheet
  pen.fill_rect(0, camera.horizon, camera.width, camera.height - camera.horizon)
}

pub fn draw_ripples(pen: Pen, camera: Camera, light: Light, seconds: F64) {
  pen.fill_style = light.on(0x3d2a14, 0.0).css(opacity: 0.16)
  fill_ripples(pen, camera, seconds, 0)
  pen.fill_style = light.haze.mix(light.zenith, 0.15).css(opacity: 0.3)
  fill_ripples(pen, camera, seconds, 10)
  fill_ripples(pen, camera, seconds, 20)
  draw_glitter(pen, camera, light, seconds)
}

// Each ripple swells and fades where it is, which is what shows that the boat is moving.
fn fill_ripples(pen: Pen, camera: Camera, seconds: F64, salt: Int) {
  (column, row) =
    (camera.position.x.to_int_clamped(0, 999), camera.position.y.to_int_clamped(0, 999))
  pen.begin_path()
  for y in row - ripple_range..=row + ripple_range {
    for x in column - ripple_range..=column + ripple_range {
      corner = Point { x: F64(x), y: F64(y) }
      if not camera.sees(corner, 1.5) { continue }
      id = y * 173 + x
      phase = seconds * 0.9 + scatter(id, salt) * tau
      point = corner
        + Point { x: scatter(id, salt + 1), y: scatter(id, salt + 2) + 0.1 * phase.cos() }
      if camera.ahead(point) < 1.0 { continue }
      add_sliver(pen, camera.project(point), camera.scale_at(point) * (0.19 + 0.17 * phase.sin()))
    }
  }

  pen.fill()
}

fn draw_glitter(pen: Pen, camera: Camera, light: Light, seconds: F64) {
  orb = sky.orb_at(light.hour)
  middle = camera.column_of(orb.bearing) else return
  pen.fill_style = orb.color.css(opacity: min(0.55, orb.altitude * 4.0))
  pen.begin_path()
  for spark in 0..130 {
    nearness = scatter(spark, 0) * scatter(spark, 1)
    x = middle + (scatter(spark, 2) - scatter(spark, 3)) * (22.0 + 150.0 * nearness)
    y = camera.horizon + 2.0 + nearness * (camera.height - camera.horizon)
    shine = max(0.0, (seconds * 2.2 + scatter(spark, 4) * tau).sin())
    add_sliver(pen, Point { x, y }, shine * (9.0 + 26.0 * nearness))
  }

  pen.fill()
}

fn add_sliver(pen: Pen, at: Point, half_width: F64) {
  pen.move_to(at.x - half_width, at.y)
  pen.quadratic_curve_to(at.x, at.y - half_width * 0.1 - 0.6, at.x + half_width, at.y)
  pen.quadratic_curve_to(at.x, at.y + half_width * 0.02, at.x - half_width, at.y)
}
