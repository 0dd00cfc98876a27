// Clumps of reeds. There are hundreds in view, so a few are painted on a sheet and copied from
// there.
import browser
import ../paint/pen { Pen, fill_oval }
import ../paint/scatter { scatter }
import ./light { Light }

pub const varieties = 4

// The sheet has a row of clumps for each of these distances, which differ in their haze and size.
data Band { distance: F64, top: F64, side: F64 }

const bands: List<Band> = [
  Band { distance: 4.0, top: 0.0, side: 320.0 },
  Band { distance: 8.0, top: 324.0, side: 200.0 },
  Band { distance: 13.0, top: 528.0, side: 128.0 },
  Band { distance: 19.0, top: 660.0, side: 80.0 },
  Band { distance: 27.0, top: 744.0, side: 56.0 },
  Band { distance: 38.0, top: 804.0, side: 40.0 },
]

pub type Reeds { sheet: Pen, hour: F64? = none }

pub fn Reeds.new() -> Reeds? {
  canvas = document.create_element("canvas")
  canvas.width = 1280
  canvas.height = 848
  Reeds { sheet: try canvas.get_context("2d") }
}

// Repaints the sheet if the light has changed enough to see.
pub fn Reeds.relight(edit self, light: Light) {
  if @hour is some(hour) and (hour - light.hour).abs() < 0.08 { return }
  @hour = light.hour
  @sheet.reset()
  for band in bands {
    for variety in 0..varieties {
      left = F64(variety) * band.side
      @sheet.set_transform(
        band.side,
        0,
        0,
        -band.side,
        left + band.side / 2.0,
        band.top + band.side,
      )
      paint_clump(@sheet, light, band.distance, variety)
    }
  }
}

// Draws a clump that stands at the origin.
pub fn Reeds.draw(self, pen: Pen, variety: Int, distance: F64, width: F64, height: F64) {
  band = bands.first_where(row => distance <= row.distance) else bands[bands.size - 1]
  left = F64(variety) * band.side
  pen.draw_image(
    @sheet.canvas,
    left,
    band.top,
    band.side,
    band.side,
    -width / 2.0,
    -height,
    width,
    height,
  )
}

// The clump is one unit high and wide, with y upward.
fn paint_clump(pen: Pen, light: Light, distance: F64, variety: Int) {
  tones: [u32; 4] = [
    0x37451f,
    0x55682a,
    0x7d8a3a,
    if variety % 2 == 0 { 0xb5a855 } else { 0x97a548 },
  ]
  for blade in 0..64 {
    id = variety * 64 + blade
    root = (scatter(id, 0) - 0.5) * 0.56
    tip = root * 1.25 + (scatter(id, 1) - 0.5) * 0.24
    height = (0.5 + 0.43 * scatter(id, 2)) * (1.0 - root * root * 2.5)
    foot = 0.04 * (1.0 - F64(blade) / 64.0) + root * root * 0.3
    pen.fill_style = light.on(tones[blade / 16], distance).css()
    pen.begin_path()
    pen.move_to(root - 0.009, foot)
    pen.quadratic_curve_to(root - 0.009, height * 0.65, tip, height)
    pen.quadratic_curve_to(root + 0.013, height * 0.65, root + 0.009, foot)
    pen.fill()
    if height > 0.76 {
      pen.fill_style = light.on(if variety == 0 { 0x54361f } else { 0xd2ba8a }, distance).css()
      fill_oval(pen, tip, height, 0.009, 0.042)
    }
  }
}
