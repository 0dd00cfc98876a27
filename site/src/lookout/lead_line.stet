// The weighted line in flight, and tags on the water where it has lately been.
import browser
import math { pi, tau }
import ../paint/color { hex }
import ../paint/pen { Pen, fill_oval, fill_polygon, serif }
import ../rules/bed { floats }
import ../rules/chart { Sounding }
import ../rules/grid { Point }
import ../rules/tide
import ../rules/voyage { Voyage }
import ./camera { Camera }

const flight_seconds = 0.22
const splash_seconds = 1.1
const most_tags = 6

// A tag that was nearer than this would be drawn on the boat.
const bow_distance = 3.3

// `age` is the seconds since the line was thrown.
pub fn draw_throw(pen: Pen, camera: Camera, target: Point, age: F64) {
  if age > flight_seconds + splash_seconds or not camera.sees(target, 0.0) { return }
  hand = Point { x: camera.width * 0.56, y: camera.height }
  splash = camera.project(target)
  flown = min(1.0, age / flight_seconds)
  lead = hand.mix(splash, flown) - Point { x: 0.0, y: (flown * pi).sin() * camera.height * 0.2 }
  settled = max(0.0, age - flight_seconds) / splash_seconds

  pen.stroke_style = hex(0xf3e6c4).css(opacity: 1.0 - settled)
  pen.line_width = 1.6
  pen.begin_path()
  pen.move_to(hand.x, hand.y)
  pen.quadratic_curve_to(hand.x, lead.y + (settled - 0.4) * 150.0, lead.x, lead.y)
  for share in [1.0, 0.65, 0.3] {
    radius = settled.sqrt() * share * camera.scale_at(target) * 0.6
    pen.move_to(splash.x + radius, splash.y)
    pen.ellipse(splash.x, splash.y, radius, radius * 0.28, 0, 0, tau)
  }

  pen.stroke()
  pen.fill_style = "#34363b"
  if flown < 1.0 {
    fill_oval(pen, lead.x, lead.y, 8.0 - 5.0 * flown, 14.0 - 9.0 * flown)
  }
}

// Each tag has the water that's there now, so it keeps up with the tide. One that would overlap a
// newer one is left out.
pub fn draw_tags(pen: Pen, camera: Camera, voyage: Voyage) {
  // A tag gives a sounding's charted depth, with the tide as it is at this minute.
  claim before draw_tag(_, _, tag) {
    any sounding in voyage.log {
      water = sounding.reading - tide.height(sounding.minute) + tide.height(voyage.minute)
      tag.text == (if water > 0 { "{water} in" } else { "dry" }) and tag.is_enough == (water >= 36)
    }
  }

  var taken = List<Point>()
  for sounding in reverse voyage.log[max(0, voyage.log.size - most_tags)..] {
    point = sounding.cell.middle()
    if not (bow_distance < camera.ahead(point) < 12.0 and camera.sees(point, -0.3)) { continue }
    at = camera.project(point)
    if taken.any(other => (other.x - at.x).abs() < 58.0 and (other.y - at.y).abs() < 30.0) {
      continue
    }

    taken.push(at)
    draw_tag(pen, at, tag_for(sounding, voyage.tide()))
  }
}

data Tag { text: Text, is_enough: Bool }

fn tag_for(sounding: Sounding, height: tide.Height) -> Tag {
  water = sounding.corrected() + height
  Tag {
    text: if water > 0 { "{water} in" } else { "dry" },
    is_enough: floats(sounding.corrected(), height),
  }
}

fn draw_tag(pen: Pen, at: Point, tag: Tag) {
  color = if tag.is_enough { "#1f5a60" } else { "#a5321f" }
  fill_polygon(pen, color, [(at.x, at.y), (at.x - 5.0, at.y - 9.0), (at.x + 5.0, at.y - 9.0)])
  pen.begin_path()
  pen.round_rect(at.x - 28.0, at.y - 31.0, 56.0, 23.0, 5.0)
  pen.fill()
  pen.fill_style = "#fff6e0"
  pen.font = "bold 15px {serif}"
  pen.text_align = :center
  pen.fill_text(tag.text, at.x, at.y - 14.0)
}

test "a tag follows the tide, and not the old reading" {
  at_high_water = Sounding { cell: grid.Cell { x: 0, y: 0 }, minute: 606, reading: 40 }
  expect tag_for(at_high_water, 44) == Tag { text: "36 in", is_enough: true }
  expect tag_for(at_high_water, 43) == Tag { text: "35 in", is_enough: false }
  expect tag_for(at_high_water, 8) == Tag { text: "dry", is_enough: false }
}
