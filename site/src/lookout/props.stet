// Everything that stands up out of the water, and where it stands.
import browser
import ../paint/pen { Pen }
import ../paint/scatter { scatter, scatter_at, somewhere_in }
import ../rules/bed { is_reeds }
import ../rules/compass
import ../rules/delta { Place }
import ../rules/grid { Cell, Direction, Point }
import ../rules/sight { Sight, wading_depth }
import ../rules/tide
import ./camera { Camera, inch, range }
import ./light { Light }
import ./reeds { Reeds, varieties }
import ./village
import ./wildlife

// Things fade out as they come this close to the eye, so that they never block the view.
const nearest = 1.8

const smoke_range = 64.0

// The buoy is moored a little further out, so that the boat doesn't arrive by ramming it.
const buoy_offset = Point { x: 2.0, y: -3.5 }

const huts_in_a_village = 5

type Kind = reeds | palm | egret | hut | smoke | buoy

// `quirk` is from 0 to 1, and makes each a little different from the others of its kind.
pub type Prop { kind: Kind, point: Point, quirk: F64 = 0.0, is_mirrored: Bool = false }

// Returns what's in view, furthest first.
pub fn gather(camera: Camera, seen: Sight, places: [Place], cells: [Cell]) -> List<Prop> {
  var props = cells.filter_map(cell => growing_at(cell, camera, seen))
  for place in places { props.append(built_at(place)) }
  props.retain(prop => {
    limit = if prop.kind == :smoke { smoke_range } else { F64(range) }
    camera.sees(prop.point, 3.0) and nearest < camera.ahead(prop.point) < limit
  })

  props.sort_by(prop => -camera.ahead(prop.point))
  props
}

fn growing_at(cell: Cell, camera: Camera, seen: Sight) -> Prop? {
  depth = seen.depth(cell)
  luck = scatter_at(cell, 0)
  var kind = Kind.reeds, is_mirrored = true
  if not is_reeds(depth) {
    if luck > 0.022 or (depth + seen.height).abs() > wading_depth { return none }
    kind = :egret
  } else if luck < 0.012 {
    kind = :palm
  } else {
    // Far off, the front rank hides most of what's behind it, so that is thinned.
    is_mirrored = Direction.all.any(way => not is_reeds(seen.depth(cell.next(way) else cell)))
    if not is_mirrored and luck * camera.ahead(cell.middle()) > 7.0 { return none }
  }

  Prop { kind, point: somewhere_in(cell, 1), quirk: scatter_at(cell, 3), is_mirrored }
}

// The huts stand round the far side of the pool, facing the way in.
fn built_at(place: Place) -> List<Prop> {
  landing = place.site.cell.middle()
  if place.site.kind == :sea {
    return [Prop { kind: :buoy, point: landing + buoy_offset, is_mirrored: true }]
  }

  inward = compass.bearing(place.entrance().middle(), landing)
  var props: List<Prop> = [Prop { kind: :smoke, point: landing + compass.along(inward) * 4.6 }]
  for hut in 0..huts_in_a_village {
    point = landing + compass.along(inward + 0.62 * F64(hut - 2)) * (3.4 + F64(hut % 2))
    props.push(Prop {
      kind: :hut,
      point,
      quirk: scatter(place.site.cell.x, hut),
      is_mirrored: true,
    })
  }

  props
}

// All that's needed to draw a prop in one frame.
pub data Stage { camera: Camera, light: Light, reeds: Reeds, height: tide.Height, seconds: F64 }

pub fn draw(pen: Pen, stage: Stage, props: [Prop]) {
  for prop in props { draw_one(pen, stage, prop, 1.0) }
}

pub fn draw_reflections(pen: Pen, stage: Stage, props: [Prop]) {
  for prop in props {
    if prop.is_mirrored { draw_one(pen, stage, prop, -0.9) }
  }
}

// A negative `stretch` draws its reflection.
fn draw_one(pen: Pen, stage: Stage, prop: Prop, stretch: F64) {
  Stage { camera, light, seconds, .. } = stage
  (foot, scale) = (camera.project(prop.point), camera.scale_at(prop.point))
  distance = camera.ahead(prop.point)
  bank = F64(tide.high_water - stage.height) * inch
  pen.save()
  pen.global_alpha = min(1.0, (distance - nearest) * 2.0) * (if stretch < 0.0 { 0.2 } else { 1.0 })
  pen.transform(scale, 0, 0, scale * stretch, foot.x, foot.y)
  match prop.kind {
    :reeds => {
      sway = 0.045 * (seconds * 1.3 + prop.point.x * 0.6 + prop.point.y * 0.3).sin()
      pen.transform(1, 0, sway, 1, 0, 0.04 - bank)
      variety = (prop.quirk * 1000.0).to_int_clamped(0, 999) % varieties
      stage.reeds.draw(pen, variety, distance, 1.7 + distance * 0.04, 1.0 + 0.55 * prop.quirk)
    }
    :palm => wildlife.draw_palm(pen, light, distance, prop.quirk, seconds)
    :egret => wildlife.draw_egret(pen, light, distance, prop.quirk, seconds)
    :hut => village.draw_hut(pen, light, distance, prop.quirk, 0.75 + 0.3 * prop.quirk + bank)
    :smoke => village.draw_smoke(pen, light, distance, seconds)
    :buoy => village.draw_buoy(pen, light, distance, seconds)
  }

  pen.restore()
}
