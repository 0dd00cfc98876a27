// There's always word of one place that's still to be found, though it's vague.
import ./bed { Reach }
import ./compass
import ./delta { Place, Site }
import ./grid { Point }
import ./tide
import ./voyage { Voyage }

// The place is somewhere within this many boat lengths of where it's said to be.
pub const vagueness = 9.0

pub data Rumor { place: Size, site: Site, middle: Point }

pub fn latest(voyage: Voyage) -> Rumor? {
  for place, Place { site, .. } in voyage.delta.places {
    if voyage.arrival_at(place) is not none { continue }
    error = compass.along(F64(site.cell.x * site.cell.y)) * (vagueness / 2.0)
    return Rumor { place, site, middle: site.cell.middle() + error }
  }

  none
}

// Whether the way there is shut until the last quarter of the flood.
pub fn Rumor.needs_high_water(self, voyage: Voyage) -> Bool {
  Reach(voyage.delta.bed, voyage.delta.start, tide.high_water * 3 / 4).route_from(@site.cell)
    is none
}
