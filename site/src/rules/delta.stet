// A delta: its bed, where the boat starts, and the places that there are to find.
import ./bed { Bed, Reach, is_route }
import ./grid { Cell }
import ./tide

pub type Kind = village | sea

// `cell` is a village's landing, or the buoy that marks the open sea.
pub data Site { name: Text, kind: Kind, cell: Cell }

// `way_home` is the evidence that the site can be reached.
pub type Place { pub readonly site: Site, internal readonly way_home: List<Cell> }

// A cell on the way in, for a village's huts to face.
pub fn Place.entrance(self) -> Cell { @way_home[min(10, @way_home.size - 1)] }

// The water hides the bed, so only the rules may read it.
pub type Delta {
  internal readonly bed: Bed,
  pub readonly start: Cell,
  pub readonly places: List<Place>,
}
  // Every village, and the sea, is on a channel that connects to the start at high tide.
  claim every place in @places {
    is_route(place.way_home, @bed, place.site.cell, @start, tide.high_water)
  }

// The generator proposes the sites, and this keeps only those that a boat can get to.
pub fn Delta.new(take bed: Bed, start: Cell, proposed: [Site]) -> Delta {
  reach = Reach(bed, start, tide.high_water)
  var places = List<Place>()
  for site in proposed {
    way_home = reach.route_from(site.cell) else continue
    places.push(Place { site, way_home })
  }

  Delta { bed, start, places }
}

const hailing_distance = 3

pub fn Site.is_reached_from(self, boat: Cell) -> Bool {
  claim result == if @kind == :sea { boat.y <= @cell.y } else { boat.is_within(3, @cell) }

  match @kind {
    :village => boat.is_within(hailing_distance, @cell)
    :sea => boat.y <= @cell.y
  }
}
