// Shows that any voyage can be finished with the tide moving, whatever has been done in it so far,
// by finishing it. The page never calls this, and it's here for its claims.
must only panic explicitly

import ./bed { draft, is_route }
import ./grid { Cell }
import ./tide
import ./voyage { Voyage, is_found }

// Goes back to the start, and then out to each place and back again.
pub fn finish(edit trip: Voyage) {
  claim trip.is_complete() and trip.groundings == old trip.groundings
  claim terminates

  follow_back(edit trip, copy trip.track)
  for index in 0..trip.delta.places.size {
    invariant is_no_worse(trip, old trip) and trip.boat == trip.delta.start
    invariant every earlier in 0..index { is_found(trip.arrivals, earlier) }

    way_home = copy trip.delta.places[index].way_home
    follow_back(edit trip, way_home)
    follow_back(edit trip, way_home.reversed())
  }
}

// It's the same delta, the boat hasn't struck again, and what had been found still is.
spec fn is_no_worse(after: Voyage, before: Voyage) -> Bool {
  identical(after.delta, before.delta)
    and after.groundings == before.groundings
    and every arrival in before.arrivals { is_found(after.arrivals, arrival.place) }
}

// Takes the boat from the end of a route to its beginning.
fn follow_back(edit trip: Voyage, route: [Cell]) {
  proved require route.size > 0
    and is_route(route, trip.delta.bed, route[0], trip.boat, tide.high_water)
  claim trip.boat == route[0] and is_no_worse(trip, old trip)

  for done in 1..route.size {
    invariant trip.boat == route[route.size - done] and is_no_worse(trip, old trip)

    pole_when_possible(edit trip, route[route.size - done - 1])
  }
}

// Waits for enough tide, and then moves to a neighboring cell.
internal fn pole_when_possible(edit trip: Voyage, next: Cell) {
  require trip.boat.touches(next) and trip.delta.bed.at(next) + tide.high_water >= draft
  claim trip.boat == next and is_no_worse(trip, old trip)

  needed = draft - min(trip.delta.bed.at(trip.boat), trip.delta.bed.at(next))
  delay = tide.next_reaching(trip.minute, max(0, needed)) - trip.minute
  if delay > 0 { _ = trip.perform(:wait(delay)) }
  _ = trip.perform(:pole(trip.boat.direction_to(next)))
}
