import ./bed { Reach }
import ./finishing { finish }
import ./rumor { Rumor }
import ./tide
import ./voyage { Voyage }

// Which of the places a boat could find, if the tide stood at this height.
fn open_at(made: Delta, height: tide.Height) -> List<Bool> {
  reach = Reach(made.bed, made.start, height)
  water = made.start.around(200).filter(cell => made.bed.at(cell) + height >= 36)
  made.places.map(place => {
    water.any(cell => place.site.is_reached_from(cell) and reach.route_from(cell) is not none)
  })
}

test "every delta has five villages and a sea, three only near high water, and can be finished" {
  set_time_limit(10m)
  for number in 1..=delta_count {
    made = generate(number)
    expect (number, made.places.count(place => place.site.kind == :village)) == (number, 5)
    expect (number, made.places.count(place => place.site.kind == :sea)) == (number, 1)
    expect made.bed.at(made.start) >= bed.draft
    expect (number, open_at(made, 39)) == (number, [true, true, false, true, false, false])

    var trip = Voyage(made)
    expect (number, trip.arrivals.size) == (number, 0)
    for place, delta.Place { site, .. } in trip.delta.places {
      warns = Rumor { place, site, middle: site.cell.middle() }.needs_high_water(trip)
      expect (number, place, warns) == (number, place, place is 2 | 4 | 5)
    }

    finish(edit trip)
    expect (number, trip.arrivals.size, trip.groundings.size) == (number, 6, 0)
  }
}

test "a number always gives the same delta, and the next number another" {
  expect generate(7) == generate(7)
  expect generate(7).bed != generate(8).bed
}

// A voyage is restored by replaying it, so one inch in a bed can spoil a chart that someone has
// saved. If this fails, change the number only if that's acceptable.
test "no delta has changed since voyages were first saved" {
  set_time_limit(10m)
  var checksum = 0
  for number in 1..=delta_count {
    made = generate(number)
    spots = [made.start] + made.places.map(place => place.site.cell)
    depths = made.start.around(200).map(cell => Int(made.bed.at(cell)))
    for value in depths + spots.flat_map(cell => [Int(cell.x), cell.y]) {
      checksum = (checksum * 331 + value).floor_mod(1_000_000_007)
    }
  }

  expect checksum == 597476617
}
