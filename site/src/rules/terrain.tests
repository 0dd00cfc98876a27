import ./bed { Reach }
import ./tide

// Which of the places a boat could get within hail of, if the tide stood at this height.
fn open_at(made: Delta, height: tide.Height) -> List<Bool> {
  reach = Reach(made.bed, made.start, height)
  made.places.map(place => {
    finishes = match place.site.kind {
      :village => place.site.cell.around(3)
      :sea => List.filled_by(columns, x => Cell { x, y: open_sea_row })
    }

    finishes.any(cell => reach.route_from(cell) is not none)
  })
}

test "every delta has five villages and a sea, three of them only near high water" {
  set_time_limit(10m)
  for number in 1..=delta_count {
    made = generate(number)
    expect (number, made.places.count(place => place.site.kind == :village)) == (number, 5)
    expect (number, made.places.count(place => place.site.kind == :sea)) == (number, 1)
    expect made.bed.at(made.start) >= bed.draft
    expect (number, open_at(made, 39)) == (number, [true, true, false, true, false, false])
  }
}

test "a number always gives the same delta, and the next number another" {
  expect generate(7) == generate(7)
  expect generate(7).bed != generate(8).bed
}
