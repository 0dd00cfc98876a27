import ./rules/old_hand { explore }

fn news_after(places: Size) -> Text {
  trip = explore(1, places)
  on_arrival(trip.delta.places[places - 1].site, trip)
}

test "a village warns of a bar only if the next place is behind one that needs high water" {
  expect news_after(1).ends_with("Lantern End is said to lie west.")
  expect news_after(2)
    .ends_with("Eel Landing is said to lie east, over a bar that needs high water.")
  expect news_after(6) == "The water clears, and a swell lifts the bow."
}
