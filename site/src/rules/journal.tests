import ./old_hand { explore }

test "a whole voyage is restored exactly" {
  trip = explore(2, 6)
  saved = json.encode(Journal { number: 2 }.with_acts_of(trip))
  expect json.decode<Journal>(saved).replay() == trip
}

test "any list of acts can be replayed" (number: terrain.Number, acts: List<Code>) {
  expect Journal { number, acts }.replay().acts.map(encode) == acts
}
