test "a name loses the spaces at its ends, and no others" {
  expect read_name("  Heron  Reach ") == "Heron  Reach"
  expect read_name("\u{3000}\tMud\u{a0}") == "Mud"
  expect read_name(each("", "   ")) is none
}

test "a name may have 30 characters, however many bytes those take" {
  character = each("W", "É", "E\u{301}", "🦆", "👩\u{200d}🌾")
  expect read_name("  {character.repeat(30)} ") == character.repeat(30)
  expect read_name(character.repeat(31)) fails TooLong { characters: 31 }
}
