fn named(value: Text, set_at: Int) -> Setting<Text> { Setting { value, set_at } }

test "a change is later than what it replaces, whatever the clock says" {
  expect named("Mud", 9).changed_to("Silt", 50) == named("Silt", 50)
  expect named("Mud", 9).changed_to("Silt", each(0, 9)) == named("Silt", 10)
}

test "a setting gives way only to one that's later" {
  expect named("Mud", 9).or_later(named("Silt", 10)) == named("Silt", 10)
  expect named("Mud", 9).or_later(named("Silt", each(0, 9))) == named("Mud", 9)
}
