import test_tabs { BrowserTab, TestColor, css, wait }
import ./playing { after, move_to, pixel_in_view, set_out, take_up, wait_for_high_water }
import ./rules/grid { Cell }
import ./stored { save_elsewhere }

with test_tabs

// The color that's `above` pixels over a point on the water.
fn color_over(tab: BrowserTab, x: F64, y: F64, above: F64 = 0.0) -> TestColor {
  wait(250ms)
  at = pixel_in_view(tab, x, y)
  tab.color_at(css(".lookout canvas"), at.x, at.y - above)
}

test "a tag is green over enough water, and red over too little" {
  tab = set_out()
  wait_for_high_water(tab)
  tab.press("q")
  tab.press("e")
  expect color_over(tab, 54.0, 114.0, above: 29.0) == TestColor { r: 31, g: 90, b: 96, a: 255 }
  expect color_over(tab, 58.0, 114.0, above: 29.0) == TestColor { r: 165, g: 50, b: 31, a: 255 }
}

// Mud is grayer than the water.
fn is_mud(color: TestColor) -> Bool { color.r - color.b < 56 }

test "the flood covers a mud bank" {
  tab = set_out()
  expect is_mud(color_over(tab, 59.5, 114.2)) and not is_mud(color_over(tab, 54.0, 114.2))
  wait_for_high_water(tab)
  expect not is_mud(color_over(tab, 59.5, 114.2))
}

test "another delta has another view, though the hour and the boat's place are the same" {
  tab = set_out()
  before = List.filled_by(9, x => color_over(tab, F64(52 + x), 113.0))
  move_to(tab, 2)
  expect List.filled_by(9, x => color_over(tab, F64(52 + x), 113.0)) != before
}

test "with the scenery moving, a cast plays out and leaves its tag" {
  tab = set_out()
  tab.set_reduced_motion(false)
  tab.press("q")

  // The throw is over by then.
  wait(1500ms)
  expect color_over(tab, 54.0, 114.0, above: 29.0) == TestColor { r: 31, g: 90, b: 96, a: 255 }
}

test "another tab's voyage replaces the tags, though its clock reads the same" {
  green = TestColor { r: 31, g: 90, b: 96, a: 255 }
  tab = take_up(after([:cast(Cell { x: 54, y: 114 })]))
  expect color_over(tab, 54.0, 114.0, above: 29.0) == green
  save_elsewhere(tab, after([:wait(2)]))
  expect color_over(tab, 54.0, 114.0, above: 29.0) != green
}
