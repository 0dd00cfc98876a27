import test_tabs { BrowserTab, TestColor, css, wait }
import ./rules/grid { Cell }
import ./playing { after, set_out, take_up, wait_for_high_water }
import ./stored { save_elsewhere }

with test_tabs

const start = Point { x: 56.0, y: 118.0 }

// Where a point on the water is, as it's seen from a boat that faces north.
fn pixel_in_view(tab: BrowserTab, x: F64, y: F64, boat: Point = start) -> Point {
  box = tab.bounding_box(css(".lookout canvas"))
  eye = Camera(Point { ..boat, y: boat.y + setback }, 0.0, Point { x: box.width, y: box.height })
  eye.project(Point { x, y })
}

pub fn click_on_water(tab: BrowserTab, x: F64, y: F64, boat: Point = start) {
  at = pixel_in_view(tab, x, y, boat: boat)
  tab.point_at(css(".lookout canvas"), at.x, at.y)
  tab.pointer_down()
  tab.pointer_up()
}

// The color that's `above` pixels over a point on the water.
fn color_over(tab: BrowserTab, x: F64, y: F64, above: F64 = 0.0) -> TestColor {
  wait(250ms)
  at = pixel_in_view(tab, x, y)
  tab.color_at(css(".lookout canvas"), at.x, at.y - above)
}

test "a tag is green over enough water, and red over too little" {
  tab = set_out()
  wait_for_high_water(tab)
  tab.press("q")
  tab.press("e")
  expect color_over(tab, 54.0, 114.0, above: 29.0) == TestColor { r: 31, g: 90, b: 96, a: 255 }
  expect color_over(tab, 58.0, 114.0, above: 29.0) == TestColor { r: 165, g: 50, b: 31, a: 255 }
}

// Mud is grayer than the water.
fn is_mud(color: TestColor) -> Bool { color.r - color.b < 56 }

test "the flood covers a mud bank" {
  tab = set_out()
  expect is_mud(color_over(tab, 59.5, 114.2)) and not is_mud(color_over(tab, 54.0, 114.2))
  wait_for_high_water(tab)
  expect not is_mud(color_over(tab, 59.5, 114.2))
}

test "another delta has another view, though the hour and the boat's place are the same" {
  tab = set_out()
  before = List.filled_by(9, x => color_over(tab, F64(52 + x), 113.0))
  tab.click("Another delta")
  tab.type("Delta number", "2")
  tab.click("Set out")
  expect List.filled_by(9, x => color_over(tab, F64(52 + x), 113.0)) != before
}

test "with the scenery moving, a cast plays out and leaves its tag" {
  tab = set_out()
  tab.set_reduced_motion(false)
  tab.press("q")
  wait(1500ms)
  expect color_over(tab, 54.0, 114.0, above: 29.0) == TestColor { r: 31, g: 90, b: 96, a: 255 }
}

test "another tab's voyage replaces the tags, though its clock reads the same" {
  green = TestColor { r: 31, g: 90, b: 96, a: 255 }
  tab = take_up(after([:cast(Cell { x: 54, y: 114 })]))
  expect color_over(tab, 54.0, 114.0, above: 29.0) == green
  save_elsewhere(tab, after([:wait(2)]))
  expect color_over(tab, 54.0, 114.0, above: 29.0) != green
}
