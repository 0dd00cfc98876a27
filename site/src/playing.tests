// Steps and questions that the page's tests share.
import test_tabs { BrowserTab, TestFile, css, open_blank_tab, wait }
import ./chart_view
import ./lookout/camera { Camera }
import ./lookout_view { setback }
import ./rules/grid { Point }
import ./rules/network
import ./rules/terrain
import ./rules/voyage { Act, Voyage }
import ./stored { journal_of, shelf_text, store_text }
import ./viewport { Viewport }

pub const too_far = "The line won't reach that far."

// A delta at four frames a second. The boat then goes 0.625 lengths a frame. Frames are slow to
// draw without a GPU, so the scenery is held still.
pub fn set_out(
  saved: Str? = none,
  number: terrain.Number = 1,
  by_touch: Bool = false,
) -> BrowserTab {
  tab = open_blank_tab()
  if by_touch { tab.add_touch_screen() }
  tab.set_frame_rate(4)
  tab.set_reduced_motion(true)
  if saved is some(text) { store_text(tab, text) }
  tab.visit("/?delta={number}")
  wait(500ms)
  tab
}

// Opens the page on a voyage through delta no. 1.
pub fn take_up(trip: Voyage, heading: F64 = 0.0, by_touch: Bool = false) -> BrowserTab {
  saved = shelf_text([journal_of(1, trip, heading)])
  set_out(saved: saved, by_touch: by_touch)
}

// A voyage through delta no. 1.
pub fn after(acts: [Act]) -> Voyage {
  var trip = Voyage(terrain.generate(1))
  for act in acts { _ = trip.perform(act) }
  trip
}

pub fn move_to(tab: BrowserTab, number: terrain.Number) {
  tab.click("Another delta")
  tab.type("Delta number", "{number}")
  tab.click("Set out")
}

// Starts delta no. 1 again.
pub fn tear_up(tab: BrowserTab) {
  tab.click("Another delta")
  tab.click("Start no. 1 again")
  tab.click("Tear it up")
}

// Names the open chart, and closes the dialog.
pub fn name_chart(tab: BrowserTab, name: Str) {
  tab.click("Another delta")
  tab.type("Name this chart", name)
  tab.click("Save name")
  tab.click("Stay here")
}

// What Another delta has in its field, and in its list.
pub fn names(tab: BrowserTab) -> (Text, List<Text>) {
  tab.click("Another delta")
  shown = (tab.value("Name this chart"), tab.texts(css(".named li")))
  tab.click("Stay here")
  shown
}

// The browser encodes the picture in real time, and any wait on the page's clock may be over
// sooner. So it's the test's own time limit that ends this, if no picture comes.
pub fn download_chart(tab: BrowserTab) -> TestFile {
  earlier = tab.downloads().size
  tab.click("Download chart")
  while tab.downloads().size == earlier { wait(250ms) }
  tab.downloads()[earlier]
}

pub fn text_of(tab: BrowserTab, selector: Str) -> Text { tab.texts(css(selector)).join(" | ") }

// The chart's label, which says how many depths it has.
pub fn chart_label(tab: BrowserTab) -> Text { tab.name_of(css(".chart canvas")) }

pub fn hour_and_depths(tab: BrowserTab) -> Text { "{text_of(tab, ".hour")}. {chart_label(tab)}" }

pub fn shows(tab: BrowserTab, notice: Str) -> Bool { tab.screen().contains(notice) }

// The first high water is three hours after the start, and a wait passes that much in a second.
pub fn wait_for_high_water(tab: BrowserTab) {
  tab.click("Wait for high water at 10:06")
  wait(1500ms)
}

pub fn hold_key(tab: BrowserTab, key: Str, time: Duration) {
  tab.key_down(key)
  wait(time)
  tab.key_up(key)
  wait(500ms)
}

// The pixel is counted from the target's top left corner.
pub fn click_at(tab: BrowserTab, target: Str, pixel: Point) {
  tab.point_at(target, pixel.x, pixel.y)
  tab.pointer_down()
  tab.pointer_up()
}

pub fn click_view(tab: BrowserTab, pixel: Point) { click_at(tab, css(".lookout canvas"), pixel) }

// Where a point on the water is in the view, from a boat that faces north.
pub fn pixel_in_view(tab: BrowserTab, x: F64, y: F64, boat: Point = network.head) -> Point {
  box = tab.bounding_box(css(".lookout canvas"))
  eye = Camera(Point { ..boat, y: boat.y + setback }, 0.0, Point { x: box.width, y: box.height })
  eye.project(Point { x, y })
}

// The pixel that's straight ahead, and this share of the way down the view.
pub fn pixel_ahead(tab: BrowserTab, share: F64) -> Point {
  box = tab.bounding_box(css(".lookout canvas"))
  Point { x: box.width / 2.0, y: box.height * share }
}

// Water that's just under the horizon, and out of the line's reach.
pub fn far_water(tab: BrowserTab) -> Point { pixel_ahead(tab, 0.45) }

// Where a point is on the chart, as it's framed around the boat.
pub fn pixel_on_chart(
  tab: BrowserTab,
  x: F64,
  y: F64,
  scale: F64 = chart_view.first_scale,
  boat: Point = network.head,
) -> Point {
  box = tab.bounding_box(css(".chart canvas"))
  Viewport(scale).frame(Point { x: box.width, y: box.height }, boat).pixel_of(Point { x, y })
}

pub fn click_on_chart(
  tab: BrowserTab,
  x: F64,
  y: F64,
  scale: F64 = chart_view.first_scale,
  boat: Point = network.head,
) {
  click_at(tab, css(".chart canvas"), pixel_on_chart(tab, x, y, scale: scale, boat: boat))
}

const chart_colors: List<(Text, Int, Int, Int)> = [
  ("paper", 244, 234, 208), ("pale", 214, 222, 208), ("sand", 220, 178, 115),
  ("green", 180, 218, 184), ("blue", 134, 189, 209), ("marsh", 211, 212, 160), ("red", 165, 50, 31),
  ("ink", 58, 45, 32), ("violet", 129, 64, 168), ("yellow", 255, 210, 31),
]

// The name of the chart's color that's nearest to what's drawn at a point.
pub fn color_on_chart(
  tab: BrowserTab,
  x: F64,
  y: F64,
  scale: F64 = chart_view.first_scale,
  boat: Point = network.head,
) -> Text {
  wait(250ms)
  at = pixel_on_chart(tab, x, y, scale: scale, boat: boat)
  seen = tab.color_at(css(".chart canvas"), at.x, at.y)
  nearest = chart_colors.min_by(
    ((_, r, g, b)) => (seen.r - r).abs() + (seen.g - g).abs() + (seen.b - b).abs()
  )
  (nearest else panic("there are no colors")).0
}
