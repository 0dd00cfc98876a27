// Steps and questions that the page's tests share.
import test_tabs { BrowserTab, TestFile, css, open_blank_tab, wait }
import ./chart_view
import ./rules/grid { Point }
import ./rules/journal { Journal }
import ./rules/network
import ./rules/terrain
import ./rules/voyage { Act, Voyage }
import ./viewport { Viewport }
import ./stored { shelf_text, store_text }

// A delta at four frames a second. The boat then goes 0.625 lengths a frame. Frames are slow to
// draw without a GPU, so the scenery is held still.
pub fn set_out(
  saved: Str? = none,
  number: terrain.Number = 1,
  by_touch: Bool = false,
) -> BrowserTab {
  tab = open_blank_tab()
  if by_touch { tab.add_touch_screen() }
  tab.set_frame_rate(4)
  tab.set_reduced_motion(true)
  if saved is some(text) { store_text(tab, text) }
  tab.visit("/?delta={number}")
  wait(500ms)
  tab
}

// Opens the page on a voyage through delta no. 1.
pub fn take_up(trip: Voyage, heading: F64 = 0.0, by_touch: Bool = false) -> BrowserTab {
  saved = shelf_text([Journal.of(1, trip, heading)])
  set_out(saved: saved, by_touch: by_touch)
}

// A voyage through delta no. 1.
pub fn after(acts: [Act]) -> Voyage {
  var trip = Voyage(terrain.generate(1))
  for act in acts { _ = trip.perform(act) }
  trip
}

pub fn move_to(tab: BrowserTab, number: terrain.Number) {
  tab.click("Another delta")
  tab.type("Delta number", "{number}")
  tab.click("Set out")
}

// Starts delta no. 1 again.
pub fn tear_up(tab: BrowserTab) {
  tab.click("Another delta")
  tab.click("Start no. 1 again")
  tab.click("Tear it up")
}

// Names the open chart, and closes the dialog.
pub fn name_chart(tab: BrowserTab, name: Str) {
  tab.click("Another delta")
  tab.type("Name this chart", name)
  tab.click("Save name")
  tab.click("Stay here")
}

// The browser encodes the picture in real time, and any wait on the page's clock may be over
// sooner. So it's the test's own time limit that ends this, if no picture comes.
pub fn download_chart(tab: BrowserTab) -> TestFile {
  earlier = tab.downloads().size
  tab.click("Download chart")
  while tab.downloads().size == earlier { wait(250ms) }
  tab.downloads()[earlier]
}

pub fn text_of(tab: BrowserTab, selector: Str) -> Text { tab.texts(css(selector)).join(" | ") }

pub fn shows(tab: BrowserTab, notice: Str) -> Bool { tab.screen().contains(notice) }

// The first high water is three hours after the start, and a wait passes that much in a second.
pub fn wait_for_high_water(tab: BrowserTab) {
  tab.click("Wait for high water at 10:06")
  wait(1500ms)
}

pub fn hold_key(tab: BrowserTab, key: Str, time: Duration) {
  tab.key_down(key)
  wait(time)
  tab.key_up(key)
  wait(500ms)
}

// Where a point is on the chart, as it's framed around the boat.
pub fn pixel_on_chart(
  tab: BrowserTab,
  x: F64,
  y: F64,
  scale: F64 = chart_view.first_scale,
  boat: Point = network.head,
) -> Point {
  box = tab.bounding_box(css(".chart canvas"))
  Viewport(scale).frame(Point { x: box.width, y: box.height }, boat).pixel_of(Point { x, y })
}

pub fn click_on_chart(
  tab: BrowserTab,
  x: F64,
  y: F64,
  scale: F64 = chart_view.first_scale,
  boat: Point = network.head,
) {
  at = pixel_on_chart(tab, x, y, scale: scale, boat: boat)
  tab.point_at(css(".chart canvas"), at.x, at.y)
  tab.pointer_down()
  tab.pointer_up()
}

const chart_colors: List<(Text, Int, Int, Int)> = [
  ("paper", 244, 234, 208), ("pale", 214, 222, 208), ("sand", 220, 178, 115),
  ("green", 180, 218, 184), ("blue", 134, 189, 209), ("marsh", 211, 212, 160), ("red", 165, 50, 31),
  ("ink", 58, 45, 32), ("violet", 129, 64, 168), ("yellow", 255, 210, 31),
]

// The name of the chart's color that's nearest to what's drawn at a point.
pub fn color_on_chart(
  tab: BrowserTab,
  x: F64,
  y: F64,
  scale: F64 = chart_view.first_scale,
  boat: Point = network.head,
) -> Text {
  wait(250ms)
  at = pixel_on_chart(tab, x, y, scale: scale, boat: boat)
  seen = tab.color_at(css(".chart canvas"), at.x, at.y)
  nearest = chart_colors.min_by(
    ((_, r, g, b)) => (seen.r - r).abs() + (seen.g - g).abs() + (seen.b - b).abs()
  )
  (nearest else panic("there are no colors")).0
}
