// Steps and questions that the page's tests share.
import test_tabs { BrowserTab, css, open_blank_tab, wait }

// Delta no. 1, at four frames a second. The boat then goes 0.625 lengths a frame. Frames are slow
// to draw without a GPU, so the scenery is held still.
pub fn set_out() -> BrowserTab {
  tab = open_blank_tab()
  tab.set_frame_rate(4)
  tab.set_reduced_motion(true)
  tab.visit("/?delta=1")
  wait(500ms)
  tab
}

pub fn text_of(tab: BrowserTab, selector: Str) -> Text { tab.texts(css(selector)).join(" | ") }

pub fn hold_key(tab: BrowserTab, key: Str, time: Duration) {
  tab.key_down(key)
  wait(time)
  tab.key_up(key)
  wait(500ms)
}
