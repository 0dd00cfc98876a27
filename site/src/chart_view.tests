import test_tabs { css, wait }
import ./playing { click_on_chart, color_on_chart, pixel_on_chart, set_out, text_of }

with test_tabs

test "the chart is blank until it's sounded, and one reading leaves it pale" {
  tab = set_out()
  expect color_on_chart(tab, 53.3, 115.6) == "paper"
  tab.press("q")
  expect color_on_chart(tab, 53.3, 115.6) == "pale"
  expect tab.name_of(css(".chart canvas")) == "Your chart, with 1 depth"
}

test "the boat is marked where it is, and moves with the paper when that's dragged" {
  tab = set_out()
  expect color_on_chart(tab, 56.0, 118.0) == "red"
  (from, to) = (pixel_on_chart(tab, 50.0, 100.0), pixel_on_chart(tab, 54.0, 100.0))
  tab.point_at(css(".chart canvas"), from.x, from.y)
  tab.pointer_down()
  tab.point_at(css(".chart canvas"), to.x, to.y)
  tab.pointer_up()
  expect color_on_chart(tab, 56.0, 118.0) == "paper" and color_on_chart(tab, 60.0, 118.0) == "red"
  expect text_of(tab, ".hour") == "Day 1, 07:00"
  expect tab.has_text(css(".remark"), "Your boat needs 36 inches")
}

test "a click on the chart takes the boat there, but only through charted water" {
  tab = set_out()
  click_on_chart(tab, 54.0, 114.0)
  expect text_of(tab, ".remark")
    == "Your chart shows no way there on this tide. Sound further, or wait."
  tab.press("space")
  tab.press("q")
  click_on_chart(tab, 54.0, 114.0)
  expect text_of(tab, ".remark") == "Steering by your chart."
  wait(2s)

  // That's two casts, and six lengths.
  expect text_of(tab, ".hour") == "Day 1, 07:10"
  expect tab.has_text(css(".remark"), "Turn on Keep sounding")
}

test "a touch of the helm takes the boat back from the pilot" {
  tab = set_out()
  tab.press("space")
  click_on_chart(tab, 56.0, 100.0)
  expect text_of(tab, ".remark") == "Steering as near as your chart allows."
  tab.press("left")
  wait(2s)
  expect text_of(tab, ".hour") == "Day 1, 07:02"
}
