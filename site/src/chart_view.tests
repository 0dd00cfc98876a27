import test_tabs { css }
import ./playing { color_on_chart, pixel_on_chart, set_out, text_of }

with test_tabs

test "the chart is blank until it's sounded, and one reading leaves it pale" {
  tab = set_out()
  expect color_on_chart(tab, 53.3, 115.6) == "paper"
  tab.press("q")
  expect color_on_chart(tab, 53.3, 115.6) == "pale"
  expect tab.name_of(css(".chart canvas")) == "Your chart, with 1 depth"
}

test "the boat is marked where it is, and moves with the paper when that's dragged" {
  tab = set_out()
  expect color_on_chart(tab, 56.0, 118.0) == "red"
  (from, to) = (pixel_on_chart(tab, 50.0, 100.0), pixel_on_chart(tab, 54.0, 100.0))
  tab.point_at(css(".chart canvas"), from.x, from.y)
  tab.pointer_down()
  tab.point_at(css(".chart canvas"), to.x, to.y)
  tab.pointer_up()
  expect color_on_chart(tab, 56.0, 118.0) == "paper" and color_on_chart(tab, 60.0, 118.0) == "red"
  expect text_of(tab, ".hour") == "Day 1, 07:00"
}
