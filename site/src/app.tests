import test_tabs { css }
import ./playing { set_out, text_of }

with test_tabs

test "the boatman looks out on brown water under a blue sky" {
  tab = set_out()
  sky = tab.color_at(css(".lookout canvas"), 20.0, 3.0)
  water = tab.color_at(css(".lookout canvas"), 200.0, 400.0)
  expect sky.b > sky.r and water.r > water.g > water.b
}

test "at the start there's word of one village, and nothing is found" {
  tab = set_out()

  // The boat is at column 56 of row 118, and Saltpost is at column 75 of row 102.
  expect text_of(tab, ".places .rumored") == "Saltpost said to lie north-east"
  expect tab.count(css(".places li"), showing: "no word yet") == 5
  expect tab.count(css(".places .found")) == 0
}
