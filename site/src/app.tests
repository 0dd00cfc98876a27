import test_tabs { css }
import ./playing { set_out }

with test_tabs

test "the boatman looks out on brown water under a blue sky" {
  tab = set_out()
  sky = tab.color_at(css(".lookout canvas"), 20.0, 3.0)
  water = tab.color_at(css(".lookout canvas"), 200.0, 400.0)
  expect sky.b > sky.r and water.r > water.g > water.b
}
