import test_tabs { css, open_tab, wait }

test "the boatman looks out on brown water under a blue sky" with test_tabs {
  tab = open_tab("/")
  wait(100ms)
  sky = tab.color_at(css(".lookout canvas"), 20.0, 3.0)
  water = tab.color_at(css(".lookout canvas"), 250.0, 420.0)
  expect sky.b > sky.r and water.r > water.g > water.b
}
