import test_tabs { css, open_tab, wait }

with test_tabs

test "holding Space pours tea into the first cup" {
  tab = open_tab("/")
  tab.resize(1280, 800)
  wait(100ms)
  expect tab.color_at(css("#scene"), 785.0, 570.0).b > 200
  tab.key_down("space")
  wait(1800ms)
  expect tab.color_at(css("#scene"), 785.0, 575.0).b < 80
}
