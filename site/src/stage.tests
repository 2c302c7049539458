import test_tabs { css, open_tab, wait }

with test_tabs

test "the slabs are brown wood, green glass and gray stone, from left to right" {
  tab = open_tab("/")
  wait(100ms)
  top = css("#countertop")
  box = tab.bounding_box(top)
  [wood, glass, stone] = [0.2, 0.5, 0.8].map(
    x => tab.color_at(top, x * box.width, box.height / 2.0)
  ) else panic("there are three")
  expect wood.r > wood.g + 15 and wood.g > wood.b
  expect glass.g > glass.r + 30
  expect (stone.r - stone.b).abs() < 15 and stone.a == 255
}
