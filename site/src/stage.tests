import math { tau }
import test_tabs { css, open_tab, wait }
import ./helpers { color_over, described, open_counter, point_over }
import ./rules/plane { point, toward }

with test_tabs

test "the slabs are brown wood, green glass and gray stone, from left to right" {
  tab = open_tab("/")
  wait(100ms)
  top = css("#countertop")
  box = tab.bounding_box(top)
  [wood, glass, stone] = [0.2, 0.5, 0.8].map(
    x => tab.color_at(top, x * box.width, box.height / 2.0)
  ) else panic("there are three")
  expect wood.r > wood.g + 15 and wood.g > wood.b
  expect glass.g > glass.r + 30
  expect (stone.r - stone.b).abs() < 15 and stone.a == 255
}

test "the opening coins come to rest by themselves, and are drawn where they lie" {
  tab = open_tab("/")
  tab.set_frame_rate(5)
  expect described(tab) == "Tide, rolling on wood. Sol, settling on stone. Moon, spinning on glass."
  wait(18s)
  expect described(tab) == "Tide, heads on wood. Sol, heads on stone. Moon, heads on glass."
  gold = color_over(tab, 106, 8)
  expect gold.a == 255 and gold.r > gold.b + 60

  // The Sol's scallops are from 17 to 19 mm from its center.
  expect color_over(tab, 90, 6).a == 255 and color_over(tab, 85, 6).a == 0
}

test "nothing moves by itself for someone who has asked for less motion" {
  tab = open_counter()
  expect described(tab) == "Tide, heads on wood. Sol, heads on stone. Moon, heads on glass."
}

test "a rolling coin leaves a track, which fades" {
  tab = open_counter()
  tab.press("c")
  point_over(tab, -100, 0)
  tab.pointer_down()
  point_over(tab, 0, 0)
  tab.pointer_up()
  wait(600ms)
  tab.press("c")

  // It curves to one side or the other, so look right across its path.
  across = List.filled_by(41, i => F64(i) - 20.0)
  expect across.any(y => color_over(tab, -80, y).a > 0)
  wait(2s)
  expect across.all(y => color_over(tab, -80, y).a == 0)
}

test "a Sol that's said to show heads is drawn with its sixteen rays" {
  tab = open_counter()
  expect described(tab).contains("Sol, heads on stone")

  // This goes round its top face, and sums what repeats sixteen times, however it has turned.
  var rays = point(0, 0)
  for i in 0..48 {
    angle = tau * F64(i) / 48.0
    at = point(106, 6.1) + toward(angle) * 7.5
    rays += toward(16.0 * angle) * F64(color_over(tab, at.x, at.y).g) / 48.0
  }

  expect rays.length() > 7.0
}
