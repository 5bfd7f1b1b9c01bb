// Mountain, Damp, Dry and Puffs. The tests of Look are in readings.tests.
import test_tabs { BrowserTab, css, wait }
import ./helpers/colors { color, draw_frame, is_blue, is_ground, is_white, open_and_draw, row }
import ./helpers/pointers { click_at, is_buried, point, tap_with }
import ./helpers/tabs { open_page, pick_and_wait, saved }

with test_tabs

test "dragging draws a skyline, and moving the pointer afterward doesn't" {
  set_time_limit(20m)
  tab = open_and_draw()
  point(tab, 180, 1500)
  tab.pointer_down()
  point(tab, 230, 1500)
  tab.pointer_up()
  point(tab, 205, 3500)
  draw_frame(tab)
  expect is_ground(color(tab, 205, 1250)) and is_blue(color(tab, 205, 2300))
}

test "the brushes clear one lens, and bring it back" {
  set_time_limit(20m)
  tab = open_and_draw()
  tap_with(tab, "Dry", 118, 5000)
  expect tab.is_visible("Brush a layer to dry it. Its cloud lasts until the dry air arrives.")
  tab.click("Mountain")
  wait(4s)
  draw_frame(tab)
  expect is_blue(color(tab, 118, 5000))

  tap_with(tab, "Damp", 118, 5000)
  wait(4s)
  draw_frame(tab)
  expect is_white(color(tab, 118, 5050))
}

test "a brush lights up its layer, and the gauge, before any water has arrived" {
  set_time_limit(20m)
  tab = open_and_draw()
  before = color(tab, 60, 7100)
  tab.click("Damp")
  point(tab, 20, 7000)
  tab.pointer_down()
  draw_frame(tab)
  expect color(tab, 60, 7100).g > before.g + 40
  expect color(tab, 7, 6950).g > color(tab, 11, 6950).g + 8
}

test "a puff appears where it's let go" {
  set_time_limit(20m)
  tab = open_and_draw()
  tap_with(tab, "Puffs", 20, 7000)
  draw_frame(tab)
  puff = color(tab, 32, 7040)
  expect puff.g > puff.b
}

test "choosing Mountain in the middle of a brush stroke raises no mountain" {
  set_time_limit(20m)
  tab = open_page()
  tab.click("Damp")
  point(tab, 200, 5000)
  tab.pointer_down()
  wait(200ms)
  tab.press_in("Mountain", "enter")
  wait(200ms)
  tab.pointer_up()
  expect is_buried(tab, 124, 2000) and not is_buried(tab, 200, 2000)
}

test "a right click draws nothing, where a left click raises a peak" {
  set_time_limit(20m)
  tab = open_page()
  pick_and_wait(tab, "Empty plain")
  tab.right_click(css("canvas"))
  expect tab.stored_keys(:local).is_empty()
  tab.click(css("canvas"))
  expect (saved(tab).terrain.heights[128] - 2530).abs() <= 30
}

// Empty plain's own damp layers end below layer 53.
fn high_damp_layers(tab: BrowserTab) -> List<Int> {
  layers = saved(tab).layers
  List.filled_by(27, k => 53 + k).filter(layer => layers[layer] > 140)
}

fn hold_at(tab: BrowserTab, column: Int, meters: Int, time: Duration) {
  point(tab, column, meters)
  tab.pointer_down()
  wait(time)
  tab.pointer_up()
}

test "Damp gets wider and stronger as it's held, but only for the first few seconds" {
  set_time_limit(20m)
  tab = open_page()
  pick_and_wait(tab, "Empty plain")
  tap_with(tab, "Damp", 20, 6550)
  expect (saved(tab).layers[65] - 900).abs() <= 10
  expect high_damp_layers(tab) == List.filled_by(15, k => 58 + k)

  hold_at(tab, 20, 6550, 3s)
  held = saved(tab)
  expect held.layers[65] == 960 and high_damp_layers(tab) == List.filled_by(23, k => 54 + k)
  hold_at(tab, 20, 6550, 13s)
  expect saved(tab) == held
}

test "the example in README.md sends puffs through a new lens, which stays" {
  set_time_limit(20m)
  tab = open_page()
  pick_and_wait(tab, "Empty plain")
  click_at(tab, 128, 2000)
  wait(5s)
  draw_frame(tab)
  expect is_white(color(tab, 122, 4540)) and is_blue(color(tab, 118, 6460))

  tab.click("Damp")
  hold_at(tab, 20, 6000, 2s)
  wait(5s)
  draw_frame(tab)
  expect is_white(color(tab, 118, 6460)) and row(tab, 108, 128, 6240).all(is_white)

  tab.click("Puffs")
  point(tab, 20, 6000)
  tab.pointer_down()
  wait(4s)
  draw_frame(tab)
  expect is_white(color(tab, 118, 6460)) and is_blue(color(tab, 165, 6460))
  expect row(tab, 108, 128, 6240).count(seen => not is_white(seen)) >= 3
}
