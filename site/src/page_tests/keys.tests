// Using the picture with a keyboard.
import random
import test_tabs { BrowserTab, css, wait }
import ../hand { Tool }
import ./helpers/colors { color, draw_frame, is_blue, open_and_draw }
import ./helpers/places { pixel_of }
import ./helpers/pointers { is_buried }
import ./helpers/tabs { open_page, saved }

with test_tabs

test "with only a keyboard, a person can reach the sky, read the lens and raise a peak" {
  set_time_limit(20m)
  tab = open_page()
  expect not tab.is_visible(css(".keys"))
  tab.press("tab")
  expect tab.is_focused(css("canvas"))
  wait(400ms)
  expect tab.is_visible(css(".keys"))
  expect tab.is_visible("This air is sinking and warming, so its cloud is turning to vapor.")

  for _ in 0..14 { tab.press("right") }
  marker = tab.bounding_box(css(".marker"))
  expect (marker.x + marker.width / 2 - pixel_of(tab, 199, 0).0).abs() < 2
  tab.press("space")
  expect is_buried(tab, 199, 3500) and not is_buried(tab, 160, 3500)
}

test "each tool does just the same under the keys as under the mouse" {
  set_time_limit(20m)
  tool = each(Tool.all)
  (mouse, keys) = (open_page(), open_page())
  for tab in [mouse, keys] {
    tab.resize(500, 400)
    tab.click(tool.label)
  }

  // A key moves the marker a fiftieth of the way across the window.
  var x = 250.0, y = 120.0, rng = random.new(Int(tool))
  mouse.point_at(css("canvas"), x, y)
  keys.focus(css("canvas"))
  mouse.pointer_down()
  keys.key_down("space")
  for moves in 1..=12 {
    (key, across, down) = [("left", -10.0, 0.0), ("down", 0.0, 8.0)][rng.below(2)]
    (x, y) = (x + across, y + down)
    mouse.point_at(css("canvas"), x, y)
    keys.press(key)
    wait(200ms)
    if moves < 8 { keys.key_repeat("space") }
    if moves == 8 {
      mouse.pointer_up()
      keys.key_up("space")
    }
  }

  expect keys.count(css(".figures")) == 1
  expect keys.texts(css("header")) == mouse.texts(css("header"))
}

// The readouts can't show a puff.
test "a key lets a puff go at the marker" {
  set_time_limit(20m)
  tab = open_and_draw(is_paused: true)
  expect is_blue(color(tab, 51, 4480))
  tab.click("Puffs")
  for _ in 0..15 { tab.press_in(css("canvas"), "left") }
  tab.press("enter")
  tab.press("tab")
  expect not tab.is_visible(css(".marker"))
  draw_frame(tab)
  puff = color(tab, 51, 4480)
  expect puff.g > puff.r + 40 and puff.g > puff.b
}

test "the keys set a pin and drag it, and it stays when they move on" {
  set_time_limit(20m)
  tab = open_page()
  tab.press_in("Look", "enter")
  tab.focus(css("canvas"))
  tab.key_down("space")
  for _ in 0..5 { tab.press("left") }
  tab.key_up("space")

  // The pin's ring is 20 pixels across, and has to show inside the marker's 2 of border.
  expect tab.bounding_box(css(".marker")).width >= 24
  for _ in 0..5 { tab.press("right") }
  tab.press("tab")
  wait(400ms)
  expect tab.is_visible("This air is rising and cooling, so its vapor is turning to cloud.")
}

fn is_ring_at(tab: BrowserTab, x: F64, y: F64) -> Bool {
  ring = tab.bounding_box(css(".marker"))
  (ring.x + ring.width / 2 - x).abs() < 0.1 and (ring.y + ring.height / 2 - y).abs() < 0.1
}

fn press_repeatedly(tab: BrowserTab, key: Str, times: Int) {
  for _ in 0..times { tab.press(key) }
}

test "on a phone, two arrows with Space held are still a tap, and three are a drag" {
  set_time_limit(20m)
  tab = open_page(screen: :phone)
  tab.press("tab")
  press_repeatedly(tab, "down", 15)
  expect is_ring_at(tab, 195, 480)

  tab.key_down("space")
  press_repeatedly(tab, "left", 2)
  tab.key_up("space")
  expect tab.stored_keys(:local).is_empty()

  tab.key_down("space")
  press_repeatedly(tab, "right", 3)
  tab.key_up("space")
  expect saved(tab).terrain.heights[124] == 593
}

test "the white ring ignores keys with Ctrl or Alt, and stops at the edges" {
  set_time_limit(20m)
  tab = open_page()
  for key in ["tab", "ctrl+left", "alt+down", "ctrl+space"] { tab.press(key) }
  expect is_ring_at(tab, 382.5, 146.1) and tab.stored_keys(:local).is_empty()

  press_repeatedly(tab, "left", 30)
  press_repeatedly(tab, "up", 20)
  expect is_ring_at(tab, 0, 0)
  tab.press("right")
  expect is_ring_at(tab, 15.3, 0)
}
