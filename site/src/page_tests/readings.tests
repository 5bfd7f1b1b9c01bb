// What the page says of the air under the pointer, or in Look's pin.
import test_tabs { BrowserTab, TestColor, css, wait }
import ../scenes { Scene }
import ../weather { Weather }
import ./helpers/colors { draw_frame, open_and_draw }
import ./helpers/places { pixel_of }
import ./helpers/pointers { point, tap_with }
import ./helpers/tabs { balanced_account, open_page, pick, scene_titles }

with test_tabs

fn is_gold(seen: TestColor) -> Bool { seen.r > 230 and seen.g > 200 and seen.b < 100 }

// Whether there's gold on both sides of a place, and none at the place itself, as a puff would
// have.
fn has_ring(tab: BrowserTab, column: Int, meters: Int) -> Bool {
  draw_frame(tab)
  (x, y) = pixel_of(tab, column, meters)
  [-8.0, 0.0, 7.0].map(off => is_gold(tab.color_at(css("canvas"), x + off, y)))
    == [true, false, true]
}

test "pointing at the lens says why it's there" {
  set_time_limit(20m)
  tab = open_and_draw()
  point(tab, 100, 4650)
  wait(400ms)
  expect tab.is_visible("This air is rising and cooling, so its vapor is turning to cloud.")
  expect tab.texts(css(".figures"))
    == ["4,634 m · -12.1 °C · vapor 1,966 of 1,966 mg/m³ · cloud 208 mg/m³"]
  point(tab, 134, 4700)
  wait(400ms)
  expect tab.is_visible("This air is sinking and warming, so its cloud is turning to vapor.")
}

test "air that's barely freezing reads as zero degrees, with no minus sign" {
  set_time_limit(20m)
  columns = Weather(Scene.summit.landscape()).sky.columns
  x = columns.find_where(column => column.cells.any(cell => -5 < cell.temperature() < 0))
    else panic("no air is barely freezing")

  tab = open_page()
  point(tab, x, 2780)
  wait(400ms)
  expect tab.has_text(css(".figures"), "· 0.0 °C ·")
}

test "a finger pins the lens with Look, and the reading stays while the world goes on untouched" {
  set_time_limit(20m)
  (tab, untouched) = (open_page(), open_page())
  expect tab.texts(css("[aria-pressed=true]")) == ["Mountain"]
  tab.tap("Look")
  expect tab.has_text(css(".hint"), "Click, tap or press Space to pin a place")
  (x, y) = pixel_of(tab, 100, 4650)
  tab.finger_down(css("canvas"), x, y)
  tab.finger_up()
  wait(5s)
  expect tab.is_visible("This air is rising and cooling, so its vapor is turning to cloud.")
  expect balanced_account(tab) == balanced_account(untouched)
  expect has_ring(tab, 100, 4650)
  expect scene_titles(tab).size == 6 and tab.stored_keys(:local).is_empty()
}

test "a pin's reading follows a change of wind and outlasts a pause, until another tool is chosen" {
  set_time_limit(20m)
  tab = open_page()
  tap_with(tab, "Look", 210, 4650)
  wait(300ms)
  expect tab.is_visible("This air is sinking and warming, so its cloud is turning to vapor.")
  tab.hover("Wind")
  tab.type("Wind", "60")
  wait(15s)
  expect tab.is_visible("This air is sinking and warming, so it stays clear.")

  tab.click("Pause")
  expect has_ring(tab, 210, 4650) and tab.count(css(".figures")) == 1
  tab.click("Puffs")
  expect not has_ring(tab, 210, 4650) and tab.count(css(".figures")) == 0
}

test "a pin inside the summit reads nothing, until a new scene brings air there" {
  set_time_limit(20m)
  tab = open_page()
  tap_with(tab, "Look", 124, 1000)
  point(tab, 100, 4650)
  wait(400ms)
  expect tab.count(css(".figures")) == 0
  pick(tab, "Empty plain")
  wait(400ms)
  expect tab.is_visible("This air is level, and can hold all its vapor.")
}

test "the air is level at the top of the lens, between where it rises and where it sinks" {
  set_time_limit(20m)
  tab = open_page()
  stories = [
    (118, "This air is rising and cooling, so its vapor is turning to cloud."),
    (119, "This air is level, so it's keeping its cloud."),
    (120, "This air is level, so it's keeping its cloud."),
    (121, "This air is sinking and warming, so its cloud is turning to vapor."),
  ]

  for (column, story) in stories {
    point(tab, column, 4900)
    wait(400ms)
    expect tab.texts(css(".story")) == [story]
    if column is 119 | 120 { expect tab.has_text(css(".figures"), "4,897 m · -13.8 °C") }
  }
}
