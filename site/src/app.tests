// These open the page on a GPU that's drawn in software. That's slow, so the window is small, and
// nothing is drawn until a test looks.
import test_tabs { BrowserTab, TestColor, becomes_true, css, open_blank_tab, open_tab, role, wait }

with test_tabs

// In this window a column is 3 pixels wide, the plain is 370 pixels down, and a pixel is 20 meters
// high.
const window_width = 765
const window_height = 487

fn pixel_of(column: Int, meters: Int) -> (F64, F64) { (F64(column * 3), F64(370 - meters / 20)) }

fn open_undrawn() -> BrowserTab {
  tab = open_blank_tab()
  tab.add_gpu()
  tab.resize(window_width, window_height)
  tab.set_frame_rate(10)
  tab.visit("/")
  tab.set_gpu_drawing(false)
  tab
}

fn open_world(is_paused: Bool = false) -> BrowserTab {
  tab = open_undrawn()
  if is_paused { tab.click("Pause") }
  look(tab)
  tab
}

// Draws one frame.
fn look(tab: BrowserTab) {
  tab.set_gpu_drawing(true)
  wait(200ms)
  tab.set_gpu_drawing(false)
}

fn color(tab: BrowserTab, column: Int, meters: Int) -> TestColor {
  (x, y) = pixel_of(column, meters)
  tab.color_at(css("canvas"), x, y)
}

fn point(tab: BrowserTab, column: Int, meters: Int) {
  (x, y) = pixel_of(column, meters)
  tab.point_at(css("canvas"), x, y)
}

fn tap_with(tab: BrowserTab, tool: Str, column: Int, meters: Int) {
  tab.click(tool)
  point(tab, column, meters)
  tab.pointer_down()
  tab.pointer_up()
  wait(100ms)
}

fn is_blue(seen: TestColor) -> Bool { seen.b > seen.g + 15 and seen.b > seen.r + 40 }

fn is_brown(seen: TestColor) -> Bool { seen.r > seen.g + 10 and seen.g > seen.b }

fn is_ground(seen: TestColor) -> Bool { seen.g > seen.b + 10 }

fn is_coral(seen: TestColor) -> Bool { seen.r > seen.g + 80 }

fn is_white(seen: TestColor) -> Bool { min(seen.r, min(seen.g, seen.b)) > 170 }

fn flatten_range(tab: BrowserTab) {
  point(tab, 1, 0)
  tab.pointer_down()
  point(tab, 254, 0)
  tab.pointer_up()
}

test "a lighter wind brings the lee lens nearer, but not while it's paused" {
  set_time_limit(20m)
  tab = open_world()
  tab.click("Pause")
  tab.type("Wind", "60")
  expect tab.is_visible("60 km/h")
  wait(8s)
  look(tab)
  expect is_coral(color(tab, 120, 4890)) and is_blue(color(tab, 180, 4650))

  tab.click("Play")
  wait(8s)
  look(tab)
  expect is_white(color(tab, 180, 4650)) and is_blue(color(tab, 210, 4650))
}

fn account(tab: BrowserTab) -> List<Int> {
  tab.texts(css("dd")).filter_map(text => text.replace(",", "").to_int())
}

test "the explanation opens and closes" {
  tab = open_tab("/")
  tab.click("Why?")
  expect tab.has_text(css("dialog"), "The cloud is a place that the air goes through.")
  expect tab.has_text(css("dialog"), "Click, tap or press Space to set the pin")
  expect tab.has_text(css("dialog"), "The faint line is the freezing level")
  tab.click("Back to the hill")
  expect tab.count(css("dialog")) == 0
}

test "on a small phone, the explanation opens at its beginning" {
  set_time_limit(20m)
  tab = open_tab("/")
  tab.resize(375, 667)
  tab.click("Why?")
  expect tab.bounding_box(css("dialog h2")).y > tab.bounding_box(css("dialog")).y
}

fn expect_all_to_fit_a_phone(tab: BrowserTab) {
  for part in [css(".toolbar"), css(".account")] {
    box = tab.bounding_box(part)
    expect box.x >= 0 and box.x + box.width <= 390
  }

  controls = tab.bounding_boxes(css(".toolbar button, .toolbar input, .sliders span"))
  expect controls.size == 12 and controls[..5].all(tool => tool.y == controls[0].y)
  for index, box in controls {
    expect box.x >= 8 and box.x + box.width <= 382 and box.y + box.height <= 800
    expect not controls[..index].any(other => other.overlaps(box))
  }

  expect not tab.overflows_horizontally(css("html, footer, .toolbar, .toolbar button"))
}

test "on a phone the controls fit, and a finger raises a peak" {
  set_time_limit(20m)
  tab = open_world()
  tab.resize(390, 800)
  expect_all_to_fit_a_phone(tab)

  tab.finger_down(css("canvas"), 320, 410)
  tab.finger_up()
  look(tab)
  expect is_ground(tab.color_at(css("canvas"), 320, 470))
}

fn pick_scene(tab: BrowserTab, title: Str) {
  tab.click("Scenes")
  tab.click(title)
}

// Checks that the two sides agree, and returns the lines of the first.
fn water(tab: BrowserTab) -> Ledger {
  [vapor, cloud, lying, fallen, here, blown_in, blown_out, kept] =
    account(tab) else panic("a number is missing")
  expect vapor + cloud + lying + fallen == here and here == kept and kept == blown_in - blown_out
  Ledger { vapor, cloud, lying, fallen, blown_in, blown_out }
}

fn has_line(tab: BrowserTab, column: Int, meters: Int) -> Bool {
  (on, above, below) =
    (color(tab, column, meters), color(tab, column, meters + 80), color(tab, column, meters - 80))
  on.g > max(above.g, below.g) + 15
}

test "the freezing line follows the air that's there, and its label the air that's arriving" {
  set_time_limit(20m)
  tab = open_undrawn()
  tab.type("Temperature", "13")
  wait(2s)
  look(tab)
  expect has_line(tab, 20, 2000) and not has_line(tab, 20, 2780)
  expect has_line(tab, 230, 2780) and not has_line(tab, 230, 2000)

  label = tab.bounding_box(css(".freezing-level", text: "Freezing level 2,000 m"))
  expect (label.y + label.height - pixel_of(0, 2000).1).abs() < 2
}

test "there's a mark at the right edge for each 1,000 m, at that height" {
  set_time_limit(20m)
  tab = open_undrawn()
  expect tab.texts(css(".marks span")) == List.filled_by(7, k => "{k + 1},000 m")
  for k, box in tab.bounding_boxes(css(".marks span")) {
    expect (box.y + box.height / 2 - pixel_of(255, (k + 1) * 1000).1).abs() < 2
    expect box.x + box.width == F64(window_width)
    expect not box.overlaps(tab.bounding_box(css("header")))
  }
}

test "cold air blows in to the pin and turns its rain to snow, and a hot day melts all of that" {
  set_time_limit(20m)
  tab = open_undrawn()
  tap_with(tab, "Look", 110, 2100)
  wait(300ms)
  expect tab.has_text(css(".figures"), "2,071 m · 4.5 °C")
  expect tab.is_visible("The cloud here is thick enough to rain.")

  tab.type("Temperature", "8")
  expect tab.is_visible("Freezing level 1,230 m")
  wait(1s)
  expect tab.has_text(css(".figures"), "2,071 m · 4.5 °C")
  wait(9s)
  expect tab.has_text(css(".figures"), "2,071 m · -5.5 °C · vapor 3,310 of 3,310")
  expect tab.is_visible("The cloud here is thick enough to snow.")

  wait(60s)
  look(tab)
  snowy = [(104, 1250), (110, 1500), (116, 1700), (122, 2200)]
  expect snowy.all(((x, meters)) => is_white(color(tab, x, meters)))
  expect is_brown(color(tab, 60, 300)) and is_brown(color(tab, 160, 500))

  tab.type("Temperature", "30")
  expect tab.is_visible("Freezing level 4,620 m")
  expect becomes_true(70s, () => water(tab).lying == 0)
  look(tab)
  expect not snowy.any(((x, meters)) => is_white(color(tab, x, meters)))
}

test "snow piles up at 0 °C, stays when the mountain goes, and then melts into rain" {
  set_time_limit(20m)
  tab = open_undrawn()
  tab.type("Temperature", "0")
  wait(20s)
  before = water(tab)
  wait(10s)
  tab.click("Pause")
  wait(400ms)
  frozen = water(tab)
  expect frozen.lying > before.lying and frozen.fallen == before.fallen

  pick_scene(tab, "Empty plain")
  wait(400ms)
  lay = water(tab).lying
  expect lay >= frozen.lying

  // The first hill had only a dusting, and the valley behind it and the lee had none.
  look(tab)
  (deep, thin) = (color(tab, 110, -100), color(tab, 42, -100))
  bare = [color(tab, 60, -100), color(tab, 160, -100)]
  expect is_white(deep) and deep.b > thin.b + 20
  expect bare.all(seen => is_ground(seen) and thin.b > seen.b + 20)

  tab.click("Play")
  expect becomes_true(70s, () => water(tab).lying == 0)
  expect water(tab).fallen >= frozen.fallen + lay
}

test "over the plain, no change of temperature makes cloud, rain or snow" {
  set_time_limit(20m)
  tab = open_undrawn()
  pick_scene(tab, "Empty plain")
  wait(10s)
  before = water(tab)
  for (temperature, fifths_of_a_second) in [("30", 10), ("0", 10), ("30", 50)] {
    tab.type("Temperature", temperature)
    for _ in 0..fifths_of_a_second {
      wait(200ms)
      now = water(tab)
      expect now.cloud == 0 and now.lying + now.fallen == before.lying + before.fallen
    }
  }
}

// With the ground gone, what falls shows against the sky. No raindrop is as bright as a flake.
test "what falls through freezing air is drawn as flakes, and not otherwise" {
  set_time_limit(20m)
  temperature = each(0, 18)
  tab = open_undrawn()
  tab.type("Temperature", "{temperature}")
  wait(5s)
  tab.click("Pause")
  flatten_range(tab)
  look(tab)

  // Heavy snow has a flake about every six pixels.
  (x, y) = pixel_of(112, 1200)
  seen = List.filled_by(36, k => tab.color_at(css("canvas"), x + F64(k % 6), y + F64(k / 6)))
  expect seen.any(pixel => pixel.r > 215) == (temperature == 0)
}

test "on a phone, Winter hill is white near its top on the windward side, under a lens" {
  set_time_limit(20m)
  tab = open_undrawn()
  tab.resize(390, 800)
  pick_scene(tab, "Winter hill")
  wait(20s)
  look(tab)
  expect tab.is_visible("Freezing level 770 m") and tab.is_visible("5 °C")
  expect_all_to_fit_a_phone(tab)

  // Here the summit is 196 pixels across and 445 down, and the plain is 507 down.
  canvas = css("canvas")
  expect is_white(tab.color_at(canvas, 186, 466))
  expect is_ground(tab.color_at(canvas, 214, 470)) and is_ground(tab.color_at(canvas, 180, 500))
  expect is_white(tab.color_at(canvas, 188, 322))
  expect [(188.0, 385.0), (188.0, 270.0), (250.0, 322.0)].all(
    ((x, y)) => is_blue(tab.color_at(canvas, x, y))
  )
}

test "at 1100 by 660, the account ends above the upper lens in the lee" {
  set_time_limit(20m)
  tab = open_undrawn()
  tab.resize(1100, 660)
  look(tab)
  box = tab.bounding_box(css(".account"))
  expect box.y + box.height < 76
  expect is_blue(tab.color_at(css("canvas"), 885, 76))
  expect is_white(tab.color_at(css("canvas"), 885, 88))
}

// Twenty seconds on the plain melt the snow that the page opened with.
fn open_on_plain() -> BrowserTab {
  tab = open_undrawn()
  pick_scene(tab, "Empty plain")
  wait(20s)
  tab
}

// At 1100 by 660, a column is 4.31 pixels wide, the plain is 501.6 down, and a pixel is 14.75 m
// high.
fn wide_color(tab: BrowserTab, column: Int, meters: Int) -> TestColor {
  tab.color_at(css("canvas"), F64(column) * 1100 / 255, 501.6 - F64(meters) / 14.754)
}

fn wide_row(tab: BrowserTab, from: Int, to: Int, meters: Int) -> List<TestColor> {
  List.filled_by((to - from) / 2, k => wide_color(tab, from + 2 * k, meters))
}

test "Winter hill is white down to 470 m and no further, and its top stays white in a thaw" {
  set_time_limit(20m)
  tab = open_on_plain()
  tab.resize(1100, 660)
  pick_scene(tab, "Winter hill")
  wait(20s)
  look(tab)
  expect is_white(wide_color(tab, 123, 900)) and is_white(wide_color(tab, 120, 680))
  expect not [450, 300].any(meters => wide_row(tab, 110, 136, meters).any(is_white))

  tab.type("Temperature", "12")
  wait(6s)
  look(tab)
  expect wide_color(tab, 150, 1846).g > wide_color(tab, 150, 1780).g + 8
  expect is_white(wide_color(tab, 124, 900))
}

test "Cap cloud's summit is white, and no ground below 2,470 m is" {
  set_time_limit(20m)
  tab = open_on_plain()
  tab.resize(1100, 660)
  pick_scene(tab, "Cap cloud")
  wait(30s)
  look(tab)
  expect is_white(wide_color(tab, 126, 3200)) and is_white(wide_color(tab, 121, 2700))
  expect not [2450, 2300].any(meters => wide_row(tab, 114, 142, meters).any(is_white))
}
