// What the picture shows.
import test_tabs { BrowserTab, TestColor, css, wait }
import ./places { pixel_of }
import ./tabs { open_page }

pub fn draw_frame(tab: BrowserTab) {
  tab.set_gpu_drawing(true)
  wait(200ms)
  tab.set_gpu_drawing(false)
}

pub fn open_and_draw(is_paused: Bool = false) -> BrowserTab {
  tab = open_page()
  if is_paused { tab.click("Pause") }
  draw_frame(tab)
  tab
}

pub fn color(tab: BrowserTab, column: Int, meters: Int) -> TestColor {
  (x, y) = pixel_of(tab, column, meters)
  tab.color_at(css("canvas"), x, y)
}

// The colors along a level line, at every other column. Each one takes about a second to read.
pub fn row(tab: BrowserTab, from: Int, to: Int, meters: Int) -> List<TestColor> {
  List.filled_by((to - from) / 2, k => color(tab, from + 2 * k, meters))
}

pub fn is_blue(seen: TestColor) -> Bool { seen.b > seen.g + 15 and seen.b > seen.r + 40 }

pub fn is_brown(seen: TestColor) -> Bool { seen.r > seen.g + 10 and seen.g > seen.b }

pub fn is_green(seen: TestColor) -> Bool { seen.g > seen.r + 10 and seen.g > seen.b }

pub fn is_ground(seen: TestColor) -> Bool { seen.g > seen.b + 10 }

pub fn is_coral(seen: TestColor) -> Bool { seen.r > seen.g + 80 }

pub fn is_gray(seen: TestColor) -> Bool { (seen.b - seen.r).abs() < 40 and seen.g < seen.r + 20 }

pub fn is_white(seen: TestColor) -> Bool { min(seen.r, min(seen.g, seen.b)) > 170 }

pub fn has_line(tab: BrowserTab, column: Int, meters: Int) -> Bool {
  (on, above, below) =
    (color(tab, column, meters), color(tab, column, meters + 80), color(tab, column, meters - 80))
  on.g > max(above.g, below.g) + 15
}

// Heavy snow has a flake about every six pixels, and no raindrop is as bright as one.
pub fn has_flake(tab: BrowserTab, column: Int, meters: Int) -> Bool {
  (x, y) = pixel_of(tab, column, meters)
  seen = List.filled_by(36, k => tab.color_at(css("canvas"), x + F64(k % 6), y + F64(k / 6)))
  seen.any(pixel => pixel.r > 215)
}
