// Picking a scene or My range.
import test_tabs { BrowserTab, TestColor, css, wait }
import ./helpers/colors {
  color, draw_frame, has_flake, has_line, is_blue, is_coral, is_gray, is_ground, is_white,
  open_and_draw, row,
}
import ./helpers/pointers { point, tap_with }
import ./helpers/tabs { balanced_account, open_on_plain, open_page, pick, saved }

with test_tabs

// Waits for just one frame.
fn pause_and_pick(tab: BrowserTab, title: Str) {
  tab.click("Pause")
  pick(tab, title)
  wait(100ms)
}

fn has_level_line(tab: BrowserTab, meters: Int) -> Bool {
  has_line(tab, 1, meters) and has_line(tab, 254, meters)
}

// The glow around the sun is white too, but not so bright.
fn is_sun(seen: TestColor) -> Bool { seen.r > 245 }

test "on the empty plain the mountain is gone, and its lens with it" {
  set_time_limit(20m)
  tab = open_and_draw()
  pick(tab, "Empty plain")
  draw_frame(tab)
  expect is_blue(color(tab, 124, 2200)) and is_blue(color(tab, 118, 5200))
}

test "Winter hill is all there as soon as it's picked, and a pause stays a pause" {
  set_time_limit(20m)
  tab = open_on_plain()
  pause_and_pick(tab, "Winter hill")
  first = balanced_account(tab)
  expect 20_900_000 <= first.vapor <= 21_600_000 and 350_000 <= first.cloud <= 530_000

  draw_frame(tab)
  expect tab.is_visible("Play") and balanced_account(tab) == first
  expect is_white(color(tab, 122, 3900)) and is_blue(color(tab, 122, 2700))
  expect has_level_line(tab, 780) and not has_line(tab, 254, 2780)

  // No snow lies yet, so what's bright in front of the hill is a flake.
  expect first.lying == 0 and has_flake(tab, 118, 800)
}

test "the figures are the new scene's from its first picture, whenever they were last counted" {
  set_time_limit(20m)
  tab = open_page()
  wait(each(200ms, 300ms))
  pause_and_pick(tab, "Empty plain")
  expect balanced_account(tab).cloud == 0
}

test "none of a cold day's air is left when Lone summit is picked" {
  set_time_limit(20m)
  tab = open_on_plain()
  tab.type("Temperature", "0")
  wait(10s)
  pause_and_pick(tab, "Lone summit")
  point(tab, 206, 4600)
  wait(400ms)
  expect tab.has_text(css(".figures"), "4,631 m · -12.1 °C · vapor 1,969 of 1,969")
  expect not tab.has_text(css(".figures"), "cloud 0 ")

  point(tab, 110, 2100)
  wait(400ms)
  expect tab.has_text(css(".figures"), "2,071 m · 4.5 °C")
  expect tab.is_visible("The cloud here is thick enough to rain.")
}

test "My range comes back with its cloud and its freezing line, and what's kept is untouched" {
  set_time_limit(20m)
  tab = open_on_plain()
  tap_with(tab, "Mountain", 110, 2000)
  tab.type("Temperature", "25")
  mine = saved(tab)
  pick(tab, "Empty plain")
  pause_and_pick(tab, "My range")
  expect tab.is_visible("Freezing level 3,850 m") and saved(tab) == mine

  draw_frame(tab)
  expect has_level_line(tab, 3860) and is_gray(color(tab, 108, 2300))
  point(tab, 110, 2300)
  wait(400ms)
  expect tab.count(css(".figures")) == 1 and not tab.has_text(css(".figures"), "cloud 0 ")
}

test "a slider's change still has to blow in, but picking the same scene undoes it at once" {
  set_time_limit(20m)
  tab = open_on_plain()
  tap_with(tab, "Look", 240, 950)
  tab.type("Temperature", "30")
  wait(1s)
  expect tab.has_text(css(".figures"), "950 m · 11.8 °C")

  tab.click("Pause")
  tab.type("Temperature", "0")
  wait(400ms)
  expect tab.has_text(css(".figures"), "950 m · 11.8 °C")

  tab.type("Temperature", "30")
  tab.click("Play")
  wait(10s)
  expect tab.has_text(css(".figures"), "950 m · 23.8 °C")

  pause_and_pick(tab, "Empty plain")
  expect tab.has_text(css(".figures"), "950 m · 11.8 °C")
}

test "flipping between scenes swaps their water, and moves neither the sun nor the walker" {
  set_time_limit(20m)
  tab = open_on_plain()
  tab.click("Pause")
  draw_frame(tab)
  (sun, walker) = (row(tab, 26, 40, 4540), row(tab, 160, 168, 160))
  expect sun.any(is_sun) and not sun.all(is_sun) and walker.any(is_coral)

  pick(tab, "Train of waves")
  wait(100ms)
  expect 340_000 <= balanced_account(tab).cloud <= 520_000
  pick(tab, "Empty plain")
  wait(100ms)
  expect balanced_account(tab).cloud == 0
    and 42_900_000 <= balanced_account(tab).vapor <= 44_400_000

  draw_frame(tab)
  expect row(tab, 26, 40, 4540).map(is_sun) == sun.map(is_sun)
  expect row(tab, 160, 168, 160).map(is_coral) == walker.map(is_coral)
}

test "a pin stays through a pick, and reads Winter hill's air at once, even far downwind" {
  set_time_limit(20m)
  tab = open_on_plain()
  tap_with(tab, "Look", 120, 3700)
  pause_and_pick(tab, "Winter hill")
  expect tab.has_text(css(".figures"), "3,674 m · -18.9 °C · vapor 1,068 of 1,068")
  expect not tab.has_text(css(".figures"), "cloud 0 ")

  // The pause holds the air while the picture waits out a double click.
  wait(500ms)
  tap_with(tab, "Look", 240, 1000)
  wait(200ms)
  expect tab.has_text(css(".figures"), "986 m · -1.4 °C")
}

test "a scene that's chosen in the middle of a drag isn't undone by it" {
  set_time_limit(20m)
  tab = open_and_draw()
  expect is_ground(color(tab, 124, 1000))
  point(tab, 230, 1000)
  tab.pointer_down()
  wait(200ms)
  tab.press_in("Scenes", "enter")
  tab.press_in("Empty plain", "enter")
  draw_frame(tab)
  expect not is_ground(color(tab, 124, 1000)) and is_blue(color(tab, 118, 5200))
}
