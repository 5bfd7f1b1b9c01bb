// Changing the wind and the temperature.
import test_tabs { becomes_true, css, wait }
import ./helpers/colors {
  color, draw_frame, has_line, is_blue, is_brown, is_coral, is_white, open_and_draw,
}
import ./helpers/places { pixel_of }
import ./helpers/pointers { tap_with }
import ./helpers/tabs { balanced_account, open_page, pick }

with test_tabs

test "a lighter wind brings the lee lens nearer, but not while it's paused" {
  set_time_limit(20m)
  tab = open_and_draw()
  tab.click("Pause")
  tab.type("Wind", "60")
  expect tab.is_visible("60 km/h")
  wait(8s)
  draw_frame(tab)
  expect is_coral(color(tab, 120, 4890)) and is_blue(color(tab, 180, 4650))

  tab.click("Play")
  wait(8s)
  draw_frame(tab)
  expect is_white(color(tab, 180, 4650)) and is_blue(color(tab, 210, 4650))
}

test "the freezing line follows the air that's there, and its label the air that's arriving" {
  set_time_limit(20m)
  tab = open_page()
  tab.type("Temperature", "13")
  wait(2s)
  draw_frame(tab)
  expect has_line(tab, 20, 2000) and not has_line(tab, 20, 2780)
  expect has_line(tab, 230, 2780) and not has_line(tab, 230, 2000)

  label = tab.bounding_box(css(".freezing-level", text: "Freezing level 2,000 m"))
  expect (label.y + label.height - pixel_of(tab, 0, 2000).1).abs() < 2
}

test "cold air blows in to the pin and turns its rain to snow, and a hot day melts all of that" {
  set_time_limit(20m)
  tab = open_page()
  tap_with(tab, "Look", 110, 2100)
  wait(300ms)
  expect tab.has_text(css(".figures"), "2,071 m · 4.5 °C")
  expect tab.is_visible("The cloud here is thick enough to rain.")

  tab.type("Temperature", "8")
  expect tab.is_visible("Freezing level 1,230 m")
  wait(1s)
  expect tab.has_text(css(".figures"), "2,071 m · 4.5 °C")
  wait(9s)
  expect tab.has_text(css(".figures"), "2,071 m · -5.5 °C · vapor 3,310 of 3,310")
  expect tab.is_visible("The cloud here is thick enough to snow.")

  wait(60s)
  draw_frame(tab)
  snowy = [(104, 1250), (110, 1500), (116, 1700), (122, 2200)]
  expect snowy.all(((x, meters)) => is_white(color(tab, x, meters)))
  expect is_brown(color(tab, 60, 300)) and is_brown(color(tab, 160, 500))

  tab.type("Temperature", "30")
  expect tab.is_visible("Freezing level 4,620 m")
  expect becomes_true(70s, () => balanced_account(tab).lying == 0)
  draw_frame(tab)
  expect not snowy.any(((x, meters)) => is_white(color(tab, x, meters)))
}

test "over the plain, no change of temperature makes cloud, rain or snow" {
  set_time_limit(20m)
  tab = open_page()
  pick(tab, "Empty plain")
  wait(10s)
  before = balanced_account(tab)
  for (warmth, fifths_of_a_second) in [("30", 10), ("0", 10), ("30", 50)] {
    tab.type("Temperature", warmth)
    for _ in 0..fifths_of_a_second {
      wait(200ms)
      now = balanced_account(tab)
      expect now.cloud == 0 and now.lying + now.fallen == before.lying + before.fallen
    }
  }
}

test "a slider follows a drag and the keys, even with no GPU" {
  set_time_limit(20m)
  tab = open_page()
  tab.lose_gpu(missing_for: 1m)
  box = tab.bounding_box("Wind")
  tab.point_at("Wind", box.width / 2, box.height / 2)
  tab.pointer_down()
  for (x, wind) in [(0.0, "50"), (box.width / 2, "85"), (box.width, "120")] {
    tab.point_at("Wind", x, box.height / 2)
    expect tab.value("Wind") == wind and tab.is_visible("{wind} km/h")
  }

  tab.pointer_up()
  for _ in 0..3 { tab.press_in("Temperature", "left") }
  expect tab.value("Temperature") == "15" and tab.is_visible("Freezing level 2,310 m")
}
