// Falling snow, lying snow and its melting.
import test_tabs { becomes_true, css, wait }
import ./helpers/colors { color, draw_frame, has_flake, is_blue, is_ground, is_white, row }
import ./helpers/places { resize }
import ./helpers/pointers { flatten_range }
import ./helpers/tabs {
  balanced_account, expect_all_to_fit_a_phone, open_on_plain, open_page, pick,
}

with test_tabs

test "snow piles up at 0 °C, stays when the mountain goes, and then melts into rain" {
  set_time_limit(20m)
  tab = open_page()
  tab.type("Temperature", "0")
  wait(20s)
  before = balanced_account(tab)
  wait(10s)
  tab.click("Pause")
  wait(400ms)
  frozen = balanced_account(tab)
  expect frozen.lying > before.lying and frozen.fallen == before.fallen

  pick(tab, "Empty plain")
  wait(400ms)
  lay = balanced_account(tab).lying
  expect lay >= frozen.lying

  // The first hill had only a dusting, and the valley behind it and the lee had none.
  draw_frame(tab)
  (deep, thin) = (color(tab, 110, -100), color(tab, 42, -100))
  bare = [color(tab, 60, -100), color(tab, 160, -100)]
  expect is_white(deep) and deep.b > thin.b + 20
  expect bare.all(seen => is_ground(seen) and thin.b > seen.b + 20)

  tab.click("Play")
  expect becomes_true(70s, () => balanced_account(tab).lying == 0)
  expect balanced_account(tab).fallen >= frozen.fallen + lay
}

// With the ground gone, what falls shows against the sky.
test "what falls through freezing air is drawn as flakes, and not otherwise" {
  set_time_limit(20m)
  warmth = each(0, 18)
  tab = open_page()
  tab.type("Temperature", "{warmth}")
  wait(5s)
  tab.click("Pause")
  flatten_range(tab)
  draw_frame(tab)
  expect has_flake(tab, 112, 1200) == (warmth == 0)
}

test "Winter hill is white down to 470 m and no further, and its top stays white in a thaw" {
  set_time_limit(20m)
  tab = open_on_plain()
  resize(tab, :laptop)
  pick(tab, "Winter hill")
  wait(20s)
  draw_frame(tab)
  expect is_white(color(tab, 123, 900)) and is_white(color(tab, 120, 680))
  expect not [450, 300].any(meters => row(tab, 110, 136, meters).any(is_white))

  tab.type("Temperature", "12")
  wait(6s)
  draw_frame(tab)
  expect color(tab, 150, 1846).g > color(tab, 150, 1780).g + 8
  expect is_white(color(tab, 124, 900))
}

test "Cap cloud's summit is white, and no ground below 2,470 m is" {
  set_time_limit(20m)
  tab = open_on_plain()
  resize(tab, :laptop)
  pick(tab, "Cap cloud")
  wait(30s)
  draw_frame(tab)
  expect is_white(color(tab, 126, 3200)) and is_white(color(tab, 121, 2700))
  expect not [2450, 2300].any(meters => row(tab, 114, 142, meters).any(is_white))
}

test "on a phone, Winter hill is white near its top on the windward side, under a lens" {
  set_time_limit(20m)
  tab = open_page(screen: :phone)
  pick(tab, "Winter hill")
  wait(20s)
  draw_frame(tab)
  expect tab.is_visible("Freezing level 770 m") and tab.is_visible("5 °C")
  expect_all_to_fit_a_phone(tab)

  // Here the summit is 196 pixels across and 445 down, and the plain is 507 down.
  canvas = css("canvas")
  expect is_white(tab.color_at(canvas, 186, 466))
  expect is_ground(tab.color_at(canvas, 214, 470)) and is_ground(tab.color_at(canvas, 180, 500))
  expect is_white(tab.color_at(canvas, 188, 322))
  expect [(188.0, 385.0), (188.0, 270.0), (250.0, 322.0)].all(
    ((x, y)) => is_blue(tab.color_at(canvas, x, y))
  )
}
