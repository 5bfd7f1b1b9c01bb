// Where the words and the controls are, and the explanation behind "Why?".
import test_tabs { css, open_tab }
import ./helpers/colors { draw_frame, is_blue, is_ground, is_white, open_and_draw }
import ./helpers/places { Screen, pixel_of, resize }
import ./helpers/tabs { expect_all_to_fit_a_phone, open_page }

with test_tabs

test "the explanation opens and closes" {
  tab = open_tab("/")
  tab.click("Why?")
  expect tab.has_text(css("dialog"), "The cloud is a place that the air goes through.")
  expect tab.has_text(css("dialog"), "Click, tap or press Space to set the pin")
  expect tab.has_text(css("dialog"), "The faint line is the freezing level")
  tab.click("Back to the hill")
  expect tab.count(css("dialog")) == 0
}

test "on a small phone, the explanation opens at its beginning" {
  set_time_limit(20m)
  tab = open_tab("/")
  tab.resize(375, 667)
  tab.click("Why?")
  expect tab.bounding_box(css("dialog h2")).y > tab.bounding_box(css("dialog")).y
}

test "on a phone the controls fit, and a finger raises a peak" {
  set_time_limit(20m)
  tab = open_and_draw()
  resize(tab, :phone)
  expect_all_to_fit_a_phone(tab)

  tab.finger_down(css("canvas"), 320, 410)
  tab.finger_up()
  draw_frame(tab)
  expect is_ground(tab.color_at(css("canvas"), 320, 470))
}

test "there's a mark at the right edge for each 1,000 m, at that height" {
  set_time_limit(20m)
  tab = open_page()
  expect tab.texts(css(".marks span")) == List.filled_by(7, k => "{k + 1},000 m")
  for k, box in tab.bounding_boxes(css(".marks span")) {
    expect (box.y + box.height / 2 - pixel_of(tab, 255, (k + 1) * 1000).1).abs() < 2
    expect box.x + box.width == F64(Screen.small.width)
    expect not box.overlaps(tab.bounding_box(css("header")))
  }
}

test "at 1100 by 660, the account ends above the upper lens in the lee" {
  set_time_limit(20m)
  tab = open_page(screen: :laptop)
  draw_frame(tab)
  box = tab.bounding_box(css(".account"))
  expect box.y + box.height < 76
  expect is_blue(tab.color_at(css("canvas"), 885, 76))
  expect is_white(tab.color_at(css("canvas"), 885, 88))
}
