// The scenery, the clouds and the puffs, as the picture shows them.
import test_tabs { wait }
import ../air { thick_cloud }
import ../scenes { Scene }
import ../weather { Weather }
import ./helpers/colors {
  color, draw_frame, is_blue, is_brown, is_coral, is_gray, is_green, is_ground, is_white,
  open_and_draw, row,
}
import ./helpers/pointers { flatten_range }
import ./helpers/tabs { open_page, pick_and_wait }

with test_tabs

test "the mountain stands between the sky and its reflection in the lake" {
  set_time_limit(20m)
  tab = open_and_draw()
  expect is_blue(color(tab, 160, 2500))
  expect is_ground(color(tab, 160, 200))
  expect is_blue(color(tab, 200, -1200))
  expect color(tab, 130, -1000).b < color(tab, 200, -1200).b - 30
}

test "a walker in a red jacket is on the skyline, below a snowy summit" {
  set_time_limit(20m)
  tab = open_and_draw()
  expect is_coral(color(tab, 190, 300))
  snow = color(tab, 123, 2580)
  expect snow.b > 140 and snow.b > color(tab, 126, 1850).b + 30
}

test "a lens stays over the summit and another in the lee, with clear sky around them" {
  set_time_limit(20m)
  tab = open_and_draw()
  for _ in 0..2 {
    expect is_white(color(tab, 118, 5000)) and is_white(color(tab, 205, 4650))
    expect is_blue(color(tab, 80, 5000)) and is_blue(color(tab, 160, 4650))
    expect is_blue(color(tab, 118, 7000)) and is_blue(color(tab, 118, 3900))
    wait(2s)
    draw_frame(tab)
  }
}

test "a damp layer is paler than the dry air below it" {
  set_time_limit(20m)
  tab = open_and_draw()
  expect color(tab, 165, 3700).g > color(tab, 118, 3800).g + 5
}

test "a gray cloud rains on the windward slope, and not on the lee" {
  set_time_limit(20m)
  tab = open_and_draw()
  cloud = color(tab, 102, 2200)
  expect cloud.b < cloud.r + 30 and not is_white(cloud)
  expect row(tab, 88, 104, 900).any(seen => seen.b > 115)
  expect not row(tab, 144, 160, 600).any(seen => seen.b > 115)
}

test "in time the rainy side is green and wooded, and the lee is brown and bare" {
  set_time_limit(20m)
  tab = open_and_draw()
  wait(50s)
  draw_frame(tab)
  (windward, lee) = (row(tab, 92, 108, 200), row(tab, 176, 192, -200))
  expect windward.all(is_green) and lee.all(is_brown)

  // Pines are much darker than grass.
  expect windward.any(seen => seen.g < 75) and windward.any(seen => seen.g > 110)
}

test "a puff races through the lens" {
  set_time_limit(20m)
  tab = open_and_draw()
  expect is_coral(color(tab, 120, 4890)) and not is_coral(color(tab, 128, 4840))
  draw_frame(tab)
  expect not is_coral(color(tab, 120, 4890)) and is_coral(color(tab, 128, 4840))
}

test "the lens turns red at sunset, and is still there under the moon" {
  set_time_limit(20m)
  tab = open_and_draw()
  expect is_white(color(tab, 40, 5600))
  wait(86s)
  draw_frame(tab)
  expect is_coral(color(tab, 120, 4370))
  wait(30s)
  draw_frame(tab)
  expect is_white(color(tab, 172, 6500)) and color(tab, 118, 7000).b < 80
  expect color(tab, 118, 5200).g > 100
}

test "a summit that's flattened during a pause leaves clear sky, and not a pillar of cloud" {
  set_time_limit(20m)
  tab = open_page()
  tab.click("Pause")
  flatten_range(tab)
  draw_frame(tab)
  expect is_blue(color(tab, 120, 1900))
}

test "with no ground to hide it, the picture has cloud only where the cells do" {
  set_time_limit(20m)
  scene = each(Scene.summit, Scene.cap, Scene.shadow)
  tab = open_page()
  tab.click("Pause")
  pick_and_wait(tab, scene.title)
  flatten_range(tab)
  draw_frame(tab)

  var twin = Weather(Scene.summit.landscape())
  twin.change_to(scene.landscape())
  for x in 110..=140 by 10 {
    for meters in 1800..=3400 by 400 {
      cells = twin.sky.columns[x].cells
      around = cells.filter(cell => (cell.height - meters).abs() < 400)
      if around.all(cell => cell.cloud == 0) {
        expect not is_gray(color(tab, x, meters))
      } else if meters > cells[0].height and around.all(cell => cell.cloud > thick_cloud) {
        expect is_gray(color(tab, x, meters))
      }
    }
  }
}

test "the picture comes back after the GPU has been lost" {
  set_time_limit(20m)
  tab = open_and_draw()
  tab.lose_gpu(missing_for: 3s)
  wait(2500ms)
  expect tab.is_visible("This page needs WebGPU.")
  wait(2s)
  draw_frame(tab)
  expect not tab.is_visible("This page needs WebGPU.")
  expect is_ground(color(tab, 160, 200))
}
