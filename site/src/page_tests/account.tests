// The account of the water.
import test_tabs { css, wait }
import ../scenes { Scene }
import ../sky { Ledger }
import ../weather { Weather }
import ./helpers/colors { open_and_draw }
import ./helpers/tabs { balanced_account, open_page, pick, pick_and_wait }

with test_tabs

test "the two sides of the account agree" {
  set_time_limit(20m)
  tab = open_and_draw()
  wait(1s)
  expect tab.texts(css("dt"))
    == ["Vapor", "+ Cloud", "+ Snow", "+ Rain", "=", "Blew in", "− Blew out", "="]
  water = balanced_account(tab)
  expect tab.is_visible("All the water so far, as each cell's mg/m³ added up")
  expect water.vapor > water.fallen > water.cloud > water.lying > 0 and water.blown_out > 0
}

test "the page opens at 18 °C, with the water that it always had, and some of that as snow" {
  set_time_limit(20m)
  tab = open_page()
  expect tab.value("Temperature") == "18" and tab.is_visible("Freezing level 2,770 m")
  Ledger { vapor, cloud, lying, fallen, .. } = balanced_account(tab)
  expect (vapor, cloud, lying + fallen) == (40_768_027, 1_468_777, 8_700_770) and lying > 0
}

test "the account carries on through every scene, and each line shows its own water" {
  set_time_limit(20m)
  tab = open_and_draw(is_paused: true)
  var twin = Weather(Scene.summit.landscape())
  for scene in Scene.all {
    before = balanced_account(tab)
    pick(tab, scene.title)
    wait(400ms)
    expect tab.is_visible("{scene.wind} km/h")

    twin.change_to(scene.landscape())
    after = balanced_account(tab)
    expect after == twin.sky.ledger()
    expect after.blown_in > before.blown_in and after.blown_out > before.blown_out
  }
}

test "no wind blows while the tab is hidden, and none is made up for afterward" {
  set_time_limit(20m)
  tab = open_page()
  pick_and_wait(tab, "Empty plain")
  start = balanced_account(tab).blown_in
  wait(1s)
  before_hiding = balanced_account(tab).blown_in
  in_one_second = before_hiding - start
  expect (in_one_second - 6_800_000).abs() < 200_000

  tab.hide()
  wait(1m)
  tab.show()
  wait(200ms)
  expect 0 < balanced_account(tab).blown_in - before_hiding < in_one_second
}
