// Keeping My range in the browser, and getting it back.
import json
import test_tabs { BrowserTab, css, open_blank_tab, wait }
import ../landscape { Landscape }
import ../scenes { Scene }
import ../terrain { Terrain }
import ../weather { Weather }
import ./helpers/places { pixel_of }
import ./helpers/pointers { is_buried, tap_with }
import ./helpers/tabs {
  balanced_account, open_page, pick, pick_and_wait, reload, saved, scene_titles,
}

with test_tabs

fn reload_with(tab: BrowserTab, kept: Str) {
  tab.store(:local, "my-range", kept)
  reload(tab)
}

// Whether the page has just opened on this landscape, with its clouds standing and a new account.
fn has_opened_on(tab: BrowserTab, landscape: Landscape) -> Bool {
  balanced_account(tab) == Weather(landscape).sky.ledger()
    and tab.is_visible("{landscape.wind} km/h")
    and tab.is_visible("{landscape.warmth} °C")
}

test "My range joins the scenes, and picking it brings back its ground and wind but no old water" {
  set_time_limit(20m)
  tab = open_page()
  tap_with(tab, "Mountain", 200, 3000)
  tab.type("Wind", "100")
  expect scene_titles(tab) == Scene.all.map(scene => Text(scene.title)) + ["My range"]

  pick(tab, "Cap cloud")
  tab.type("Wind", "50")
  expect not is_buried(tab, 200, 2500)
  before = balanced_account(tab)

  pick(tab, "My range")
  expect is_buried(tab, 200, 2500) and tab.is_visible("100 km/h") and tab.value("Wind") == "100"
  after = balanced_account(tab)
  expect after.blown_in > before.blown_in and after.blown_out > before.blown_out
}

test "a reload brings back every height, every layer and the day, and so does picking My range" {
  set_time_limit(20m)
  tab = open_page()
  tap_with(tab, "Mountain", 200, 3000)
  tap_with(tab, "Damp", 20, 7000)
  tab.type("Wind", "100")
  tab.type("Temperature", "7")
  mine = saved(tab)
  expect (mine.terrain.heights[200] - 3000).abs() < 115 and mine.layers[69] > 850
  expect mine.wind == 100 and mine.warmth == 7

  reload(tab)
  expect has_opened_on(tab, mine) and scene_titles(tab).size == 7

  pick(tab, "Cap cloud")
  tab.type("Wind", "50")
  expect saved(tab) == mine

  // Each stroke saves what's showing, and changes only the ground or only the layers.
  pick_and_wait(tab, "My range")
  tap_with(tab, "Dry", 20, 7000)
  expect saved(tab) != mine and Landscape { ..saved(tab), layers: mine.layers } == mine
  reload_with(tab, json.encode(mine))
  pick(tab, "Cap cloud")
  pick_and_wait(tab, "My range")
  tap_with(tab, "Mountain", 20, 3000)
  expect saved(tab) != mine and Landscape { ..saved(tab), terrain: mine.terrain } == mine
}

test "a tap on another scene's lake leaves My range as it was, with its temperature" {
  set_time_limit(20m)
  tab = open_page()
  tap_with(tab, "Mountain", 200, 3000)
  tab.type("Temperature", "5")
  pick_and_wait(tab, "Cap cloud")
  expect tab.value("Temperature") == "18" and tab.is_visible("18 °C")
  tap_with(tab, "Mountain", 1, -700)

  reload(tab)
  expect is_buried(tab, 200, 2500) and tab.value("Temperature") == "5"
  expect scene_titles(tab).size == 7
}

test "what was kept is all ignored if it's nonsense, or if one height is too great" {
  set_time_limit(20m)
  tab = open_page()
  highest = Landscape {
    ..Scene.cap.landscape(),
    terrain: Terrain { heights: List.filled(256, 4200) },
  }

  reload_with(tab, json.encode(highest))
  expect has_opened_on(tab, highest)

  for damaged in [Text("nonsense"), json.encode(highest).replace("[4200,", "[4201,")] {
    reload_with(tab, damaged)
    expect has_opened_on(tab, Scene.summit.landscape()) and scene_titles(tab).size == 6
  }
}

test "a range from before there was a temperature opens whole at 18 °C, and one at 31 °C doesn't" {
  set_time_limit(20m)
  tab = open_page()
  kept = Landscape { ..Scene.shadow.landscape(), wind: 100, warmth: 18 }
  (terrain, layers) = (json.encode(kept.terrain), json.encode(kept.layers))
  parts = `{"terrain":` + terrain + `,"layers":` + layers + `,"wind":100`
  reload_with(tab, parts + "}")
  expect has_opened_on(tab, kept) and scene_titles(tab).has("My range")

  reload_with(tab, parts + `,"temperature":30}`)
  expect has_opened_on(tab, Landscape { ..kept, warmth: 30 })

  reload_with(tab, parts + `,"temperature":31}`)
  expect has_opened_on(tab, Scene.summit.landscape()) and scene_titles(tab).size == 6
}

test "with the browser's storage full, My range lasts for the visit, even if an older one is saved" {
  set_time_limit(20m)
  tab = open_page()
  if each(false, true) { tap_with(tab, "Mountain", 30, 1500) }
  before = tab.stored(:local, "my-range")
  tab.set_storage_full(true)
  tap_with(tab, "Mountain", 200, 3000)
  pick(tab, "Empty plain")
  expect not is_buried(tab, 200, 2500)
  tab.hide()
  tab.show()
  pick(tab, "My range")
  expect is_buried(tab, 200, 2500) and tab.stored(:local, "my-range") == before
}

type Interruption = reload | close | phone_call

test "a stroke is saved even if it ends with the page, or the touch is interrupted" {
  set_time_limit(20m)
  tab = open_page()
  (x, y) = pixel_of(tab, 200, 3000)
  tab.finger_down(css("canvas"), x, y)
  expect tab.stored(:local, "my-range") is none
  match each(Interruption.all) {
    :reload => tab.reload()
    :close => tab.close()
    :phone_call => tab.cancel_touch()
  }

  expect saved(open_blank_tab()).terrain.heights[200] > 2800
}

test "two tabs share one My range, and a change of wind in one never undoes the other's drawing" {
  set_time_limit(20m)
  (first, second) = (open_page(), open_page())
  tap_with(first, "Mountain", 30, 1500)
  pick_and_wait(second, "My range")
  second.type("Wind", "60")
  first.type("Wind", "70")
  expect saved(first).wind == 70

  tap_with(second, "Mountain", 200, 3000)
  newer = saved(second)
  first.type("Wind", "120")
  expect saved(first) == newer and not is_buried(first, 200, 2500)
  pick(first, "My range")
  expect is_buried(first, 200, 2500) and first.is_visible("60 km/h")
}

test "each tab shows its own wind and temperature, and the latest change to each is kept" {
  set_time_limit(20m)
  first = open_page()
  tap_with(first, "Mountain", 200, 3000)
  (peak, second) = (saved(first), open_page())
  first.type("Temperature", "0")
  wait(1s)
  second.type("Wind", "110")
  expect first.texts(css(".sliders span")) == ["80 km/h", "0 °C"]
  expect second.texts(css(".sliders span")) == ["110 km/h", "18 °C"]
  expect saved(first) == Landscape { ..peak, wind: 110, warmth: 0 }
}
