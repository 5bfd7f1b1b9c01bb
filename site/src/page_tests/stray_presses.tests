// Presses that aren't meant to draw, and mustn't cost a person their drawing.
import test_tabs { BrowserTab, css, wait }
import ../dampness { Layers }
import ../hand { Tool }
import ../landscape { Landscape }
import ../scenes { Scene }
import ../terrain { Terrain }
import ./helpers/places { Screen, resize }
import ./helpers/pointers { Pointer, click_at }
import ./helpers/tabs {
  balanced_account, expect_account_to_balance, open_on_plain, open_page, pick, pick_and_wait,
  reload, saved,
}

with test_tabs

// The first click takes the target away, so the second lands on the picture.
fn click_twice(pointer: Pointer, tab: BrowserTab, target: Str, gap: Duration = 140ms) {
  box = tab.bounding_box(target)
  pointer.click(tab, target)
  wait(gap)
  pointer.tap(tab, box.x + box.width / 2, box.y + box.height / 2)
}

// The page only tells what's showing when a stroke saves it. So these two make one that changes
// something else, and it replaces My range.
fn ground_showing(tab: BrowserTab) -> Terrain { saved_by_stroke(tab, "Damp", 7000).terrain }

fn layers_showing(tab: BrowserTab) -> Layers { saved_by_stroke(tab, "Mountain", 4000).layers }

fn saved_by_stroke(tab: BrowserTab, tool: Str, meters: Int) -> Landscape {
  before = saved(tab)
  wait(1s)
  tab.click(tool)
  click_at(tab, 10, meters)
  expect saved(tab) != before
  saved(tab)
}

// A first visit, with a peak tapped on Empty plain. Also returns what's then kept.
fn open_with_drawing(screen: Screen) -> (BrowserTab, Landscape) {
  tab = open_page(screen: screen)
  pick_and_wait(tab, "Empty plain")
  click_at(tab, 30, 2000)
  expect (saved(tab).terrain.heights[30] - 1982).abs() <= 20
  (tab, saved(tab))
}

test "a tap that slips leaves Lone summit standing and the drawing kept, but a drag cuts it down" {
  set_time_limit(20m)
  (tab, drawing) = open_with_drawing(:phone)
  pick_and_wait(tab, "Lone summit")
  for (y, across, down) in [(576.0, 9.0, 0.0), (576.0, -14.0, 0.0), (480.0, 0.0, 10.0)] {
    Pointer.finger.drag(tab, 190, y, across, down)
    expect saved(tab) == drawing
  }

  Pointer.finger.drag(tab, 170, 576, 40, 0)
  (summit, cut) = (Scene.summit.landscape().terrain.heights, saved(tab).terrain.heights)
  expect summit[124] == 2807 and cut[124] == 0 and cut[..60] == summit[..60]
}

test "a double click on a scene only picks it" {
  set_time_limit(20m)
  (tab, drawing) = open_with_drawing(:laptop)
  tab.click("Scenes")
  click_twice(:mouse, tab, "Cap cloud")
  expect saved(tab) == drawing and ground_showing(tab) == Scene.cap.landscape().terrain
}

test "a double click on My range only picks it, even with Dry" {
  set_time_limit(20m)
  (tab, drawing) = open_with_drawing(:laptop)
  tab.click("Dry")
  tab.click("Scenes")
  click_twice(:mouse, tab, "My range")
  expect saved(tab) == drawing and layers_showing(tab) == drawing.layers
}

test "a double tap on a scene only picks it, even with Damp" {
  set_time_limit(20m)
  (tab, drawing) = open_with_drawing(:phone)
  tab.tap("Damp")
  tab.tap("Scenes")
  click_twice(:finger, tab, "Train of waves")
  expect saved(tab) == drawing and layers_showing(tab) == Scene.waves.landscape().layers
}

test "a double click on Back to the hill only closes the explanation" {
  set_time_limit(20m)
  (tab, drawing) = open_with_drawing(:desktop)
  tab.click("Damp")
  pick_and_wait(tab, "Cap cloud")
  tab.click("Why?")
  click_twice(:mouse, tab, "Back to the hill")
  expect tab.count(css("dialog")) == 0
  expect saved(tab) == drawing and layers_showing(tab) == Scene.cap.landscape().layers
}

test "a click a second after a pick raises a hill where the menu was" {
  set_time_limit(20m)
  (tab, _) = open_with_drawing(:laptop)
  tab.click("Scenes")
  box = tab.bounding_box("Lone summit")
  click_twice(:mouse, tab, "Lone summit", gap: 1s)

  (mine, summit) = (saved(tab), Scene.summit.landscape())
  column = ((box.x + box.width / 2) * 255 / 1100).round().to_int_clamped()
  expect mine.terrain.heights[column] > summit.terrain.heights[column] + 200
  expect mine.terrain.heights[..100] == summit.terrain.heights[..100]
  expect mine.layers == summit.layers
}

// Every way in which a click or a tap can uncover the picture.
type Closing = scene | my_range | outside_menu | back_to_the_hill | outside_explanation

fn open_and_close(pointer: Pointer, tab: BrowserTab, closing: Closing) {
  pointer.click(tab, if closing is :scene | :my_range | :outside_menu { "Scenes" } else { "Why?" })
  wait(600ms)
  match closing {
    :scene => pointer.click(tab, "Cap cloud")
    :my_range => pointer.click(tab, "My range")
    :outside_menu => pointer.tap(tab, 20, 200, on: ".floating-backdrop")
    :back_to_the_hill => pointer.click(tab, "Back to the hill")
    :outside_explanation => pointer.tap(tab, -40, 100, on: "dialog")
  }

  expect tab.count(css("[role=menu], dialog")) == 0
}

test "however a click or a tap uncovers the picture, a press counts only from half a second later" {
  set_time_limit(20m)
  pointer = each(Pointer.all)
  (tab, _) = open_with_drawing(:small)
  for index, closing in Closing.all {
    before = saved(tab)
    tab.click([Tool.mountain, Tool.damp, Tool.dry][index % 3].label)
    open_and_close(pointer, tab, closing)
    wait(499ms)
    pointer.press(tab, 100, 300)
    wait(200ms)
    pointer.move(tab, 600, 20)
    pointer.lift(tab)
    expect saved(tab) == before

    tab.click("Mountain")
    open_and_close(pointer, tab, closing)
    wait(500ms)
    pointer.tap(tab, 700, 300 - F64(index) * 20)
    expect saved(tab) != before
  }
}

test "Look sets no pin in that half second" {
  set_time_limit(20m)
  (tab, _) = open_with_drawing(:small)
  tab.click("Look")
  open_and_close(:finger, tab, :scene)
  for readings in [0, 1] {
    Pointer.finger.tap(tab, 600, 200)
    wait(600ms)
    expect tab.count(css(".figures")) == readings
  }
}

test "keys never wait for that half second, and closing by a key doesn't begin one" {
  set_time_limit(20m)
  (tab, drawing) = open_with_drawing(:small)
  pick(tab, "My range")
  tab.press_in(css("canvas"), "space")
  expect saved(tab) != drawing

  wait(1s)
  for index, (opener, key) in [("Scenes", "enter"), ("Scenes", "escape"), ("Why?", "escape")] {
    before = saved(tab)
    tab.click(opener)
    if key == "enter" { tab.press_in("My range", key) } else { tab.press(key) }
    Pointer.mouse.tap(tab, 700, 300 - F64(index) * 20)
    expect saved(tab) != before
  }
}

// One finger stays a little longer than the other, and goes on moving.
fn pinch(tab: BrowserTab) {
  picture = css("canvas")
  tab.finger_down(picture, 180, 380)
  wait(100ms)
  tab.finger_down(picture, 220, 420, finger: 2)
  tab.finger_move(picture, 120, 320)
  tab.finger_move(picture, 280, 480, finger: 2)
  tab.finger_up()
  tab.finger_move(picture, 320, 480, finger: 2)
  tab.finger_up(finger: 2)
  wait(400ms)
}

test "a pinch draws nothing, and one finger draws again afterward" {
  set_time_limit(20m)
  (tab, drawing) = open_with_drawing(:phone)
  pick_and_wait(tab, "Cap cloud")
  pinch(tab)
  expect_account_to_balance(tab)
  tab.type("Wind", "60")
  expect saved(tab) == drawing and drawing.wind == 80

  Pointer.finger.tap(tab, 320, 410)
  (mine, cap) = (saved(tab), Scene.cap.landscape())
  expect mine == Landscape { ..cap, terrain: mine.terrain, wind: 60 }
  expect 2000 <= mine.terrain.heights[209] <= 2250 and mine.terrain.heights[124] == 3329
  expect mine.terrain.heights[..150] == cap.terrain.heights[..150]
}

test "a pinch with Damp leaves My range as it was, and still the one showing" {
  set_time_limit(20m)
  (tab, drawing) = open_with_drawing(:phone)
  tab.tap("Damp")
  pinch(tab)
  expect saved(tab) == drawing
  tab.type("Wind", "100")
  expect saved(tab) == Landscape { ..drawing, wind: 100 } and layers_showing(tab) == drawing.layers
}

test "snow that fell on a stroke stays when that's taken back, and then melts into rain" {
  set_time_limit(20m)
  tab = open_on_plain()
  resize(tab, :phone)
  expect balanced_account(tab).lying == 0
  tab.finger_down(css("canvas"), 195, 300)
  wait(10s)
  tab.click("Pause")
  wait(400ms)
  paused = balanced_account(tab)
  expect paused.lying > 10_000_000

  tab.finger_down(css("canvas"), 300, 300, finger: 2)
  tab.finger_up()
  tab.finger_up(finger: 2)
  wait(400ms)
  expect tab.stored_keys(:local).is_empty() and balanced_account(tab) == paused

  tab.click("Play")
  wait(40s)
  later = balanced_account(tab)
  expect later.cloud == 0 and later.lying == 0 and later.fallen >= paused.fallen + paused.lying
}

const needs_gpu = "This page needs WebGPU."

test "a click or Space does nothing while the GPU is away, and the same click draws once it's back" {
  set_time_limit(20m)
  (tab, drawing) = open_with_drawing(:laptop)
  pick_and_wait(tab, "Cap cloud")
  tab.lose_gpu(missing_for: 20s)
  wait(3s)
  expect tab.is_visible(needs_gpu)
  Pointer.mouse.tap(tab, 850, 200)
  tab.press_in(css("canvas"), "space")
  wait(20s)
  expect not tab.is_visible(needs_gpu) and saved(tab) == drawing

  Pointer.mouse.tap(tab, 850, 200)
  (mine, cap) = (saved(tab).terrain.heights, Scene.cap.landscape().terrain.heights)
  expect mine[197] > 4000 and mine[..140] == cap[..140]
}

test "a click does nothing on a page that opens with no GPU" {
  set_time_limit(20m)
  (tab, drawing) = open_with_drawing(:laptop)
  tab.lose_gpu(missing_for: 20s)
  reload(tab)
  expect tab.is_visible(needs_gpu)
  Pointer.mouse.tap(tab, 850, 200)
  wait(23s)
  expect saved(tab) == drawing and ground_showing(tab) == drawing.terrain
}

// The page only says that it needs WebGPU once it has asked again, two seconds after the loss.
test "with no picture, no press or key does anything with any tool, whatever the page says" {
  set_time_limit(20m)
  (tab, drawing) = open_with_drawing(:small)
  tab.lose_gpu(missing_for: 5s)
  for is_said in [false, true] {
    expect tab.is_visible(needs_gpu) == is_said
    for tool in Tool.all {
      tab.click(tool.label)
      for pointer in Pointer.all { pointer.drag(tab, 100, 300, 500, -200) }
      for key in ["left", "space", "enter"] { tab.press_in(css("canvas"), key) }
      expect saved(tab) == drawing and not tab.is_visible(css(".marker"))
    }

    wait(3500ms)
  }

  // Look was the last tool, so a pin would be read now. The white ring is still where it starts.
  expect not tab.is_visible(needs_gpu) and tab.count(css(".figures")) == 0
  tab.press("up")
  ring = tab.bounding_box(css(".marker"))
  expect (ring.x + ring.width / 2 - 382.5).abs() < 1
  expect ground_showing(tab) == drawing.terrain
}

test "a stroke ends and is kept when the picture goes, and doesn't go on when that comes back" {
  set_time_limit(20m)
  (tab, _) = open_with_drawing(:small)
  for index, pointer in Pointer.all {
    pointer.press(tab, 600, 270 - F64(index) * 50)
    tab.lose_gpu(missing_for: 1s)
    wait(100ms)
    kept = saved(tab)
    expect (kept.terrain.heights[200] - 2000 - index * 1000).abs() < 115

    pointer.move(tab, 300, 200)
    wait(3s)
    pointer.move(tab, 100, 370)
    pointer.lift(tab)
    expect saved(tab) == kept
  }
}

test "a press on the account draws, and so does Space before the white ring shows" {
  set_time_limit(20m)
  (tab, drawing) = open_with_drawing(:laptop)
  box = tab.bounding_box(css(".account"))
  Pointer.mouse.tap(tab, box.x + box.width / 2, box.y + box.height / 2)
  clicked = saved(tab)
  expect clicked != drawing and not tab.is_visible(css(".marker"))
  tab.press("space")
  expect saved(tab).terrain.heights[128] > 4000 > clicked.terrain.heights[128]
}
