// Presses that aren't meant to draw, and mustn't cost a person their drawing.
import test_tabs { BrowserTab, css, open_blank_tab, wait }
import ./app { pick_scene, saved }
import ./dampness { Layers }
import ./framing { Framing }
import ./landscape { Landscape }
import ./scenes { Scene }
import ./terrain { Terrain }

with test_tabs

type Pointer = mouse | finger

fn Pointer.press(self, tab: BrowserTab, x: F64, y: F64) {
  match self {
    :mouse => {
      tab.point_at(css("canvas"), x, y)
      tab.pointer_down()
    }
    :finger => tab.finger_down(css("canvas"), x, y)
  }
}

fn Pointer.lift(self, tab: BrowserTab) {
  match self {
    :mouse => tab.pointer_up()
    :finger => tab.finger_up()
  }
}

fn Pointer.tap(self, tab: BrowserTab, x: F64, y: F64) {
  @press(tab, x, y)
  @lift(tab)
}

fn Pointer.drag(self, tab: BrowserTab, x: F64, y: F64, across: F64, down: F64) {
  @press(tab, x, y)
  match self {
    :mouse => tab.point_at(css("canvas"), x + across, y + down)
    :finger => tab.finger_move(css("canvas"), x + across, y + down)
  }

  @lift(tab)
}

fn Pointer.click(self, tab: BrowserTab, target: Str) {
  match self {
    :mouse => tab.click(target)
    :finger => tab.tap(target)
  }
}

// The first click takes the target away, so the second lands on the picture.
fn Pointer.click_twice(self, tab: BrowserTab, target: Str, gap: Duration = 140ms) {
  box = tab.bounding_box(target)
  @click(tab, target)
  wait(gap)
  @tap(tab, box.x + box.width / 2, box.y + box.height / 2)
}

fn pick_and_wait(tab: BrowserTab, title: Str) {
  pick_scene(tab, title)
  wait(1s)
}

fn click_in_world(tab: BrowserTab, column: F32, meters: F32) {
  box = tab.bounding_box(css("canvas"))
  framing = Framing(F32(box.width / box.height))
  uv = framing.to_uv(framing.place(column, meters))
  Pointer.mouse.tap(tab, F64(uv.x) * box.width, F64(uv.y) * box.height)
}

// The page only tells what's showing when a stroke saves it. So these two make one that changes
// something else, and it replaces My range.
fn ground_showing(tab: BrowserTab) -> Terrain { saved_by_stroke(tab, "Damp", 7000).terrain }

fn layers_showing(tab: BrowserTab) -> Layers { saved_by_stroke(tab, "Mountain", 4000).layers }

fn saved_by_stroke(tab: BrowserTab, tool: Str, meters: F32) -> Landscape {
  before = saved(tab)
  wait(1s)
  tab.click(tool)
  click_in_world(tab, 10, meters)
  expect saved(tab) != before
  saved(tab)
}

// A first visit, with a peak tapped on Empty plain. Also returns what's then kept.
fn open_with_drawing(width: Int, height: Int) -> (BrowserTab, Landscape) {
  tab = open_blank_tab()
  tab.add_gpu()
  tab.set_frame_rate(10)

  // The first pictures are drawn in full, which is quicker in a small window.
  tab.resize(200, 200)
  tab.visit("/")
  tab.set_gpu_drawing(false)
  tab.resize(width, height)
  pick_and_wait(tab, "Empty plain")
  click_in_world(tab, 30, 2000)
  expect (saved(tab).terrain.heights[30] - 1982).abs() <= 20
  (tab, saved(tab))
}

test "a tap that slips leaves Lone summit standing and the drawing kept, but a drag cuts it down" {
  set_time_limit(20m)
  (tab, drawing) = open_with_drawing(390, 800)
  pick_and_wait(tab, "Lone summit")
  for (y, across, down) in [(576.0, 9.0, 0.0), (576.0, -14.0, 0.0), (480.0, 0.0, 10.0)] {
    Pointer.finger.drag(tab, 190, y, across, down)
    expect saved(tab) == drawing
  }

  Pointer.finger.drag(tab, 170, 576, 40, 0)
  (summit, cut) = (Scene.summit.landscape().terrain.heights, saved(tab).terrain.heights)
  expect summit[124] == 2807 and cut[124] == 0 and cut[..60] == summit[..60]
}

test "a double click on a scene only picks it" {
  set_time_limit(20m)
  (tab, drawing) = open_with_drawing(1100, 660)
  tab.click("Scenes")
  Pointer.mouse.click_twice(tab, "Cap cloud")
  expect saved(tab) == drawing and ground_showing(tab) == Scene.cap.landscape().terrain
}

test "a double click on My range only picks it, even with Dry" {
  set_time_limit(20m)
  (tab, drawing) = open_with_drawing(1100, 660)
  tab.click("Dry")
  tab.click("Scenes")
  Pointer.mouse.click_twice(tab, "My range")
  expect saved(tab) == drawing and layers_showing(tab) == drawing.layers
}

test "a double tap on a scene only picks it, even with Damp" {
  set_time_limit(20m)
  (tab, drawing) = open_with_drawing(390, 800)
  tab.tap("Damp")
  tab.tap("Scenes")
  Pointer.finger.click_twice(tab, "Train of waves")
  expect saved(tab) == drawing and layers_showing(tab) == Scene.waves.landscape().layers
}

test "a double click on Back to the hill only closes the explanation" {
  set_time_limit(20m)
  (tab, drawing) = open_with_drawing(1920, 950)
  tab.click("Damp")
  pick_and_wait(tab, "Cap cloud")
  tab.click("Why?")
  Pointer.mouse.click_twice(tab, "Back to the hill")
  expect tab.count(css("dialog")) == 0
  expect saved(tab) == drawing and layers_showing(tab) == Scene.cap.landscape().layers
}

test "a click a second after a pick raises a hill where the menu was" {
  set_time_limit(20m)
  (tab, _) = open_with_drawing(1100, 660)
  tab.click("Scenes")
  box = tab.bounding_box("Lone summit")
  Pointer.mouse.click_twice(tab, "Lone summit", gap: 1s)

  (mine, summit) = (saved(tab), Scene.summit.landscape())
  column = ((box.x + box.width / 2) * 255 / 1100).round().to_int_clamped()
  expect mine.terrain.heights[column] > summit.terrain.heights[column] + 200
  expect mine.terrain.heights[..100] == summit.terrain.heights[..100]
  expect mine.layers == summit.layers
}
