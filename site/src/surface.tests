// Presses that aren't meant to draw, and mustn't cost a person their drawing.
import test_tabs { BrowserTab, css, open_blank_tab, wait }
import ./app { pick_scene, saved }
import ./framing { Framing }
import ./landscape { Landscape }
import ./scenes { Scene }

with test_tabs

type Pointer = mouse | finger

fn Pointer.press(self, tab: BrowserTab, x: F64, y: F64) {
  match self {
    :mouse => {
      tab.point_at(css("canvas"), x, y)
      tab.pointer_down()
    }
    :finger => tab.finger_down(css("canvas"), x, y)
  }
}

fn Pointer.lift(self, tab: BrowserTab) {
  match self {
    :mouse => tab.pointer_up()
    :finger => tab.finger_up()
  }
}

fn Pointer.tap(self, tab: BrowserTab, x: F64, y: F64) {
  @press(tab, x, y)
  @lift(tab)
}

fn Pointer.drag(self, tab: BrowserTab, x: F64, y: F64, across: F64, down: F64) {
  @press(tab, x, y)
  match self {
    :mouse => tab.point_at(css("canvas"), x + across, y + down)
    :finger => tab.finger_move(css("canvas"), x + across, y + down)
  }

  @lift(tab)
}

fn pick_and_wait(tab: BrowserTab, title: Str) {
  pick_scene(tab, title)
  wait(1s)
}

// A first visit, with a peak tapped on Empty plain. Also returns what's then kept.
fn open_with_drawing(width: Int, height: Int) -> (BrowserTab, Landscape) {
  tab = open_blank_tab()
  tab.add_gpu()
  tab.set_frame_rate(10)

  // The first pictures are drawn in full, which is quicker in a small window.
  tab.resize(200, 200)
  tab.visit("/")
  tab.set_gpu_drawing(false)
  tab.resize(width, height)
  pick_and_wait(tab, "Empty plain")

  framing = Framing(F32(width) / F32(height))
  uv = framing.to_uv(framing.place(30, 2000))
  Pointer.mouse.tap(tab, F64(uv.x) * F64(width), F64(uv.y) * F64(height))
  expect (saved(tab).terrain.heights[30] - 1982).abs() <= 20
  (tab, saved(tab))
}

test "a tap that slips leaves Lone summit standing and the drawing kept, but a drag cuts it down" {
  set_time_limit(20m)
  (tab, drawing) = open_with_drawing(390, 800)
  pick_and_wait(tab, "Lone summit")
  for (y, across, down) in [(576.0, 9.0, 0.0), (576.0, -14.0, 0.0), (480.0, 0.0, 10.0)] {
    Pointer.finger.drag(tab, 190, y, across, down)
    expect saved(tab) == drawing
  }

  Pointer.finger.drag(tab, 170, 576, 40, 0)
  (summit, cut) = (Scene.summit.landscape().terrain.heights, saved(tab).terrain.heights)
  expect summit[124] == 2807 and cut[124] == 0 and cut[..60] == summit[..60]
}
