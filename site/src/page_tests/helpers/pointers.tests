// The mouse and a finger. A Pointer's methods take pixels, and the functions take a place in the
// world.
import test_tabs { BrowserTab, css, wait }
import ./places { pixel_of }

pub type Pointer = mouse | finger

pub fn Pointer.press(self, tab: BrowserTab, x: F64, y: F64, on: Str = "canvas") {
  match self {
    :mouse => {
      tab.point_at(css(on), x, y)
      tab.pointer_down()
    }
    :finger => tab.finger_down(css(on), x, y)
  }
}

pub fn Pointer.move(self, tab: BrowserTab, x: F64, y: F64) {
  match self {
    :mouse => tab.point_at(css("canvas"), x, y)
    :finger => tab.finger_move(css("canvas"), x, y)
  }
}

pub fn Pointer.lift(self, tab: BrowserTab) {
  match self {
    :mouse => tab.pointer_up()
    :finger => tab.finger_up()
  }
}

pub fn Pointer.tap(self, tab: BrowserTab, x: F64, y: F64, on: Str = "canvas") {
  @press(tab, x, y, on: on)
  @lift(tab)
}

pub fn Pointer.drag(self, tab: BrowserTab, x: F64, y: F64, across: F64, down: F64) {
  @press(tab, x, y)
  @move(tab, x + across, y + down)
  @lift(tab)
}

pub fn Pointer.click(self, tab: BrowserTab, target: Str) {
  match self {
    :mouse => tab.click(target)
    :finger => tab.tap(target)
  }
}

pub fn click_at(tab: BrowserTab, column: Int, meters: Int) {
  (x, y) = pixel_of(tab, column, meters)
  Pointer.mouse.tap(tab, x, y)
}

pub fn point(tab: BrowserTab, column: Int, meters: Int) {
  (x, y) = pixel_of(tab, column, meters)
  tab.point_at(css("canvas"), x, y)
}

pub fn flatten_range(tab: BrowserTab) {
  point(tab, 1, 0)
  tab.pointer_down()
  point(tab, 254, 0)
  tab.pointer_up()
}

// Chooses a tool, and clicks with it.
pub fn tap_with(tab: BrowserTab, tool: Str, column: Int, meters: Int) {
  tab.click(tool)
  click_at(tab, column, meters)
  wait(100ms)
}

// The probe has nothing to say of a place that's underground.
pub fn is_buried(tab: BrowserTab, column: Int, meters: Int) -> Bool {
  point(tab, column, meters)
  wait(400ms)
  tab.count(css(".figures")) == 0
}
