// Opens the page, works its controls and reads its words. Its GPU is drawn in software, which is
// slow, so nothing is drawn until a test calls `draw_frame`.
import json
import test_tabs { BrowserTab, css, open_blank_tab, role, wait }
import ../../landscape { Landscape }
import ../../sky { Ledger }
import ./places { Screen, resize }

pub fn open_page(screen: Screen = :small) -> BrowserTab {
  tab = open_blank_tab()
  tab.add_gpu()
  tab.set_frame_rate(10)

  // The first pictures are drawn in full, which is quicker in a tiny window.
  tab.resize(200, 200)
  tab.visit("/")
  tab.set_gpu_drawing(false)
  resize(tab, screen)
  tab
}

pub fn reload(tab: BrowserTab) {
  tab.reload()
  tab.set_gpu_drawing(false)
}

pub fn pick(tab: BrowserTab, title: Str) {
  tab.click("Scenes")
  tab.click(title)
}

// The picture takes no press for half a second after a pick.
pub fn pick_and_wait(tab: BrowserTab, title: Str) {
  pick(tab, title)
  wait(1s)
}

pub fn saved(tab: BrowserTab) -> Landscape {
  json.try_decode<Landscape>(tab.stored(:local, "my-range") else panic("nothing is saved"))
    else panic("what's saved can't be read")
}

// Reads the account's lines, and fails the test unless its two sums are right and agree.
pub fn balanced_account(tab: BrowserTab) -> Ledger {
  figures = tab.texts(css("dd")).filter_map(text => text.replace(",", "").to_int())
  [vapor, cloud, lying, fallen, here, blown_in, blown_out, left] =
    figures else panic("a number is missing")
  expect vapor + cloud + lying + fallen == here and here == left and left == blown_in - blown_out
  Ledger { vapor, cloud, lying, fallen, blown_in, blown_out }
}

pub fn expect_account_to_balance(tab: BrowserTab) { _ = balanced_account(tab) }

pub fn scene_titles(tab: BrowserTab) -> List<Text> {
  tab.click("Scenes")
  titles = tab.texts(role(:menuitem))
  tab.press("escape")
  titles
}

// Twenty seconds on the plain melt the snow that the page opened with.
pub fn open_on_plain() -> BrowserTab {
  tab = open_page()
  pick(tab, "Empty plain")
  wait(20s)
  tab
}

pub fn expect_all_to_fit_a_phone(tab: BrowserTab) {
  for part in [css(".toolbar"), css(".account")] {
    box = tab.bounding_box(part)
    expect box.x >= 0 and box.x + box.width <= 390
  }

  controls = tab.bounding_boxes(css(".toolbar button, .toolbar input, .sliders span"))
  expect controls.size == 12 and controls[..5].all(tool => tool.y == controls[0].y)
  for index, box in controls {
    expect box.x >= 8 and box.x + box.width <= 382 and box.y + box.height <= 800
    expect not controls[..index].any(other => other.overlaps(box))
  }

  expect not tab.overflows_horizontally(css("html, footer, .toolbar, .toolbar button"))
}
