// Where a place in the world is on the screen. These figures are worked out by hand, and not by
// framing.stet, so that they check it.
import test_tabs { BrowserTab, css }

// `plain` is how many pixels down the plain is.
pub table Screen | width: Int | height: Int | plain: F64 | meters_in_pixel: F64 {
  small          | 765        | 487         | 370        | 20
  phone          | 390        | 800         | 507        | 21.795
  laptop         | 1100       | 660         | 501.1      | 14.754
  desktop        | 1920       | 950         | 722        | 10.249
}

pub fn resize(tab: BrowserTab, screen: Screen) { tab.resize(screen.width, screen.height) }

// Column 0 is at the left edge, and column 255 at the right.
pub fn pixel_of(tab: BrowserTab, column: Int, meters: Int) -> (F64, F64) {
  width = tab.bounding_box(css("canvas")).width
  screen = Screen.all.first_where(known => F64(known.width) == width)
    else panic("there are no figures for this window")
  (F64(column) * width / 255, (screen.plain - F64(meters) / screen.meters_in_pixel).round())
}
