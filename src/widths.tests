// What can be seen in a window of each width. These run in Chromium, since they need a layout.
import test_tabs { BrowserTab, css }

// Expects every match to lie between the sides of the one `frame`.
pub fn expect_inside(tab: BrowserTab, target: Str, frame: Str = "html") {
  outer = tab.bounding_box(css(frame))
  for box in tab.bounding_boxes(css(target)) {
    expect outer.x - 0.5 <= box.x and box.x + box.width <= outer.x + outer.width + 0.5
  }
}
