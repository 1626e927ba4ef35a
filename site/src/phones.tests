// Steps and questions that the tests of small screens share.
import test_tabs { BoundingBox, BrowserTab, css, open_blank_tab, wait }
import ./helpers

pub fn open_phone(width: Int, height: Int) -> BrowserTab {
  tab = open_blank_tab()
  tab.add_touch_screen()
  tab.resize(width, height)
  tab.visit("/")
  tab.set_frame_rate(4)
  tab
}

pub fn fits(box: BoundingBox, width: Int, height: Int) -> Bool {
  0.0 <= box.x
    and box.x + box.width <= F64(width)
    and 0.0 <= box.y
    and box.y + box.height <= F64(height)
}

pub fn expect_notice_in_sight(tab: BrowserTab, words: Str) {
  wait(1s)
  expect helpers.notice(tab).contains(words)
  notice = tab.bounding_box(css(".notice"))
  expect notice.y > -1.0  // The page scrolls by whole pixels.
  expect not notice.overlaps(tab.bounding_box(css(".counter")))
}
