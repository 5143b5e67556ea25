// What someone has in view, in a window that's smaller than the page. These need Chromium.
import test_tabs { BoundingBox, BrowserTab, css }

with test_tabs

// From the smallest phone up, with each of the page's layouts at its lowest.
pub const window_sizes: List<(Int, Int)> = [(360, 640), (390, 664), (720, 640), (1280, 640)]

// No name takes more room in Latin letters.
pub const longest_name: Text = "W".repeat(100)

pub data Viewport { tab: BrowserTab, height: F64 }

pub fn of(tab: BrowserTab, width: Int, height: Int) -> Viewport {
  tab.resize(width, height)
  Viewport { tab, height: F64(height) }
}

// It stays at the top of the window, over whatever has been scrolled under it.
fn header() -> Text { css(".shell > header") }

pub fn bottom_of(box: BoundingBox) -> F64 { box.y + box.height }

fn is_within_sides(box: BoundingBox, width: F64) -> Bool {
  box.x >= 0.0 and box.x + box.width <= width
}

// Makes the window this wide. There have to be some of these parts, and neither they nor the page
// may be off its side.
pub fn expect_to_fit(tab: BrowserTab, width: Int, parts: Str) {
  tab.resize(width, 800)
  boxes = tab.bounding_boxes(css(parts))
  expect boxes.size > 0
  for box in boxes { expect is_within_sides(box, F64(width)) }
  expect not tab.overflows_horizontally(css("html"))
}

// Whether some match is wholly in view. Scrolling is by whole pixels, and boxes aren't.
pub fn Viewport.shows(self, target: Str) -> Bool {
  if @tab.count(target) == 0 { return false }
  bar = @tab.bounding_box(header())
  @tab.bounding_boxes(target).any(box => {
    box.y > bottom_of(bar) - 1.0
      and bottom_of(box) < @height + 1.0
      and is_within_sides(box, bar.width)
  })
}

pub fn Viewport.scroll_by(self, pixels: F64) { @tab.scroll_by(header(), 0.0, pixels) }

pub fn Viewport.scroll_to_end(self) { @scroll_by(5000.0) }

// Scrolls so that the target's foot is at the window's, or as near as the page allows.
pub fn Viewport.scroll_just_to(self, target: Str) {
  @scroll_by(bottom_of(@tab.bounding_box(target)) - @height)
}
