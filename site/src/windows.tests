// The windows that layout.tests tries, and what it can ask of one. site/style.css lists the layouts
// that they get.
import test_tabs { BoundingBox, BrowserTab, css }

// Phones both ways up, a tablet, laptops and a large screen. This is the list to start with.
pub const common_windows: List<(Int, Int)> = [
  (568, 320), (640, 360), (667, 375), (844, 390), (700, 540), (1024, 600), (1280, 640),
  (1920, 1000), (320, 568), (360, 640), (390, 800), (820, 1100),
]

// Small, sideways windows in which a ruling or a name tag once didn't fit.
pub const tight_windows: List<(Int, Int)> = [
  (568, 320), (568, 521), (600, 540), (640, 550), (667, 640), (700, 540), (701, 681), (800, 600),
]

// 108 windows of every shape from 568x320 and 320x568 up, for whatever needs the most room. Many
// are just past one of the styles' limits, where a roomier layout has the least.
pub const every_window = grid(
  [320, 360, 414, 568, 600, 667, 701, 801, 930, 1100, 1440, 1920],
  [320, 381, 440, 521, 568, 601, 681, 768, 900, 1100],
).filter(((width, height)) => width >= 568 or height >= 568)

// This has some that are smaller than the game is laid out for.
pub const windows_of_any_width =
  grid([320, 360, 568, 600, 667, 700, 800, 900, 1024, 1920], [320, 540, 600, 1000])

fn grid(widths: [Int], heights: [Int]) -> List<(Int, Int)> {
  widths.flat_map(width => heights.map(height => (width, height)))
}

pub fn are_in_view(boxes: [BoundingBox], width: Int, height: Int) -> Bool {
  boxes.all(
    box => 0.0 <= box.x
      and box.x + box.width <= F64(width)
      and 0.0 <= box.y
      and box.y + box.height <= F64(height)
  )
}

pub fn are_apart(boxes: [BoundingBox]) -> Bool {
  for at, box in boxes {
    if not are_clear_of([box], boxes[..at]) { return false }
  }

  true
}

pub fn are_clear_of(boxes: [BoundingBox], others: [BoundingBox]) -> Bool {
  not boxes.any(box => others.any(other => other.overlaps(box)))
}

// In each window, the target has this many parts, which are in view and apart, and the page doesn't
// scroll sideways. The tab is left in the last window.
pub fn expect_to_fit(
  tab: BrowserTab,
  target: Str,
  windows: [(Int, Int)],
  parts: Int = 1,
  may_scroll_sideways: Bool = false,
) {
  for (width, height) in windows {
    tab.resize(width, height)
    boxes = tab.bounding_boxes(target)
    expect boxes.size == parts and are_in_view(boxes, width, height) and are_apart(boxes)
    expect may_scroll_sideways or not tab.overflows_horizontally(css("html"))
  }
}
