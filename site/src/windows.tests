// What the tests of the layout share.
import test_tabs { BoundingBox }

pub fn is_in_view(box: BoundingBox, width: Int, height: Int) -> Bool {
  0.0 <= box.x
    and box.x + box.width <= F64(width)
    and 0.0 <= box.y
    and box.y + box.height <= F64(height)
}

// Windows of every shape from 568x320 and 320x568 up. Many are just past one of the styles' limits,
// where a roomier layout has the least room.
pub fn every_window() -> List<(Int, Int)> {
  widths = [320, 360, 414, 568, 600, 667, 701, 801, 930, 1100, 1440, 1920]
  heights = [320, 381, 440, 521, 568, 601, 681, 768, 900, 1100]
  widths
    .flat_map(width => heights.map(height => (width, height)))
    .filter(((width, height)) => width >= 568 or height >= 568)
}
