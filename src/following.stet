// Finds where > and < land, further along a marker or a shell bed. It goes only by what's in sight.
import ./cliff { Sight, cliff_height, cliff_length }
import ./exposure { Exposure, exposure_at, heights_to_search, is_vivid, nearest_middle }
import ./history { History }
import ./units { Point }

// Returns the marker or shell bed that's in sight at this point.
pub fn vivid_bed_at(history: History, point: Point, sight: fn(Point) -> Sight) -> Size? {
  claim (result is not none) == is_vivid(history, sight(point))
  claim if result is some(bed) { sight(point) == :rock(bed) }

  exposure_at(history, point, sight)?.bed
}

// Returns where to land on this marker or shell bed, at the first whole stride from `from` where
// it's in sight. A stride to the west is negative.
pub fn landing_along(
  history: History,
  bed: Size,
  from: Point,
  stride: Int,
  sight: fn(Point) -> Sight,
) -> Point? {
  require stride != 0

  // It's on that very bed, where it's in sight, and one or more whole strides that way.
  claim if result is some(point) {
    sight(point) == :rock(bed)
      and is_strides_from(from.x, stride, point.x)
      and 0 <= point.x < cliff_length
      and 0 <= point.y < cliff_height
  }

  var x = from.x + stride
  while 0 <= x < cliff_length {
    invariant is_strides_from(from.x, stride, x)

    if landing_near(history, bed, Point { ..from, x }, sight) is some(point) { return point }
    x += stride
  }

  none
}

pub spec fn is_strides_from(start: Int, stride: Int, x: Int) -> Bool {
  (x - start) % stride == 0 and (x - start) / stride >= 1
}

// Returns where to land on this marker or shell bed, straight above or below `near`. If a fault
// repeats the bed, it's the nearer landing, or the lower of two that are as near.
fn landing_near(history: History, bed: Size, near: Point, sight: fn(Point) -> Sight) -> Point? {
  claim if result is some(point) {
    sight(point) == :rock(bed) and point.x == near.x and 0 <= point.y < cliff_height
  }

  // Faults are too far apart for two to cross one line, so each block on it holds one of its ends.
  [Point { ..near, y: 0 }, Point { ..near, y: cliff_height - 1 }]
    .filter_map(end => {
      exposure = Exposure { bed, block: history.block_at(end) }
      nearest_middle(history, exposure, near.x, heights_to_search(history, bed, end), sight)
    })
    .min_by(point => ((point.y - near.y).abs(), point.y))
}
