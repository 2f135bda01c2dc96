// Finds where a marker or a shell bed shows on an upright line. It goes only by what's in sight.
import ./cliff { Cliff, Sight, cliff_height }
import ./history { History }
import ./units { Point, Span, foot }

// Rounding leaves rock only an inch or two from where its level says, which is well within this.
const rounding_margin = foot / 2

// A marker or a shell bed, as it shows in one block. A bed that a fault repeats makes two of these.
pub data Exposure { bed: Size, block: Int }

pub fn exposure_at(history: History, point: Point, sight: fn(Point) -> Sight) -> Exposure? {
  claim (result is not none) == is_vivid(history, sight(point))
  claim if result is some(found) {
    sight(point) == :rock(found.bed) and found.block == block_of(history, point)
  }

  :rock(bed) = sight(point) else return none
  if not history.column.beds[bed].rock.is_vivid() { return none }
  Exposure { bed, block: history.block_at(point) }
}

// Whether what's seen at this point is that marker or shell bed, in that block.
spec fn shows(history: History, exposure: Exposure, point: Point, seen: Sight) -> Bool {
  is_vivid(history, seen)
    and seen == :rock(exposure.bed)
    and block_of(history, point) == exposure.block
}

// Whether a marker or a shell bed is seen. Claims check `Rock.is_vivid` against this, so it mustn't
// call that.
pub spec fn is_vivid(history: History, seen: Sight) -> Bool {
  beds = history.column.beds
  seen is :rock(bed) and bed < beds.size and beds[bed].rock.kind is :marker | :shell_bed
}

pub spec fn block_of(history: History, point: Point) -> Int {
  history.movements.count(step => step is :fault(fault) and fault.crack_at(point.y) <= point.x)
}

// Returns the point in sight that's nearest the bed's middle, on this upright line and between
// these heights. Of two that are as near, it's the lower.
pub fn nearest_middle(
  history: History,
  exposure: Exposure,
  x: Int,
  heights: Span,
  sight: fn(Point) -> Sight,
) -> Point? {
  claim if result is some(point) {
    point.x == x and heights.has(point.y) and shows(history, exposure, point, sight(point))
  }

  claim if result is none {
    every y in heights.low..heights.high {
      not shows(history, exposure, Point { x, y }, sight(Point { x, y }))
    }
  }

  middle = history.column.beds[exposure.bed].middle()
  var nearest: Point? = none, least = 0
  for y in heights.low..heights.high {
    invariant if nearest is some(found) {
      found.x == x and heights.has(found.y) and shows(history, exposure, found, sight(found))
    } else {
      every below in heights.low..y {
        not shows(history, exposure, Point { x, y: below }, sight(Point { x, y: below }))
      }
    }

    point = Point { x, y }
    if exposure_at(history, point, sight) != exposure { continue }
    distance = (history.origin(point).y - middle).abs()
    if nearest is none or distance < least { (nearest, least) = (point, distance) }
  }

  nearest
}

// Returns the only heights where this bed could be, straight above or below `near` and in its
// block.
pub fn heights_to_search(history: History, index: Size, near: Point) -> Span {
  bed = history.column.beds[index]
  base = history.point_at_level(bed.base, near).y
  Span {
    low: max(base - rounding_margin, 0),
    high: min(base + bed.thickness() + rounding_margin, cliff_height),
  }
}

// Returns where to land on this marker or shell bed, if any of it is bare between these heights on
// an upright line that no fault crosses.
pub fn bare_landing(cliff: Cliff, bed: Size, x: Int, heights: Span) -> Point? {
  exposure = Exposure { bed, block: cliff.history.block_at(Point { x, y: 0 }) }
  nearest_middle(cliff.history, exposure, x, heights, point => cliff.sight(point))
}
