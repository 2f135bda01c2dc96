// Finds where the cursor lands on a marker or a shell bed. It goes only by what's in sight.
import ./cliff { Cliff, Sight, cliff_height, cliff_length }
import ./history { History }
import ./units { Point, Span, foot }

// Rounding leaves rock only an inch or two from where its level says, which is well within this.
const rounding_margin = foot / 2

pub table Way | sign: Int {
  up          | 1
  down        | -1
}

pub table Heading | sign: Int {
  west            | -1
  east            | 1
}

// A marker or a shell bed, as it shows in one block. A bed that a fault repeats makes two of these.
pub data Exposure { bed: Size, block: Int }

pub fn exposure_at(history: History, point: Point, sight: fn(Point) -> Sight) -> Exposure? {
  claim (result is not none) == is_vivid(history, sight(point))
  claim if result is some(found) {
    sight(point) == :rock(found.bed) and found.block == block_of(history, point)
  }

  :rock(bed) = sight(point) else return none
  if history.column.beds[bed].rock.kind is :common { return none }
  Exposure { bed, block: history.block_at(point) }
}

// Returns where to land on the next marker or shell bed that's straight above or below `from`.
pub fn next_landing(history: History, from: Point, way: Way, sight: fn(Point) -> Sight) -> Point? {
  // It's straight that way, on a marker or a shell bed that's in sight, and not the one she's on.
  claim if result is some(point) {
    point.x == from.x
      and is_ahead(from, way, point.y)
      and is_another(history, from, point, sight(from), sight(point))
  }

  // She stays only if there's no such place from sea level up.
  claim if result is none and 0 <= from.y < cliff_height {
    every y in 0..cliff_height {
      not (is_ahead(from, way, y)
        and is_another(history, from, Point { ..from, y }, sight(from), sight(Point { ..from, y })))
    }
  }

  ahead = match way {
    :up => Span { low: from.y + 1, high: cliff_height }
    :down => Span { low: 0, high: from.y }
  }

  start = exposure_at(history, from, sight)
  for step in 0..ahead.size() {
    invariant every y in from.y - step..=from.y + step {
      not (is_ahead(from, way, y)
        and is_another(history, from, Point { ..from, y }, sight(from), sight(Point { ..from, y })))
    }

    point = Point { ..from, y: from.y + way.sign * (step + 1) }
    if exposure_at(history, point, sight) is some(met) and start != met {
      return nearest_middle(history, met, from.x, ahead, sight)
    }
  }

  none
}

spec fn is_ahead(from: Point, way: Way, y: Int) -> Bool {
  if way is :up { y > from.y } else { y < from.y }
}

// Whether what's seen at this point is that marker or shell bed, in that block.
spec fn shows(history: History, exposure: Exposure, point: Point, seen: Sight) -> Bool {
  is_vivid(history, seen)
    and seen == :rock(exposure.bed)
    and block_of(history, point) == exposure.block
}

// Whether what's seen at `to` is a marker or a shell bed, other than one at `from` in the same
// block.
spec fn is_another(history: History, from: Point, to: Point, start: Sight, seen: Sight) -> Bool {
  is_vivid(history, seen) and (start != seen or block_of(history, from) != block_of(history, to))
}

pub spec fn is_vivid(history: History, seen: Sight) -> Bool {
  beds = history.column.beds
  seen is :rock(bed) and bed < beds.size and beds[bed].rock.kind is :marker | :fossil
}

spec fn block_of(history: History, point: Point) -> Int {
  history.movements.count(step => step is :fault(fault) and fault.crack_at(point.y) <= point.x)
}

// Returns the point in sight that's nearest the bed's middle, on this upright line and between
// these heights. Of two that are as near, it's the lower.
fn nearest_middle(
  history: History,
  exposure: Exposure,
  x: Int,
  heights: Span,
  sight: fn(Point) -> Sight,
) -> Point? {
  claim if result is some(point) {
    point.x == x and heights.has(point.y) and shows(history, exposure, point, sight(point))
  }

  claim if result is none {
    every y in heights.low..heights.high {
      not shows(history, exposure, Point { x, y }, sight(Point { x, y }))
    }
  }

  middle = history.column.beds[exposure.bed].middle()
  var nearest: Point? = none, least = 0
  for y in heights.low..heights.high {
    invariant if nearest is some(found) {
      found.x == x and heights.has(found.y) and shows(history, exposure, found, sight(found))
    } else {
      every below in heights.low..y {
        not shows(history, exposure, Point { x, y: below }, sight(Point { x, y: below }))
      }
    }

    point = Point { x, y }
    if exposure_at(history, point, sight) != exposure { continue }
    distance = (history.origin(point).y - middle).abs()
    if nearest is none or distance < least { (nearest, least) = (point, distance) }
  }

  nearest
}

// Returns the marker or shell bed that's in sight at this point.
pub fn vivid_bed_at(history: History, point: Point, sight: fn(Point) -> Sight) -> Size? {
  claim (result is not none) == is_vivid(history, sight(point))
  claim if result is some(bed) { sight(point) == :rock(bed) }

  exposure_at(history, point, sight)?.bed
}

// Returns where to land on this marker or shell bed, at the first whole stride from `from` where
// it's in sight. A stride to the west is negative.
pub fn landing_along(
  history: History,
  bed: Size,
  from: Point,
  stride: Int,
  sight: fn(Point) -> Sight,
) -> Point? {
  require stride != 0

  // It's on that very bed, where it's in sight, and one or more whole strides that way.
  claim if result is some(point) {
    sight(point) == :rock(bed)
      and is_strides_from(from.x, stride, point.x)
      and 0 <= point.x < cliff_length
      and 0 <= point.y < cliff_height
  }

  var x = from.x + stride
  while 0 <= x < cliff_length {
    invariant is_strides_from(from.x, stride, x)

    if landing_near(history, bed, Point { ..from, x }, sight) is some(point) { return point }
    x += stride
  }

  none
}

pub spec fn is_strides_from(start: Int, stride: Int, x: Int) -> Bool {
  (x - start) % stride == 0 and (x - start) / stride >= 1
}

// Returns where to land on this marker or shell bed, straight above or below `near`. If a fault
// repeats the bed, it's the nearer landing, or the lower of two that are as near.
fn landing_near(history: History, bed: Size, near: Point, sight: fn(Point) -> Sight) -> Point? {
  claim if result is some(point) {
    sight(point) == :rock(bed) and point.x == near.x and 0 <= point.y < cliff_height
  }

  // Faults are too far apart for two to cross one line, so each block on it holds one of its ends.
  [Point { ..near, y: 0 }, Point { ..near, y: cliff_height - 1 }]
    .filter_map(end => {
      exposure = Exposure { bed, block: history.block_at(end) }
      nearest_middle(history, exposure, near.x, heights_to_search(history, bed, end), sight)
    })
    .min_by(point => ((point.y - near.y).abs(), point.y))
}

// Returns the only heights where this bed could be, straight above or below `near` and in its
// block.
fn heights_to_search(history: History, index: Size, near: Point) -> Span {
  bed = history.column.beds[index]
  base = history.point_at_level(bed.base, near).y
  Span {
    low: max(base - rounding_margin, 0),
    high: min(base + bed.thickness() + rounding_margin, cliff_height),
  }
}

// Returns where to land on the lowest bare marker, on the upright line nearest the meadow's middle
// that has one.
pub fn meadow_landing(cliff: Cliff) -> Point? {
  middle = cliff.meadow.middle()
  for distance in 0..=cliff.meadow.size() / 2 {
    for x in [middle - distance, middle + distance] {
      if cliff.meadow.has(x) and lowest_bare_marker(cliff, x) is some(point) { return point }
    }
  }

  none
}

// No fault crosses the meadow, so its beds lie in the order of the column, and each needs looking
// for only at its own level.
fn lowest_bare_marker(cliff: Cliff, x: Int) -> Point? {
  for index, bed in cliff.history.column.beds {
    if bed.rock.kind is not :marker { continue }
    heights = heights_to_search(cliff.history, index, Point { x, y: 0 })
    if bare_landing(cliff, index, x, heights) is some(point) { return point }
  }

  none
}

// Returns where to land on this marker or shell bed, if any of it is bare between these heights on
// an upright line that no fault crosses.
pub fn bare_landing(cliff: Cliff, bed: Size, x: Int, heights: Span) -> Point? {
  exposure = Exposure { bed, block: cliff.history.block_at(Point { x, y: 0 }) }
  nearest_middle(cliff.history, exposure, x, heights, point => cliff.sight(point))
}
