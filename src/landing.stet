// Finds where the cursor lands on a marker or a shell bed. It goes only by what's in sight.
import ./cliff { Cliff, Sight, cliff_height }
import ./history { History }
import ./units { Point, Span, foot }

// Rounding leaves rock only an inch or two from where its level says, which is well within this.
const rounding_margin = foot / 2

pub table Way | sign: Int | side: Str {
  up          | 1         | "above"
  down        | -1        | "below"
}

// A marker or a shell bed, as it shows in one block. A bed that a fault repeats makes two of these.
data Exposure { bed: Size, block: Int }

fn exposure_at(history: History, point: Point, sight: fn(Point) -> Sight) -> Exposure? {
  :rock(bed) = sight(point) else return none
  if history.column.beds[bed].rock.kind is :common { return none }
  Exposure { bed, block: history.block_at(point) }
}

// Returns where to land on the next marker or shell bed that's straight above or below `from`.
pub fn next_landing(history: History, from: Point, way: Way, sight: fn(Point) -> Sight) -> Point? {
  ahead = match way {
    :up => Span { low: from.y + 1, high: cliff_height }
    :down => Span { low: 0, high: from.y }
  }

  start = exposure_at(history, from, sight)
  for step in 0..ahead.size() {
    point = Point { ..from, y: from.y + way.sign * (step + 1) }
    if exposure_at(history, point, sight) is some(met) and start != met {
      return nearest_middle(history, met, from.x, ahead, sight)
    }
  }

  none
}

// Returns the point in sight that's nearest the bed's middle, on this upright line and between
// these heights. Of two that are as near, it's the lower.
fn nearest_middle(
  history: History,
  exposure: Exposure,
  x: Int,
  heights: Span,
  sight: fn(Point) -> Sight,
) -> Point? {
  middle = history.column.beds[exposure.bed].middle()
  List
    .filled_by(heights.size(), up => Point { x, y: heights.low + up })
    .filter(point => exposure_at(history, point, sight) == exposure)
    .min_by(point => (history.origin(point).y - middle).abs())
}

// Returns where to land on the lowest bare marker, on the upright line nearest the meadow's middle
// that has one.
pub fn meadow_landing(cliff: Cliff) -> Point? {
  middle = cliff.meadow.middle()
  for distance in 0..=cliff.meadow.size() / 2 {
    for x in [middle - distance, middle + distance] {
      if cliff.meadow.has(x) and lowest_bare_marker(cliff, x) is some(point) { return point }
    }
  }

  none
}

// No fault crosses the meadow, so its beds lie in the order of the column, and each needs looking
// for only at its own level.
fn lowest_bare_marker(cliff: Cliff, x: Int) -> Point? {
  for index, bed in cliff.history.column.beds {
    if bed.rock.kind is not :marker { continue }
    base = cliff.history.point_at_level(bed.base, Point { x, y: 0 }).y
    heights = Span {
      low: max(base - rounding_margin, 0),
      high: min(base + bed.thickness() + rounding_margin, cliff_height),
    }

    if bare_landing(cliff, index, x, heights) is some(point) { return point }
  }

  none
}

// Returns where to land on this marker or shell bed, if any of it is bare between these heights on
// an upright line that no fault crosses.
pub fn bare_landing(cliff: Cliff, bed: Size, x: Int, heights: Span) -> Point? {
  if heights.size() <= 0 { return none }
  exposure = Exposure { bed, block: cliff.history.block_at(Point { x, y: 0 }) }
  nearest_middle(cliff.history, exposure, x, heights, point => cliff.sight(point))
}
