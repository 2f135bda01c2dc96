// Finds where the . and , keys land, straight above or below. It goes only by what's in sight.
import ./cliff { Sight, cliff_height }
import ./exposure { block_of, exposure_at, is_vivid, nearest_middle }
import ./history { History }
import ./units { Point, Span }

pub table Way | sign: Int {
  up          | 1
  down        | -1
}

// Returns where to land on the next marker or shell bed that's straight above or below `from`.
pub fn next_landing(history: History, from: Point, way: Way, sight: fn(Point) -> Sight) -> Point? {
  // It's straight that way, on a marker or a shell bed that's in sight, and not the one she's on.
  claim if result is some(point) {
    point.x == from.x
      and is_ahead(from, way, point.y)
      and is_another(history, from, point, sight(from), sight(point))
  }

  // She stays only if there's no such place from sea level up.
  claim if result is none and 0 <= from.y < cliff_height {
    every y in 0..cliff_height {
      not (is_ahead(from, way, y)
        and is_another(history, from, Point { ..from, y }, sight(from), sight(Point { ..from, y })))
    }
  }

  ahead = match way {
    :up => Span { low: from.y + 1, high: cliff_height }
    :down => Span { low: 0, high: from.y }
  }

  start = exposure_at(history, from, sight)
  for step in 0..ahead.size() {
    invariant every y in from.y - step..=from.y + step {
      not (is_ahead(from, way, y)
        and is_another(history, from, Point { ..from, y }, sight(from), sight(Point { ..from, y })))
    }

    point = Point { ..from, y: from.y + way.sign * (step + 1) }
    if exposure_at(history, point, sight) is some(met) and start != met {
      return nearest_middle(history, met, from.x, ahead, sight)
    }
  }

  none
}

spec fn is_ahead(from: Point, way: Way, y: Int) -> Bool {
  if way is :up { y > from.y } else { y < from.y }
}

// Whether what's seen at `to` is a marker or a shell bed, other than one at `from` in the same
// block.
spec fn is_another(history: History, from: Point, to: Point, start: Sight, seen: Sight) -> Bool {
  is_vivid(history, seen) and (start != seen or block_of(history, from) != block_of(history, to))
}
