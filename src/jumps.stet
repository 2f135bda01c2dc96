// Finds where [ and ] jump to. From the west, they stop at the seam's outcrop, at each fault and by
// the meadow.
import ./cliff { Cliff }
import ./exposure { bare_landing, heights_to_search }
import ./units { Heading, Point, foot }

// A jump that keeps the cursor's height stays at least this far under the top of the cliff.
const headroom = 10 * foot

// Returns the next stop that way from the cursor, or none if there are no more.
pub fn next_stop(
  cliff: Cliff,
  cursor: Point,
  heading: Heading,
  edit search: MeadowSearch,
) -> Point? {
  var stops = outcrop_and_faults(cliff, cursor.y)

  // The meadow's stop is slow to find, so it's left out while she's west of the last fault.
  if stops.all(stop => stop.x <= cursor.x) {
    stops.push(search.find_marker(cliff) else stop_on(cliff, cursor.y, _ => cliff.meadow.middle()))
  }

  match heading {
    :east => stops.first_where(stop => stop.x > cursor.x)
    :west => stops.last_where(stop => stop.x < cursor.x)
  }
}

// Returns those stops, from the west, for a cursor at this height.
fn outcrop_and_faults(cliff: Cliff, height: Int) -> List<Point> {
  [cliff.outcrop] + cliff.history.faults().map(fault => stop_on(cliff, height, y => fault.x_at(y)))
}

// Returns the point on this line that's at this height, or as near as leaves enough headroom.
fn stop_on(cliff: Cliff, height: Int, x_at: fn(Int) -> Int) -> Point {
  var y = height
  while y > cliff.history.skyline.height_at(x_at(y)) - headroom { y -= 1 }
  Point { x: x_at(y), y }
}

// Finding the marker by the meadow can take most of a second, so this remembers it. It remembers
// which cliff that was on too, so it can't give another's.
pub type MeadowSearch { searched: Frozen<Cliff>? = none, marker: Point? = none }
  claim if @searched is some(cliff) { @marker == meadow_landing(cliff.value) }

pub fn MeadowSearch.new() -> MeadowSearch { MeadowSearch {} }

// Returns where to land on a bare marker by the meadow. Only a cliff's first call searches for it.
fn MeadowSearch.find_marker(edit self, cliff: Cliff) -> Point? {
  claim result == meadow_landing(cliff)
  claim @marker == result and @searched is some(searched) and searched.value == cliff

  if @searched is some(searched) and searched.value == cliff { return @marker }
  self = MeadowSearch { searched: Frozen.of(cliff), marker: meadow_landing(cliff) }
  @marker
}

// Returns where to land on the lowest bare marker, on the upright line nearest the meadow's middle
// that has one.
fn meadow_landing(cliff: Cliff) -> Point? {
  middle = cliff.meadow.middle()
  for distance in 0..=cliff.meadow.size() / 2 {
    for x in [middle - distance, middle + distance] {
      if cliff.meadow.has(x) and lowest_bare_marker(cliff, x) is some(point) { return point }
    }
  }

  none
}

// No fault crosses the meadow, so its beds lie in the order of the column, and each needs looking
// for only at its own level.
fn lowest_bare_marker(cliff: Cliff, x: Int) -> Point? {
  for index, bed in cliff.history.column.beds {
    if bed.rock.kind is not :marker { continue }
    heights = heights_to_search(cliff.history, index, Point { x, y: 0 })
    if bare_landing(cliff, index, x, heights) is some(point) { return point }
  }

  none
}
