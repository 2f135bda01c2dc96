// A plain model of the markers and shell beds that are in sight on an upright line. It checks
// exposure.stet and what's built on that, so it mustn't use them.
import ./app { App }
import ./cliff { cliff_height }
import ./units { Point, Span }

// A marker or a shell bed as she sees it between two faults, and each height where it shows.
pub data Showing { bed: Size, heights: List<Int> }

pub const above_the_sea = Span { low: 0, high: cliff_height }

// Looks at every inch of the line between these heights, from the bottom up.
pub fn showings(app: App, x: Int, heights: Span) -> List<Showing> {
  cliff = app.game.cliff()
  faults = cliff.history.faults()
  var found = Map<(Size, Int), Showing>(), faults_below = 0
  for y in heights.low..heights.high {
    faults_below += faults.count(fault => (fault.x_at(y - 1) <= x) != (fault.x_at(y) <= x))
    :rock(bed) = app.sight(Point { x, y }) else continue
    if cliff.bed(bed).rock.kind is :common { continue }
    found.get_or_insert((bed, faults_below), Showing { bed, heights: [] }).heights.push(y)
  }

  found.values()
}
