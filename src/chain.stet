// Finds a chain of ties from the seam to the meadow, for the review.
import ./cliff { Cliff, cliff_height }
import ./exposure { bare_landing }
import ./game { Game }
import ./puzzle { Puzzle }
import ./ties { Tie, judge }
import ./trail { landmarks_at, trail_step }
import ./units { Point, Span }

// A tie, and where to make it.
pub data Link { from: Point, to: Point, tie: Tie }

// A section is an upright line, and the known beds that are bare right through on it.
data Section { x: Int, beds: Set<Size> }

// Returns ties that could have been made before any dig, from the seam to a marker that's bare
// above or below the meadow. There are none if the cliff's only trail is by a common rock that
// happens to occur just once, since that's no marker.
pub fn find_chain(puzzle: Puzzle) -> List<Link> {
  (cliff, fresh) = (puzzle.cliff, Game.new(puzzle))
  sections = survey(cliff)
  route = shortest_route(cliff, sections) else return []
  var links = List<Link>()
  for step in 1..route.size {
    x = clearest_place(sections, route[step - 1], route[step])
    (from, to) = (middle_of(cliff, route[step - 1], x), middle_of(cliff, route[step], x))
    some(:tie(tie)) = judge(fresh, from, to, point => fresh.sight(point))
      else panic("two known beds on an unfaulted line can be tied")
    links.push(Link { from, to, tie })
  }

  links
}

// These are the lines on which the cliff was found to have a trail, before it was played.
fn survey(cliff: Cliff) -> List<Section> {
  var sections = List<Section>()
  for x in 0..cliff.meadow.high by trail_step {
    var beds = landmarks_at(cliff, x)
    beds.retain(bed => bed == cliff.seam or cliff.bed(bed).rock.kind is :marker)
    sections.push(Section { x, beds })
  }

  sections
}

// Returns the fewest beds that lead from the seam to the meadow, each in a section with the next.
fn shortest_route(cliff: Cliff, sections: [Section]) -> List<Size>? {
  var routes = Deque<List<Size>>(), reached = Set.of([cliff.seam])
  routes.push_back([cliff.seam])
  while routes.pop_front() is some(route) {
    for section in sections {
      if not section.beds.has(route[route.size - 1]) { continue }
      if cliff.meadow.has(section.x) { return route }
      for bed in section.beds {
        if not reached.has(bed) { routes.push_back(route + [bed]) }
      }

      reached.add_all(section.beds)
    }
  }

  none
}

// Returns the middle of the longest stretch that has both beds, so that the place is easy to find.
fn clearest_place(sections: [Section], one: Size, other: Size) -> Int {
  stretches =
    sections.split_where(section => not (section.beds.has(one) and section.beds.has(other)))
  longest = stretches.max_by(stretch => stretch.size) else panic("the beds share a section")
  longest[longest.size / 2].x
}

fn middle_of(cliff: Cliff, bed: Size, x: Int) -> Point {
  bare_landing(cliff, bed, x, Span { low: 0, high: cliff_height }) else panic("the bed is bare")
}
