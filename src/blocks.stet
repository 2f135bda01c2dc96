// Checks that the faults cut the cliff into blocks that each moved as one piece.
import ./cliff { cliff_height }
import ./fairness { are_cracks_apart, has_slipped_at_every_fault, is_east_of_every_crack }
import ./history { traced }
import ./movement { Fault, Movement }
import ./units { Point, Span, foot }

const narrowest_block = 100 * foot

// All that's east of `edge`, between some heights.
pub data Region { edge: Int, heights: Span }

pub spec fn Region.has(self, point: Point) -> Bool {
  point.x >= @edge and @heights.low <= point.y < @heights.high
}

// Whether the faults came after every tilt and fold, from west to east and well apart, and none of
// them reaches the region.
pub fn are_in_line(movements: [Movement], region: Region) -> Bool {
  claim every point: Point {
    if result and region.has(point) { is_east_of_every_crack(movements, point) }
  }

  claim every point: Point {
    if result and region.has(point) { has_slipped_at_every_fault(movements, point) }
  }

  claim if result and region.heights.low <= 0 and cliff_height <= region.heights.high {
    are_cracks_apart(movements)
  }

  some(:fault(fault)) = movements.last() else return are_bends(movements)
  if fault.extent(region.heights).high > region.edge { return false }

  // The faults before this one have to keep clear of it at any height that the region slid through.
  slide = fault.throw.abs()
  heights = Span { low: region.heights.low - slide, high: region.heights.high + slide }
  wider = Region { edge: fault.extent(heights).low - narrowest_block, heights }
  if not are_in_line(movements[..movements.size - 1], wider) { return false }

  prove every point: Point {
    if region.has(point) { has_slipped_at_every_fault(movements, point) }
  } by {
    if Movement.fault(fault).undo(point) returns _ {
      before = Movement.fault(fault).undo(point)
      prove before.y == point.y - fault.throw and before.x >= fault.crack_at(before.y)
      prove wider.has(before)
    }
  }

  true
}

fn are_bends(movements: [Movement]) -> Bool {
  claim result == movements.all(step => step is not :fault(_))
  claim every point: Point {
    if result { has_slipped_at_every_fault(movements, point) }
  } by {
    bends_only_lift(movements, point)
  }

  movements.all(step => step is not :fault(_))
}

proof fn bends_only_lift(bends: [Movement], today: Point) {
  require bends.all(step => step is not :fault(_))
  claim if traced(bends, today) is some(settled) { settled.x == today.x }
  claim has_slipped_at_every_fault(bends, today)

  if bends.last() is some(last) and last.undo(today) returns _ {
    bends_only_lift(bends[..bends.size - 1], last.undo(today))
  }
}
