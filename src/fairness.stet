// What makes a cliff fair, in terms of what a player can see. These are only for claims. They share
// no distance and no helper with puzzle's checks, so a check that's loosened no longer proves them.
import ./cliff { Cliff, cliff_height }
import ./movement { Fault }
import ./units { Point, foot }

// Whether the bed is the only one in the cliff that's made of its rock.
pub spec fn is_one_of_a_kind(cliff: Cliff, bed: Size) -> Bool {
  beds = cliff.history.column.beds
  bed < beds.size
    and every index, other in beds { (other.rock == beds[bed].rock) == (index == bed) }
}

pub spec fn are_faults_marked(cliff: Cliff) -> Bool {
  every step in cliff.history.movements {
    if step is :fault(fault) { is_marked_on_both_sides(cliff, fault) }
  }
}

// Whether one such bed is bare at 5, 20 and 40 ft from the crack, on each side of it.
pub spec fn is_marked_on_both_sides(cliff: Cliff, fault: Fault) -> Bool {
  any bed in 0..cliff.history.column.beds.size {
    is_one_of_a_kind(cliff, bed)
      and every feet in [-40, -20, -5, 5, 20, 40] { is_bare_beside(cliff, bed, fault, feet * foot) }
  }
}

pub spec fn is_bare_beside(cliff: Cliff, bed: Size, fault: Fault, east: Int) -> Bool {
  any point: Point {
    0 <= point.y < cliff_height
      and fault.distance(point) == east
      and cliff.sight(point) == :rock(bed)
  }
}
