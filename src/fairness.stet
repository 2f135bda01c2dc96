// What makes a cliff fair, in terms of what a player can see. These are only for claims. They share
// only the geology with puzzle's checks, so a check that's loosened no longer proves them.
import ./cliff { Cliff, Sight, cliff_height, cliff_length }
import ./history { traced }
import ./movement { Fault, Movement }
import ./units { Point, foot }

// Whether the bed is the only one in the cliff that's made of its rock.
pub spec fn is_one_of_a_kind(cliff: Cliff, bed: Size) -> Bool {
  beds = cliff.history.column.beds
  bed < beds.size
    and every index, other in beds { (other.rock == beds[bed].rock) == (index == bed) }
}

pub spec fn are_faults_marked(cliff: Cliff) -> Bool {
  every step in cliff.history.movements {
    if step is :fault(fault) { is_marked_on_both_sides(cliff, fault) }
  }
}

// Whether one such bed is bare at 5, 20 and 40 ft from the crack, on each side of it. A sliver
// won't do, so on each side she also has to see its base and its top at one of those distances.
pub spec fn is_marked_on_both_sides(cliff: Cliff, fault: Fault) -> Bool {
  any bed in 0..cliff.history.column.beds.size {
    is_one_of_a_kind(cliff, bed)
      and every feet in [-40, -20, -5, 5, 20, 40] { is_bare_beside(cliff, bed, fault, feet * foot) }
      and any feet in [-40, -20, -5] { is_whole_beside(cliff, bed, fault, feet * foot) }
      and any feet in [5, 20, 40] { is_whole_beside(cliff, bed, fault, feet * foot) }
  }
}

pub spec fn is_bare_beside(cliff: Cliff, bed: Size, fault: Fault, east: Int) -> Bool {
  any point: Point {
    0 <= point.y < cliff_height
      and fault.distance(point) == east
      and cliff.sight(point) == :rock(bed)
  }
}

// Whether the bed is bare at each foot from its base to its top, as are the beds on either side, on
// the line that runs this far east of the crack.
pub spec fn is_whole_beside(cliff: Cliff, bed: Size, fault: Fault, east: Int) -> Bool {
  opaque

  any top in 0..cliff_height / foot {
    any base in 1..top { is_whole_between(cliff, bed, fault, east, base, top) }
  }
}

pub spec fn is_whole_between(
  cliff: Cliff,
  bed: Size,
  fault: Fault,
  east: Int,
  base: Int,
  top: Int,
) -> Bool {
  opaque

  is_other_bed(seen_beside(cliff, fault, east, base - 1), bed)
    and is_other_bed(seen_beside(cliff, fault, east, top), bed)
    and every feet in base..top { seen_beside(cliff, fault, east, feet) == :rock(bed) }
}

spec fn is_other_bed(seen: Sight?, bed: Size) -> Bool {
  seen is some(:rock(other)) and other != bed
}

// What's in sight this far east of the crack and this many feet up, or none if a number overflows.
pub spec fn seen_beside(cliff: Cliff, fault: Fault, east: Int, feet: Int) -> Sight? {
  (x, y) = (fault.crack_at(feet * foot) + east, feet * foot)
  if min(x, y) < Int.min_value() or max(x, y) > Int.max_value() { return none }
  cliff.sight(Point { x, y })
}

// Whether there's a meadow, and neither it nor any height is out of the cursor's reach.
pub spec fn is_within_bounds(cliff: Cliff) -> Bool {
  0 <= cliff.meadow.low < cliff.meadow.high <= cliff_length
    and every height in cliff.history.skyline.heights { height <= cliff_height }
}

// Whether all the rock that can be dug is one piece, which every fault has moved and none crosses.
pub spec fn is_meadow_unbroken(cliff: Cliff) -> Bool {
  every point: Point {
    if is_by_meadow(cliff, point) {
      is_east_of_every_crack(cliff.history.movements, point)
        and has_slipped_at_every_fault(cliff.history.movements, point)
    }
  }
}

// Whether a pit in the meadow could reach this point.
spec fn is_by_meadow(cliff: Cliff, point: Point) -> Bool {
  cliff.meadow.low - 6 * foot <= point.x < cliff.meadow.high + 6 * foot
    and -4 * foot <= point.y < cliff_height + 4 * foot
}

pub spec fn is_east_of_every_crack(movements: [Movement], point: Point) -> Bool {
  every step in movements {
    if step is :fault(fault) { fault.crack_at(point.y) < point.x }
  }
}

// Whether the rock at this point has risen by the whole throw of every fault, and by what the tilt
// and the folds did at the place where it settled.
pub spec fn has_slipped_at_every_fault(movements: [Movement], today: Point) -> Bool {
  if traced(movements, today) is some(settled) {
    today.y == settled.y + movements.sum(step => step.rise_at(settled.x))
  } else {
    true
  }
}

// Whether there's a fault, and each has slipped by at least the seam's thickness.
pub spec fn do_faults_slip(cliff: Cliff) -> Bool {
  seam = cliff.history.column.beds[cliff.seam]
  cliff.history.movements.any(step => step is :fault(_)) and every step in cliff.history.movements {
    if step is :fault(fault) { fault.throw.abs() >= seam.top - seam.base }
  }
}

// Whether each crack is over 80 ft east of the ones before it, all the way up the cliff. Then no
// fault comes between another and its marker.
pub spec fn are_cracks_apart(movements: [Movement]) -> Bool {
  every later in 0..movements.size {
    every earlier in 0..later {
      if movements[earlier] is :fault(west) and movements[later] is :fault(east) {
        every y in 0..cliff_height { west.crack_at(y) + 80 * foot < east.crack_at(y) }
      }
    }
  }
}

// Whether the seam is under the grass at every inch along the meadow.
pub spec fn is_seam_there_to_dig(cliff: Cliff) -> Bool {
  every x in cliff.meadow.low..cliff.meadow.high { is_seam_buried_at(cliff, x) }
}

pub spec fn is_seam_buried_at(cliff: Cliff, x: Int) -> Bool {
  any point: Point {
    point.x == x
      and 0 <= point.y < cliff_height
      and cliff.history.bed_at(point) == cliff.seam
      and cliff.sight(point) is :grass
  }
}

// Whether somewhere along the meadow she can measure a bed whose height from the seam she knows.
pub spec fn can_be_followed(cliff: Cliff) -> Bool {
  any x in cliff.meadow.low..cliff.meadow.high { has_known_bed(cliff, x) }
}

pub spec fn has_known_bed(cliff: Cliff, x: Int) -> Bool {
  decreases (x, 1)

  any bed in 0..cliff.history.column.beds.size {
    can_be_measured(cliff, bed, x) and is_known_by(cliff, bed, x)
  }
}

// Whether she can know a bed's height from the seam by the time that she has walked east to `x`.
pub spec fn is_known_by(cliff: Cliff, bed: Size, x: Int) -> Bool {
  decreases (x, 0)

  bed == cliff.seam or any line in 0..x {
    can_be_measured(cliff, bed, line) and has_known_bed(cliff, line)
  }
}

// Whether she can tell which bed this is, and see its base and its top, on an upright line that no
// fault crosses.
pub spec fn can_be_measured(cliff: Cliff, bed: Size, x: Int) -> Bool {
  opaque

  (bed == cliff.seam or is_one_of_a_kind(cliff, bed))
    and is_unfaulted(cliff, x)
    and is_bare_right_through(cliff, bed, x)
}

pub spec fn is_unfaulted(cliff: Cliff, x: Int) -> Bool {
  every step in cliff.history.movements {
    if step is :fault(fault) {
      every y in 0..cliff_height { fault.crack_at(y) <= x }
        or every y in 0..cliff_height { fault.crack_at(y) > x }
    }
  }
}

// Whether the bed is bare at each foot from its base to its top, as are the beds on either side.
pub spec fn is_bare_right_through(cliff: Cliff, bed: Size, x: Int) -> Bool {
  any top in 0..cliff_height / foot {
    any base in 1..top { is_bare_between(cliff, bed, x, base, top) }
  }
}

pub spec fn is_bare_between(cliff: Cliff, bed: Size, x: Int, base: Int, top: Int) -> Bool {
  opaque

  0 < base < top < cliff_height / foot
    and cliff.sight(Point { x, y: (base - 1) * foot }) is :rock(below)
    and below != bed
    and cliff.sight(Point { x, y: top * foot }) is :rock(above)
    and above != bed
    and every feet in base..top { cliff.sight(Point { x, y: feet * foot }) == :rock(bed) }
}
