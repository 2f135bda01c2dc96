// A Puzzle is a cliff that has been checked to be fair. The game accepts nothing else, so the
// generator is free to propose whatever it likes.
import ./blocks { Region, are_in_line }
import ./cliff { Cliff, Sight, cliff_height, cliff_length }
import ./fairness {
  are_cracks_apart, are_faults_marked, can_be_followed, do_faults_slip, is_bare_beside,
  is_marked_on_both_sides, is_meadow_unbroken, is_seam_buried_at, is_seam_there_to_dig,
  is_whole_beside, is_whole_between, is_within_bounds, seen_beside,
}
import ./movement { Fault }
import ./trail { has_trail }
import ./units { Point, Span, foot }

// A marker has to show at each of these distances from a fault, so that it's more than a speck, and
// to show whole at one of them.
const marker_distances = [5 * foot, 20 * foot, 40 * foot]

// Beds are looked for at every foot of height, and none is thinner than that.
const heights = cliff_height / foot

// A pit juts out of the meadow by less than this.
const meadow_margin = 10 * foot

const shortest_meadow = 10 * foot

pub type Puzzle { pub readonly cliff: Cliff }
  claim is_within_bounds(@cliff)
  claim do_faults_slip(@cliff) and are_cracks_apart(@cliff.history.movements)
  claim is_meadow_unbroken(@cliff)
  claim are_faults_marked(@cliff)
  claim @cliff.sight(@cliff.outcrop) == :rock(@cliff.seam)
  claim is_seam_there_to_dig(@cliff)
  claim can_be_followed(@cliff)

pub fn Puzzle.of(take cliff: Cliff) -> Puzzle? {
  claim if result is some(puzzle) { puzzle.cliff == cliff }

  is_fair = fits(cliff)
    and has_real_faults(cliff)
    and has_meadow_beyond_faults(cliff)
    and cliff.sight(cliff.outcrop) == :rock(cliff.seam)
    and has_markers(cliff)
    and has_trail(cliff)
    and is_seam_under_meadow(cliff)
  if is_fair { Puzzle { cliff } } else { none }
}

// Whether the cursor can reach all of the meadow, and the top of the cliff.
fn fits(cliff: Cliff) -> Bool {
  claim result == is_within_bounds(cliff)

  0 <= cliff.meadow.low < cliff.meadow.high <= cliff_length
    and cliff.history.skyline.heights.all(height => height <= cliff_height)
}

// Whether each fault breaks the seam clean through.
fn has_real_faults(cliff: Cliff) -> Bool {
  claim if result { do_faults_slip(cliff) }

  faults = cliff.history.faults()
  thickness = cliff.bed(cliff.seam).thickness()
  not faults.is_empty() and faults.all(fault => not -thickness < fault.throw < thickness)
}

fn has_meadow_beyond_faults(cliff: Cliff) -> Bool {
  claim if result {
    is_meadow_unbroken(cliff) and are_cracks_apart(cliff.history.movements)
  }

  reach = Span { low: -meadow_margin, high: cliff_height + meadow_margin }
  are_in_line(cliff.history.movements, Region {
    edge: cliff.meadow.low - meadow_margin,
    heights: reach,
  })
}

fn has_markers(cliff: Cliff) -> Bool {
  claim if result { are_faults_marked(cliff) }

  for step in cliff.history.movements {
    if step is :fault(fault) and not has_marker(cliff, fault) { return false }
  }

  true
}

// Whether one bed, which can't be mistaken for any other, is bare on both sides of the fault.
fn has_marker(cliff: Cliff, fault: Fault) -> Bool {
  claim if result { is_marked_on_both_sides(cliff, fault) }

  any bed in 0..cliff.history.column.beds.size {
    cliff.history.column.is_unmistakable(bed)
      and marker_distances.all(distance => {
        shows_beside(cliff, bed, fault, -distance) and shows_beside(cliff, bed, fault, distance)
      })
      and marker_distances.any(distance => shows_whole(cliff, bed, fault, -distance))
      and marker_distances.any(distance => shows_whole(cliff, bed, fault, distance))
  }
}

fn shows_beside(cliff: Cliff, bed: Size, fault: Fault, east: Int) -> Bool {
  claim if result { is_bare_beside(cliff, bed, fault, east) }

  any feet in 0..heights { sight_beside(cliff, fault, east, feet) == :rock(bed) }
}

// Whether the bed is bare from the bed below to the bed above, so that it can be measured.
fn shows_whole(cliff: Cliff, bed: Size, fault: Fault, east: Int) -> Bool {
  claim if result { is_whole_beside(cliff, bed, fault, east) }

  sights = List.filled_by(heights, feet => sight_beside(cliff, fault, east, feet))
  base = sights.find(:rock(bed)) else return false
  top = base + (sights[base..].find_where(seen => seen != :rock(bed)) else return false)
  if base == 0 or (sights[base - 1], sights[top]) is not (:rock(_), :rock(_)) { return false }

  prove is_whole_between(cliff, bed, fault, east, base, top)
  true
}

fn sight_beside(cliff: Cliff, fault: Fault, east: Int, feet: Int) -> Sight {
  claim seen_beside(cliff, fault, east, feet) == result

  cliff.sight(Point { x: fault.x_at(feet * foot) + east, y: feet * foot })
}

// Whether the seam is in the cliff, above the sea, at every inch along the meadow.
fn is_seam_under_meadow(cliff: Cliff) -> Bool {
  claim if result { is_seam_there_to_dig(cliff) }

  if cliff.meadow.size() < shortest_meadow { return false }
  level = cliff.bed(cliff.seam).middle()
  for x in cliff.meadow.low..cliff.meadow.high {
    point = cliff.history.point_at_level(level, Point { x, y: 0 })
    is_buried = point.y < cliff_height
      and cliff.history.bed_at(point) == cliff.seam
      and cliff.sight(point) is :grass
    if not is_buried { return false }
  }

  true
}
