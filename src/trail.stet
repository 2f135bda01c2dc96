// Checks that the seam can be followed to the meadow, by measuring from one bed to the next.
import ./cliff { Cliff, Sight, cliff_height }
import ./fairness {
  can_be_followed, can_be_measured, has_known_bed, is_bare_between, is_bare_right_through,
  is_known_by, is_unfaulted,
}
import ./units { Point, Span, foot }

pub const trail_step = 60 * foot

// Whether a walk from west to east can relate the seam to a marker that shows above or below the
// meadow. Beds keep their spacing, so a marker is related once it's seen above or below the seam,
// or another marker that's already related.
pub fn has_trail(cliff: Cliff) -> Bool {
  claim if result { can_be_followed(cliff) }

  var related = Set.of([cliff.seam])
  for x in 0..cliff.meadow.high by trail_step {
    invariant every bed in related { is_known_by(cliff, bed, x) }

    seen = landmarks_at(cliff, x)
    if not seen.has_any(related) { continue }
    prove has_known_bed(cliff, x)
    if cliff.meadow.has(x) { return true }
    related.add_all(seen)
  }

  false
}

// Returns those of the seam and the unmistakable beds that can be measured on this upright line,
// because they're bare from the bed below to the bed above. A line that crosses a fault says
// nothing about their spacing, so it has none.
pub fn landmarks_at(cliff: Cliff, x: Int) -> Set<Size> {
  claim every bed in result { can_be_measured(cliff, bed, x) }

  if crosses_fault(cliff, x) { return Set() }
  var seen = bare_beds(cliff, x)
  seen.retain(bed => bed == cliff.seam or cliff.history.column.is_unmistakable(bed))
  seen
}

fn crosses_fault(cliff: Cliff, x: Int) -> Bool {
  claim if not result { is_unfaulted(cliff, x) }

  for step in cliff.history.movements {
    :fault(fault) = step else continue
    extent = fault.extent(Span { low: 0, high: cliff_height })
    if extent.low <= x < extent.high - 1 { return true }
  }

  false
}

// Beds are looked for at every foot of height, and none is thinner than that.
fn bare_beds(cliff: Cliff, x: Int) -> Set<Size> {
  claim every bed in result { is_bare_right_through(cliff, bed, x) }

  // The same thing has been in sight since `base`, and `under` is what was below that.
  var seen = Set<Size>(), under = Sight.sea, current = cliff.sight(Point { x, y: 0 })
  spec var base = 0
  for feet in 1..cliff_height / foot {
    invariant every done in base..feet { cliff.sight(Point { x, y: done * foot }) == current }
    invariant if under is :rock(_) {
      base > 0 and under != current and cliff.sight(Point { x, y: (base - 1) * foot }) == under
    }

    here = cliff.sight(Point { x, y: feet * foot })
    if here == current { continue }
    if (under, current, here) is (:rock(_), :rock(bed), :rock(_)) {
      prove is_bare_between(cliff, bed, x, base, feet)
      seen.add(bed)
    }

    (under, current) = (current, here)
    spec base = feet
  }

  seen
}
