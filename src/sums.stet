// Adds ties up. This isn't given the cliff, so it can find only what the ties establish.
import ./column { Column }
import ./ties { Tie }

// Returns how far above `base` each bed is that the ties connect to it, including itself.
pub fn heights_from(ties: [Tie], base: Size) -> Map<Size, Int> {
  // It's the smallest group of beds that has `base`, and that no tie leads out of.
  claim result.has(base) and is_closed(ties, bed => result.has(bed))
  claim every group: Set<Size> {
    if group.has(base) and is_closed(ties, bed => group.has(bed)) {
      every bed, _ in result { group.has(bed) }
    }
  }

  // If the ties are true of a column, then so is each sum.
  claim every column: Column {
    if are_true(ties, column) and base < column.beds.size {
      every bed, height in result { column.has_spacing(base, bed, height) }
    }
  }

  var heights = Map<Size, Int>()
  heights[base] = 0
  while ties.first_where(tie => heights.has(tie.from) != heights.has(tie.to)) is some(next) {
    invariant every group: Set<Size> {
      if group.has(base) and is_closed(ties, bed => group.has(bed)) {
        every bed, _ in heights { group.has(bed) }
      }
    }

    invariant every column: Column {
      if are_true(ties, column) and base < column.beds.size {
        every bed, height in heights { column.has_spacing(base, bed, height) }
      }
    }

    if heights.has(next.from) {
      heights[next.to] = heights[next.from] + next.rise
    } else {
      heights[next.from] = heights[next.to] - next.rise
    }
  }

  heights
}

spec fn is_closed(ties: [Tie], has: fn(Size) -> Bool) -> Bool {
  every tie in ties { has(tie.from) == has(tie.to) }
}

spec fn are_true(ties: [Tie], column: Column) -> Bool {
  every tie in ties { column.has_spacing(tie.from, tie.to, tie.rise) }
}

test "ties add up whichever way they were measured, and those that aren't connected are left out" {
  ties = [
    Tie { from: 3, to: 2, rise: -5 },
    Tie { from: 8, to: 9, rise: 1 },
    Tie { from: 1, to: 2, rise: 7 },
    Tie { from: 0, to: 3, rise: 20 },
  ]

  expect heights_from(ties, 1) == Map.of_pairs([(0, -8), (1, 0), (2, 7), (3, 12)])
  expect heights_from(ties, 5) == Map.of_pairs([(5, 0)])
}
