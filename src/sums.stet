// Adds ties up. This isn't given the cliff, so it can find only what the ties establish.
import ./ties { Tie }

// Returns how far above `base` each bed is that the ties connect to it, including itself.
pub fn heights_from(ties: [Tie], base: Size) -> Map<Size, Int> {
  var heights = Map<Size, Int>()
  heights[base] = 0
  while ties.first_where(tie => heights.has(tie.from) != heights.has(tie.to)) is some(next) {
    if heights.has(next.from) {
      heights[next.to] = heights[next.from] + next.rise
    } else {
      heights[next.from] = heights[next.to] - next.rise
    }
  }

  heights
}

test "ties add up whichever way they were measured, and those that aren't connected are left out" {
  ties = [
    Tie { from: 3, to: 2, rise: -5 },
    Tie { from: 8, to: 9, rise: 1 },
    Tie { from: 1, to: 2, rise: 7 },
    Tie { from: 0, to: 3, rise: 20 },
  ]

  expect heights_from(ties, 1) == Map.of_pairs([(0, -8), (1, 0), (2, 7), (3, 12)])
  expect heights_from(ties, 5) == Map.of_pairs([(5, 0)])
}
