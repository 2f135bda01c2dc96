import ./cliff { Overgrowth }
import ./history { History, Skyline }
import ./movement { Movement, Tilt }
import ./samples { at_feet, feet, small_cliff }

fn with_overgrowth(take ledges: List<Span>, slope: Span) -> Cliff {
  cliff = small_cliff()
  Cliff { ..cliff, overgrowth: Overgrowth { ..cliff.overgrowth, ledges, slope } }
}

fn with_height(height: Int) -> Cliff {
  cliff = small_cliff()
  skyline = Skyline { heights: [height * foot] }
  Cliff { ..cliff, history: History { ..cliff.history, skyline } }
}

test "a cliff with coal on both sides of its fault is fair" {
  expect Puzzle.of(small_cliff()) is not none
}

test "a rock that repeats is no marker" {
  cliff = small_cliff(:shale)
  expect not has_marker(cliff, cliff.history.faults()[0]) and Puzzle.of(cliff) is none
}

test "a marker isn't enough if grass hides it on the east side" {
  cliff = with_overgrowth([feet(75, 90), feet(145, 160)], feet(0, 110))
  expect not has_marker(cliff, cliff.history.faults()[0]) and Puzzle.of(cliff) is none
}

test "a marker isn't enough if it's been worn away on the west side" {
  cliff = with_height(140)
  expect not has_marker(cliff, cliff.history.faults()[0]) and Puzzle.of(cliff) is none
}

test "a marker isn't enough if only a sliver of it shows on one side" {
  // The sea leaves a foot of it on the east, or the turf leaves a foot of it on the west.
  cliff = each(with_movements([fault_at(1000, 0, -153)]), with_height(154))
  expect not has_marker(cliff, cliff.history.faults()[0])
}

test "the seam has to be under the meadow" {
  expect not is_seam_under_meadow(with_height(35))
  expect Puzzle.of(Cliff { ..small_cliff(), meadow: each(feet(900, 1400), feet(1200, 1200)) })
    is none
}

test "the seam has to be under the meadow's last inch too" {
  // This tilt takes the seam's middle below the sea just beyond 1,320 ft.
  tilted = with_movements([:tilt(Tilt { rise: -164 * foot }), fault_at(1000, 0, -40)])
  expect is_seam_under_meadow(Cliff {
    ..tilted,
    meadow: Span { low: 1200 * foot, high: 1320 * foot + 1 },
  })

  expect not is_seam_under_meadow(Cliff {
    ..tilted,
    meadow: Span { low: 1200 * foot, high: 1320 * foot + 2 },
  })
}

test "the player has to be shown the seam itself" {
  expect Puzzle.of(Cliff { ..small_cliff(), outcrop: at_feet(900, 181) }) is none
}

test "the trail has to reach the meadow" {
  expect has_trail(small_cliff())
  expect not has_trail(with_overgrowth([feet(75, 90)], feet(0, 160)))
}

fn fault_at(x: Int, lean: Int, throw: Int) -> Movement {
  :fault(Fault { x: x * foot, lean, throw: throw * foot })
}

// In the sample, these are just `[fault_at(1000, 0, -40)]`.
fn with_movements(take movements: List<Movement>) -> Cliff {
  cliff = small_cliff()
  Cliff { ..cliff, history: History { ..cliff.history, movements } }
}

test "there has to be a fault, and each has to break the seam" {
  expect has_real_faults(with_movements([fault_at(1000, 0, each(-2, 2))]))
  expect not has_real_faults(with_movements([]))

  cliff = with_movements([fault_at(1000, 0, -40), fault_at(1120, 0, each(-1, 0, 1))])
  expect has_meadow_beyond_faults(cliff) and not has_real_faults(cliff) and Puzzle.of(cliff) is none
}

test "no fault may lean into the meadow, or cross a pit that juts out of it" {
  expect has_meadow_beyond_faults(with_movements([
    each(fault_at(1000, 55, -40), fault_at(1189, 0, -40)),
  ]))

  cliff = with_movements([
    each(fault_at(1000, 70, -40), fault_at(1210, -70, -40), fault_at(1195, 0, -40)),
  ])
  expect not has_meadow_beyond_faults(cliff) and Puzzle.of(cliff) is none
}

test "faults have to come last, from west to east, and keep apart" {
  (tilt, first) = (Movement.tilt(Tilt { rise: foot }), fault_at(1000, 0, -30))
  expect Puzzle.of(with_movements([tilt, first, fault_at(1120, 0, -10)])) is not none

  later = each(tilt, fault_at(950, 0, -10), fault_at(1060, 0, -10), fault_at(1150, -60, -10))
  expect not has_meadow_beyond_faults(with_movements([first, later]))
  expect Puzzle.of(with_movements([first, later])) is none
}

test "the cursor has to be able to reach the top of the cliff, and all of the meadow" {
  expect Puzzle.of(with_height(320)) is not none and Puzzle.of(with_height(321)) is none
  expect not fits(Cliff {
    ..small_cliff(),
    meadow: Span { low: 1200 * foot, high: cliff_length + 1 },
  })
}
