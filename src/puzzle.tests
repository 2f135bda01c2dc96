import ./cliff { Overgrowth }
import ./history { History, Skyline }
import ./samples { at_feet, feet, small_cliff }
import ./units { Span }

fn with_overgrowth(take ledges: List<Span>, slope: Span) -> Cliff {
  cliff = small_cliff()
  Cliff { ..cliff, overgrowth: Overgrowth { ..cliff.overgrowth, ledges, slope } }
}

fn with_height(height: Int) -> Cliff {
  cliff = small_cliff()
  skyline = Skyline { heights: [height * foot] }
  Cliff { ..cliff, history: History { ..cliff.history, skyline } }
}

test "a cliff with coal on both sides of its fault is fair" {
  expect Puzzle.of(small_cliff()) is not none
}

test "a rock that repeats is no marker" {
  cliff = small_cliff(:shale)
  expect not has_marker(cliff, cliff.history.faults()[0]) and Puzzle.of(cliff) is none
}

test "a marker isn't enough if grass hides it on the east side" {
  cliff = with_overgrowth([feet(75, 90), feet(145, 160)], feet(0, 110))
  expect not has_marker(cliff, cliff.history.faults()[0]) and Puzzle.of(cliff) is none
}

test "a marker isn't enough if it's been worn away on the west side" {
  cliff = with_height(140)
  expect not has_marker(cliff, cliff.history.faults()[0]) and Puzzle.of(cliff) is none
}

test "the seam has to be under the meadow" {
  expect not is_seam_under_meadow(with_height(35))
  expect Puzzle.of(Cliff { ..small_cliff(), meadow: each(feet(900, 1400), feet(1200, 1200)) })
    is none
}

test "the player has to be shown the seam itself" {
  expect Puzzle.of(Cliff { ..small_cliff(), outcrop: at_feet(900, 181) }) is none
}

test "the trail has to reach the meadow" {
  expect has_trail(small_cliff())
  expect not has_trail(with_overgrowth([feet(75, 90)], feet(0, 160)))
}
