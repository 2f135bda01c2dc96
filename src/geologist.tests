// Plays generated cliffs as a careful player would. She knows beds only by the rock that she sees,
// and never asks the history where anything came from.
import ./cliff { cliff_height }
import ./game { Game }
import ./generator { generate }
import ./rock { Rock }
import ./units { Point, foot }

// Returns the height of the middle of each marker that's wholly bare on this upright line. She
// counts the seam too, which she has been shown and can follow as far as the first fault.
fn bare_beds(game: Game, x: Int) -> Map<Rock, Int> {
  var found = Map<Rock, Int>(), below = game.sight(Point { x, y: 0 }), base: Int? = none
  for y in 0..cliff_height by foot {
    here = game.sight(Point { x, y })
    if here == below { continue }
    if below is :rock(index) and here is :rock(_) and base is some(bottom) {
      rock = game.cliff().bed(index).rock
      if rock.kind is :marker or index == game.cliff().seam {
        found[rock] = (bottom + y - foot) / 2
      }
    }

    base = if below is :rock(_) { y } else { none }
    below = here
  }

  found
}

// Returns where she'd dig, having measured from one marker to the next all along the cliff.
fn work_out_dig(game: Game) -> Point? {
  cracks = game.cliff().history.faults()
  var above_seam = Map.of_pairs([(Rock.shell_bed, 0)])
  for x in 0..game.cliff().meadow.high by 30 * foot {
    if cracks.any(crack => (crack.x_at(0) <= x) != (crack.x_at(cliff_height) <= x)) { continue }
    beds = bare_beds(game, x)
    known = beds.keys().first_where(rock => above_seam.has(rock)) else continue
    seam_height = beds[known] - above_seam[known]
    if game.cliff().meadow.has(x) { return Point { x, y: seam_height } }
    for rock, height in beds { _ = above_seam.get_or_insert(rock, height - seam_height) }
  }

  none
}

fn wins_first_time(seed: u32) -> Bool {
  var game = Game.new(generate(seed))
  game.dig(work_out_dig(game) else return false)
  game.is_won
}

test "measuring what's in sight wins with the first dig" {
  set_time_limit(120s)
  for seed in 0..40 { expect wins_first_time(u32(seed)) }
  expect wins_first_time(u32.max_value())
}

test "measuring wins on a cliff of any number" (seed: u32) {
  set_time_limit(120s)
  expect wins_first_time(seed)
}

test "a glimpse of a marker through the grass isn't counted as a trail" {
  set_time_limit(120s)

  // Each of these seeds once gave a cliff that couldn't be measured.
  for seed in [105, 293, 369, 394, 412, 421, 462, 694, 704] { expect wins_first_time(u32(seed)) }
}
