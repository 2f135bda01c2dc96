// In the sample's meadow, the seam is from 40 to 42 ft up, and its look-alike from 140 to 142.
import ./samples { at_feet, look_alike, seam, small_game }

fn wins_at(center: Point) -> Bool {
  var game = small_game()
  game.dig(center)
  game.is_won
}

test "a dig that strikes the seam wins, uncovers it and ends the game" {
  var game = small_game()
  expect game.sight(at_feet(1300, 41)) is :grass
  game.dig(at_feet(1300, 43))
  expect game.is_won and game.is_over()
  expect game.sight(at_feet(1300, 41)) == :rock(seam)
  expect game.dig(at_feet(1350, 41)) fails :game_over
}

test "an inch of the seam is enough" {
  x = 1300 * foot
  expect wins_at(Point { x, y: 46 * foot - 1 }) and not wins_at(Point { x, y: 46 * foot })
  expect wins_at(Point { x, y: 36 * foot + 1 }) and not wins_at(Point { x, y: 36 * foot })
}

test "a look-alike doesn't win" {
  var game = small_game()
  game.dig(at_feet(1300, 141))
  expect game.sight(at_feet(1300, 141)) == :rock(look_alike)
  expect not game.is_won and game.digs_left() == 2
}

test "the third dig can still win, and there's no fourth" {
  var game = small_game()
  last = each(30, 41)
  for y in [10, 20, last] { game.dig(at_feet(1300, y)) }
  expect game.is_over() and game.is_won == (last == 41)
  expect game.dig(at_feet(1350, 41)) fails :game_over
}

test "a dig that's refused costs nothing" {
  var game = small_game()
  game.dig(at_feet(1300, 10))
  expect game.dig(at_feet(each(900, 1199), 41)) fails :west_of_meadow
  expect game.dig(at_feet(1400, 41)) fails :east_of_meadow

  // These are the sea, the pit, bare rock and the sky.
  for y in [-1, 10, 112, 260] { expect game.dig(at_feet(1300, y)) fails :no_grass }
  expect game.digs_left() == 2
}
