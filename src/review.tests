// Walks the review, and goes on to the next cliff. Its chain of ties is in chain.tests.
import ./app { App }
import ./players { Player, after_keys, on_cliff, screen_after, three_misses, to_meadow }
import ./samples { at_feet }
import ./screen { title_row }

test "the review says how far off each dig was" {
  expect screen_after("{three_misses}r\r")
    .contains("Dig 1 was 24 ft too high. Dig 2 was 16 ft too low. Dig 3 was 41 ft too low.")
  expect screen_after("{to_meadow}d\r---jjjd\rr\r")
    .contains("Dig 1 was 24 ft too high. Dig 2 struck the seam.")
}

test "the review strips the grass, and tells the seam from its look-alike" {
  var player = Player()
  _ = player.press("{three_misses}r\r")
  player.app.cursor = at_feet(1250, 141)
  expect player.screen().contains("a look-alike of the seam")
  player.app.cursor = at_feet(1250, 41)
  expect player.screen().contains("the seam itself")
  expect player.press("g").contains("meadow grass")
}

test "the next cliff starts afresh, but only from the review" {
  expect after_keys(each("n", "{three_misses}n")).seed == 0
  expect after_keys("ms{three_misses}r\rn") == App.new(1)
}

test "the cliff after the last is cliff 0, and it's still drawn in letters" {
  var player = on_cliff(u32.max_value(), medium: :ink)
  _ = player.press("]]]]]]JJd\r--Jd\r--Jd\r")
  expect player.app.game.is_over() and not player.app.game.is_won

  screen = player.press("r\rn")
  expect title_row(screen).contains("cliff 0 ") and title_row(screen).contains("digs ●●●")
  expect screen.contains(">@<") and not screen.contains("▀")
}
