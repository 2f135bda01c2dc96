import ./players { Player, on_cliff, ties_on_cliff_2 }
import ./samples { at_feet, look_alike, marker, seam }

// Measures between two points, and returns the advice.
fn Player.measure(edit self, from: Point, to: Point) -> Text {
  @app.cursor = from
  _ = @press("m")
  @app.cursor = to
  @advice_after("m")
}

test "ties are made and refused along cliff 2" {
  var player = on_cliff(2)
  expect player.advice_after("m.m") == "Tied. Pink salt is 45 ft above the seam."
  expect player.caption().contains("99 ft up: pink salt")

  expect player.advice_after("]],m.m") == "That's no tie: a fault lies between its ends."
  expect player.screen().contains("↑26 ft") and player.app.notebook.ties().size == 1

  expect player.advice_after("m..m") == "Tied. Ironstone is 39 ft above blue clay."
  expect player.press("]]").contains("1.96 mi east")
  expect player.advice_after(",m,,m")
    == "Tied. Pink salt is 72 ft below blue clay. Pink salt is 45 ft above the seam."
  expect player.app.notebook.ties().size == 3

  expect not player.advice_after("u").contains("Tied") and player.app.notebook.ties().size == 2
}

test "a measurement between vivid beds that's no tie says why, and is still written down" {
  (seed, keys, reason) = each(
    (4, "m.m]]]..m..m", "an end is on a shell bed that isn't known to be the seam"),
    (2, "m.m]]],m.m", "a fault lies between its ends"),
  )

  var player = on_cliff(u32(seed))
  expect player.advice_after(keys).starts_with("That's no tie: {reason}.")
  expect player.app.notebook.measurements.size == 2 and player.app.notebook.ties().size == 1
}

test "a measurement that isn't upright is no tie" {
  var player = on_cliff(2)
  expect player.advice_after("m.lm") == "That's no tie: its ends aren't on one upright line."
  expect player.app.notebook.measurements.size == 1 and player.app.notebook.ties().is_empty()
}

test "a tie is from middle to middle, wherever in the beds its ends are and whichever is first" {
  var player = Player()
  (low, high) = (at_feet(950, each(80, 81)), at_feet(950, each(150, 153)))
  (from, to) = each((low, high), (high, low))
  expect player.measure(from, to) == "Tied. Coal is 71 ft above the seam."
}

test "both ends on one bed are no tie" {
  var player = Player()
  expect player.measure(at_feet(950, 150), at_feet(950, 153))
    == "That's no tie: both ends are on the same bed."
}

test "a look-alike is never known, even in the west" {
  var player = Player()
  expect player.app.sight(at_feet(950, 181)) == :rock(look_alike)
  expect player.measure(at_feet(950, each(81, 152, 180)), at_feet(950, 181))
    .starts_with("That's no tie: an end is on a shell bed that isn't known to be the seam.")
}

test "nothing is said of a measurement to a common bed, the air, or a bed that's under grass" {
  var player = Player()
  end = at_feet(1300, each(41, 141, 120, 300))
  expect player.measure(at_feet(1300, 112), end).starts_with("The gold seam")
  expect player.app.notebook.measurements.size == 1 and player.app.notebook.ties().is_empty()
}

test "a dig that ends the tape on the seam ties it, but the advice is the dig's report" {
  var player = Player()
  _ = player.press("]]m")
  player.app.cursor = at_feet(1300, 41)
  expect player.advice_after("d\r") == "Ammonites! Dig 1 struck the lost seam."
  expect player.app.notebook.ties() == [Tie { from: marker, to: seam, rise: -71 * 12 }]
}

test "a tie that's made after a miss is stated, and then the report comes back" {
  var player = Player()
  _ = player.press("]]Jd\r")
  expect player.measure(at_feet(950, 81), at_feet(950, 152)).starts_with("Tied.")
  expect player.advice_after("KK").starts_with("Dig 1 missed.")
}

test "once the game is over, the seam is known wherever it shows, and a look-alike still isn't" {
  var player = Player()
  player.app.cursor = at_feet(1250, 41)
  _ = player.press("d\rr\r")
  expect player.measure(at_feet(1300, 112), at_feet(1300, 41)).starts_with("Tied. Coal is 71 ft")
  expect player.measure(at_feet(1300, 112), at_feet(1300, 141)).starts_with("That's no tie")

  // With the grass back on, it doesn't show there.
  _ = player.press("g")
  _ = player.measure(at_feet(1300, 112), at_feet(1300, 41))
  expect player.app.notebook.ties().size == 1
}

test "her column gives the height of the meadow's marker, and a dig that far below it wins" {
  var player = on_cliff(2)
  height = "Ironstone is 156 ft above the seam."
  expect player.advice_after("{ties_on_cliff_2}]]]") == height
  expect player.caption().starts_with("2.86 mi east, 244 ft up: ironstone")

  expect player.advice_after("m+{"j".repeat(39)}")
    == "Tape: ↓156 ft, and 0 ft along. m writes it on the cliff. {height}"
  expect player.caption().ends_with("meadow grass")
  expect player.advice_after("d").ends_with(height)
  expect player.advice_after("\r") == "Ammonites! Dig 1 struck the lost seam."
}

test "the peg and the cursor each give their marker's height, even in the smallest window" {
  var player = on_cliff(2, (40, 12))
  advice = player.advice_after("{ties_on_cliff_2}m..{each("", "d")}")
  expect advice.ends_with(
    ". Pink salt is 45 ft above the seam. Blue clay is 117 ft above the seam."
  )
}

test "a marker that isn't in her column gives no height, and nor does one that's under grass" {
  var player = on_cliff(2)
  expect player.advice_after("{ties_on_cliff_2}.").starts_with("The gold seam")
  expect player.caption().contains("coal")

  cliff = player.app.game.cliff()
  salt = player.app.notebook.ties()[0].to
  player.app.cursor =
    cliff.history.point_at_level(cliff.bed(salt).middle(), Point { x: cliff.meadow.low, y: 0 })
  expect player.caption().ends_with("meadow grass") and player.advice().starts_with("The gold seam")
}

test "sums are exact, and rounded only when they're shown" {
  var player = on_cliff(4)
  expect player.advice_after("m.m") == "Tied. Lava is 38 ft above the seam."
  expect player.advice_after("]]].m..m")
    == "Tied. Copper slate is 83 ft above lava. Copper slate is 120 ft above the seam."
}
