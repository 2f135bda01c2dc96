// Plays the example in README.md. Change the two together.
import ./players { on_cliff }

test "the keys in README.md win cliff 2, and the screen says what it shows at each step" {
  var player = on_cliff(2)
  player.app.shows_help = true
  expect player.screen().contains("Press Enter")
  for (keys, words) in [
    ("\r", "0.34 mi east, 54 ft up: shell bed (zoom in to read its grain)"),
    ("m.m", "Tied. Pink salt is 45 ft above the seam."),
    ("]],.m..m", "Tied. Ironstone is 39 ft above blue clay."),
    ("]],m,,m", "Tied. Pink salt is 72 ft below blue clay. Pink salt is 45 ft above the seam."),
    ("]]]", "Ironstone is 156 ft above the seam."),
    ("m+JJJJJJJjjjj", "Tape: ↓156 ft, and 0 ft along. m writes it on the cliff."),
    ("d\r", "Ammonites! Dig 1 struck the lost seam."),
  ] {
    expect player.press(keys).lines().any(row => row.trim_end() == words)
  }
}
