// Measures with the tape, and reads what it writes on the cliff. Ties are in ties.tests.
import ./palette { Medium }
import ./players { Player, screen_after, to_meadow }
import ./screen { marks_of }

test "the tape measures a fault's offset, and the reading stays on the cliff" {
  var player = Player()

  // Peg the coal to the west of the fault, and cross to the same coal on its east.
  expect player.press("KKjlllllm").contains("153 ft up: coal")
  screen = player.press("llJ")
  expect screen.contains("113 ft up: coal") and screen.contains("Tape: ↓40 ft, and 32 ft along")
  written = player.press("mll-")
  expect written.contains("↓40 ft") and not written.contains("Tape:")
  expect not player.press("u").contains("↓40 ft")
}

test "a reading by the edge of the picture keeps all of its digits" {
  // The tape ends up five columns from the edge, where this once read "↑13".
  expect screen_after("{to_meadow}kkJm{"k".repeat(17)}m{"h".repeat(35)}").contains("↑136 ft")
}

test "two readings in one row don't cut each other short" {
  screen = screen_after("mKKKmllJJmKKmk")
  expect screen.contains("↑120 ft") and screen.contains("↑80 ft")
}

test "neither the tape, its reading nor the cursor cuts the seam's sign" {
  var player = Player()
  player.app.medium = each(Medium.all)
  _ = player.press(each("mK", "mKm", "mk", "hKmJJ", "hhhhmk", "k"))
  expect player.picture().count(row => marks_of(row).contains("seam")) == 1
}

test "a dig at the end of the tape writes its reading down, and is reported" {
  screen = screen_after("{to_meadow}Kkmjjjjjjjjjd\r")
  expect screen.contains("struck the lost seam") and screen.contains("↓72 ft")
}
