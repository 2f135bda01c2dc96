import ./players { Player, on_cliff, three_misses, to_meadow }

const refusal = "You may dig only in the meadow, past the last fault. ] jumps toward it."
const no_landing = "There's nothing to land on between here and the sea."

test "a refusal comes back from under a later notice, and outlasts the tape's keys until she moves" {
  var player = on_cliff(2)
  expect player.advice_after("d") == refusal
  expect player.advice_after(",") == no_landing
  expect player.advice_after("u") == refusal
  expect player.advice_after("m") == refusal
  expect player.advice_after("k") == "Tape: ↑8 ft, and 0 ft along. m writes it on the cliff."
}

test "a refusal replaces an earlier notice" {
  var player = Player()
  expect player.advice_after(",d") == refusal
}

test "zooming, sketching, opening a page and a jump that goes nowhere leave a notice up" {
  var player = Player()
  (key, advice) = each(("d", refusal), (",", no_landing))
  expect player.advice_after(key + each("+", "-", "s", "x", "bb", "??", "[")) == advice
}

test "calling a pit off ends its refusal" {
  var player = Player()
  expect player.advice_after("{to_meadow}dKKKKK\r") == "There's no grass to dig through here."
  expect player.advice_after("\x1b").starts_with("The gold seam")
}

test "starting the review ends a notice, and so does changing its grass" {
  var player = Player()
  expect player.advice_after("{three_misses},") == no_landing
  expect player.advice_after("r\r").starts_with("Dig 1 was")
  expect player.advice_after(",") == no_landing
  expect player.advice_after("g").starts_with("Dig 1 was")
}
