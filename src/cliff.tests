import ./samples { at_feet, marker, seam, small_cliff }

test "the sea is below the cliff, and turf and air are above it" {
  cliff = small_cliff()
  expect cliff.sight(at_feet(700, -1)) is :sea
  expect cliff.sight(at_feet(700, 248)) is :grass
  expect cliff.sight(at_feet(700, 250)) is :air
}

test "the seam shows all the way to the first fault, and then vanishes" {
  cliff = small_cliff()
  for x in 0..1000 { expect cliff.sight(at_feet(x, 81)) == :rock(seam) }
  for x in 1000..2000 { expect cliff.sight(at_feet(x, 41)) is :grass }
}

test "a fault and a scar keep the rock bare" {
  cliff = small_cliff()
  expect cliff.sight(at_feet(each(650, 750, 950, 999), 152)) == :rock(marker)
  expect cliff.sight(at_feet(each(1000, 1050, 1300), 112)) == :rock(marker)
}

test "a slope hides the rock beyond the last fault, even in a scar" {
  expect small_cliff().sight(at_feet(1300, each(0..70))) is :grass
}
