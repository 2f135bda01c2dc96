import ./cliff { cliff_height }
import ./game { pit_height, pit_width }

test "a seed always gives the same cliff, and another seed gives another" {
  expect generate(7).cliff == generate(7).cliff
  expect generate(7).cliff != generate(8).cliff
}

test "faults stay in order, and the meadow is beyond them all" {
  cliff = generate(u32(each(0..20))).cliff
  faults = cliff.history.faults()
  expect 4 <= faults.size <= 5 and faults.all(fault => fault.throw != 0)
  for y in [-cliff_height, 2 * cliff_height] {
    expect faults.map(fault => fault.x_at(y)).is_sorted()
  }

  expect cliff.history.block_at(cliff.outcrop) == 0

  // No fault crosses even a pit that juts out of the meadow.
  for y in [-pit_height, cliff_height + pit_height] {
    expect cliff.history.block_at(Point { x: cliff.meadow.low - pit_width, y }) == faults.size
  }

  expect cliff.meadow.high < cliff_length
}

test "the face is solid rock from the sea to the skyline" {
  history = generate(u32(each(0..20))).cliff.history
  for x in 0..cliff_length by 20 * foot {
    top = history.skyline.height_at(x)
    expect top < cliff_height
    expect history.bed_at(Point { x, y: 0 }) is not none
    expect history.bed_at(Point { x, y: top - 1 }) is not none
  }
}

test "a cliff that's lifted off its floor, or dropped below its skyline, isn't solid" {
  var history = generate(1).cliff.history
  expect is_solid(history)
  history.movements.push(:fault(Fault {
    x: cliff_length / 2,
    lean: 0,
    throw: each(-500, 500) * foot,
  }))

  expect not is_solid(history)
}

test "any number gives four or five faults, a solid face and just two look-alikes" (seed: u32) {
  set_time_limit(120s)
  cliff = generate(seed).cliff
  (history, seam) = (cliff.history, cliff.bed(cliff.seam))
  expect 4 <= history.faults().size <= 5 and 0 <= cliff.outcrop.x < cliff.meadow.low
  expect seam.rock is :shell_bed and seam.thickness() == 2 * foot
  expect history.column.beds.count(bed => bed.rock is :shell_bed) == 3
  for x in 0..cliff_length by 20 * foot {
    expect history.bed_at(Point { x, y: 0 }) is not none
    expect history.bed_at(Point { x, y: history.skyline.height_at(x) - 1 }) is not none
  }
}
