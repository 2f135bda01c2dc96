// Smooth curves and noise, in whole numbers so that a cliff is the same on every machine.

// Returns the value that's `done` of `total` along an S-shaped curve from `from` to `to`.
pub inline fn eased(from: Int, to: Int, done: Int, total: Int) -> Int {
  require total > 0
  claim if 0 <= done <= total { min(from, to) <= result <= max(from, to) }

  share = done * 4096 / total
  weight = share * share * (3 * 4096 - 2 * share)
  prove if 0 <= done <= total { 0 <= weight <= 4096 * 4096 * 4096 } by {
    prove 0 <= share <= 4096

    // The curve never overshoots, since what's left of it is a product of terms that aren't
    // negative.
    prove 4096 * 4096 * 4096 - weight == (4096 - share) * (4096 - share) * (4096 + 2 * share)
  }

  from + (to - from) * weight / (4096 * 4096 * 4096)
}

pub type Noise = Int where 0 <= it <= 1000

// Returns a value that's unrelated to that of any other arguments.
pub fn speckle(salt: Int, x: Int, y: Int) -> Noise {
  var bits = u64.wrap(salt)
  for part in [x, y] {
    bits = (bits ^ u64.wrap(part)) *% 0x9e37_79b9_7f4a_7c15
    bits = (bits ^ (bits >> 29)) *% 0xbf58_476d_1ce4_e5b9
  }

  Int((bits >> 32) % 1001)
}

// Returns a value that varies smoothly, in bumps of about `width` by `height`. It's inline so that
// dividing by those, which are mostly constants, is quick.
pub inline fn bumps(salt: Int, x: Int, y: Int, width: Int, height: Int) -> Noise {
  require width > 0, height > 0

  (column, across) = (x.floor_div(width), x.floor_mod(width))
  (row, up) = (y.floor_div(height), y.floor_mod(height))
  below = eased(speckle(salt, column, row), speckle(salt, column + 1, row), across, width)
  above = eased(speckle(salt, column, row + 1), speckle(salt, column + 1, row + 1), across, width)
  eased(below, above, up, height)
}

expect eased(10, 20, 0, 8) == 10 and eased(10, 20, 4, 8) == 15 and eased(10, 20, 8, 8) == 20

test "bumps have no steps in them" (salt: i32, x: i32, y: i32) {
  here = bumps(salt, x, y, 100, 100)
  expect (bumps(salt, Int(x) + 1, y, 100, 100) - here).abs() <= 20
  expect (bumps(salt, x, Int(y) + 1, 100, 100) - here).abs() <= 20
}
