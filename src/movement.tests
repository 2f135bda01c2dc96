fn moved(movement: Movement, x: Int, y: Int) -> (Int, Int) {
  point = movement.apply(Point { x, y })
  (point.x, point.y)
}

test "a tilt raises the east in proportion" {
  tilt = Movement.tilt(Tilt { rise: 120 })
  expect moved(tilt, 0, 5) == (0, 5) and moved(tilt, 2 * mile, 5) == (2 * mile, 245)
}

test "a fold raises its crests and lowers its troughs" {
  fold = Movement.fold(Fold { crest: 100, half_wave: 1000, height: 50 })
  expect moved(fold, each(-1900, 100, 2100), 0).1 == 50
  expect moved(fold, each(-900, 1100), 0).1 == -50
  expect moved(fold, each(-400, 600), 0).1 == 0
}

test "a fault slides the east along the crack, and leaves the west alone" {
  fault = Movement.fault(Fault { x: 1000, lean: 50, throw: -40 })
  expect moved(fault, 1049, 100) == (1049, 100)
  expect moved(fault, 1050, 100) == (1030, 60)
  expect moved(fault, 5000, 100) == (4980, 60)
}
