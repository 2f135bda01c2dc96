import ./movement { Fold, Tilt }

// Coal lies from 100 to 110, and a fault at 500 drops it by 60.
fn dropped_coal() -> History {
  var column = Column.new(0)
  column.settle(:shale, :laminated, 100)
  column.settle(:coal, :massive, 10)
  column.settle(:marl, :massive, 200)
  movements: List<Movement> = [:fault(Fault { x: 500, lean: 0, throw: -60 })]
  History { column, movements, skyline: Skyline { heights: [200] } }
}

test "a bed is found lower down beyond a fault" {
  history = dropped_coal()
  expect history.bed_at(Point { x: 499, y: 105 }) == 1
  expect history.bed_at(Point { x: 500, y: 105 }) == 2
  expect history.bed_at(Point { x: 500, y: 45 }) == 1
}

test "there's no rock above the skyline" {
  expect dropped_coal().bed_at(Point { x: 0, y: 199 }) == 2
  expect dropped_coal().bed_at(Point { x: 0, y: 200 }) is none
}

test "the skyline passes through its heights" {
  skyline = Skyline { heights: [100, 300] }
  expect skyline.height_at(each(-5, 0)) == 100
  expect skyline.height_at(skyline_spacing / 2) == 200
  expect skyline.height_at(each(skyline_spacing, 9 * skyline_spacing)) == 300
}

fn History.carry(self, settled: Point) -> Point {
  var point = settled
  for step in @movements { point = step.apply(point) }
  point
}

test "rock is traced back to where it settled" (steps: List<(u8, i16, i8, i16)>, x: i16, y: i16) {
  movements = steps.map(((kind, place, lean, size)) => match kind % 3 {
    0 => Movement.tilt(Tilt { rise: size })
    1 => Movement.fold(Fold { crest: place, half_wave: 200 + Int(lean), height: size })
    else => Movement.fault(Fault { x: place, lean, throw: size })
  })

  history = History { ..dropped_coal(), movements }
  point = Point { x, y }
  expect history.origin(history.carry(point)) == point
  expect history.carry(history.origin(point)) == point
}
