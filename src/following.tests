// Follows beds with > and <.
import random { Rng }
import ./app { App }
import ./camera { Zoom }
import ./movement { Fault }
import ./players { Player, dig_and_perhaps_review, lose_on_cliff_2, on_cliff, somewhere }
import ./samples { at_feet, marker, small_cliff }
import ./units { Heading, Span, foot, in_miles }

// Types some keys, and checks where they leave the cursor, to within a foot of height.
fn Player.expect_at(edit self, keys: Str, miles: Str, feet: Int, bed: Str) {
  _ = @press(keys)
  (cliff, cursor) = (@app.game.cliff(), @app.cursor)
  :rock(seen) = @app.sight(cursor) else panic("no rock is in sight there")
  expect (if seen == cliff.seam { "the seam" } else { cliff.bed(seen).rock.title }) == bed
  expect in_miles(cursor.x) == miles and (cursor.y - feet * foot).abs() <= foot
}

fn Player.expect_to_stay(edit self, keys: Str, advice: Str) {
  cursor = @app.cursor
  expect @advice_after(keys) == advice and @app.cursor == cursor
}

const no_further_west = "This bed can't be followed further west."
const no_further_east = "This bed can't be followed further east."
const land_first = "Land on a marker or a shell bed first, with the . or , key."

test "the seam is followed west, and back" {
  var player = on_cliff(2)
  player.expect_at("<<", "0.27 mi", 56, "the seam")
  player.expect_at(">>", "0.34 mi", 54, "the seam")
}

test "with less than a stride of cliff left, the cursor stays" {
  var player = on_cliff(2)
  player.expect_at("<".repeat(9), "0.01 mi", 118, "the seam")
  player.expect_to_stay("<", no_further_west)
}

test "a marker is followed across a fault, and back" {
  var player = on_cliff(2)
  player.expect_at(".", "0.34 mi", 99, "pink salt")
  player.expect_at(">", "0.37 mi", 59, "pink salt")
  player.expect_at("<", "0.34 mi", 99, "pink salt")
}

test "a bed that's worn off the top can't be followed further" {
  var player = on_cliff(2)
  player.expect_at(".<<<", "0.23 mi", 112, "pink salt")
  player.expect_to_stay("<", no_further_west)
}

test "a wider view takes a longer stride" {
  var player = on_cliff(2)
  player.expect_at("-.>", "0.45 mi", 88, "pink salt")
  player.expect_at(">", "0.56 mi", 103, "pink salt")
}

test "a pegged tape stays pegged, and following ties nothing" {
  var player = on_cliff(2)
  advice = player.advice_after("m.mm>")
  expect advice.starts_with("Tape: ↓40 ft, and 192 ft along.")
  expect advice.ends_with("Pink salt is 45 ft above the seam.")
  expect player.advice_after("m").starts_with("That's no tie: its ends aren't on one upright line.")
  expect player.screen().contains("↓40 ft")
  expect player.page() == ["your column", "S pink salt 45 ft above the seam", "@ the seam"]
}

test "off a marker or a shell bed, the advice says to land on one first" {
  var player = on_cliff(2)
  expect player.press("k").contains("up: shale")
  player.expect_to_stay(each(">", "<"), land_first)
  expect player.advice_after("l").starts_with("The gold seam")
}

test "in the review, the seam is followed on past where it's below the sea" {
  var player = on_cliff(2)
  expect player.press("{lose_on_cliff_2}r\r").contains("3,840 ft across")
  expect player.app.phase is :reviewing(true)
  player.expect_at("[[[[[[", "0.34 mi", 54, "the seam")
  player.expect_at(">>>>>", "0.88 mi", 11, "the seam")
  player.expect_at(">", "1.21 mi", 31, "the seam")
  expect player.app.game.cliff().history.block_at(player.app.cursor) == 2
}

test "a stride is as long as with Shift, at any zoom, with a sketch or without" {
  var app = App { ..App.new(2), zoom: each(Zoom.all) }
  if each(false, true) { app.sketch = app.cursor }
  var follower = Player.of(app, (200, 24)), strider = Player.of(app, (200, 24))
  _ = follower.press("<")
  _ = strider.press("H")
  expect follower.app.cursor.x == strider.app.cursor.x
}

test "the lost seam can't be followed under the grass, or onto a look-alike" {
  var player = Player.of(App { ..App.new(2), zoom: each(Zoom.all) })
  for _ in 0..60 { _ = player.press(">") }
  player.expect_to_stay(">", no_further_east)
  cliff = player.app.game.cliff()
  expect player.app.sight(player.app.cursor) == :rock(cliff.seam)
  expect cliff.history.block_at(player.app.cursor) == 0
}

test "grass over a shell bed is like any other grass" {
  var player = Player()
  player.app.cursor = at_feet(1300, each(41, 65, 141))
  player.expect_to_stay(each(">", "<"), land_first)
}

test "a pit shows a bed to follow, and so does the review until the grass is put back" {
  var player = Player()
  player.app.cursor = at_feet(1284, 41)
  _ = player.press("d\r---")
  player.expect_to_stay(">", no_further_east)
  _ = player.press("<")
  expect player.app.cursor == at_feet(900, 81)
  _ = player.press(">")
  expect player.app.cursor == at_feet(1284, 41)

  _ = player.press("r\r+<")
  expect player.app.cursor == at_feet(1092, 41)
  _ = player.press("g")
  player.expect_to_stay(">", land_first)
}

test "of a bed that a fault repeats, it takes the nearer that's in sight, or else the lower" {
  // At 1,066 ft east, the marker is 112 ft up below this fault, and 152 ft up above it.
  fault = Fault { x: 1000 * foot, lean: 50, throw: -40 * foot }
  history = History { ..small_cliff().history, movements: [:fault(fault)] }
  (y, grass_height, feet) = each(
    (132 * foot - 1, 0, 112),
    (132 * foot, 0, 112),
    (132 * foot + 1, 0, 152),
    (112 * foot, 120 * foot, 152),
  )

  stride = each(192, -192) * foot
  from = Point { x: 1066 * foot - stride, y }
  expect at_feet(1066, feet) == landing_along(history, marker, from, stride, point => {
    if point.y >= grass_height and history.bed_at(point) is some(bed) { :rock(bed) } else { :grass }
  })
}

// A plain model of where she lands on an upright line, which looks at every inch of its height.
fn plain_landing(app: App, bed: Size, x: Int) -> Point? {
  cliff = app.game.cliff()
  line = List.filled_by(cliff_height, y => Point { x, y })
  shown = line.filter(point => app.sight(point) == :rock(bed))
  var best: Point? = none
  for piece in shown.chunks_by(point => cliff.history.block_at(point)) {
    middle = try piece.min_by(point => {
      (cliff.history.origin(point).y - cliff.bed(bed).middle()).abs()
    })

    if best is some(lower) and (lower.y - app.cursor.y).abs() <= (middle.y - app.cursor.y).abs() {
      continue
    }

    best = middle
  }

  best
}

// Where many lines are passed over, this looks at the first few, the last few and some others.
fn expect_follows_as_the_model_does(start: App, heading: Heading, stride: Int, edit rng: Rng) {
  var app = copy start
  app.follow(heading, stride)
  expect app == App { ..start, cursor: app.cursor, notices: app.notices }

  cliff = start.game.cliff()
  bed = if start.sight(start.cursor) is :rock(seen) and cliff.bed(seen).rock.kind is not :common {
    seen
  } else {
    expect app.cursor == start.cursor and app.notices.showing() == :nothing_to_follow
    return
  }

  step = if heading is :east { stride } else { -stride }
  lines = List
    .filled_by(cliff_length / stride, index => start.cursor.x + (index + 1) * step)
    .filter(x => 0 <= x < cliff_length)
  landed = lines.find(app.cursor.x)
  if landed is none {
    expect app.cursor == start.cursor and app.notices.showing() == :no_further(heading)
  } else {
    expect app.cursor == plain_landing(start, bed, app.cursor.x) and app.notices.showing() is none
  }

  passed = lines[..landed else lines.size]
  for index, x in passed {
    if index < 5 or index >= passed.size - 5 or rng.below(passed.size) < 20 {
      expect plain_landing(start, bed, x) is none
    }
  }
}

test "following lands where a plain model does, and changes nothing else" (seed: u32) {
  set_time_limit(120s)
  var app = App.new(seed), rng = random.new(seed)
  for _ in 0..3 {
    app.measure()
    app.land(:up)
  }

  dig_and_perhaps_review(edit app, edit rng)
  for _ in 0..8 {
    // She sets out one stride from a place that's often by a fault or a pit.
    heading = Heading.all[rng.below(2)]
    stride = [4, 24, 72, 192, 576, 2376][rng.below(6)] * foot
    goal = somewhere(app.game, edit rng)
    app.cursor = Point { ..goal, x: (goal.x - heading.sign * stride).clamp(0, cliff_length - 1) }
    app.land(if rng.below(2) == 0 { :up } else { :down })
    expect_follows_as_the_model_does(app, heading, stride, edit rng)
  }
}

test "by any fault, the top or bottom inch of a bed is enough to land on" (seed: u32) {
  set_time_limit(120s)
  app = App.new(seed)
  history = app.game.cliff().history
  var rng = random.new(seed)
  for fault in history.faults() {
    x = fault.x_at(rng.below(cliff_height))
    line = List.filled_by(cliff_height, y => Point { x, y })
    for piece in line.chunks_by(point => (history.bed_at(point), history.block_at(point))) {
      bed = history.bed_at(piece[0]) else continue
      if history.column.beds[bed].rock.kind is :common { continue }
      for bare in [piece[0], piece[piece.size - 1]] {
        from = Point { x: x - 2376 * foot, y: rng.below(cliff_height) }
        expect bare == landing_along(history, bed, from, 2376 * foot, point => {
          if point == bare { :rock(bed) } else { :grass }
        })
      }
    }
  }
}

// Following looks for a bed only in the blocks at the two ends of a line.
test "no upright line crosses two faults" (seed: u32) {
  set_time_limit(120s)
  app = App.new(seed)
  cracks = app.game.cliff().history
    .faults()
    .map(fault => { fault.extent(Span { low: 0, high: cliff_height }) })

  for index in 1..cracks.size { expect cracks[index - 1].high < cracks[index].low }
}
