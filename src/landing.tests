import random
import ./app { App }
import ./camera { Zoom }
import ./notices { Notices }
import ./players { Player, dig_and_perhaps_review, on_cliff, somewhere }
import ./samples { at_feet, marker, small_cliff }
import ./showings { above_the_sea, showings }
import ./units { foot }

const nothing_down_to_the_sea = "There's nothing to land on between here and the sea."

test "the cursor lands on the middle of each vivid bed in turn, at any zoom, pegged or not" {
  var player = Player(), heights = List<Int>()
  player.app.zoom = each(Zoom.all)
  _ = player.press(each("", "m"))
  player.app.cursor.x = 950 * foot
  for key in [".", ".", ".", ",", ",", ","] {
    _ = player.press(key)
    expect player.app.cursor.x == 950 * foot
    heights.push(player.app.cursor.y)
  }

  expect heights == [152, 181, 181, 152, 81, 81].map(feet => feet * foot)
}

test "with nothing to land on, the advice says so until the cursor moves" {
  var player = on_cliff(2)
  expect player.advice_after(",") == nothing_down_to_the_sea
  expect player.app.cursor == player.app.game.cliff().outcrop
  expect player.advice_after("l").starts_with("The gold seam")
  expect player.advice_after("mKKKKKK.") == "There's nothing above to land on."
}

test "the advice doesn't deny a marker that a pit has bared below the sea" {
  var player = on_cliff(6)
  expect player.advice_after("]]]]]]JJJJJJJJd\r")
    == "Dig 1 missed. It found limestone over copper slate over mudstone."
  expect player.advice_after("-,") == nothing_down_to_the_sea
  expect player.caption().contains(" 0 ft up: limestone")
}

test "a bed under grass is passed over, until a pit or the review bares it" {
  var player = Player()
  player.app.cursor = at_feet(1300, 112)
  expect player.advice_after(each(".", ",")).contains("nothing")

  // This pit reaches down to 141 ft 6 in, and so bares the top 6 inches of the look-alike.
  player.app.cursor = Point { x: 1300 * foot, y: 145 * foot + 6 }
  _ = player.press("d\r,")
  expect player.app.cursor == Point { x: 1300 * foot, y: 141 * foot + 6 }

  player.app.cursor = at_feet(1250, 41)
  _ = player.press("d\rr\r")
  player.app.cursor = at_feet(1350, 112)
  _ = player.press(",")
  expect player.app.cursor == at_feet(1350, 41)
}

test "a bed that a fault repeats is met twice" {
  var player = on_cliff(2)
  expect player.press(".]]],").contains("89 ft up: coal")
  expect player.press(".").contains("127 ft up: coal")
}

test "a bed that grass parts is met once, and no landing goes backward" {
  (history, middle) = (small_cliff().history, at_feet(900, 152))
  (below, above) = (Point { ..middle, y: middle.y - 3 }, Point { ..middle, y: middle.y + 9 })
  (from, way, landing) = each<(Point, Way, Point?)>(
    (Point { ..middle, y: 0 }, Way.up, below),
    (Point { ..middle, y: cliff_height - 1 }, Way.down, below),
    (below, Way.up, none),
    (middle, Way.up, above),
  )

  expect landing == next_landing(history, from, way, point => {
    is_bare = history.bed_at(point) == marker and not below.y < point.y < above.y
    if is_bare { :rock(marker) } else { :grass }
  })
}

test "landings visit each vivid bed in sight once, as near its middle as shows" (seed: u32) {
  set_time_limit(120s)
  var app = App.new(seed), rng = random.new(seed)
  dig_and_perhaps_review(edit app, edit rng)
  cliff = copy app.game.cliff()
  for _ in 0..6 {
    x = somewhere(app.game, edit rng).x
    app.cursor = Point { x, y: cliff_height - 1 }
    for seen in reverse showings(app, x, above_the_sea) {
      app.land(:down)
      expect app.notices.showing() is none and app.cursor.x == x and seen.heights.has(app.cursor.y)

      // Rounding can leave a level an inch or two out.
      middle = cliff.history.point_at_level(cliff.bed(seen.bed).middle(), app.cursor).y
      expect seen.heights.all(y => (app.cursor.y - middle).abs() <= (y - middle).abs() + 2)

      // It's the same point on the way back up.
      var back = copy app
      back.land(:down)
      if back.notices.showing() is none { back.land(:up) }
      expect back.cursor == app.cursor
    }

    last = app.cursor
    app.land(:down)
    expect app.cursor == last and app.notices.showing() == :nothing_to_land_on(:down)
  }
}

// Returns the heights that a reader of this advice would take to have nothing to land on.
fn denied_heights(advice: Str, cursor: Point) -> Span {
  if advice.contains("between here and the sea") { return Span { low: 0, high: cursor.y } }
  if advice.contains("below") { return Span { low: -cliff_height, high: cursor.y } }
  expect advice.contains("above")
  Span { low: cursor.y, high: 2 * cliff_height }
}

fn is_vivid_bed(app: App, bed: Size?) -> Bool {
  bed is some(index) and app.game.cliff().bed(index).rock.kind is not :common
}

test "when a landing finds nothing, what the advice says is true of all that's in sight" (
  seed: u32,
) {
  set_time_limit(120s)
  var player = on_cliff(seed, (80, 12)), rng = random.new(seed)
  cliff = copy player.app.game.cliff()

  // If the meadow has a vivid bed just below the sea, she digs it out.
  for x in cliff.meadow.low..cliff.meadow.high by foot {
    if player.app.game.pits.is_empty()
        and is_vivid_bed(player.app, cliff.history.bed_at(Point { x, y: -3 * foot })) {
      player.app.cursor = Point { x, y: 0 }
      player.app.dig()
    }
  }

  for place in [player.app.cursor, somewhere(player.app.game, edit rng)] {
    for key in [",", "."] {
      (player.app.cursor, player.app.notices) = (place, Notices.new())
      while player.app.notices.showing() is none { _ = player.press(key) }
      (denied, app) = (denied_heights(player.advice(), player.app.cursor), player.app)
      for y in denied.low..denied.high {
        :rock(bed) = app.sight(Point { ..place, y }) else continue
        expect not is_vivid_bed(app, bed) or app.sight(app.cursor) == :rock(bed)
      }
    }
  }
}
