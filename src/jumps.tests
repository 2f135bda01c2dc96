// Jumps with [ and ].
import random
import ./app { App }
import ./cliff { cliff_height, cliff_length }
import ./generator { generate }
import ./players { Player, after_keys, on_cliff, screen_after }
import ./samples { at_feet, small_cliff }
import ./showings { Showing, above_the_sea, showings }

test "brackets jump between the outcrop, the faults and the meadow" {
  expect after_keys("]").cursor == at_feet(1000, 81)
  expect after_keys(each("]]", "]]]")).cursor == at_feet(1300, 112)
  expect after_keys("]][[[").cursor == at_feet(900, 81)
  expect after_keys("KKKKKK]").cursor == at_feet(1000, 240)
}

test "a jump from high up lands on a fault that leans" {
  var player = on_cliff(9, medium: :ink)
  expect player.press("]]]]]]KKK[[[[[+++").contains("|")
}

test "a jump to a fault stops 10 ft under the top of the cliff" {
  var player = on_cliff(2)
  expect player.press("Kkkkk+k").contains("130 ft up")
  expect player.press("]").contains("124 ft up: marl")
  expect player.app.game.cliff().history.faults()[0].distance(player.app.cursor) == 0
}

test "a jump to the seam lands on it, from any height" {
  expect screen_after("]]{each("KK", "J")}[[+++").contains("shell bed, packed with ammonites")
}

type Height = Int where 0 <= it < cliff_height

test "jumps visit the seam, each fault and the meadow once, from any height" (
  seed: u32,
  y: Height,
  is_eastward: Bool,
) {
  set_time_limit(120s)
  var app = App.new(seed), visits = List<Text>()
  cliff = copy app.game.cliff()
  faults = cliff.history.faults()
  app.cursor = Point { x: if is_eastward { 0 } else { cliff_length - 1 }, y }
  loop {
    before = app.cursor
    app.jump(if is_eastward { :east } else { :west })
    if app.cursor == before { break }
    expect app.sight(app.cursor) is :grass | :rock(_)
    if app.sight(app.cursor) == :rock(cliff.seam) and app.cursor.x == cliff.outcrop.x {
      visits.push("seam")
    } else if faults.find_where(fault => fault.distance(app.cursor) == 0) is some(index) {
      visits.push("fault {index}")
    } else {
      visits.push(if cliff.meadow.has(app.cursor.x) { "meadow" } else { "nowhere" })
    }

    // She sets out from the seam at any height, too.
    if visits.last() == "seam" { app.cursor.y = y }
  }

  var route = List.filled_by(faults.size, index => "fault {index}")
  route.insert(0, "seam")
  route.push("meadow")
  expect visits == if is_eastward { route } else { route.reversed() }
}

test "the jump to the meadow lands on a marker that the picture shows" {
  var player = on_cliff(2, medium: :ink)
  screen = player.press("]]]]]")
  expect screen.contains("2.86 mi east, 244 ft up: ironstone") and screen.contains(">I<")
}

test "neither a pit nor stripping the grass moves the jump to the meadow" {
  var player = Player()
  _ = player.press(each("]]Jd\r", "]]Jjjjjd\rr\r"))
  expect not player.app.game.pits.is_empty()
  _ = player.press("[]")
  expect player.app.cursor == at_feet(1300, 112)
}

test "later jumps to the meadow land where the first did, from either side" {
  set_time_limit(120s)
  var player = on_cliff(2931)
  expect player.press("]]]]]]").contains("2.82 mi east, 0 ft up: copper slate")
  first = player.app.cursor
  for keys in ["]]", "[][]", "KLLLLLLL["] {
    _ = player.press(keys)
    expect player.app.cursor == first
  }
}

test "the marker that's remembered of one cliff isn't given for another" {
  var search = MeadowSearch.new()
  other = generate(2).cliff
  expect search.find_marker(other) is some(marker) and other.meadow.has(marker.x)
  expect search.find_marker(small_cliff()) == at_feet(1300, 112)
}

fn bare_markers(app: App, x: Int) -> List<Showing> {
  showings(app, x, above_the_sea)
    .filter(seen => app.game.cliff().bed(seen.bed).rock.kind is :marker)
}

// Looks at every inch of height, on the lines just nearer the middle and at some of the others.
fn expect_meadow_jump_is_right(seed: u32) {
  var app = App.new(seed), rng = random.new(seed)
  for _ in 0..6 { app.jump(:east) }
  (meadow, landed) = (app.game.cliff().meadow, app.cursor)
  expect meadow.has(landed.x) and bare_markers(app, landed.x)[0].heights.has(landed.y)

  distance = (landed.x - meadow.middle()).abs()
  if distance == 0 { return }
  for nearer in [0, distance - 1] + List.filled_by(20, _ => rng.below(distance)) {
    expect [-nearer, nearer].all(east => bare_markers(app, meadow.middle() + east).is_empty())
  }
}

test "the jump to the meadow finds the lowest bare marker on the nearest line" (seed: u32) {
  set_time_limit(120s)
  expect_meadow_jump_is_right(seed)
}

test "the jump looks to either side if grass hides every marker in the middle of the meadow" {
  set_time_limit(120s)

  // On cliff 427 the marker is a corner at the waterline.
  expect_meadow_jump_is_right(u32(each(26, 427, 527, 581)))
}
