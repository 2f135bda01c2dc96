// Digs, and holds each report against the rock in its pit.
import random
import ./app { App }
import ./cliff { cliff_height }
import ./game { Game, Pit }
import ./players { Player, on_cliff, screen_after, to_meadow }
import ./screen { Width, rows_under_picture }
import ./units { Point, foot }
import ./view { min_rows }

test "a miss shows the rock in the pit" {
  screen = screen_after("{to_meadow}d\r")
  expect screen.contains("Dig 1 missed. It found marl.") and screen.contains("digs ●●○")
  expect screen.contains("marl, full of burrows")
}

fn report_at(seed: u32, cursor: Point) -> Text {
  var player = Player.of(App { ..App.new(seed), cursor })
  player.advice_after("d\r")
}

test "a miss names its beds from the uppermost to the lowest" {
  (seed, x, y, found) = each(
    (188, 182_340, 1559, "siltstone over ironstone over shale"),
    (187, 180_036, 523, "marl over shale over marl"),
    (556, 179_676, 1946, "sandstone over white ash over shale over sandstone"),
    (35, 175_740, 629, "limestone over sandstone over mudstone over sandstone"),
    (142, 177_960, 2390, "siltstone over shale"),
    (2, 181_524, 649, "shale over limestone"),
  )

  expect report_at(u32(seed), Point { x, y }) == "Dig 1 missed. It found {found}."
}

test "a sliver that touches neither side of the pit is reported too" {
  expect report_at(3, Point { x: 175_939, y: 1024 })
    == "Dig 1 missed. It found limestone over sandstone over siltstone."
  expect report_at(475, Point { x: 170_721, y: 297 }) == "Ammonites! Dig 1 struck the lost seam."
  expect report_at(48, Point { x: 172_517, y: 1597 })
    == "Dig 1 struck a shell bed, but it's only a look-alike."
}

test "a miss that's longer than the window is wide goes on to another row" {
  var player = Player.of(App { ..App.new(144), cursor: Point { x: 178_644, y: 926 } })
  _ = player.press("d\r")
  expect rows_under_picture(player.frame()).last_items(2) == [
    "Dig 1 missed. It found limestone over mudstone over limestone over siltstone",
    "over limestone.",
  ]
}

// Returns the beds that show anywhere in a pit. They're in the order in which a shaft through its
// middle would meet them, had none been worn away.
fn beds_as_they_lie(game: Game, pit: Pit) -> List<Size> {
  var shown = Set<Size>(), downward = List<Size>()
  for x in pit.across().low..pit.across().high {
    for y in pit.up().low..pit.up().high {
      if game.sight(Point { x, y }) is :rock(bed) { shown.add(bed) }
    }
  }

  history = game.cliff().history
  for depth in -20 * foot..20 * foot by foot / 2 {
    level = history.origin(Point { ..pit.center, y: pit.center.y - depth }).y
    if history.column.bed_at(level) is some(bed) and shown.has(bed) { downward.push_unique(bed) }
  }

  expect downward.size == shown.size
  downward
}

fn true_report(game: Game) -> Text {
  (cliff, dig) = (game.cliff(), game.pits.size)
  beds = beds_as_they_lie(game, game.pits[dig - 1])
  rocks = beds.map(bed => cliff.bed(bed).rock)
  if beds.has(cliff.seam) { return "Ammonites! Dig {dig} struck the lost seam." }
  if rocks.has(:shell_bed) {
    return "Dig {dig} struck a shell bed, but it's only a look-alike."
  }

  "Dig {dig} missed. It found {rocks.map(rock => rock.title).join(" over ")}."
}

test "each dig's report is true of its pit, in any meadow and window" (seed: u32, columns: Width) {
  set_time_limit(120s)
  var player = on_cliff(seed, (columns, min_rows)), rng = random.new(seed)
  meadow = player.app.game.cliff().meadow
  while not player.app.game.is_over() {
    cursor = Point { x: meadow.low + rng.below(meadow.size()), y: rng.below(cliff_height) }
    if player.app.game.refusal(cursor) is not none { continue }
    player.app.cursor = cursor
    report = player.advice_after("d\r")
    expect report == true_report(player.app.game)
  }
}

test "the seam and its look-alike read the same, but only one wins" {
  (seam, look_alike) = (screen_after("{to_meadow}jjjd\r"), screen_after("{to_meadow}KKdjj\r"))
  for screen in [seam, look_alike] {
    expect screen.contains("shell bed, packed with ammonites, 2 ft thick")
  }

  expect seam.contains("struck the lost seam") and look_alike.contains("only a look-alike")
}
