import random
import ./cliff { cliff_length }
import ./generator { generate }
import ./players { Player, finished_game, lose_on_cliff_2, on_cliff, three_misses, to_meadow }
import ./screen { Cell, Width, marks_of, progress_row, ruler_columns, title_row }
import ./view { min_rows, replay_tick, verdict_time }

fn at_tick(cliff: Cliff, stage: Size, tick: Size) -> Snapshot {
  Replay { ..Replay.new(cliff), ticks: stage * stage_ticks + tick }.snapshot(cliff)
}

// Returns points all over the replay's picture.
fn grid(cliff: Cliff) -> List<Point> {
  heights = Replay.new(cliff).heights
  var points = List<Point>()
  for x in 0..cliff_length by 211 * foot {
    for y in heights.low..heights.high by 7 * foot { points.push(Point { x, y }) }
  }

  points
}

test "the replay starts with an empty sea, in which the beds settle flat" {
  cliff = generate(u32(each(0, 1, 2, 3, 4, 186))).cliff
  (start, settled) = (at_tick(cliff, 0, 0), at_tick(cliff, 0, moving_ticks))
  expect grid(cliff).all(point => start.sight(cliff, point) is :sea)
  expect settled.history.column == cliff.history.column
  expect grid(cliff)
    .all(point => settled.sight(cliff, point) == settled.sight(cliff, Point { ..point, x: 0 }))
}

test "each stage starts with the rock where the one before left it" {
  cliff = generate(u32(each(0..5))).cliff
  for stage in 1..stage_count(cliff.history) {
    (before, after) = (at_tick(cliff, stage - 1, stage_ticks - 1), at_tick(cliff, stage, 0))
    expect grid(cliff).all(point => before.history.bed_at(point) == after.history.bed_at(point))
  }
}

test "the replay ends with the cliff that was played" {
  cliff = generate(u32(each(0..5))).cliff
  last = stage_count(cliff.history) - 1
  expect at_tick(cliff, last - 1, moving_ticks).history == cliff.history
  end = at_tick(cliff, last, stage_ticks - 1)
  expect grid(cliff).all(point => end.sight(cliff, point) == cliff.sight(point))
}

test "the seam never crosses the lowest or highest of the replay's heights, even beside a crack" (
  seed: u32,
) {
  set_time_limit(120s)
  cliff = generate(seed).cliff
  start = Replay.new(cliff)
  (heights, seam) = (start.heights, cliff.bed(cliff.seam))
  for ticks in 0..(cliff.history.movements.size + 1) * stage_ticks by 10 {
    history = Replay { ..start, ticks }.snapshot(cliff).history
    for x in 0..cliff_length + 80 * foot by 7 * foot {
      expect history.origin(Point { x, y: heights.low }).y < seam.base
      expect history.origin(Point { x, y: heights.high }).y >= seam.top
    }
  }
}

test "skipping goes by whole stages, and stops at the start" {
  var replay = Replay { heights: usual_heights, ticks: stage_ticks + 5 }
  replay.skip_forward()
  expect replay.stage_index() == 2 and replay.percent() == 0
  for _ in 0..3 { replay.skip_back() }
  expect replay.ticks == 0
}

// Returns a replay in letters, which is paused once the beds have settled.
fn settled_replay(seed: u32, size: (Int, Int)) -> Player {
  var player = finished_game(seed, size, :ink)
  _ = player.press("r h")
  player
}

// Returns the columns that have no seam in them, and no crack or figure that could cover it.
fn columns_without_seam(picture: [List<Cell>]) -> List<Int> {
  List.filled_by(picture[0].size, column => column).filter(column => {
    not picture.any(row => row[column].mark is "@" | "|" or row[column].style.reverse)
  })
}

// Returns the height that's written at the side of each row.
fn ruler(picture: [List<Cell>]) -> List<Int?> {
  picture.map(row => marks_of(row[..ruler_columns]).trim().to_int())
}

test "the replay keeps the seam in the picture when the faults drop it far below the sea" {
  var player = settled_replay(186, (80, 24))
  heights = ruler(player.picture())
  while player.app.phase is :replaying(replay) {
    if replay.stage(player.app.game.cliff().history) is :settling | :moving(_) {
      expect columns_without_seam(player.picture()) == []
    }

    expect ruler(player.picture()) == heights and heights.has(0) and heights.has(300)
    _ = player.press("l")
  }
}

test "a look-alike doesn't hide the seam in the replay, where one row of a short window has both" {
  var player = settled_replay(9, (40, 12))
  expect player.press("l").contains("Tilting") and columns_without_seam(player.picture()) == []
}

type Rows = Int where min_rows <= it <= 30

test "until erosion starts the seam is all in the picture, which holds still and fits today's cliff" (
  seed: u32,
  columns: Width,
  rows: Rows,
) {
  set_time_limit(120s)
  var player = settled_replay(seed, (columns, rows)), rng = random.new(seed)
  history = copy player.app.game.cliff().history
  :replaying(start) = player.app.phase else panic("the replay is on")
  heights = ruler(player.picture())
  for stage in 0..stage_count(history) {
    for tick in [rng.below(moving_ticks), moving_ticks] {
      replay = Replay { ..start, ticks: stage * stage_ticks + tick, is_paused: true }
      player.app.phase = :replaying(replay)
      picture = player.picture()
      expect ruler(picture) == heights
      if replay.ticks >= moving_ticks and replay.stage(history) is :settling | :moving(_) {
        expect columns_without_seam(picture) == []
      }
    }
  }

  // The last frame has sky all along its top, and sea all along its bottom, apart from signs.
  today = player.picture()
  expect today[0].all(cell => cell.mark == " " or cell.style.reverse)
  expect today[today.size - 1].all(cell => cell.mark == "~" or cell.style.reverse)
}

test "a paused replay fills a dot for each step, ends in the review, and can be started again" {
  var player = on_cliff(2)
  expect title_row(player.press("{lose_on_cliff_2}r ")).contains("replay paused")
  for done in 1..=10 {
    dots = progress_row(player.screen())
    expect dots.count("●") == done and dots.count("○") == 10 - done
    _ = player.press("l")
  }

  expect player.app.phase is :reviewing(..)
  (app, screen) = (copy player.app, player.screen())
  expect player.press("d") == screen and player.app == app
  _ = player.press("r")
  expect player.caption().starts_with("Settling")
}

test "there's no replay before the digging is over" {
  var player = Player()
  _ = player.press("{to_meadow}d\rr")
  _ = player.wait(1m)
  expect player.app.phase is :searching
}

test "after the last dig, the history plays from start to end by itself" {
  var player = Player(), captions = List<Text>()
  expect player.press(each(three_misses, "{to_meadow}jjjd\r")).contains("r replay")
  _ = player.wait(verdict_time)
  while player.app.phase is :replaying(_) {
    captions.push_unique(player.caption().cut(':').0)
    _ = player.wait(replay_tick)
  }

  expect captions == ["Settling", "Breaking", "Erosion", "Today"]
  expect player.app.phase is :reviewing(..)
}

test "the replay can be paused, stepped through and skipped" {
  var player = Player()
  expect player.press("{three_misses}r l")
    .contains("a fault at 0.19 mi slips the east down by 40 ft")
  expect player.screen() == player.wait(1m) and player.screen().contains("All three digs missed")
  expect player.press("h").contains("Settling")
  _ = player.press(each("\r", "llll"))
  expect player.app.phase is :reviewing(..)
}

test "the replay shows the seam settling, even where it's low and the window is short" {
  var player = settled_replay(5008, (80, min_rows))
  screen = player.screen()
  expect screen.contains("The seam is gold.") and screen.contains("@@@@")
}
