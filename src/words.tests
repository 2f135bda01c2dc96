// Reads what the screen says of generated cliffs, and holds it against measurements of the rock.
import random
import ./camera { Zoom }
import ./cliff { Sight, cliff_height }
import ./players { Player, dig_somewhere, finished_game, on_cliff, somewhere }
import ./replay { Snapshot }
import ./units { Point, foot, mile }

// Returns the lowest height between -200 and 550 ft of which `is_it` is true.
fn first_height(is_it: fn(Int) -> Bool) -> Int {
  for y in -200 * foot..550 * foot {
    if is_it(y) { return y }
  }

  panic("it's in the picture")
}

// Returns the number that follows these words.
fn number_after(text: Str, words: Str) -> F64 {
  rest = text.cut_text(words).1 else panic("{text} doesn't say {words}")
  rest.cut(' ').0.to_float() else panic("{text} has no number after {words}")
}

test "the review says which way each miss was from the seam, and how far" (seed: u32) {
  set_time_limit(120s)
  var player = finished_game(seed, (90, 12))
  scores = player.advice_after("r\r").split_text(". ").list()
  app = player.app
  expect scores.size == app.game.pits.size
  for index, pit in app.game.pits {
    score = scores[index].trim_suffix(".")
    if app.game.is_won and index == scores.size - 1 {
      expect score == "Dig {index + 1} struck the seam"
      continue
    }

    // The shell bed is 2 ft thick, and rounding can leave a boundary an inch or two out.
    base = first_height(y => app.sight(Point { ..pit.center, y }) == :rock(app.game.cliff().seam))
    above = pit.center.y - (base + foot)
    expect score.ends_with(if above > 0 { " ft too high" } else { " ft too low" })
    expect (number_after(score, "Dig {index + 1} was ") * 12.0 - F64(above.abs())).abs()
      <= 6.0 + 3.0
  }
}

fn Player.snapshot(self) -> Snapshot {
  :replaying(replay) = @app.phase else panic("the replay is on")
  replay.snapshot(@app.game.cliff())
}

// Returns the height at which the replay shows the seam's base, on a line that's at `x_at(y)`.
fn Player.seam_height(self, x_at: fn(Int) -> Int) -> Int {
  (cliff, snapshot) = (@app.game.cliff(), @snapshot())
  first_height(y => snapshot.sight(cliff, Point { x: x_at(y), y }) == Sight.rock(cliff.seam))
}

// Returns the distance between the first two places where what was raised gives way to what sank.
fn wavelength(before: History, after: History) -> Int {
  var crossings = List<Int>(), is_raised = false
  for x in 0..cliff_length by foot {
    lift = before.origin(Point { x, y: 0 }).y - after.origin(Point { x, y: 0 }).y
    if is_raised and lift <= 0 { crossings.push(x) }
    is_raised = lift > 0
  }

  crossings[1] - crossings[0]
}

test "each caption tells of what the replay has just done to the rock" (seed: u32) {
  set_time_limit(120s)
  var player = finished_game(seed, (90, 12))
  history = player.app.game.cliff().history
  expect player.press("r ").contains("Settling")
  _ = player.press("h")
  for step in history.movements {
    before = player.snapshot().history
    _ = player.press("l")
    caption = player.caption()
    match step {
      :tilt(_) => {
        rise = player.seam_height(_ => mile) - player.seam_height(_ => 0)
        expect caption.starts_with("Tilting: ")
        expect caption.ends_with(
          "the east {if rise > 0 { "rises" } else { "sinks" }} by {in_feet(rise.abs())} a mile."
        )
      }
      :fold(_) => {
        said = number_after(caption, "Folding: the beds buckle into waves ") * F64(mile)
        expect (said - F64(wavelength(before, player.snapshot().history))).abs()
          <= 0.005 * F64(mile) + F64(foot)
      }
      :fault(crack) => {
        throw = player.seam_height(y => crack.x_at(y)) - player.seam_height(y => crack.x_at(y) - 1)
        way = if throw > 0 { "up" } else { "down" }
        expect caption
          == "Breaking: a fault at {in_miles(crack.x_at(0))} slips the east {way} by {in_feet(throw.abs())}."

        // It's the east that moved, and not the west.
        west = Point { x: crack.x_at(0) - 1, y: 0 }
        expect player.snapshot().history.origin(west) == before.origin(west)
      }
    }
  }

  expect player.press("l").contains("Erosion") and player.press("l").contains("Today")
}

test "the line under the picture says what's in sight at the cursor, at every zoom" (seed: u32) {
  set_time_limit(120s)
  var player = on_cliff(seed, (100, 12)), rng = random.new(seed)
  for _ in 0..rng.below(max_digs) { dig_somewhere(edit player.app, edit rng) }
  for zoom in Zoom.all {
    // Half of the time, the cursor goes on to the first shell bed that's bare on its line.
    game = player.app.game
    var cursor = somewhere(game, edit rng)
    heights = List.filled_by(cliff_height / foot, feet => feet * foot)
    if rng.below(2) == 0
        and heights.first_where(y => {
          game.sight(Point { ..cursor, y }) is :rock(bed)
            and game.cliff().bed(bed).rock is :shell_bed
        }) is some(y) {
      cursor.y = y
    }

    seen = match game.sight(cursor) {
      :air => "open air"
      :sea => "the sea"
      :grass => if game.cliff().meadow.has(cursor.x) { "meadow grass" } else { "grass" }
      :rock(index) => bed_in_words(game.cliff().bed(index), zoom)
    }

    (player.app.cursor, player.app.zoom) = (cursor, zoom)
    line = "{in_miles(cursor.x)} east, {in_feet(cursor.y)} up: {seen}"
    expect player.screen().lines().any(row => row.trim_end() == line)
  }
}

fn bed_in_words(bed: Bed, zoom: Zoom) -> Text {
  if zoom is :coast | :headland | :face { return "{bed.rock.title} (zoom in to read its grain)" }
  if bed.rock is :shell_bed { return "shell bed, packed with ammonites, 2 ft thick" }
  "{bed.rock.title}, {bed.grain.title}, {in_feet(bed.top - bed.base)} thick"
}
