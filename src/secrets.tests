// Shows the same view of two cliffs that differ only in beds which aren't in sight there. Until the
// game is over, the two screens have to be the same.
import random { Rng }
import ./app { App }
import ./camera { Camera, Zoom }
import ./cliff { Cliff, cliff_height }
import ./column { Column }
import ./game { Game, max_digs }
import ./history { History }
import ./page { page_lines }
import ./palette { Medium }
import ./players { Player, dig_somewhere, somewhere }
import ./puzzle { Puzzle }
import ./rock { Grain, Rock }
import ./screen { hint_rows, rows_above_picture }
import ./sketch { sketch_columns }
import ./units { Heading, Point, Span, foot }
import ./words { advice }

const columns = 60
const rows = 13

// A window this narrow has two rows for its caption.
const caption_rows = 2

// Adds each bed that's bare on this upright line, within the camera's rows.
fn note_beds(edit beds: Set<Size>, game: Game, camera: Camera, x: Int) {
  for y in camera.heights_of(camera.rows - 1).low..camera.heights_of(0).high {
    if game.sight(Point { x, y }) is :rock(bed) { beds.add(bed) }
  }

  // West of the first fault, the seam decides where grass grows.
  if [0, cliff_height].any(y => game.cliff().history.block_at(Point { x, y }) == 0) {
    beds.add(game.cliff().seam)
  }
}

// Returns the beds that she can see in the picture or the sketch, or has been told of by a dig.
fn known_beds(app: App) -> Set<Size> {
  game = app.game
  rows_below_picture = caption_rows + advice(app, columns).lines().size + hint_rows
  picture_rows = rows - rows_above_picture - rows_below_picture
  beside = if app.sketch is none { 0 } else { sketch_columns(columns) }
  view = Camera.new(app.zoom, app.cursor, columns - beside, picture_rows)
  var beds = Set.of(game.latest_beds)
  for column in 0..view.columns { note_beds(edit beds, game, view, view.x_of(column)) }
  note_beds(edit beds, game, view, app.cursor.x)

  made_at = app.sketch else return beds
  strip = Camera { ..view, top: view.top + view.row_of(app.cursor.y) - view.row_of(made_at.y) }
  for east in -3..3 {
    note_beds(edit beds, game, strip, view.x_of(view.column_of(made_at.x) + east))
  }

  note_beds(edit beds, game, strip, made_at.x)
  beds
}

// Gives each of the other beds another rock and grain, and moves the boundaries between them. The
// markers only change places, so that the cliff can still be solved.
fn disguised(cliff: Cliff, known: Set<Size>) -> Cliff {
  beds = cliff.history.column.beds
  markers = List
    .filled_by(beds.size, index => index)
    .filter(index => beds[index].rock.kind is :marker and not known.has(index))
  var column = Column.new(beds[0].base)
  for index, bed in beds {
    if known.has(index) {
      column.settle(bed.rock, bed.grain, bed.top - column.top)
      continue
    }

    rock = if markers.find(index) is some(at) {
      beds[markers[(at + 1) % markers.size]].rock
    } else if bed.rock is :shell_bed {
      Rock.shale
    } else {
      Rock.shell_bed
    }

    top = if known.has(index + 1) { bed.top } else { bed.top + foot - 1 }
    column.settle(rock, Grain.all[(Int(bed.grain) + 1) % Grain.all.size], top - column.top)
  }

  Cliff { ..cliff, history: History { ..cliff.history, column } }
}

// Now and then, moving a boundary spoils the other cliff's trail, or puts its seam in an old pit.
fn disguised_game(game: Game, known: Set<Size>) -> Game? {
  var other = Game.new(try Puzzle.of(disguised(game.cliff(), known)))
  for pit in game.pits {
    other.dig(pit.center) catch _ { return none }
  }

  if other.is_won { none } else { other }
}

fn unfinished_game(seed: u32, edit rng: Rng) -> App {
  var app = App.new(seed)
  for _ in 0..rng.below(max_digs) {
    var next = copy app
    dig_somewhere(edit next, edit rng)
    if not next.game.is_over() { app = next }
  }

  app
}

test "nothing on the screen depends on a bed that's out of sight" (
  seed: u32,
  zoom: Zoom,
  medium: Medium,
  has_sketch: Bool,
) {
  set_time_limit(120s)
  var rng = random.new(seed)
  var app = unfinished_game(seed, edit rng)
  (app.cursor, app.zoom, app.medium) = (somewhere(app.game, edit rng), zoom, medium)
  if has_sketch { app.sketch = somewhere(app.game, edit rng) }
  if rng.below(4) == 0 and app.game.refusal(app.cursor) is none { app.aim() }

  other = disguised_game(app.game, known_beds(app)) else return
  var one = Player.of(app, (columns, rows))
  var two = Player.of(App { ..app, game: other }, (columns, rows))
  expect one.frame().runs() == two.frame().runs()
}

test "no landing, tie or page depends on a bed that's out of sight" (seed: u32) {
  set_time_limit(120s)
  var rng = random.new(seed)
  var one = unfinished_game(seed, edit rng)
  places = [one.game.cliff().outcrop, somewhere(one.game, edit rng), somewhere(one.game, edit rng)]
  var known = Set.of(one.game.latest_beds)
  whole_height = Camera.fitting(Span { low: 0, high: cliff_height }, columns, rows)
  for place in places { note_beds(edit known, one.game, whole_height, place.x) }
  var two = App { ..one, game: disguised_game(one.game, known) else return }

  for place in places {
    (one.cursor, two.cursor) = (place, place)
    for _ in 0..20 {
      (choice, y) = (rng.below(6), rng.below(cliff_height))
      act(edit one, choice, y)
      act(edit two, choice, y)
      expect one.cursor == two.cursor and advice(one, columns) == advice(two, columns)
      expect page_lines(one) == page_lines(two)
    }
  }
}

fn act(edit app: App, choice: Int, y: Int) {
  match choice {
    0 => app.land(:up)
    1 => app.land(:down)
    2 => app.cursor.y = y
    else => app.measure()
  }
}

test "following a bed doesn't depend on any that's out of sight where she sets out" (
  seed: u32,
  heading: Heading,
) {
  set_time_limit(120s)
  var rng = random.new(seed)
  var one = unfinished_game(seed, edit rng)
  one.cursor = somewhere(one.game, edit rng)
  if rng.below(4) > 0 { one.land(:up) }

  // The seam is left alone, since it decides where grass grows in the west.
  var known = Set.of(one.game.latest_beds + [one.game.cliff().seam])
  whole_height = Camera.fitting(Span { low: 0, high: cliff_height }, columns, rows)
  note_beds(edit known, one.game, whole_height, one.cursor.x)
  var two = App { ..one, game: disguised_game(one.game, known) else return }

  for _ in 0..20 {
    stride = rng.between(4, 600) * foot
    one.follow(heading, stride)
    two.follow(heading, stride)
    expect one.cursor == two.cursor and advice(one, columns) == advice(two, columns)
  }
}
