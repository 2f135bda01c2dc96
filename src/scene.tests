// Draws generated cliffs at every zoom, and holds the pictures against the history.
import random
import ./camera { Zoom }
import ./inspector { Inspector }
import ./notebook { Notebook }
import ./palette { Medium }
import ./players { dig_and_perhaps_review, dig_somewhere, somewhere }
import ./replay { Replay, stage_count, stage_ticks }
import ./samples { small_game }
import ./screen { Cell, cells_of, ruler_columns }

type Rows = Int where 5 <= it <= 30

const columns = 24

test "the picture is true to the history at every zoom, from the start to the review" (
  seed: u32,
  rows: Rows,
) {
  set_time_limit(120s)
  var app = App.new(seed), rng = random.new(seed)
  dig_and_perhaps_review(edit app, edit rng)
  spotlight: Size? = if app.phase is :reviewing(true) { app.game.cliff().seam } else { none }
  for zoom in Zoom.all {
    for medium in Medium.all {
      (app.cursor, app.medium) = (somewhere(app.game, edit rng), medium)
      camera = Camera.new(zoom, app.cursor, columns, rows)
      var frame = Frame.new((columns, rows))
      draw_cliff(edit frame, app, camera)
      inspector = Inspector { medium, camera, history: app.game.cliff().history, spotlight }
      cells = cells_of(frame)
      for column in [camera.column_of(app.cursor.x), rng.below(columns), rng.below(columns)] {
        expect inspector.errors(column, cells.map(row => row[column]), point => app.sight(point))
          == []
      }
    }
  }
}

test "the replay's picture is true to the history so far" (seed: u32, rows: Rows) {
  set_time_limit(120s)
  var app = App.new(seed), rng = random.new(seed)
  start = Replay.new(app.game.cliff())
  camera = Camera.fitting(start.heights, columns, rows)
  for stage in 0..stage_count(app.game.cliff().history) {
    app.medium = Medium.all[rng.below(2)]
    cliff = app.game.cliff()
    snapshot =
      Replay { ..start, ticks: stage * stage_ticks + rng.below(stage_ticks) }.snapshot(cliff)
    var frame = Frame.new((columns, rows))
    draw_replay(edit frame, app, snapshot, camera)
    inspector = Inspector {
      medium: app.medium,
      camera,
      history: snapshot.history,
      spotlight: cliff.seam,
    }

    column = rng.below(columns)
    cells = cells_of(frame).map(row => row[column])
    expect inspector.errors(column, cells, point => snapshot.sight(cliff, point)) == []
  }
}

// Returns each figure in the row that isn't whole, or isn't a height in that row or one of these
// readings. A pit's number is a single digit, so it can't be cut, and it's passed over.
fn broken_figures(cells: [Cell], camera: Camera, row: Int, readings: [Text]) -> List<Text> {
  var text =
    cells.map(cell => if cell.style == cursor_style { "#" } else { cell.mark[..] }).join("")
  for reading in readings { text = text.replace(reading, "#") }
  if text.first_bytes(ruler_columns).trim_start().to_int() is some(feet)
      and text.first_bytes(ruler_columns).size == ruler_columns
      and camera.heights_of(row).has(feet * foot) {
    text = text[ruler_columns..]
  }

  if text.chars.any(char => char is '0'..='9' | '↑' | '↓') { [text] } else { [] }
}

fn broken_figures_in(frame: Frame, camera: Camera, readings: [Text]) -> List<Text> {
  var broken = List<Text>()
  for row, cells in cells_of(frame) { broken.append(broken_figures(cells, camera, row, readings)) }
  broken
}

test "every figure on the picture is whole, however crowded it is" (seed: u32, rows: Rows) {
  set_time_limit(120s)
  var app = App.new(seed), rng = random.new(seed)
  for _ in 0..rng.below(3) { dig_somewhere(edit app, edit rng) }
  for zoom in Zoom.all {
    app.cursor = somewhere(app.game, edit rng)
    (app.notebook, app.is_aiming) = (Notebook.new(), rng.below(3) == 0)
    camera = Camera.new(zoom, app.cursor, columns, rows)
    for _ in 0..rng.between(1, 20) {
      app.notebook.measure(camera.step(app.cursor, rng.between(-20, 20), rng.between(-3, 3)))
    }

    var tapes = copy app.notebook.measurements
    if app.notebook.peg is some(from) { tapes.push(Measurement { from, to: app.cursor }) }
    var frame = Frame.new((columns, rows))
    draw_cliff(edit frame, app, camera)
    expect broken_figures_in(frame, camera, tapes.map(tape => tape.reading())) == []
  }

  // The replay has the ruler too, and ends with the signs.
  cliff = app.game.cliff()
  start = Replay.new(cliff)
  (last, camera) = (stage_count(cliff.history) - 1, Camera.fitting(start.heights, columns, rows))
  var frame = Frame.new((columns, rows))
  draw_replay(
    edit frame,
    app,
    Replay { ..start, ticks: last * stage_ticks }.snapshot(cliff),
    camera,
  )
  expect broken_figures_in(frame, camera, []) == []
}

test "a reading that has its row to itself is written, wherever its tape is in the picture" {
  var app = App.of(0, small_game())
  camera = Camera.new(:face, app.cursor, columns, 9)
  end = Point { x: camera.x_of(each(0..columns)), y: app.cursor.y + 16 * foot }
  for point in [Point { ..end, y: end.y + 136 * foot }, end] { app.notebook.measure(point) }
  var frame = Frame.new((columns, 9))
  draw_cliff(edit frame, app, camera)
  expect frame.text().contains("↓136 ft")
}
