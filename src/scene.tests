// Draws generated cliffs at every zoom, and holds the pictures against the history.
import random
import ./camera { Zoom }
import ./inspector { Inspector, cells_of }
import ./palette { Medium }
import ./players { dig_somewhere, somewhere }
import ./replay { Replay, replay_heights, stage_count }

type Rows = Int where 5 <= it <= 30

const columns = 24

test "the picture is true to the history at every zoom, from the start to the review" (
  seed: u32,
  rows: Rows,
) {
  set_time_limit(120s)
  var app = App.new(seed), rng = random.new(seed)
  for _ in 0..rng.below(4) { dig_somewhere(edit app, edit rng) }
  if app.game.is_over() { app.phase = :reviewing(rng.below(2) == 0) }
  spotlight: Size? = if app.phase is :reviewing(true) { app.game.cliff().seam } else { none }
  for zoom in Zoom.all {
    for medium in Medium.all {
      (app.cursor, app.medium) = (somewhere(app.game, edit rng), medium)
      camera = Camera.new(zoom, app.cursor, columns, rows)
      var frame = Frame.new((columns, rows))
      draw_cliff(edit frame, app, camera)
      inspector = Inspector { medium, camera, history: app.game.cliff().history, spotlight }
      cells = cells_of(frame)
      for column in [camera.column_of(app.cursor.x), rng.below(columns), rng.below(columns)] {
        expect inspector.errors(column, cells.map(row => row[column]), point => app.sight(point))
          == []
      }
    }
  }
}

test "the replay's picture is true to the history so far" (seed: u32, rows: Rows) {
  set_time_limit(120s)
  var app = App.new(seed), rng = random.new(seed)
  camera = Camera.fitting(replay_heights, columns, rows)
  for stage in 0..stage_count(app.game.cliff().history) {
    app.medium = Medium.all[rng.below(2)]
    cliff = app.game.cliff()
    snapshot = Replay { ticks: stage * 40 + rng.below(40) }.snapshot(cliff.history)
    var frame = Frame.new((columns, rows))
    draw_replay(edit frame, app, snapshot, camera)
    inspector = Inspector {
      medium: app.medium,
      camera,
      history: snapshot.history,
      spotlight: cliff.seam,
    }

    column = rng.below(columns)
    cells = cells_of(frame).map(row => row[column])
    expect inspector.errors(column, cells, point => snapshot.sight(cliff, point)) == []
  }
}
