// How the screen is laid out, and what each key does.
import extra/term_ui as ui
import extra/tui { Key, Style }
import ./app { App }
import ./camera { Camera }
import ./help { help_text }
import ./replay { Replay, replay_heights, stage_count }
import ./scene
import ./sketch { draw_sketch, sketch_columns }
import ./units { in_feet }
import ./words

const min_columns = 40
const min_rows = 12

// The rows above and below the picture.
const text_rows = 5

const replay_tick = 70ms

// How long the last pit stays on the screen before the replay starts by itself.
const verdict_time = 5s

// Each direction has an arrow and a letter, and with Shift they take a long stride.
table Direction | arrow: Key | letter: Char | capital: Char | columns: Int | rows: Int
    | stride: Int {
  west | :left  | 'h' | 'H' | -1 | 0  | 12
  east | :right | 'l' | 'L' | 1  | 0  | 12
  up   | :up    | 'k' | 'K' | 0  | 1  | 5
  down | :down  | 'j' | 'J' | 0  | -1 | 5
}

// This runs again after every key or timer, so change the state only inside a handler.
pub fn show(edit app: App) {
  ui.with_size((columns, rows) => {
    if columns < min_columns or rows < min_rows {
      ui.text("The cliff needs a window of at least {min_columns} by {min_rows}. Press q to quit.")
    } else if app.phase is :replaying(replay) {
      watch(edit app, replay, columns, rows - text_rows)
    } else {
      explore(edit app, columns, rows - text_rows)
    }
  })

  if is_typed("q") { ui.quit() }
  if is_typed("?") { app.shows_help = true }
  if app.shows_help { help_page(edit app) }
}

fn help_page(edit app: App) {
  ui.dialog("help", "Follow the Lost Seam", width: :fixed(76), () => {
    ui.column(gap: 1, padding: (1, 0), () => {
      ui.text(help_text)
      ui.label("Press Enter to go to the cliff.", style: Style { bold: true })
    })

    if ui.is_pressed(:enter) or ui.is_pressed(:escape) or is_typed(" ?") { app.shows_help = false }
    if is_typed("q") { ui.quit() }
  })
}

fn explore(edit app: App, columns: Int, rows: Int) {
  beside = if app.sketch is none { 0 } else { sketch_columns(columns) }
  advice = words.advice(app, columns)

  // Any lines of advice after the first come out of the picture's rows.
  camera = Camera.new(app.zoom, app.cursor, columns - beside, rows - advice.count("\n"))
  title_bar(
    app,
    "{in_feet(camera.columns * camera.cell_width)} across  {words.digs_left(app.game)}",
  )
  ui.label(words.route_map(app, columns), style: Style { dim: true })
  ui.row(height: :fill, () => {
    ui.canvas((edit frame) => scene.draw_cliff(edit frame, app, camera))
    if app.sketch is some(made_at) {
      ui.canvas(width: :fixed(beside), (edit frame) => {
        draw_sketch(edit frame, app, made_at, camera)
      })
    }
  })

  ui.label(words.lens(app, camera), style: Style { bold: true })
  for line in advice.lines() { ui.label(line, style: Style { color: :yellow }) }
  ui.label(key_hints(app), style: Style { dim: true })

  handle_travel_keys(edit app, camera)
  handle_notebook_keys(edit app)
  if app.game.is_over() { handle_ending(edit app) } else { handle_dig_keys(edit app) }
}

fn key_hints(app: App) -> Str {
  if app.phase is :reviewing(_) {
    return "←↑↓→ move  +- zoom  g grass  r replay  n next cliff  q quit"
  }

  if app.game.is_over() {
    return "←↑↓→ move  +- zoom  r replay the cliff's history  q quit"
  }

  "←↑↓→ move  +- zoom  [] jump  m measure  s sketch  d dig  ? help  q quit"
}

fn watch(edit app: App, replay: Replay, columns: Int, rows: Int) {
  history = app.game.cliff().history
  (snapshot, camera) = (replay.snapshot(history), Camera.fitting(replay_heights, columns, rows))
  (done, stages) = (replay.stage_index() + 1, stage_count(history))
  title_bar(app, if replay.is_paused { "replay paused" } else { "replay" })
  ui.label("● ".repeat(done) + "○ ".repeat(stages - done), style: Style { dim: true })
  ui.canvas((edit frame) => scene.draw_replay(edit frame, app, snapshot, camera))
  ui.label(words.caption(history, snapshot.stage), style: Style { bold: true })
  ui.label(words.outcome(app.game), style: Style { color: :yellow })
  ui.label("space pause  ←→ step  Enter skip to the end  q quit", style: Style { dim: true })

  var next = replay
  if not (replay.is_paused or app.shows_help) and ui.every("replay", replay_tick) {
    next.ticks += 1
  }

  if is_typed(" ") { next.is_paused = not next.is_paused }
  if ui.is_pressed(:right) or is_typed("l") { next.skip_forward() }
  if ui.is_pressed(:left) or is_typed("h") { next.skip_back() }
  if next != replay { app.continue_replay(next) }
  if ui.is_pressed(:enter) { app.review() }
}

fn title_bar(app: App, detail: Str) {
  ui.row(gap: 2, () => {
    ui.label("Follow the Lost Seam", style: Style { bold: true })
    ui.label("cliff {app.seed}", style: Style { dim: true }, width: :fill)
    ui.label(detail)
  })
}

fn is_typed(chars: Str) -> Bool {
  for char in chars.chars {
    if ui.is_pressed(:char(char)) { return true }
  }

  false
}

fn handle_travel_keys(edit app: App, camera: Camera) {
  for way in Direction.all {
    if ui.is_pressed(way.arrow) or ui.is_pressed(:char(way.letter)) {
      app.move(camera, way.columns, way.rows)
    }

    if ui.is_pressed(way.arrow, mods: :shift) or ui.is_pressed(:char(way.capital)) {
      app.move(camera, way.columns * way.stride, way.rows * way.stride)
    }
  }

  if is_typed("+=") { app.zoom = app.zoom.closer() }
  if is_typed("-_") { app.zoom = app.zoom.wider() }
  if is_typed("]") { app.jump_east() }
  if is_typed("[") { app.jump_west() }
}

fn handle_notebook_keys(edit app: App) {
  if is_typed("m") { app.notebook.measure(app.cursor) }
  if is_typed("u") { app.notebook.take_back() }
  if is_typed("s") { app.sketch = app.cursor }
  if is_typed("x") { app.sketch = none }
}

fn handle_dig_keys(edit app: App) {
  if is_typed("d") { app.aim() }
  if app.is_aiming and ui.is_pressed(:enter) { app.dig() }
  if app.is_aiming and ui.is_pressed(:escape) { app.stop_aiming() }
}

fn handle_ending(edit app: App) {
  if is_typed("g") { app.toggle_grass() }
  if app.phase is :reviewing(_) and is_typed("n") { return app.next_cliff() }
  if is_typed("r") or (app.phase is :searching and ui.after("verdict", verdict_time)) {
    app.start_replay()
  }
}
