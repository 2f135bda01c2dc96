// How the screen is laid out, and what each key does.
import extra/term_ui as ui
import extra/tui { Key, Style, display_width }
import ./app { App }
import ./camera { Camera }
import ./help { help_text }
import ./page { page_lines }
import ./replay { Replay, stage_count }
import ./scene
import ./sketch { draw_sketch, sketch_columns }
import ./units { in_feet }
import ./words

pub const min_columns = 40
pub const min_rows = 12

const title = "Follow the Lost Seam"

// The title bar, the line below it and the key hints.
const fixed_rows = 3

// The longest caption fits in this many columns.
const caption_columns = 72

pub const replay_tick = 70ms

// How long the last pit stays on the screen before the replay starts by itself.
pub const verdict_time = 5s

// Each direction has an arrow and a letter, and with Shift they take a long stride.
table Direction | arrow: Key | letter: Char | capital: Char | columns: Int | rows: Int
    | stride: Int {
  west | :left  | 'h' | 'H' | -1 | 0  | 12
  east | :right | 'l' | 'L' | 1  | 0  | 12
  up   | :up    | 'k' | 'K' | 0  | 1  | 5
  down | :down  | 'j' | 'J' | 0  | -1 | 5
}

// This runs again after every key or timer, so change the state only inside a handler.
pub fn show(edit app: App) {
  ui.with_size((columns, rows) => {
    if columns < min_columns or rows < min_rows {
      ui.text("The cliff needs a window of at least {min_columns} by {min_rows}. Press q to quit.")
      return
    }

    spare_rows = rows - fixed_rows - caption_rows(columns)
    if app.shows_notebook {
      notebook_page(edit app, columns)
    } else if app.phase is :replaying(replay) {
      watch(edit app, replay, columns, spare_rows)
    } else {
      explore(edit app, columns, spare_rows)
    }

    if is_typed("b") { app.shows_notebook = not app.shows_notebook }
    if is_typed("?") { app.shows_help = true }
    if app.shows_help { help_page(edit app, is_cramped: columns < 80 or rows < 24) }
  })

  if is_typed("q") { ui.quit() }
}

// In a cramped window the page's last line may be out of view, so its heading gives the keys.
fn help_page(edit app: App, is_cramped: Bool) {
  heading = if is_cramped { "PgDn reads on, and Enter closes" } else { title }
  ui.dialog("help", heading, width: :fixed(76), () => {
    ui.column(gap: 1, padding: (1, 0), () => {
      ui.text(help_text)
      ui.label("Press Enter to go to the cliff.", style: Style { bold: true })
    })

    if ui.is_pressed(:enter) or ui.is_pressed(:escape) or is_typed(" ?") { app.shows_help = false }
    if is_typed("q") { ui.quit() }
  })
}

fn notebook_page(edit app: App, columns: Int) {
  title_bar(app, "notebook  {words.digs_left(app.game)}", columns)
  ui.scroll("notebook", () => {
    for line in page_lines(app) { ui.styled_text(line) }
  })

  hint_bar("↑↓ scroll  b close  ? help  q quit", columns)
  if is_typed("j") { ui.scroll_by("notebook", 1) }
  if is_typed("k") { ui.scroll_by("notebook", -1) }
  if ui.is_pressed(:escape) { app.shows_notebook = false }
}

// `rows` are for the picture and the advice.
fn explore(edit app: App, columns: Int, rows: Int) {
  beside = if app.sketch is none { 0 } else { sketch_columns(columns) }
  advice = words.advice(app, columns)
  camera = Camera.new(app.zoom, app.cursor, columns - beside, rows - advice.lines().size)
  scale = "{in_feet(camera.columns * camera.cell_width)} across"
  title_bar(app, "{scale}  {words.digs_left(app.game)}", columns)
  ui.label(words.route_map(app, columns), style: Style { dim: true })
  ui.row(height: :fill, () => {
    ui.canvas((edit frame) => scene.draw_cliff(edit frame, app, camera))
    if app.sketch is some(made_at) {
      ui.canvas(width: :fixed(beside), (edit frame) => {
        draw_sketch(edit frame, app, made_at, camera)
      })
    }
  })

  caption_bar(words.cursor_caption(app, camera), columns)
  for line in advice.lines() { ui.label(line, style: Style { color: :yellow }) }
  hint_bar(key_hints(app), columns)

  handle_travel_keys(edit app, camera)
  handle_notebook_keys(edit app)
  if app.game.is_over() { handle_ending(edit app) } else { handle_dig_keys(edit app) }
}

fn key_hints(app: App) -> Str {
  if app.phase is :reviewing(_) {
    return "←↑↓→ move  +- zoom  ,. land  b book  g grass  r replay  n next cliff  q quit"
  }

  if app.game.is_over() {
    return "←↑↓→ move  +- zoom  b book  r replay the cliff's history  q quit"
  }

  // These just fit in 80 columns.
  "←↑↓→  +- zoom  [] jump  ,. land  m tape  b book  s sketch  d dig  ? help  q quit"
}

// `rows` are for the picture and the line about the outcome.
fn watch(edit app: App, replay: Replay, columns: Int, rows: Int) {
  cliff = app.game.cliff()
  (history, snapshot) = (cliff.history, replay.snapshot(cliff))
  camera = Camera.fitting(replay.heights, columns, rows - 1)
  (done, stages) = (replay.stage_index() + 1, stage_count(history))
  title_bar(app, if replay.is_paused { "replay paused" } else { "replay" }, columns)
  ui.label("● ".repeat(done) + "○ ".repeat(stages - done), style: Style { dim: true })
  ui.canvas((edit frame) => scene.draw_replay(edit frame, app, snapshot, camera))
  caption_bar(words.stage_caption(history, snapshot.stage), columns)
  ui.label(words.outcome(app.game), style: Style { color: :yellow })
  hint_bar("space pause  ←→ step  Enter skip  q quit", columns)

  handle_replay_timer(edit app, replay)
  handle_replay_keys(edit app, replay)
}

// A narrow window goes without the game's title, and then without the first of the details.
fn title_bar(app: App, details: Str, columns: Int) {
  number = "cliff {app.seed}"
  ui.row(gap: 2, () => {
    if display_width("{title}  {number}  {details}") <= columns {
      ui.label(title, style: Style { bold: true })
    }

    ui.label(number, style: Style { dim: true }, width: :fill)
    ui.label(last_that_fit(details, columns - display_width(number) - 2))
  })
}

// The rows depend only on the window, so that the picture holds still as the words change.
fn caption_rows(columns: Int) -> Size {
  if columns < caption_columns { 2 } else { 1 }
}

fn caption_bar(text: Str, columns: Int) {
  ui.column(height: :fixed(caption_rows(columns)), () => ui.text(text, style: Style { bold: true }))
}

fn hint_bar(hints: Str, columns: Int) {
  ui.label(last_that_fit(hints, columns), style: Style { dim: true })
}

// Leaves out the first of these phrases, which are two spaces apart, until the rest fit.
fn last_that_fit(phrases: Str, columns: Int) -> Str {
  var kept = phrases
  while display_width(kept) > columns { kept = kept.cut_text("  ").1 else break }

  kept
}

fn is_typed(chars: Str) -> Bool {
  for char in chars.chars {
    if ui.is_pressed(:char(char)) { return true }
  }

  false
}

fn handle_travel_keys(edit app: App, camera: Camera) {
  for way in Direction.all {
    if ui.is_pressed(way.arrow) or ui.is_pressed(:char(way.letter)) {
      app.move(camera, way.columns, way.rows)
    }

    if ui.is_pressed(way.arrow, mods: :shift) or ui.is_pressed(:char(way.capital)) {
      app.move(camera, way.columns * way.stride, way.rows * way.stride)
    }
  }

  if is_typed("+=") { app.zoom = app.zoom.closer() }
  if is_typed("-_") { app.zoom = app.zoom.wider() }
  if is_typed("]") { app.jump(:east) }
  if is_typed("[") { app.jump(:west) }
  if is_typed(".") { app.land(:up) }
  if is_typed(",") { app.land(:down) }
  if is_typed(">") { app.follow(:east, Direction.east.stride * camera.cell_width) }
  if is_typed("<") { app.follow(:west, Direction.west.stride * camera.cell_width) }
}

fn handle_notebook_keys(edit app: App) {
  if is_typed("m") { app.measure() }
  if is_typed("u") { app.take_back() }
  if is_typed("s") { app.sketch = app.cursor }
  if is_typed("x") { app.sketch = none }
}

fn handle_dig_keys(edit app: App) {
  if is_typed("d") { app.aim() }
  if app.is_aiming and ui.is_pressed(:enter) { app.dig() }
  if app.is_aiming and ui.is_pressed(:escape) { app.stop_aiming() }
}

fn handle_ending(edit app: App) {
  if is_typed("g") { app.toggle_grass() }
  if app.phase is :reviewing(_) and is_typed("n") { return app.next_cliff() }
  if is_typed("r") or (app.phase is :searching and ui.after("verdict", verdict_time)) {
    app.start_replay()
  }
}

fn handle_replay_timer(edit app: App, replay: Replay) {
  if not (replay.is_paused or app.shows_help) and ui.every("replay", replay_tick) {
    app.continue_replay(Replay { ..replay, ticks: replay.ticks + 1 })
  }
}

fn handle_replay_keys(edit app: App, replay: Replay) {
  var next = replay
  if is_typed(" ") { next.is_paused = not next.is_paused }
  if ui.is_pressed(:right) or is_typed("l") { next.skip_forward() }
  if ui.is_pressed(:left) or is_typed("h") { next.skip_back() }
  if next != replay { app.continue_replay(next) }
  if ui.is_pressed(:enter) { app.review() }
}
