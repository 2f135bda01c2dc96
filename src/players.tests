// Plays the game in a Session, which runs the view with no terminal.
import random { Rng }
import extra/term_ui as ui
import extra/tui { Frame }
import ./app { App }
import ./cliff { cliff_height, cliff_length }
import ./game { Game }
import ./samples { small_game }
import ./units { Point, foot }
import ./view { show }

pub data Player { app: App, session: ui.Session }

pub fn Player.new(size: (Int, Int) = (80, 24)) -> Player {
  Player.of(App.of(0, small_game()), size)
}

pub fn Player.of(take app: App, size: (Int, Int) = (80, 24)) -> Player {
  var player = Player { app, session: ui.Session.new(size) }
  _ = player.screen()
  player
}

pub fn Player.frame(edit self) -> Frame {
  edit app = @app
  @session.render((edit provider) => with ui.View = edit provider { show(edit app) })
}

pub fn Player.screen(edit self) -> Text { @frame().text() }

// Types some keys, and returns the text on the screen.
pub fn Player.press(edit self, keys: Str) -> Text {
  @session.send_keys(keys)
  @screen()
}

pub fn Player.wait(edit self, time: Duration) -> Text {
  @session.advance(time)
  @screen()
}

// Returns the rows between the line about the cursor and the key hints, as one line.
pub fn advice_on(screen: Str) -> Text {
  rows = screen.lines()
  lens = rows.find_where(row => row.contains(" mi east, ")) else panic("the cursor has a line")
  hints = rows.find_where(row => row.starts_with("←↑↓→")) else panic("the keys have a line")
  rows[lens + 1..hints].map(row => row.trim()).join(" ")
}

// Digs in the meadow, either close to a shell bed or at any height, unless the game is over.
pub fn dig_somewhere(edit app: App, edit rng: Rng) {
  digs = app.game.pits.size
  while app.game.pits.size == digs and not app.game.is_over() {
    meadow = app.game.cliff().meadow
    app.cursor = some_height(app.game, meadow.low + rng.below(meadow.size()), edit rng)
    app.dig()
  }
}

// Returns a place that the cursor could be, which is often by a fault, a pit or a shell bed.
pub fn somewhere(game: Game, edit rng: Rng) -> Point {
  faults = game.cliff().history.faults()
  match rng.below(3) {
    0 if not game.pits.is_empty() => game.pits[rng.below(game.pits.size)].center
    1 => {
      (crack, y) = (faults[rng.below(faults.size)], rng.below(cliff_height))
      some_height(game, crack.x_at(y) + rng.between(-10 * foot, 10 * foot), edit rng)
    }
    else => some_height(game, rng.below(cliff_length), edit rng)
  }
}

fn some_height(game: Game, x: Int, edit rng: Rng) -> Point {
  history = game.cliff().history
  shell_beds = history.column.beds.filter(bed => bed.rock is :shell_bed)
  level = shell_beds[rng.below(shell_beds.size)].middle() + rng.between(-10 * foot, 10 * foot)
  by_shells = history.point_at_level(level, Point { x, y: cliff_height / 2 })
  if rng.below(3) > 0 and 0 <= by_shells.y < cliff_height {
    by_shells
  } else {
    Point { x, y: rng.below(cliff_height) }
  }
}
