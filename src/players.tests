// Plays the game in a Session, which runs the view with no terminal. Unless it has a number, the
// cliff is the one in samples.tests.
import random { Rng }
import extra/term_ui as ui
import extra/tui { Frame, Style }
import ./app { App }
import ./cliff { cliff_height, cliff_length }
import ./game { Game, max_digs }
import ./palette { Medium }
import ./samples { small_game }
import ./screen { Cell, picture_in }
import ./units { Point, foot }
import ./view { show }

// On cliff 2, these keys tie pink salt, blue clay and ironstone to the seam, with one measurement
// on the way that's no tie. They end on pink salt, at the third fault.
pub const ties_on_cliff_2 = "m.m]],m.mm..m]],m,,m"

// These keys dig 156 ft below the meadow's ironstone.
pub const win_on_cliff_2 = "{ties_on_cliff_2}]]]m+{"j".repeat(39)}d\r"

pub const lose_on_cliff_2 = "]]]]]Jd\r--Jd\r--Jd\r"

// On the sample, these keys walk from the outcrop to the middle of the meadow, 65 ft up.
pub const to_meadow = "]Lllllll+ll-jj"

pub const three_misses = "{to_meadow}d\r--JJd\r--JJJJd\r"

pub data Player { app: App, session: ui.Session }

pub fn Player.new(size: (Int, Int) = (80, 24)) -> Player {
  Player.of(App.of(0, small_game()), size)
}

pub fn Player.of(take app: App, size: (Int, Int) = (80, 24)) -> Player {
  var player = Player { app, session: ui.Session.new(size) }
  _ = player.screen()
  player
}

pub fn on_cliff(seed: u32, size: (Int, Int) = (80, 24), medium: Medium = :paint) -> Player {
  Player.of(App { ..App.new(seed), medium }, size)
}

// Returns a player who has just made her last dig, so that the replay is still to come.
pub fn finished_game(seed: u32, size: (Int, Int), medium: Medium = :paint) -> Player {
  var app = App { ..App.new(seed), medium }, rng = random.new(seed)
  dig_until_over(edit app, edit rng)
  Player.of(app, size)
}

pub fn Player.frame(edit self) -> Frame {
  edit app = @app
  @session.render((edit provider) => with ui.View = edit provider { show(edit app) })
}

pub fn Player.screen(edit self) -> Text { @frame().text() }

pub fn Player.picture(edit self) -> List<List<Cell>> { picture_in(@frame()) }

// Types some keys, and returns the text on the screen.
pub fn Player.press(edit self, keys: Str) -> Text {
  @session.send_keys(keys)
  @screen()
}

pub fn after_keys(keys: Str) -> App {
  var player = Player()
  _ = player.press(keys)
  player.app
}

pub fn screen_after(keys: Str) -> Text {
  var player = Player()
  player.press(keys)
}

pub fn Player.wait(edit self, time: Duration) -> Text {
  @session.advance(time)
  @screen()
}

// Returns the rows under the title bar that are wholly in this style, as one line.
fn Player.words_in(edit self, style: Style) -> Text {
  frame = @frame()
  var rows = List<Text>()
  for index, runs in frame.runs() {
    words = runs.filter(run => not run.text.is_blank())
    if index > 0 and not words.is_empty() and words.all(run => run.style == style) {
      rows.push(runs.map(run => run.text).join("").trim())
    }
  }

  rows.join(" ")
}

// The caption is about the cursor, or the replay's stage.
pub fn Player.caption(edit self) -> Text { @words_in(Style { bold: true }) }

pub fn Player.advice(edit self) -> Text { @words_in(Style { color: :yellow }) }

// Types some keys, and returns the advice.
pub fn Player.advice_after(edit self, keys: Str) -> Text {
  @session.send_keys(keys)
  @advice()
}

// Returns the rows of the open notebook that are in view, with single spaces and no scroll bar.
pub fn Player.page_rows(edit self) -> List<Text> {
  screen = @screen()
  rows = screen.lines()
  rows[1..rows.size - 1].map(row => row.words().filter(word => word.is_ascii()).join(" "))
}

// Opens the notebook, returns its rows that aren't blank, and closes it.
pub fn Player.page(edit self) -> List<Text> {
  _ = @press("b")
  rows = @page_rows().filter(row => row != "")
  _ = @press("b")
  rows
}

// Digs in the meadow, either close to a shell bed or at any height, unless the game is over.
pub fn dig_somewhere(edit app: App, edit rng: Rng) {
  digs = app.game.pits.size
  while app.game.pits.size == digs and not app.game.is_over() {
    meadow = app.game.cliff().meadow
    app.cursor = some_height(app.game, meadow.low + rng.below(meadow.size()), edit rng)
    app.dig()
  }
}

pub fn dig_until_over(edit app: App, edit rng: Rng) {
  while not app.game.is_over() { dig_somewhere(edit app, edit rng) }
}

// Makes any number of digs. If they end the game, it goes to the review, with the grass on or off.
pub fn dig_and_perhaps_review(edit app: App, edit rng: Rng) {
  for _ in 0..rng.below(max_digs + 1) { dig_somewhere(edit app, edit rng) }
  if app.game.is_over() { app.phase = :reviewing(rng.below(2) == 0) }
}

// Returns a place that the cursor could be, which is often by a fault, a pit or a shell bed.
pub fn somewhere(game: Game, edit rng: Rng) -> Point {
  faults = game.cliff().history.faults()
  match rng.below(3) {
    0 if not game.pits.is_empty() => game.pits[rng.below(game.pits.size)].center
    1 => {
      (crack, y) = (faults[rng.below(faults.size)], rng.below(cliff_height))
      some_height(game, crack.x_at(y) + rng.between(-10 * foot, 10 * foot), edit rng)
    }
    else => some_height(game, rng.below(cliff_length), edit rng)
  }
}

fn some_height(game: Game, x: Int, edit rng: Rng) -> Point {
  history = game.cliff().history
  shell_beds = history.column.beds.filter(bed => bed.rock is :shell_bed)
  level = shell_beds[rng.below(shell_beds.size)].middle() + rng.between(-10 * foot, 10 * foot)
  by_shells = history.point_at_level(level, Point { x, y: cliff_height / 2 })
  if rng.below(3) > 0 and 0 <= by_shells.y < cliff_height {
    by_shells
  } else {
    Point { x, y: rng.below(cliff_height) }
  }
}
