// Plays the game in a Session, which runs the view with no terminal.
import extra/term_ui as ui
import ./app { App }
import ./samples { small_game }
import ./view { show }

pub data Player { app: App, session: ui.Session }

pub fn Player.new(size: (Int, Int) = (80, 24)) -> Player {
  Player.of(App.of(0, small_game()), size)
}

pub fn Player.of(take app: App, size: (Int, Int) = (80, 24)) -> Player {
  var player = Player { app, session: ui.Session.new(size) }
  _ = player.screen()
  player
}

pub fn Player.screen(edit self) -> Text {
  edit app = @app
  @session.render((edit provider) => with ui.View = edit provider { show(edit app) }).text()
}

// Types some keys, and returns the text on the screen.
pub fn Player.press(edit self, keys: Str) -> Text {
  @session.send_keys(keys)
  @screen()
}

pub fn Player.wait(edit self, time: Duration) -> Text {
  @session.advance(time)
  @screen()
}

// Returns the rows between the line about the cursor and the key hints, as one line.
pub fn advice_on(screen: Str) -> Text {
  rows = screen.lines()
  lens = rows.find_where(row => row.contains(" mi east, ")) else panic("the cursor has a line")
  hints = rows.find_where(row => row.starts_with("←↑↓→")) else panic("the keys have a line")
  rows[lens + 1..hints].map(row => row.trim()).join(" ")
}
