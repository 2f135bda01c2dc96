import ./app { App }
import ./players { Player }
import ./samples { at_feet, small_game }
import ./screen { line_with }

test "the help fits the screen, and keeps keys from the game until it's closed" {
  var player = Player()
  screen = player.press("?l")
  expect screen.contains("A thin gold seam") and screen.contains("Press Enter")
  expect screen.contains(".  ,  ") and screen.contains("open your notebook")
  expect line_with(screen, ">  <  ").contains("follow that bed")
  expect player.app.cursor == at_feet(900, 81)
  expect not player.press(each("\r", "\x1b", "?", " ")).contains("Press Enter")
  _ = player.press("?q")
  expect player.session.has_quit()
}

// The program starts with the help open.
fn first_screen(columns: Int, rows: Int) -> Text {
  var player = Player.of(App { ..App.of(0, small_game()), shows_help: true }, (columns, rows))
  player.screen()
}

test "the help doesn't hide that the window is too small" {
  expect first_screen(39, 11).contains("needs a window")
}

test "help that doesn't fit says how to read on, and how to close it" {
  screen = first_screen(60, 20)
  expect screen.contains("PgDn") and screen.contains("Enter")
}

type Tall = Int where 4 <= it <= 30
type Wide = Int where 30 <= it <= 90

test "the first screen says what to do next, in a window of any size" (columns: Wide, rows: Tall) {
  screen = first_screen(columns, rows)
  if columns < 40 or rows < 12 {
    expect screen.contains("needs a window")
  } else {
    is_all_shown = screen.contains("A thin gold seam") and screen.contains("Press Enter")
    expect is_all_shown or (screen.contains("PgDn") and screen.contains("Enter"))
  }
}
