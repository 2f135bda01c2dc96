// Moves and zooms, and checks the layout in windows of any size.
import random
import ./palette { Medium }
import ./players {
  Player, after_keys, dig_somewhere, on_cliff, screen_after, somewhere, three_misses, to_meadow,
}
import ./samples { at_feet }
import ./screen {
  Width, columns_with, hint_row, line_with, marks_of, progress_row, rows_under_picture, text_of,
  title_row,
}

test "the game starts on the seam, whose grain can be read from close by" {
  expect screen_after("").contains("0.17 mi east, 81 ft up: shell bed (zoom in to read its grain)")
  expect screen_after("+").contains("shell bed, packed with ammonites, 2 ft thick")
}

test "at 80 by 24 the picture has 19 rows, above a row each for the caption and the advice" {
  var player = Player()
  _ = player.press(each("", "s", "{three_misses}r"))
  expect player.picture().size == 19
  expect rows_under_picture(player.frame()) == [player.caption(), player.advice()]
}

test "arrows and letters move by a cell, and further with Shift" {
  expect after_keys(each("lk", "\x1b[C\x1b[A")).cursor == at_feet(916, 89)
  expect after_keys(each("HJ", "\x1b[1;2D\x1b[1;2B")).cursor == at_feet(708, 41)
  expect after_keys("++lk").cursor == at_feet(902, 83)
}

test "the cursor stops at the ends of the cliff" {
  expect after_keys("--HHJJ").cursor == at_feet(0, 0)
}

test "= and _ zoom as + and - do, as far as the whole cliff" {
  var player = on_cliff(2)
  (closer, wider) = each(("=", "_"), ("+", "-"))
  expect title_row(player.press(closer)).contains(" 480 ft across")
  expect title_row(player.press(closer)).contains(" 160 ft across")
  expect title_row(player.press(wider)).contains(" 480 ft across")
  expect title_row(player.press(wider.repeat(3))).contains(" 15,840 ft across")
  expect title_row(player.press(wider)).contains(" 15,840 ft across")
}

test "the line under the title bar maps the cursor, the faults and the meadow, which has signs" {
  var player = on_cliff(2)
  map = progress_row(player.screen())
  expect columns_with(map, '●') == [10] and columns_with(map, '"') == [75, 76, 77, 78]
  expect columns_with(map, '\\') == [11, 53, 73] and columns_with(map, '/') == [31]

  expect columns_with(progress_row(player.press("]]]]]")), '●') == [77]
  picture = text_of(player.picture())
  expect picture.contains("meadow") and picture.count("╥") == 2
}

test "a window that's too small says so, and q still quits" {
  var player = Player((39, 24))
  expect player.press("q").contains("needs a window") and player.session.has_quit()
}

test "the smallest window still has the digs left, a bed's grain, each throw and every score" {
  (keys, text) = each(
    ("", "digs ●●●"),
    ("", "cliff 0"),
    ("", "? help"),
    ("+", "packed with ammonites, 2 ft thick"),
    ("{three_misses}r l", "40 ft."),
    ("{three_misses}r\r", "Dig 3"),
    ("{three_misses}r\r", "n next cliff"),
  )

  var player = Player()
  _ = player.press(keys)
  player.session.resize((min_columns, min_rows))
  expect player.screen().contains(text)
}

// Checks that the window says all that a wide one would.
fn expect_all_words(edit player: Player) {
  var wide = Player.of(player.app, (130, min_rows))
  expect player.caption() == wide.caption() and player.advice() == wide.advice()
  expect player.caption() != "" and player.advice() != ""

  screen = player.screen()
  expect not screen.contains("…") and screen.contains("q quit")
  expect title_row(screen).contains("cliff {player.app.seed} ")
  expect screen.contains(words.digs_left(player.app.game)) or player.app.phase is :replaying(_)
}

test "a window of any width says all that a wide one does" (seed: u32, columns: Width) {
  set_time_limit(120s)
  var player = on_cliff(seed, (columns, min_rows)), rng = random.new(seed)
  for keys in ["", "--", "+++", "d", "m", "KL", "m"] {
    player.app.cursor = somewhere(player.app.game, edit rng)
    _ = player.press(keys)
    expect_all_words(edit player)
  }

  while not player.app.game.is_over() {
    dig_somewhere(edit player.app, edit rng)
    expect_all_words(edit player)
  }

  _ = player.press("r ")
  while player.app.phase is :replaying(_) {
    expect_all_words(edit player)
    _ = player.press("l")
  }

  expect_all_words(edit player)
}

test "every key hint fits in 80 columns" {
  var player = Player()
  _ = player.press(each("", three_misses, "{three_misses}r\r"))
  hints = hint_row(player.frame())
  expect hints.starts_with("←↑↓→") and hints.contains("b book") and hints.contains("q quit")
  expect screen_after("").contains(",. land")
}

test "without colors, the beds, the grass and the fault are drawn in letters" {
  var player = Player()
  player.app.medium = :ink
  screen = player.screen()
  expect line_with(screen, ">@<").contains("@@@@|") and screen.contains("CCCC")
  expect screen.contains("\"\"\"\"\"\"") and not screen.contains("▀")
}

test "the picture shows the same marker on both sides of each fault" {
  // This number once gave a cliff whose last fault had only a sliver of lava at the waterline.
  var player = on_cliff(9178, (80, 46), :ink)
  for _ in player.app.game.cliff().history.faults() {
    var west = "", east = ""
    _ = player.press("]")
    for cells in player.picture() {
      row = marks_of(cells)
      (before, some(after)) = row.cut('|') else continue
      west.add(before.last_bytes(5))
      east.add(after.first_bytes(5))
    }

    expect west.chars.any(letter => letter is 'A'..='Z' and east.contains("{letter}"))
  }
}

// Random keys rarely reach the meadow, so each run starts from one of these.
const openings = ["", "s--", "{to_meadow}dm", "{three_misses}r", "{three_misses}r\rs"]

test "no keys or window size can break the screen, take back a dig or allow a fourth" (
  opening: u8,
  choices: List<u8>,
  columns: u8,
  rows: u8,
  medium: Medium,
) {
  set_time_limit(120s)
  var player = Player((48, 14))
  player.app.medium = medium
  _ = player.press(openings[opening % openings.size])
  for choice in choices.first_items(20) {
    (seed, pits) = (player.app.seed, player.app.game.pits)
    events = player.session.active_events()
    player.session.send_event(events[choice % events.size])
    _ = player.wait(replay_tick)
    expect player.app.seed != seed or player.app.game.pits.first_items(pits.size) == pits
    expect player.app.game.pits.size <= 3
  }

  player.session.resize((Int(columns), Int(rows)))
  _ = player.screen()
}
