// A Session runs the view with no terminal. Unless it has a number, the cliff is the one in
// samples.tests.
import random
import ./palette { Medium }
import ./players {
  Player, after_keys, dig_somewhere, screen_after, somewhere, three_misses, to_meadow,
}
import ./samples { at_feet, small_game }
import ./screen { Width, columns_with, progress_row, text_of, title_row }

test "the game starts on the seam, whose grain can be read from close by" {
  expect screen_after("").contains("0.17 mi east, 81 ft up: shell bed (zoom in to read its grain)")
  expect screen_after("+").contains("shell bed, packed with ammonites, 2 ft thick")
}

test "arrows and letters move by a cell, and further with Shift" {
  expect after_keys(each("lk", "\x1b[C\x1b[A")).cursor == at_feet(916, 89)
  expect after_keys(each("HJ", "\x1b[1;2D\x1b[1;2B")).cursor == at_feet(708, 41)
  expect after_keys("++lk").cursor == at_feet(902, 83)
}

test "the cursor stops at the ends of the cliff" {
  expect after_keys("--HHJJ").cursor == at_feet(0, 0)
}

test "= and _ zoom as + and - do, as far as the whole cliff" {
  var player = Player.of(App.new(2))
  (closer, wider) = each(("=", "_"), ("+", "-"))
  expect title_row(player.press(closer)).contains(" 480 ft across")
  expect title_row(player.press(closer)).contains(" 160 ft across")
  expect title_row(player.press(wider)).contains(" 480 ft across")
  expect title_row(player.press(wider.repeat(3))).contains(" 15,840 ft across")
  expect title_row(player.press(wider)).contains(" 15,840 ft across")
}

test "the line under the title bar maps the cursor, the faults and the meadow, which has signs" {
  var player = Player.of(App.new(2))
  map = progress_row(player.screen())
  expect columns_with(map, '●') == [10] and columns_with(map, '"') == [75, 76, 77, 78]
  expect columns_with(map, '\\') == [11, 53, 73] and columns_with(map, '/') == [31]

  expect columns_with(progress_row(player.press("]]]]]")), '●') == [77]
  picture = text_of(player.picture())
  expect picture.contains("meadow") and picture.count("╥") == 2
}

test "a window that's too small says so, and q still quits" {
  var player = Player((39, 24))
  expect player.press("q").contains("needs a window") and player.session.has_quit()
}

test "the tape measures a fault's offset, and the reading stays on the cliff" {
  var player = Player()

  // Peg the coal to the west of the fault, and cross to the same coal on its east.
  expect player.press("KKjlllllm").contains("153 ft up: coal")
  screen = player.press("llJ")
  expect screen.contains("113 ft up: coal") and screen.contains("Tape: ↓40 ft, and 32 ft along")
  written = player.press("mll-")
  expect written.contains("↓40 ft") and not written.contains("Tape:")
  expect not player.press("u").contains("↓40 ft")
}

test "a reading by the edge of the picture keeps all of its digits" {
  // The tape ends up five columns from the edge, where this once read "↑13".
  expect screen_after("{to_meadow}kkJm{"k".repeat(17)}m{"h".repeat(35)}").contains("↑136 ft")
}

test "two readings in one row don't cut each other short" {
  screen = screen_after("mKKKmllJJmKKmk")
  expect screen.contains("↑120 ft") and screen.contains("↑80 ft")
}

test "neither the tape, its reading nor the cursor cuts the seam's sign" {
  var player = Player()
  player.app.medium = each(Medium.all)
  picture = player.press(each("mK", "mKm", "mk", "hKmJJ", "hhhhmk", "k")).lines()[2..21]
  expect picture.count(row => row.contains("seam")) == 1
}

test "a dig at the end of the tape writes its reading down, and is reported" {
  screen = screen_after("{to_meadow}Kkmjjjjjjjjjd\r")
  expect screen.contains("struck the lost seam") and screen.contains("↓72 ft")
}

fn line_with(screen: Str, text: Str) -> Text {
  screen.lines().first_where(line => line.contains(text)) else ""
}

test "a sketch is carried along, level with the cursor, until it's put away" {
  var player = Player((80, 30))
  screen = player.press("s{to_meadow}j")
  expect screen.contains("sketch at 0.17 mi") and screen.contains("coal ↑71 ft")
  expect line_with(screen, "> <").contains("shell bed ↑0 ft")
  expect not player.press("x").contains("sketch at")
}

test "a sketch shows nothing that's under the grass" {
  screen = screen_after("{to_meadow}jjj{each("", "+", "++", "+++")}s")
  expect screen.contains("sketch at") and not screen.contains("shell bed")
}

test "there's no replay before the digging is over" {
  var player = Player()
  _ = player.press("{to_meadow}d\rr")
  _ = player.wait(1m)
  expect player.app.phase is :searching
}

test "after the last dig, the history plays from start to end by itself" {
  var player = Player(), captions = List<Text>()
  expect player.press(each(three_misses, "{to_meadow}jjjd\r")).contains("r replay")
  _ = player.wait(verdict_time)
  while player.app.phase is :replaying(_) {
    captions.push_unique(player.screen().lines()[21].cut(':').0)
    _ = player.wait(replay_tick)
  }

  expect captions == ["Settling", "Breaking", "Erosion", "Today"]
  expect player.app.phase is :reviewing(..)
}

test "the replay can be paused, stepped through and skipped" {
  var player = Player()
  expect player.press("{three_misses}r l")
    .contains("a fault at 0.19 mi slips the east down by 40 ft")
  expect player.screen() == player.wait(1m) and player.screen().contains("All three digs missed")
  expect player.press("h").contains("Settling")
  _ = player.press(each("\r", "llll"))
  expect player.app.phase is :reviewing(..)
}

test "the replay shows the seam settling, even where it's low and the window is short" {
  var app = App { ..App.new(5008), medium: :ink }, rng = random.new(0)
  while not app.game.is_over() { dig_somewhere(edit app, edit rng) }
  var player = Player.of(app, (80, min_rows))
  screen = player.press("r h")
  expect screen.contains("The seam is gold.") and screen.contains("@@@@")
}

test "the review says how far off each dig was" {
  expect screen_after("{three_misses}r\r")
    .contains("Dig 1 was 24 ft too high. Dig 2 was 16 ft too low. Dig 3 was 41 ft too low.")
  expect screen_after("{to_meadow}d\r---jjjd\rr\r")
    .contains("Dig 1 was 24 ft too high. Dig 2 struck the seam.")
}

test "the smallest window still has the digs left, a bed's grain, each throw and every score" {
  (keys, text) = each(
    ("", "digs ●●●"),
    ("", "cliff 0"),
    ("", "? help"),
    ("+", "packed with ammonites, 2 ft thick"),
    ("{three_misses}r l", "40 ft."),
    ("{three_misses}r\r", "Dig 3"),
    ("{three_misses}r\r", "n next cliff"),
  )

  var player = Player()
  _ = player.press(keys)
  player.session.resize((min_columns, min_rows))
  expect player.screen().contains(text)
}

// Checks that the window says all that a wide one would.
fn expect_all_words(edit player: Player) {
  var wide = Player.of(player.app, (130, min_rows))
  expect player.caption() == wide.caption() and player.advice() == wide.advice()
  expect player.caption() != "" and player.advice() != ""

  screen = player.screen()
  expect not screen.contains("…") and screen.contains("q quit")
  expect screen.lines()[0].contains("cliff {player.app.seed} ")
  expect screen.contains(words.digs_left(player.app.game)) or player.app.phase is :replaying(_)
}

test "a window of any width says all that a wide one does" (seed: u32, columns: Width) {
  set_time_limit(120s)
  var player = Player.of(App.new(seed), (columns, min_rows)), rng = random.new(seed)
  for keys in ["", "--", "+++", "d", "m", "KL", "m"] {
    player.app.cursor = somewhere(player.app.game, edit rng)
    _ = player.press(keys)
    expect_all_words(edit player)
  }

  while not player.app.game.is_over() {
    dig_somewhere(edit player.app, edit rng)
    expect_all_words(edit player)
  }

  _ = player.press("r ")
  while player.app.phase is :replaying(_) {
    expect_all_words(edit player)
    _ = player.press("l")
  }

  expect_all_words(edit player)
}

test "the review strips the grass, and tells the seam from its look-alike" {
  var player = Player()
  _ = player.press("{three_misses}r\r")
  player.app.cursor = at_feet(1250, 141)
  expect player.screen().contains("a look-alike of the seam")
  player.app.cursor = at_feet(1250, 41)
  expect player.screen().contains("the seam itself")
  expect player.press("g").contains("meadow grass")
}

test "a sketch in the review shows the rock that stripping the grass has bared" {
  var player = Player()
  _ = player.press("{three_misses}r\r")
  player.app.cursor = at_feet(1250, 41)
  expect player.press("s").contains("shell bed ↑0 ft")
  expect not player.press("g").contains("shell bed")
}

test "the next cliff starts afresh, but only from the review" {
  expect after_keys(each("n", "{three_misses}n")).seed == 0
  expect after_keys("ms{three_misses}r\rn") == App.new(1)
}

test "the cliff after the last is cliff 0, and it's still drawn in letters" {
  var player = Player.of(App { ..App.new(u32.max_value()), medium: :ink })
  _ = player.press("]]]]]]JJd\r--Jd\r--Jd\r")
  expect player.app.game.is_over() and not player.app.game.is_won

  screen = player.press("r\rn")
  expect title_row(screen).contains("cliff 0 ") and title_row(screen).contains("digs ●●●")
  expect screen.contains(">@<") and not screen.contains("▀")
}

test "the help fits the screen, and keeps keys from the game until it's closed" {
  var player = Player()
  screen = player.press("?l")
  expect screen.contains("A thin gold seam") and screen.contains("Press Enter")
  expect screen.contains(".  ,  ") and screen.contains("open your notebook")
  expect line_with(screen, ">  <  ").contains("follow that bed")
  expect player.app.cursor == at_feet(900, 81)
  expect not player.press(each("\r", "\x1b", "?", " ")).contains("Press Enter")
  _ = player.press("?q")
  expect player.session.has_quit()
}

test "every key hint fits in 80 columns" {
  hints = screen_after(each("", three_misses, "{three_misses}r\r")).lines()[23]
  expect hints.starts_with("←↑↓→") and hints.contains("b book") and hints.contains("q quit")
  expect screen_after("").contains(",. land")
}

// The program starts with the help open.
fn first_screen(columns: Int, rows: Int) -> Text {
  var player = Player.of(App { ..App.of(0, small_game()), shows_help: true }, (columns, rows))
  player.screen()
}

test "the help doesn't hide that the window is too small" {
  expect first_screen(39, 11).contains("needs a window")
}

test "help that doesn't fit says how to read on, and how to close it" {
  screen = first_screen(60, 20)
  expect screen.contains("PgDn") and screen.contains("Enter")
}

type Tall = Int where 4 <= it <= 30
type Wide = Int where 30 <= it <= 90

test "the first screen says what to do next, in a window of any size" (columns: Wide, rows: Tall) {
  screen = first_screen(columns, rows)
  if columns < 40 or rows < 12 {
    expect screen.contains("needs a window")
  } else {
    is_all_shown = screen.contains("A thin gold seam") and screen.contains("Press Enter")
    expect is_all_shown or (screen.contains("PgDn") and screen.contains("Enter"))
  }
}

test "without colors, the beds, the grass and the fault are drawn in letters" {
  var player = Player()
  player.app.medium = :ink
  screen = player.screen()
  expect line_with(screen, ">@<").contains("@@@@|") and screen.contains("CCCC")
  expect screen.contains("\"\"\"\"\"\"") and not screen.contains("▀")
}

test "the picture shows the same marker on both sides of each fault" {
  // This number once gave a cliff whose last fault had only a sliver of lava at the waterline.
  var player = Player.of(App { ..App.new(9178), medium: :ink }, (80, 46))
  for _ in player.app.game.cliff().history.faults() {
    var west = "", east = ""
    for row in player.press("]").lines()[2..43] {
      (before, some(after)) = row.cut('|') else continue
      west.add(before.last_bytes(5))
      east.add(after.first_bytes(5))
    }

    expect west.chars.any(letter => letter is 'A'..='Z' and east.contains("{letter}"))
  }
}

// Random keys rarely reach the meadow, so each run starts from one of these.
const openings = ["", "s--", "{to_meadow}dm", "{three_misses}r", "{three_misses}r\rs"]

test "no keys or window size can break the screen, take back a dig or allow a fourth" (
  opening: u8,
  choices: List<u8>,
  columns: u8,
  rows: u8,
  medium: Medium,
) {
  set_time_limit(120s)
  var player = Player((48, 14))
  player.app.medium = medium
  _ = player.press(openings[opening % openings.size])
  for choice in choices.first_items(20) {
    (seed, pits) = (player.app.seed, player.app.game.pits)
    events = player.session.active_events()
    player.session.send_event(events[choice % events.size])
    _ = player.wait(replay_tick)
    expect player.app.seed != seed or player.app.game.pits.first_items(pits.size) == pits
    expect player.app.game.pits.size <= 3
  }

  player.session.resize((Int(columns), Int(rows)))
  _ = player.screen()
}
