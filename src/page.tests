import ./players { Player, on_cliff, ties_on_cliff_2, win_on_cliff_2 }
import ./screen { cells_of }
import ./ties { Tie }
import ./units { Point }

test "the page follows her ties along cliff 2" {
  var player = on_cliff(2)
  expect player.page()[..2] == ["your column", "@ the seam"]

  _ = player.press("m.m")
  salt_only = player.page()
  expect salt_only == ["your column", "S pink salt 45 ft above the seam", "@ the seam"]

  _ = player.press("]],m.m")
  expect player.page() == salt_only

  _ = player.press("m..m")
  apart = player.page()
  expect apart
    == salt_only + ["not yet tied to the seam", "I ironstone", "39 ft apart", "B blue clay"]

  _ = player.press("]],m,,m")
  expect player.page() == [
    "your column",
    "I ironstone 156 ft above the seam",
    "B blue clay 117 ft above the seam",
    "S pink salt 45 ft above the seam",
    "@ the seam",
  ]

  _ = player.press("u")
  expect player.page() == apart
}

test "the page rounds the sum, and leaves out a measurement to a shell bed" {
  var player = on_cliff(4)
  _ = player.press("m.m]]].m..m")
  expect player.page()[1..]
    == ["K copper slate 120 ft above the seam", "L lava 38 ft above the seam", "@ the seam"]

  player = on_cliff(4)
  _ = player.press("m.m]]]..m..m")
  expect player.page()[1..] == ["L lava 38 ft above the seam", "@ the seam"]
}

test "a bed stands on its own color" {
  var player = on_cliff(2)
  _ = player.press("m.mb")
  cells = cells_of(player.frame())
  expect cells[2][1].style.background == rock_color(:salt).color()
  expect cells[3][1].style.background == rock_color(:shell_bed).color()
}

test "the page keeps keys from the game, and holds back the replay, until it's closed" {
  var player = Player()
  player.app.cursor = Point { x: 15_000, y: 492 }
  _ = player.press("d\r")
  before = copy player.app
  expect player.press("blm.r").contains("your column") and player.wait(1m).contains("your column")
  expect player.press(each("b", "\x1b")).contains("Ammonites!") and player.app == before
  expect player.wait(5s).contains("Settling")
}

test "a new cliff starts the notebook empty" {
  var player = on_cliff(2)
  expect player.press("{ties_on_cliff_2}]]]+{"j".repeat(39)}d\rr\rn").contains("cliff 3")
  expect player.page() == on_cliff(3).page()
}

// Returns cliff 2 with a true tie between each of these pairs of beds, counting the seam and the
// markers from the bottom. The seam is number 5.
fn tied(pairs: [(Int, Int)]) -> App {
  var app = App.new(2)
  cliff = copy app.game.cliff()
  known = List
    .filled_by(cliff.history.column.beds.size, bed => Size(bed))
    .filter(bed => bed == cliff.seam or cliff.bed(bed).rock.kind is :marker)
  for (one, other) in pairs {
    (from, to) = (known[one], known[other])
    app.notebook.measure(Point { x: 0, y: 0 })
    app.notebook.measure(
      Point { x: 0, y: 1 },
      Tie { from, to, rise: cliff.bed(to).middle() - cliff.bed(from).middle() },
    )
  }

  app
}

type Known = Int where 0 <= it <= 10

test "the order of her ties doesn't matter, nor which way they go, and a repeat adds nothing" (
  drawn: List<(Known, Known)>,
) {
  set_time_limit(120s)
  pairs = drawn.first_items(8).map(((a, b)) => (Int(a), Int(b))).filter(((a, b)) => a != b)
  others = pairs.map(((a, b)) => (b, a)).reversed() + pairs
  expect page_lines(tied(pairs)) == page_lines(tied(others))
}

test "groups that stand apart go by name, and not by where they lie" {
  var player = Player.of(tied([(0, 1), (9, 10), (2, 3), (6, 8), (7, 8)]), (80, 30))
  _ = player.press("b")
  rows = player.page_rows()
  groups = rows[4..].split_where(row => row == "").filter(group => not group.is_empty())
  expect groups.size == 4 and groups.map(group => Text(group[0][2..])).is_sorted()
}

test "all of a full page can be read in the smallest window" {
  app = tied(
    each<List<(Int, Int)>>(
      List.filled_by(10, at => (at, at + 1)),
      [(0, 1), (2, 3), (4, 6), (7, 8), (9, 10)],
      [],
    )
  )

  var small = Player.of(app, (40, 12))
  _ = small.press("b")
  var rows = small.page_rows()
  key = each("j", "\x1b[B")
  for _ in 0..30 {
    before = small.page_rows()
    _ = small.press(key)
    if small.page_rows() != before { rows.push(small.page_rows()[before.size - 1]) }
  }

  expect rows.filter(row => row != "").join(" ") == Player.of(app, (120, 50)).page().join(" ")
}

test "j scrolls the review's page in the smallest window, and k scrolls it back" {
  var player = on_cliff(2, (40, 12))
  _ = player.press("{win_on_cliff_2}r\rb")
  top = player.page_rows()
  expect player.app.game.is_won and top[0] == "your column"
  _ = player.press("jj")
  expect player.page_rows()[0].starts_with("B blue clay")
  _ = player.press("kk")
  expect player.page_rows() == top
}
