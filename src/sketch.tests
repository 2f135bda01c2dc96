// Sketches generated cliffs at every zoom, and holds the strip and its labels against the history.
import random { Rng }
import ./camera { Zoom }
import ./game { Game }
import ./inspector { Inspector }
import ./palette { Medium, black, ink_mark, rock_color }
import ./players {
  Player, dig_somewhere, dig_until_over, on_cliff, screen_after, somewhere, three_misses, to_meadow,
}
import ./rock { Rock }
import ./samples { at_feet }
import ./screen { Cell, cells_of, line_with, marks_of }
import ./showings { Showing, showings }

// The columns of a sketch where these tests expect its strip, its upright line and its labels.
const strip_at = Span { low: 2, high: 8 }
const line_at = 5
const labels_at = 9

// A sketch takes this many columns at the right of a window that has 80.
const usual_width = 28

type Columns = Int where 40 <= it <= 90
type Rows = Int where 5 <= it <= 30

// A label such as "coal ↑71 ft". `rise` is in inches.
data Label { name: Text, rise: Int? }

fn label_text(row: [Cell]) -> Text { marks_of(row[labels_at..]).trim() }

fn read_label(row: [Cell]) -> Label {
  text = label_text(row)
  for (arrow, sign) in [("↑", 1), ("↓", -1)] {
    (name, some(reading)) = text.cut_text(arrow) else continue
    feet = reading.trim().strip_suffix(" ft")?.to_int() else panic("{text} is cut short")
    return Label { name: name.trim(), rise: sign * feet * foot }
  }

  Label { name: text, rise: none }
}

// Returns the heights of the bed's base and top on the upright line through a point that's in it.
fn extent_of(game: Game, bed: Size, inside: Point) -> Span {
  reach = game.cliff().bed(bed).thickness() + foot
  heights = List
    .filled_by(2 * reach, up => inside.y - reach + up)
    .filter(y => game.cliff().history.bed_at(Point { ..inside, y }) == bed)
  Span { low: heights[0], high: heights[heights.size - 1] + 1 }
}

// Whether the label could be that of the bed which is in sight at this point.
fn Label.fits(self, app: App, made_at: Point, point: Point) -> Bool {
  :rock(index) = app.sight(point) else return false
  bed = app.game.cliff().bed(index)
  is_named = if @name.strip_suffix("…") is some(start) {
    bed.rock.title.starts_with(start)
  } else {
    @name == bed.rock.title or @name == ""
  }

  if not is_named { return false }
  rise = @rise else return bed.rock.kind is :common

  // A reading is to the nearest foot, and rounding can leave a boundary an inch or two out. A bed
  // that's cut short by a fault or by the skyline is read as if it went on.
  (extent, half) = (extent_of(app.game, index, point), bed.thickness() / 2)
  bed.rock.kind is not :common and [extent.low + half, extent.high - half].any(middle => {
    (made_at.y + rise - middle).abs() <= 6 + 3
  })
}

// Returns all that's wrong with a sketch that's made at one place and carried to the cursor.
fn sketch_errors(app: App, made_at: Point, columns: Int, rows: Int) -> List<Text> {
  (game, view) =
    (app.game, Camera.new(app.zoom, app.cursor, columns - sketch_columns(columns), rows))
  var frame = Frame.new((sketch_columns(columns), rows))
  draw_sketch(edit frame, app, made_at, view)
  cells = cells_of(frame)

  // The point where it was made is on the sketch's line, level with the cursor.
  camera = Camera {
    ..view,
    left: view.left + view.column_of(made_at.x) - line_at,
    top: view.top + view.row_of(app.cursor.y) - view.row_of(made_at.y),
  }

  inspector = Inspector { medium: app.medium, camera, history: game.cliff().history }
  var errors = inspector.errors(line_at, cells.map(row => row[line_at]), point => app.sight(point))
  if not frame.text().lines()[0].trim_end().ends_with(in_miles(made_at.x)) {
    errors.push("it doesn't say where it was made")
  }

  labels = cells.map(row => label_text(row))
  for row in 1..rows {
    heights = camera.heights_of(row)
    points = List.filled_by(heights.size(), up => Point { ..made_at, y: heights.low + up })
    label = read_label(cells[row])
    if labels[row] != "" and not points.any(point => label.fits(app, made_at, point)) {
      errors.push("{labels[row]} isn't in row {row}")
    }

    if label.rise is not none and labels[row] == labels[row - 1] {
      errors.push("{labels[row]} is there twice")
    }
  }

  errors + label_errors(app, made_at, camera, cells)
}

// Returns the row where the bed is bare that's nearest its middle. Rounding can leave that middle
// an inch or two out, so there may be two.
fn due_rows(showing: Showing, app: App, x: Int, camera: Camera) -> List<Int> {
  (cliff, base) = (app.game.cliff(), Point { x, y: showing.heights[0] })
  middle = base.y + cliff.bed(showing.bed).middle() - cliff.history.origin(base).y
  rows = Set.of(showing.heights.map(y => camera.row_of(y))).keys()
  rows.filter(row => {
    rows.all(
      other => gap(camera.heights_of(row), middle) <= gap(camera.heights_of(other), middle) + 4
    )
  })
}

fn gap(heights: Span, y: Int) -> Int { max(heights.low - y, y - (heights.high - 1)) }

// Whether any of these cells has the letter or the color of this rock. A fault darkens a color.
fn is_drawn(rock: Rock, cells: [Cell]) -> Bool {
  colors = [rock_color(rock).color(), rock_color(rock).toward(black, 55).color()]
  cells.any(cell => {
    if cell.style.background is :rgb(..) {
      colors.has(cell.style.background) or (cell.mark == "▀" and colors.has(cell.style.color))
    } else {
      cell.mark == ink_mark(rock)
    }
  })
}

// Each marker or shell bed in sight has one label, in the row that's due to it, unless another has
// that row. Then it isn't the better drawn of the two, either on the line or across the strip.
fn label_errors(app: App, made_at: Point, camera: Camera, cells: [List<Cell>]) -> List<Text> {
  var errors = List<Text>(), owners = Map<Int, Rock>(), unlabeled = List<Showing>()
  heights = Span { low: camera.heights_of(camera.rows - 1).low, high: camera.heights_of(1).high }
  for showing in showings(app, made_at.x, heights) {
    rows = due_rows(showing, app, made_at.x, camera).filter(row => {
      read_label(cells[row]).fits(app, made_at, Point { ..made_at, y: showing.heights[0] })
    })

    if rows.size > 1 { errors.push("bed {showing.bed} is labeled in rows {rows}") }
    if rows.is_empty() { unlabeled.push(showing) }
    for row in rows { owners[row] = app.game.cliff().bed(showing.bed).rock }
  }

  for showing in unlabeled {
    rock = app.game.cliff().bed(showing.bed).rock
    is_displaced = due_rows(showing, app, made_at.x, camera).any(row => {
      owners.get(row) is some(owner)
        and [cells[row][line_at..line_at + 1], cells[row][strip_at.low..strip_at.high]].all(
          part => is_drawn(owner, part) or not is_drawn(rock, part)
        )
    })

    if not is_displaced { errors.push("{rock.title} has no label") }
  }

  for row in 1..camera.rows {
    if read_label(cells[row]).rise is not none and not owners.has(row) {
      errors.push("the reading in row {row} isn't due there")
    }
  }

  errors
}

fn expect_true_sketches(edit app: App, edit rng: Rng, columns: Int, rows: Int) {
  for zoom in Zoom.all {
    (app.cursor, app.zoom, app.medium) =
      (somewhere(app.game, edit rng), zoom, Medium.all[rng.below(2)])
    expect sketch_errors(app, somewhere(app.game, edit rng), columns, rows) == []
  }
}

test "a sketch is true to the place where it was made, at every zoom and in the review" (
  seed: u32,
  columns: Columns,
  rows: Rows,
) {
  set_time_limit(120s)
  var app = App.new(seed), rng = random.new(seed)
  for _ in 0..rng.below(4) { dig_somewhere(edit app, edit rng) }
  expect_true_sketches(edit app, edit rng, columns, rows)

  dig_until_over(edit app, edit rng)
  app.review()
  expect_true_sketches(edit app, edit rng, columns, rows)
}

test "a sketch is true wherever a jump or a landing leaves her, and in a pit at sea level" (
  seed: u32,
  columns: Columns,
  rows: Rows,
) {
  set_time_limit(120s)
  var app = App.new(seed), rng = random.new(seed), places = List<Point>()
  for _ in 0..6 {
    app.jump(:east)
    places.push(app.cursor)
    app.land(if rng.below(2) == 0 { :up } else { :down })
    places.push(app.cursor)
  }

  app.cursor.y = 0
  app.dig()
  places.push(app.cursor)
  for place in places {
    (app.cursor, app.zoom, app.medium) = (place, Zoom.all[rng.below(6)], Medium.all[rng.below(2)])
    expect sketch_errors(app, place, columns, rows) == []
  }
}

// Returns the rows of the sketch that these keys make in a new game.
fn sketch_after(seed: u32, keys: Str, medium: Medium = :paint) -> List<List<Cell>> {
  var player = on_cliff(seed, medium: medium)
  _ = player.press(keys)
  player.picture().map(row => copy row.last_items(usual_width))
}

// Returns the labels below a sketch's heading, from the top.
fn labels_in(sketch: [List<Cell>]) -> List<Text> {
  sketch[1..].map(row => label_text(row)).filter(label => label != "")
}

test "a sketch labels the partly bare marker that she's on, however far she zooms in" {
  keys = "]]]]]llllllll,,s"
  label = each("ironstone ↑38 ft", "shell bed ↑25 ft", "blue clay ↓1 ft")
  expect labels_in(sketch_after(2, keys)).has(label)
  expect labels_in(sketch_after(2, keys + each("+", "++", "+++"))).has("blue clay ↓1 ft")
}

test "a sketch by the meadow labels a marker whose middle is under grass or below the sea" {
  (seed, label) = each((1, "red jasper ↑2 ft"), (1, "shell bed ↓13 ft"), (26, "lava ↓2 ft"))
  expect labels_in(sketch_after(u32(seed), "]]]]]]s")).has(label)
}

test "of two beds that need one row, the label goes to the one that's drawn" {
  sketch = sketch_after(36, "-]]]s", :ink)
  drawn = sketch.last_where(row => marks_of(row).contains("@")) else panic("a shell bed is drawn")
  expect label_text(drawn) == "shell bed ↓69 ft"
}

test "a sketch names common beds too, but only from close by" {
  expect labels_in(sketch_after(2, "s")) == ["pink salt ↑45 ft", "shell bed ↑0 ft"]
  expect labels_in(sketch_after(2, "s++")) == ["siltstone", "shale", "shell bed ↑0 ft", "shale"]
}

test "a sketch is carried along, level with the cursor, until it's put away" {
  var player = Player((80, 30))
  screen = player.press("s{to_meadow}j")
  expect screen.contains("sketch at 0.17 mi") and screen.contains("coal ↑71 ft")
  expect line_with(screen, "> <").contains("shell bed ↑0 ft")
  expect not player.press("x").contains("sketch at")
}

test "a sketch shows nothing that's under the grass" {
  screen = screen_after("{to_meadow}jjj{each("", "+", "++", "+++")}s")
  expect screen.contains("sketch at") and not screen.contains("shell bed")
}

test "a sketch in the review shows the rock that stripping the grass has bared" {
  var player = Player()
  _ = player.press("{three_misses}r\r")
  player.app.cursor = at_feet(1250, 41)
  expect player.press("s").contains("shell bed ↑0 ft")
  expect not player.press("g").contains("shell bed")
}
