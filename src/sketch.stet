// A strip of the cliff that the player carries along, to hold against the beds somewhere else. It's
// drawn at the view's own scale, with the point where it was made level with the cursor.
import extra/tui { Frame, Style }
import ./app { App }
import ./camera { Camera }
import ./exposure { Exposure, exposure_at, is_vivid }
import ./notebook { Measurement }
import ./picture { Painter }
import ./units { Point, Span, foot, in_miles }

const strip_columns = 6
const line_column = strip_columns / 2
const label_column = strip_columns + 3

// Unlike a marker, a common bed isn't promised a label for every inch that shows. So it's looked
// for at this spacing, which is quicker, and can miss only a sliver.
const common_step = foot / 4

pub fn sketch_columns(screen_columns: Int) -> Int { min(28, screen_columns * 2 / 5) }

pub fn draw_sketch(edit frame: Frame, app: App, made_at: Point, view: Camera) {
  claim before Painter.paint(painter, _, _) { painter.spotlight is none }

  cliff = app.game.cliff()
  cursor_row = view.row_of(app.cursor.y)
  camera = Camera {
    ..view,
    left: made_at.x.floor_div(view.cell_width) - line_column,
    top: made_at.y.floor_div(view.cell_height) + cursor_row,
    columns: strip_columns,
  }

  var strip = Frame.new((strip_columns, camera.rows))
  painter = Painter { medium: app.medium, camera, history: cliff.history, meadow: cliff.meadow }

  painter.paint(edit strip, point => app.sight(point))
  frame.put_frame(2, 0, strip)
  frame.put(1, cursor_row, ">", Style { bold: true })

  room = frame.columns - label_column
  vivid = vivid_labels(app, made_at.x, painter)
  for row in 1..camera.rows {
    if vivid.get(row) is some(seen) {
      reading = Measurement { from: made_at, to: seen.middle }.reading()
      frame.put(label_column, row, fitted(cliff.bed(seen.bed).rock.title, reading, room), Style {})
    } else if camera.shows_grain()
        and common_bed(app, made_at.x, camera.heights_of(row)) is some(bed) {
      frame.put(label_column, row, shortened(cliff.bed(bed).rock.title, room), Style {})
    }
  }

  frame.put(label_column, 0, fitted("sketch at", in_miles(made_at.x), room), Style { dim: true })
}

// A point where a marker or a shell bed is bare, and the bed's middle, which may be out of sight.
data Sighting { bed: Size, bare: Point, middle: Point }

// Returns the marker or shell bed that each row is labeled with, for the upright line at `x`.
fn vivid_labels(app: App, x: Int, painter: Painter) -> Map<Int, Sighting> {
  spec camera = painter.camera

  // A label is for a bed that's bare in its row.
  claim every row, seen in result { is_bare_within(app, seen.bed, x, camera.heights_of(row)) }

  // Each that's in sight has a label, or else is bare in a row that has another's.
  claim every y in below_heading(camera).low..below_heading(camera).high {
    if is_vivid(app.game.puzzle.cliff.history, app.sight(Point { x, y })) {
      any other in below_heading(camera).low..below_heading(camera).high {
        app.sight(Point { x, y: other }) == app.sight(Point { x, y })
          and result.has(camera.row_of(other))
      }
    }
  }

  var labels = Map<Int, Sighting>()
  sightings = best_sightings(app, x, painter.camera).values()
  for at, seen in sightings {
    invariant every done in sightings[..at] { labels.has(camera.row_of(done.bare.y)) }

    row = painter.camera.row_of(seen.bare.y)
    if labels.get(row) is some(rival) and not seen.displaces(rival, app, painter) { continue }
    labels[row] = seen
  }

  labels
}

fn below_heading(camera: Camera) -> Span {
  claim every y: Int {
    result.has(y) == (1 <= camera.top - y.floor_div(camera.cell_height) < camera.rows)
  }

  Span { low: camera.heights_of(camera.rows - 1).low, high: camera.heights_of(0).low }
}

// Finds each marker and shell bed that's in sight, in the row that's nearest its middle. An inch of
// it is enough, so every inch is looked at.
fn best_sightings(app: App, x: Int, camera: Camera) -> Map<Exposure, Sighting> {
  claim every exposure, seen in result {
    seen.bed == exposure.bed
      and below_heading(camera).has(seen.bare.y)
      and app.sight(Point { x, y: seen.bare.y }) == :rock(seen.bed)
  }

  claim every y in below_heading(camera).low..below_heading(camera).high {
    if is_vivid(app.game.puzzle.cliff.history, app.sight(Point { x, y })) {
      any _, seen in result { app.sight(Point { x, y }) == :rock(seen.bed) }
    }
  }

  (history, heights) = (app.game.cliff().history, below_heading(camera))
  var best = Map<Exposure, Sighting>()
  for y in heights.low..heights.high {
    bare = Point { x, y }
    exposure = exposure_at(history, bare, point => app.sight(point)) else continue
    middle = history.point_at_level(history.column.beds[exposure.bed].middle(), bare)
    seen = Sighting { bed: exposure.bed, bare, middle }
    if best.get(exposure) is some(earlier) and earlier.distance(camera) <= seen.distance(camera) {
      continue
    }

    best[exposure] = seen
  }

  best
}

// How far a bed's middle is from a sighting of it. These compare by the row first.
data Distance { from_row: Int, from_point: Int }

Distance is Ordered

fn Sighting.distance(self, camera: Camera) -> Distance {
  row = camera.heights_of(camera.row_of(@bare.y))
  Distance {
    from_row: max(max(row.low - @middle.y, @middle.y - (row.high - 1)), 0),
    from_point: (@bare.y - @middle.y).abs(),
  }
}

// Where a row of the strip draws a bed. The higher priority has first call on that row's label.
table Drawn       | priority: Int {
  on_the_line     | 2
  beside_the_line | 1
  nowhere         | 0
}

fn Sighting.drawn(self, app: App, painter: Painter) -> Drawn {
  (rock, row) = (app.game.cliff().bed(@bed).rock, painter.camera.row_of(@bare.y))
  shown = List.filled_by(
    strip_columns,
    column => painter.tile(column, row, point => app.sight(point)).shows(rock),
  )
  if shown[line_column] {
    :on_the_line
  } else if shown.has(true) {
    :beside_the_line
  } else {
    :nowhere
  }
}

// Of two beds that need one row, it goes to the one that's better drawn there, or else to the one
// whose middle is nearer. Failing that the rival keeps it, which was met first and so is the lower.
fn Sighting.displaces(self, rival: Sighting, app: App, painter: Painter) -> Bool {
  (own, other) = (@drawn(app, painter), rival.drawn(app, painter))
  if own != other { return own.priority > other.priority }
  @distance(painter.camera).from_row < rival.distance(painter.camera).from_row
}

// Finds a bare common bed whose middle is between these heights.
fn common_bed(app: App, x: Int, heights: Span) -> Size? {
  claim if result is some(bed) { is_bare_within(app, bed, x, heights) }

  history = app.game.cliff().history
  var named: Size? = none
  for y in heights.low..heights.high by common_step {
    point = Point { x, y }
    :rock(index) = app.sight(point) else continue
    bed = app.game.cliff().bed(index)
    if not bed.rock.is_vivid() and history.has_level_within(bed.middle(), point, heights) {
      named = index
    }
  }

  named
}

spec fn is_bare_within(app: App, bed: Size, x: Int, heights: Span) -> Bool {
  any y in heights.low..heights.high { app.sight(Point { x, y }) == :rock(bed) }
}

// Shortens the words to make room for the figure, since a figure that's cut off reads as another.
fn fitted(words: Str, figure: Str, room: Int) -> Text {
  spare = room - figure.char_count() - 1
  if spare >= 2 { "{shortened(words, spare)} {figure}" } else { figure }
}

fn shortened(words: Str, room: Int) -> Text {
  if words.size <= room { words } else { "{words.first_bytes(room - 1)}…" }
}

test fitted {
  "puddingstone", "↑171 ft", 20 => "puddingstone ↑171 ft"
  "puddingstone", "↑171 ft", 19 => "puddingsto… ↑171 ft"
  "coal", "↑71 ft", 9           => "c… ↑71 ft"
  "coal", "↑71 ft", 8           => "↑71 ft"
}
