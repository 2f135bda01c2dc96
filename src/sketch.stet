// A strip of the cliff that the player carries along, to hold against the beds somewhere else. It's
// drawn at the view's own scale, with the point where it was made level with the cursor.
import extra/tui { Frame, Style }
import ./app { App }
import ./camera { Camera }
import ./notebook { Measurement }
import ./picture { Painter }
import ./rock { Rock }
import ./units { Point, Span, foot, in_miles }

const strip_columns = 6
const label_column = strip_columns + 3

pub fn sketch_columns(screen_columns: Int) -> Int { min(28, screen_columns * 2 / 5) }

pub fn draw_sketch(edit frame: Frame, app: App, made_at: Point, view: Camera) {
  claim before Painter.paint(painter, _, _) { painter.spotlight is none }

  cliff = app.game.cliff()
  cursor_row = view.row_of(app.cursor.y)
  camera = Camera {
    ..view,
    left: made_at.x.floor_div(view.cell_width) - strip_columns / 2,
    top: made_at.y.floor_div(view.cell_height) + cursor_row,
    columns: strip_columns,
  }

  var strip = Frame.new((strip_columns, camera.rows))
  painter = Painter { medium: app.medium, camera, history: cliff.history, meadow: cliff.meadow }

  painter.paint(edit strip, point => app.sight(point))
  frame.put_frame(2, 0, strip)
  frame.put(1, cursor_row, ">", Style { bold: true })

  room = frame.columns - label_column
  for row in 1..camera.rows {
    if named_bed(app, made_at.x, camera.heights_of(row), camera.shows_grain())
        is some((bed, middle)) {
      reading = Measurement { from: made_at, to: middle }.reading()
      frame.put(label_column, row, label(cliff.bed(bed).rock, reading, room), Style {})
    }
  }

  frame.put(label_column, 0, fitted("sketch at", in_miles(made_at.x), room), Style { dim: true })
}

// Finds a bare bed whose middle is between these heights, and returns it with that middle. Markers
// and shell beds come first. Common beds are named only from close by.
fn named_bed(app: App, x: Int, heights: Span, is_close: Bool) -> (Size, Point)? {
  claim if result is some((bed, _)) { is_bare_within(app, bed, x, heights) }

  history = app.game.cliff().history
  var named: (Size, Point)? = none
  for y in heights.low..heights.high by foot / 4 {
    point = Point { x, y }
    :rock(index) = app.sight(point) else continue
    bed = app.game.cliff().bed(index)
    is_common = bed.rock.kind is :common
    if is_common and not is_close { continue }
    if not history.has_level_within(bed.middle(), point, heights) { continue }
    named = (index, history.point_at_level(bed.middle(), point))
    if not is_common { break }
  }

  named
}

spec fn is_bare_within(app: App, bed: Size, x: Int, heights: Span) -> Bool {
  any y in heights.low..heights.high { app.sight(Point { x, y }) == :rock(bed) }
}

// A marker or a shell bed comes with its height from where the sketch was made. This is told only
// the rock, so it can't give away which shell bed is the seam.
fn label(rock: Rock, reading: Str, room: Int) -> Text {
  if rock.kind is :common { shortened(rock.title, room) } else { fitted(rock.title, reading, room) }
}

// Shortens the words to make room for the figure, since a figure that's cut off reads as another.
fn fitted(words: Str, figure: Str, room: Int) -> Text {
  spare = room - figure.char_count() - 1
  if spare >= 2 { "{shortened(words, spare)} {figure}" } else { figure }
}

fn shortened(words: Str, room: Int) -> Text {
  if words.size <= room { words } else { "{words.first_bytes(room - 1)}…" }
}

test fitted {
  "puddingstone", "↑171 ft", 20 => "puddingstone ↑171 ft"
  "puddingstone", "↑171 ft", 19 => "puddingsto… ↑171 ft"
  "coal", "↑71 ft", 9           => "c… ↑71 ft"
  "coal", "↑71 ft", 8           => "↑71 ft"
}
