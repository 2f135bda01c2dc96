// A strip of the cliff that the player carries along, to hold against the beds somewhere else. It's
// drawn at the view's own scale, with the point where it was made level with the cursor.
import extra/tui { Frame, Style }
import ./app { App }
import ./camera { Camera }
import ./game { Game }
import ./notebook { Measurement }
import ./picture { Painter }
import ./units { Point, foot, in_miles }

const strip_columns = 6

pub fn sketch_columns(screen_columns: Int) -> Int { min(28, screen_columns * 2 / 5) }

pub fn draw_sketch(edit frame: Frame, app: App, made_at: Point, view: Camera) {
  claim before Painter.paint(painter, _, _) { painter.spotlight is none }

  game = app.game
  cursor_row = view.row_of(app.cursor.y)
  camera = Camera {
    ..view,
    left: made_at.x.floor_div(view.cell_width) - strip_columns / 2,
    top: made_at.y.floor_div(view.cell_height) + cursor_row,
    columns: strip_columns,
  }

  var strip = Frame.new((strip_columns, camera.rows))
  painter = Painter {
    medium: app.medium,
    camera,
    history: game.cliff().history,
    meadow: game.cliff().meadow,
  }

  painter.paint(edit strip, point => game.sight(point))
  frame.put_frame(2, 0, strip)
  frame.put(1, cursor_row, ">", Style { bold: true })

  for row in 1..camera.rows {
    frame.put(strip_columns + 3, row, label(game, made_at, camera, row) else "", Style {})
  }

  frame.put(strip_columns + 3, 0, "sketch at {in_miles(made_at.x)}", Style { dim: true })
}

// Names a bare bed whose middle is in this row. Markers and shell beds come first, with their
// height from where the sketch was made. Common beds are named only from close by.
fn label(game: Game, made_at: Point, camera: Camera, row: Int) -> Text? {
  heights = camera.heights_of(row)
  var name: Text? = none
  for y in heights.low..heights.high by foot / 4 {
    point = Point { ..made_at, y }
    :rock(index) = game.sight(point) else continue
    bed = game.cliff().bed(index)
    middle = game.cliff().history.point_at_level(bed.middle(), point)
    if not heights.has(middle.y) { continue }
    if bed.rock.kind is not :common {
      return "{bed.rock.title} {Measurement { from: made_at, to: middle }.reading()}"
    }

    if camera.shows_grain() { name = Text(bed.rock.title) }
  }

  name
}
