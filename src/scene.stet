// The picture of the cliff, with the labels and the cursor on top.
import extra/tui { Frame, Style, display_width }
import ./app { App }
import ./camera { Camera }
import ./cliff { Cliff, cliff_height }
import ./game { Pit }
import ./notebook { Measurement }
import ./palette { rgb }
import ./picture { Painter }
import ./replay { Snapshot }
import ./units { Point, foot }

const label_style = sign(ink: 0xf0f0e8, paper: 0x202228)
const seam_style = sign(ink: 0x000000, paper: 0xffd530)
const tape_style = sign(ink: 0xffffff, paper: 0x961e6e)
const cursor_style = sign(ink: 0x000000, paper: 0xffffff)

// Signs are in reverse video, so that they stand out on a terminal that has no colors.
fn sign(ink: u32, paper: u32) -> Style {
  Style { color: rgb(paper).color(), background: rgb(ink).color(), reverse: true }
}

pub fn draw_cliff(edit frame: Frame, app: App, camera: Camera) {
  // The painter isn't told which bed is the seam until the game is over.
  claim before Painter.paint(painter, _, _) { painter.spotlight is none or app.game.is_over() }

  cliff = app.game.cliff()
  spotlight: Size? = if app.phase is :reviewing(true) { cliff.seam } else { none }
  painter = Painter {
    medium: app.medium,
    camera,
    history: cliff.history,
    meadow: cliff.meadow,
    spotlight,
  }

  painter.paint(edit frame, point => app.sight(point))
  draw_ruler(edit frame, camera)
  draw_signs(edit frame, cliff, camera)
  for measurement in app.notebook.measurements { draw_tape(edit frame, measurement, camera) }
  if app.notebook.peg is some(from) {
    draw_tape(edit frame, Measurement { from, to: app.cursor }, camera)
  }

  draw_pit_numbers(edit frame, app.game.pits, camera)
  if app.is_aiming {
    draw_pit_corners(edit frame, Pit { center: app.cursor }, camera)
  }

  (column, row) = (camera.column_of(app.cursor.x), camera.row_of(app.cursor.y))
  frame.put(column - 1, row, ">", cursor_style)
  frame.put(column + 1, row, "<", cursor_style)
}

pub fn draw_replay(edit frame: Frame, app: App, snapshot: Snapshot, camera: Camera) {
  cliff = app.game.cliff()
  painter = Painter {
    medium: app.medium,
    camera,
    history: snapshot.history,
    meadow: cliff.meadow,
    spotlight: cliff.seam,
  }

  painter.paint(edit frame, point => snapshot.sight(cliff, point))
  draw_ruler(edit frame, camera)
  if snapshot.stage is :greening { draw_signs(edit frame, cliff, camera) }
}

// Puts text so that it's centered on a point, and `rows_above` it.
fn put_label(
  edit frame: Frame,
  camera: Camera,
  at: Point,
  rows_above: Int,
  text: Str,
  style: Style,
) {
  frame.put(
    camera.column_of(at.x) - display_width(text) / 2,
    camera.row_of(at.y) - rows_above,
    text,
    style,
  )
}

// Marks round heights down the left edge.
fn draw_ruler(edit frame: Frame, camera: Camera) {
  step = [2, 10, 20, 50].first_where(feet => feet * foot >= 3 * camera.cell_height) else 100
  for feet in 0..=cliff_height / foot by step {
    frame.put(0, camera.row_of(feet * foot), "{feet}".pad_start(3), label_style)
  }
}

fn draw_signs(edit frame: Frame, cliff: Cliff, camera: Camera) {
  put_label(edit frame, camera, cliff.outcrop, 1, "seam", seam_style)
  for x in [cliff.meadow.low, cliff.meadow.high] {
    put_label(
      edit frame,
      camera,
      Point { x, y: cliff.history.skyline.height_at(x) },
      0,
      "╥",
      label_style,
    )
  }

  x = cliff.meadow.middle()
  put_label(
    edit frame,
    camera,
    Point { x, y: cliff.history.skyline.height_at(x) },
    1,
    "meadow",
    label_style,
  )
}

fn draw_pit_numbers(edit frame: Frame, pits: [Pit], camera: Camera) {
  for index, pit in pits {
    top = Point { ..pit.center, y: pit.up().high - 1 }
    put_label(edit frame, camera, top, 1, "{index + 1}", cursor_style)
  }
}

fn draw_pit_corners(edit frame: Frame, pit: Pit, camera: Camera) {
  (left, right) = (camera.column_of(pit.across().low), camera.column_of(pit.across().high - 1))
  (top, bottom) = (camera.row_of(pit.up().high - 1), camera.row_of(pit.up().low))
  frame.put(left, top, "┌", cursor_style)
  frame.put(right, top, "┐", cursor_style)
  frame.put(left, bottom, "└", cursor_style)
  frame.put(right, bottom, "┘", cursor_style)
}

// The tape hangs straight down or up to its far end, since only the height is read.
fn draw_tape(edit frame: Frame, tape: Measurement, camera: Camera) {
  (start, end) = (camera.row_of(tape.from.y), camera.row_of(tape.to.y))
  column = camera.column_of(tape.to.x)
  for row in max(min(start, end), 0)..min(max(start, end) + 1, camera.rows) {
    if row != end {
      frame.put(column, row, if row == start { "┼" } else { "│" }, tape_style)
    }
  }

  frame.put(camera.column_of(tape.from.x), start, "+", tape_style)
  frame.put(column + 2, end, tape.reading(), tape_style)
}
