// The picture of the cliff, with the labels and the cursor on top.
import extra/tui { Frame, Style, display_width }
import ./app { App }
import ./camera { Camera }
import ./chain { Link }
import ./cliff { Cliff, cliff_height }
import ./figures { Figures }
import ./game { Pit }
import ./notebook { Measurement }
import ./palette { rgb }
import ./picture { Painter }
import ./replay { Snapshot }
import ./units { Point, foot }

const label_style = sign(ink: 0xf0f0e8, paper: 0x202228)
const seam_style = sign(ink: 0x000000, paper: 0xffd530)
const tape_style = sign(ink: 0xffffff, paper: 0x961e6e)
const chain_style = sign(ink: 0x000000, paper: 0x7df0ff)
const cursor_style = sign(ink: 0x000000, paper: 0xffffff)

// Signs are in reverse video, so that they stand out on a terminal that has no colors.
fn sign(ink: u32, paper: u32) -> Style {
  Style { color: rgb(paper).color(), background: rgb(ink).color(), reverse: true }
}

pub fn draw_cliff(edit frame: Frame, app: App, camera: Camera) {
  // The painter isn't told which bed is the seam until the game is over.
  claim before Painter.paint(painter, _, _) { painter.spotlight is none or app.game.is_over() }

  cliff = app.game.cliff()
  spotlight: Size? = if app.phase is :reviewing(true) { cliff.seam } else { none }
  painter = Painter {
    medium: app.medium,
    camera,
    history: cliff.history,
    meadow: cliff.meadow,
    spotlight,
  }

  painter.paint(edit frame, point => app.sight(point))
  for link in app.chain { draw_link(edit frame, link, camera) }
  var tapes = copy app.notebook.measurements
  if app.notebook.peg is some(from) { tapes.push(Measurement { from, to: app.cursor }) }
  for tape in tapes { draw_tape(edit frame, tape, camera) }
  draw_meadow_signs(edit frame, cliff, camera)

  // Figures go on last, so that nothing covers part of one. They make way for the cursor.
  var figures = Figures.new()
  draw_cursor(edit frame, edit figures, app.cursor, camera)
  if app.is_aiming {
    draw_pit_corners(edit frame, edit figures, Pit { center: app.cursor }, camera)
  }

  draw_pit_numbers(edit frame, edit figures, app.game.pits, camera)
  for tape in reverse tapes {
    draw_tag(edit frame, edit figures, tape.to, tape.reading(), tape_style, camera)
  }

  for index, link in app.chain {
    draw_tag(edit frame, edit figures, link.to, "tie {index + 1}", chain_style, camera)
  }

  draw_ruler(edit frame, edit figures, camera)
  draw_seam_sign(edit frame, edit figures, cliff.outcrop, camera)
}

pub fn draw_replay(edit frame: Frame, app: App, snapshot: Snapshot, camera: Camera) {
  cliff = app.game.cliff()
  painter = Painter {
    medium: app.medium,
    camera,
    history: snapshot.history,
    meadow: cliff.meadow,
    spotlight: cliff.seam,
  }

  painter.paint(edit frame, point => snapshot.sight(cliff, point))
  if snapshot.stage is :greening { draw_meadow_signs(edit frame, cliff, camera) }
  var figures = Figures.new()
  draw_ruler(edit frame, edit figures, camera)
  if snapshot.stage is :greening {
    draw_seam_sign(edit frame, edit figures, cliff.outcrop, camera)
  }
}

// Puts text so that it's centered on a point, and `rows_above` it.
fn put_label(
  edit frame: Frame,
  camera: Camera,
  at: Point,
  rows_above: Int,
  text: Str,
  style: Style,
) {
  frame.put(
    camera.column_of(at.x) - display_width(text) / 2,
    camera.row_of(at.y) - rows_above,
    text,
    style,
  )
}

// Marks round heights down the left edge.
fn draw_ruler(edit frame: Frame, edit figures: Figures, camera: Camera) {
  step = [2, 10, 20, 50].first_where(feet => feet * foot >= 3 * camera.cell_height) else 100
  for feet in 0..=cliff_height / foot by step {
    _ = figures.put(edit frame, 0, camera.row_of(feet * foot), "{feet}".pad_start(3), label_style)
  }
}

// The sign goes above the outcrop, or below it if something is in the way.
fn draw_seam_sign(edit frame: Frame, edit figures: Figures, outcrop: Point, camera: Camera) {
  (column, row) = (camera.column_of(outcrop.x), camera.row_of(outcrop.y))
  for beside in [row - 1, row + 1] {
    if figures.put(edit frame, column - 2, beside, "seam", seam_style) { return }
  }
}

fn draw_meadow_signs(edit frame: Frame, cliff: Cliff, camera: Camera) {
  for x in [cliff.meadow.low, cliff.meadow.high] {
    put_label(
      edit frame,
      camera,
      Point { x, y: cliff.history.skyline.height_at(x) },
      0,
      "╥",
      label_style,
    )
  }

  x = cliff.meadow.middle()
  put_label(
    edit frame,
    camera,
    Point { x, y: cliff.history.skyline.height_at(x) },
    1,
    "meadow",
    label_style,
  )
}

fn draw_cursor(edit frame: Frame, edit figures: Figures, cursor: Point, camera: Camera) {
  (column, row) = (camera.column_of(cursor.x), camera.row_of(cursor.y))
  _ = figures.put(edit frame, column - 1, row, ">", cursor_style)
  _ = figures.put(edit frame, column + 1, row, "<", cursor_style)
}

// Where two pits share a cell, it has the number of the later one.
fn draw_pit_numbers(edit frame: Frame, edit figures: Figures, pits: [Pit], camera: Camera) {
  for index, pit in reverse pits {
    (column, row) = (camera.column_of(pit.center.x), camera.row_of(pit.up().high - 1) - 1)
    _ = figures.put(edit frame, column, row, "{index + 1}", cursor_style)
  }
}

fn draw_pit_corners(edit frame: Frame, edit figures: Figures, pit: Pit, camera: Camera) {
  (left, right) = (camera.column_of(pit.across().low), camera.column_of(pit.across().high - 1))
  (top, bottom) = (camera.row_of(pit.up().high - 1), camera.row_of(pit.up().low))
  _ = figures.put(edit frame, left, top, "┌", cursor_style)
  _ = figures.put(edit frame, right, top, "┐", cursor_style)
  _ = figures.put(edit frame, left, bottom, "└", cursor_style)
  _ = figures.put(edit frame, right, bottom, "┘", cursor_style)
}

// The tape hangs straight down or up to its far end, since only the height is read.
fn draw_tape(edit frame: Frame, tape: Measurement, camera: Camera) {
  (start, end) = (camera.row_of(tape.from.y), camera.row_of(tape.to.y))
  column = camera.column_of(tape.to.x)
  for row in max(min(start, end), 0)..min(max(start, end) + 1, camera.rows) {
    if row != end {
      frame.put(column, row, if row == start { "┼" } else { "│" }, tape_style)
    }
  }

  frame.put(camera.column_of(tape.from.x), start, "+", tape_style)
}

// A tie of the review's chain is a double line, so that it differs from her tape without color too.
fn draw_link(edit frame: Frame, link: Link, camera: Camera) {
  (start, end) = (camera.row_of(link.from.y), camera.row_of(link.to.y))
  (top, bottom) = (min(start, end), max(start, end))
  for row in max(top, 0)..min(bottom + 1, camera.rows) {
    mark = if row == top { "╦" } else if row == bottom { "╩" } else { "║" }
    frame.put(camera.column_of(link.to.x), row, mark, chain_style)
  }
}

// A tag goes east of a tape's far end, or west if there's no room.
fn draw_tag(
  edit frame: Frame,
  edit figures: Figures,
  end: Point,
  text: Str,
  style: Style,
  camera: Camera,
) {
  (column, row) = (camera.column_of(end.x), camera.row_of(end.y))
  for start in [column + 2, column - 1 - display_width(text)] {
    if figures.put(edit frame, start, row, text, style) { return }
  }
}
