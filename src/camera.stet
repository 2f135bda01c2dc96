// Which part of the cliff each cell of the screen shows.
import ./cliff { cliff_height, cliff_length }
import ./units { Point, Span, foot }

// The most that one cell covers at each zoom. The wide views stretch heights, as a geologist's
// sections do, or the cliff would be a thread. A cell is twice as tall as it's wide, so the closest
// view is true to shape.
pub table Zoom | cell_width: Int | cell_height: Int {
  coast        | cliff_length    | cliff_height
  headland     | 48 * foot       | 16 * foot
  face         | 16 * foot       | 8 * foot
  outcrop      | 6 * foot        | 4 * foot
  beds         | 2 * foot        | 2 * foot
  grain        | 4               | 8
}

pub fn Zoom.closer(self) -> Zoom { Zoom.all.get(Int(self) + 1) else self }

pub fn Zoom.wider(self) -> Zoom { Zoom.all.get(Int(self) - 1) else self }

// Cells are fixed to the cliff, so that the picture doesn't shimmer as it pans. `left` counts them
// from the west end, and `top` from sea level. A cell is tall enough to be split into two pixels.
pub data Camera { cell_width: Int, cell_height: Int, left: Int, top: Int, columns: Int, rows: Int }
  where cell_width > 0 and cell_height >= 2

// Centers the view on `focus`, as far as the ends of the cliff allow, with one row of sea below it.
pub fn Camera.new(zoom: Zoom, focus: Point, columns: Int, rows: Int) -> Camera {
  require columns >= 1, rows >= 2

  cell_width = min(zoom.cell_width, cliff_length.ceil_div(columns))
  cell_height = min(zoom.cell_height, cliff_height.ceil_div(rows - 1).round_up(2))
  last_left = max(cliff_length.ceil_div(cell_width) - columns, 0)
  left = (focus.x.floor_div(cell_width) - columns / 2).clamp(0, last_left)
  highest_top = max(cliff_height.ceil_div(cell_height) - 1, rows - 2)
  top = (focus.y.floor_div(cell_height) + rows / 2).clamp(rows - 2, highest_top)
  Camera { cell_width, cell_height, left, top, columns, rows }
}

// Fits the whole length of the cliff, and these heights, into the view.
pub fn Camera.fitting(heights: Span, columns: Int, rows: Int) -> Camera {
  require columns >= 1, rows >= 2, heights.size() > 0

  // The bottom row reaches down to the lowest height, and the top row up to the highest.
  claim result.rows == rows
  claim (result.top - (rows - 1)) * result.cell_height <= heights.low
  claim (result.top + 1) * result.cell_height >= heights.high

  // Cells are fixed to the cliff, so part of the bottom row may go unused.
  cell_height = heights.size().ceil_div(rows - 1).round_up(2)
  top = heights.low.floor_div(cell_height) + rows - 1
  Camera { cell_width: cliff_length.ceil_div(columns), cell_height, left: 0, top, columns, rows }
}

pub fn Camera.shows_grain(self) -> Bool { @cell_width <= Zoom.outcrop.cell_width }

pub fn Camera.column_of(self, x: Int) -> Int { x.floor_div(@cell_width) - @left }

pub fn Camera.row_of(self, y: Int) -> Int { @top - y.floor_div(@cell_height) }

// Returns the middle of a column.
pub fn Camera.x_of(self, column: Int) -> Int { (@left + column) * @cell_width + @cell_width / 2 }

pub fn Camera.heights_of(self, row: Int) -> Span {
  low = (@top - row) * @cell_height
  Span { low, high: low + @cell_height }
}

// Returns the point that's some cells from this one, stopping at the edges of the cliff.
pub fn Camera.step(self, from: Point, east: Int, up: Int) -> Point {
  claim 0 <= result.x < cliff_length and 0 <= result.y < cliff_height

  Point {
    x: (from.x + east * @cell_width).clamp(0, cliff_length - 1),
    y: (from.y + up * @cell_height).clamp(0, cliff_height - 1),
  }
}
