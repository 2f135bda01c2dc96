// Reads the parts of a screen. The tests have their own idea of the layout, which is here.
import extra/tui { Frame, Style }
import ./view { min_columns }

// The title bar and the progress row.
pub const rows_above_picture = 2

pub const hint_rows = 1

// The heights down the left edge of the picture.
pub const ruler_columns = 3

pub type Width = Int where min_columns <= it <= 120

pub data Cell { mark: Text, style: Style }

// Returns the frame's cells, row by row.
pub fn cells_of(frame: Frame) -> List<List<Cell>> {
  frame.runs().map(row => {
    var cells = row.flat_map(run => run.text.char_list()
      .map(char => Cell { mark: "{char}", style: run.style }))
    cells.grow_to(frame.columns, Cell { mark: " ", style: Style {} })
    cells
  })
}

pub fn marks_of(cells: [Cell]) -> Text { cells.map(cell => cell.mark).join("") }

pub fn text_of(rows: [List<Cell>]) -> Text { rows.map(row => marks_of(row)).join("\n") }

pub fn title_row(screen: Str) -> Text { screen.lines()[0] }

// Returns the map of the whole cliff, or in the replay a dot for each stage.
pub fn progress_row(screen: Str) -> Text { screen.lines()[1] }

pub fn hint_row(frame: Frame) -> Text { marks_of(cells_of(frame)[frame.rows - hint_rows]) }

pub fn line_with(screen: Str, text: Str) -> Text {
  screen.lines().first_where(line => line.contains(text)) else ""
}

// The caption starts in the last row that begins in bold and has a colon.
fn caption_row(rows: [List<Cell>]) -> Size {
  rows.find_last_where(row => row[0].style.bold and marks_of(row).contains(": "))
    else panic("it has a caption")
}

// Returns the picture's rows, with any sketch that's beside it.
pub fn picture_in(frame: Frame) -> List<List<Cell>> {
  rows = cells_of(frame)
  copy rows[rows_above_picture..caption_row(rows)]
}

// Returns the rows between the picture and the key hints, which have the caption and the advice.
pub fn rows_under_picture(frame: Frame) -> List<Text> {
  rows = cells_of(frame)
  rows[caption_row(rows)..rows.size - hint_rows].map(row => Text(marks_of(row).trim()))
}

// Returns the columns that have this mark, row by row, counting from 1.
pub fn columns_with(screen: Str, mark: Char) -> List<Int> {
  var columns = List<Int>()
  for row in screen.lines() {
    for index, char in row.char_list() {
      if char == mark { columns.push(index + 1) }
    }
  }

  columns
}
