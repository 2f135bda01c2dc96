// Reads the parts of a screen. The tests have their own idea of the layout, which is here.
import extra/tui { Frame, Style }
import ./view { min_columns }

// The title bar and the progress row.
const rows_above_picture = 2

pub type Width = Int where min_columns <= it <= 120

pub data Cell { mark: Text, style: Style }

// Returns the frame's cells, row by row.
pub fn cells_of(frame: Frame) -> List<List<Cell>> {
  frame.runs().map(row => {
    var cells = row.flat_map(run => run.text.char_list()
      .map(char => Cell { mark: "{char}", style: run.style }))
    cells.grow_to(frame.columns, Cell { mark: " ", style: Style {} })
    cells
  })
}

pub fn marks_of(cells: [Cell]) -> Text { cells.map(cell => cell.mark).join("") }

pub fn text_of(rows: [List<Cell>]) -> Text { rows.map(row => marks_of(row)).join("\n") }

pub fn title_row(screen: Str) -> Text { screen.lines()[0] }

// Returns the map of the whole cliff, or in the replay a dot for each stage.
pub fn progress_row(screen: Str) -> Text { screen.lines()[1] }

pub fn line_with(screen: Str, text: Str) -> Text {
  screen.lines().first_where(line => line.contains(text)) else ""
}

// Returns the rows from the top of the picture to the caption, which is the last to start in bold
// and have a colon.
pub fn picture_in(frame: Frame) -> List<List<Cell>> {
  cells = cells_of(frame)
  end = cells.find_last_where(row => row[0].style.bold and marks_of(row).contains(": "))
    else panic("it has a caption")
  copy cells[rows_above_picture..end]
}

// Returns the columns that have this mark, row by row, counting from 1.
pub fn columns_with(screen: Str, mark: Char) -> List<Int> {
  var columns = List<Int>()
  for row in screen.lines() {
    for index, char in row.char_list() {
      if char == mark { columns.push(index + 1) }
    }
  }

  columns
}
