// Writes figures on the picture, each one whole or not at all, since a figure that's cut off or
// partly covered reads as another.
import extra/tui { Frame, Style, display_width }

// The cells that have been written on, by column and row. Whatever is written first keeps its
// place.
pub type Figures { taken: Set<(Int, Int)> = Set() }

pub fn Figures.new() -> Figures { Figures {} }

// Returns false, and writes nothing, if any of the text would be outside the frame or on a cell
// that's taken.
pub fn Figures.put(
  edit self,
  edit frame: Frame,
  column: Int,
  row: Int,
  text: Str,
  style: Style,
) -> Bool {
  end = column + display_width(text)
  is_inside = 0 <= column and end <= frame.columns and 0 <= row < frame.rows
  if not is_inside or any at in column..end { @taken.has((at, row)) } { return false }
  for at in column..end { @taken.add((at, row)) }
  frame.put(column, row, text, style)
  true
}
