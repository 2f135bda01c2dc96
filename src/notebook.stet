// What the player has measured.
import ./ties { Tie }
import ./units { Point, in_feet }

pub data Measurement { from: Point, to: Point, tie: Tie? = none }

// Returns the height from one end to the other, such as "↓34 ft".
pub fn Measurement.reading(self) -> Text {
  rise = @to.y - @from.y
  "{if rise < 0 { "↓" } else { "↑" }}{in_feet(rise.abs())}"
}

// `peg` is where the tape is held, while a measurement is being made.
pub type Notebook {
  pub readonly peg: Point? = none,
  pub readonly measurements: List<Measurement> = [],
}

pub fn Notebook.new() -> Notebook { Notebook {} }

pub fn Notebook.ties(self) -> List<Tie> { @measurements.filter_map(measurement => measurement.tie) }

// Pegs the tape here, or if it's pegged already, writes down its reading and any tie that it makes.
pub fn Notebook.measure(edit self, at: Point, tie: Tie? = none) {
  match @peg {
    none => @peg = at
    some(from) => {
      if from != at { @measurements.push(Measurement { from, to: at, tie }) }
      @peg = none
    }
  }
}

// Pulls up the peg, or else rubs out the latest measurement.
pub fn Notebook.take_back(edit self) {
  if @peg is none { _ = @measurements.pop() }
  @peg = none
}

test "a measurement takes two marks, and is taken back in the same order" {
  var notebook = Notebook.new()
  for feet in [50, 16, 20] { notebook.measure(Point { x: 0, y: feet * 12 }) }
  expect notebook.measurements.map(measurement => measurement.reading()) == ["↓34 ft"]
  notebook.take_back()
  expect notebook.peg is none and notebook.measurements.size == 1
  notebook.take_back()
  notebook.take_back()
  expect notebook.measurements.is_empty()
}
