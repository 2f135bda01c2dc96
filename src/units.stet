// Every length is a whole number of inches, so that a movement of the rock can be undone exactly.

pub const foot = 12
pub const mile = 5280 * foot

// A place on the face of the cliff: `x` is east of its west end, and `y` is above the sea.
pub data Point { x: Int, y: Int }

pub table Heading | sign: Int {
  west            | -1
  east            | 1
}

// Returns a length such as "1,250 ft", to the nearest foot.
pub fn in_feet(length: Int) -> Text { "{(length + foot / 2).floor_div(foot).with_commas()} ft" }

pub fn in_miles(length: Int) -> Text { "{(F64(length) / F64(mile)).to_fixed(2)} mi" }

expect in_miles(mile * 5 / 4) == "1.25 mi"
expect in_feet(17) == "1 ft" and in_feet(18) == "2 ft" and in_feet(mile) == "5,280 ft"
expect in_feet(-5) == "0 ft" and in_feet(-24) == "-2 ft"

// A range of lengths, which includes `low` but not `high`.
pub data Span { low: Int, high: Int }

pub fn Span.has(self, value: Int) -> Bool { @low <= value < @high }

pub fn Span.size(self) -> Int { @high - @low }

pub fn Span.middle(self) -> Int { @low + @size() / 2 }
