// All that happened to the cliff: beds settled, moved, and were worn down. Nothing stores a picture
// of the result. Each question about it is answered by running this history backward.
import ./column { Column }
import ./curves { eased }
import ./movement { Fault, Movement }
import ./units { Point, Span, foot }

pub const skyline_spacing = 160 * foot

// The height that erosion left, at each multiple of `skyline_spacing`.
pub data Skyline { heights: List<Int> } where heights.size > 0

pub data History { column: Column, movements: List<Movement>, skyline: Skyline }

// The land is level beyond the first and last heights.
pub fn Skyline.height_at(self, x: Int) -> Int {
  claim any height in @heights { result <= height }
  claim any height in @heights { result >= height }

  if x < 0 { return @heights[0] }
  index = x / skyline_spacing
  if index >= @heights.size - 1 { return @heights[@heights.size - 1] }
  eased(@heights[index], @heights[index + 1], x % skyline_spacing, skyline_spacing)
}

// Returns where the rock at this point first settled.
pub fn History.origin(self, today: Point) -> Point {
  claim carried(@movements, result) == today
  claim traced(@movements, today) == result

  var point = today
  for left, step in reverse @movements {
    invariant carried(@movements[left..], point) == today
    invariant traced(@movements[..left], point) == traced(@movements, today)

    point = step.undo(point)
  }

  point
}

// Where the rock that settled at this point has ended up.
spec fn carried(movements: [Movement], settled: Point) -> Point {
  first = movements.first() else return settled
  carried(movements[1..], first.apply(settled))
}

// Where the rock at this point was before the movements, or none if a number overflows on the way.
pub spec fn traced(movements: [Movement], today: Point) -> Point? {
  last = movements.last() else return today
  if not (last.undo(today) returns _) { return none }
  traced(movements[..movements.size - 1], last.undo(today))
}

// Returns the position in the column of the bed at this point, or none if there's no rock there.
pub fn History.bed_at(self, point: Point) -> Size? {
  claim if result is some(found) { found < @column.beds.size }

  // A bed is found just where its own rock was carried, and hasn't been worn away.
  claim every index, bed in @column.beds {
    (result == index) == (point.y < @skyline.height_at(point.x) and bed.holds(@origin(point).y))
  }

  if point.y >= @skyline.height_at(point.x) { return none }
  @column.bed_at(@origin(point).y)
}

// Returns the faults, oldest first.
pub fn History.faults(self) -> List<Fault> {
  claim every step in @movements {
    if step is :fault(fault) { result.has(fault) }
  }

  @movements.filter_map(step => if step is :fault(fault) { fault } else { none })
}

pub fn History.fault_count(self) -> Int { @movements.count(step => step is :fault(_)) }

// The faults cut the cliff into blocks, which are numbered from 0 in the west.
pub fn History.block_at(self, point: Point) -> Int {
  @movements.count(step => step is :fault(fault) and fault.moves(point))
}

// Whether a crack passes within `reach` of this point, to its east or west.
pub fn History.is_near_fault(self, point: Point, reach: Int) -> Bool {
  @movements.any(step => step is :fault(fault) and -reach <= fault.distance(point) < reach)
}

// Returns the point that's straight above or below `near` and has this level, supposing that no
// fault lies between them.
pub fn History.point_at_level(self, level: Int, near: Point) -> Point {
  Point { ..near, y: near.y + level - @origin(near).y }
}

// Whether this level lies between these heights, straight above or below `near` and in its block.
// Faults leave rock an inch or two out by rounding, so each end is judged by the rock that's there.
// Two spans that meet then can't each leave the level to the other.
pub fn History.has_level_within(self, level: Int, near: Point, heights: Span) -> Bool {
  @level_in_block(near, heights.low) <= level < @level_in_block(near, heights.high)
}

fn History.level_in_block(self, near: Point, y: Int) -> Int {
  there = Point { ..near, y }
  if @block_at(there) == @block_at(near) { @origin(there).y } else { @origin(near).y + y - near.y }
}
