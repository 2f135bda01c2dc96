// The pile of beds as it settled on the sea floor, flat and unbroken. A height in this pile is a
// "level". Rock keeps its level wherever it's carried later, so the level says which bed it's from.
import ./rock { Grain, Rock }

pub data Bed { rock: Rock, grain: Grain, base: Int, top: Int } where base < top

pub fn Bed.holds(self, level: Int) -> Bool { @base <= level < @top }

pub fn Bed.thickness(self) -> Int { @top - @base }

pub fn Bed.middle(self) -> Int { @base + @thickness() / 2 }

// A bed is known by its position in `beds`, where the oldest comes first.
pub type Column { pub readonly beds: List<Bed> = [], pub readonly top: Int }
  // A younger bed lies wholly above an older one.
  claim every younger in 0..@beds.size {
    every older in 0..younger { @beds[older].top <= @beds[younger].base }
  }
  claim every bed in @beds { bed.top <= @top }

pub fn Column.new(floor: Int) -> Column { Column { top: floor } }

pub fn Column.settle(edit self, rock: Rock, grain: Grain, thickness: Int) {
  require thickness > 0

  @beds.push(Bed { rock, grain, base: @top, top: @top + thickness })
  @top += thickness
}

// Returns the column as it was before any bed had settled above this level.
pub fn Column.up_to(self, level: Int) -> Column {
  claim result.beds.size <= @beds.size and result.beds == @beds[..result.beds.size]
  claim every index, bed in @beds { (index < result.beds.size) == (bed.top <= level) }

  count = @beds.partition_point(bed => bed.top <= level)
  Column {
    beds: copy @beds[..count],
    top: if count == 0 { min(level, @top) } else { @beds[count - 1].top },
  }
}

// Returns the position of the bed at this level, or none above and below the pile.
pub fn Column.bed_at(self, level: Int) -> Size? {
  claim if result is some(found) { found < @beds.size }
  claim every index, bed in @beds { (result == index) == (bed.base <= level < bed.top) }

  index = @beds.partition_point(bed => bed.top <= level)
  if index < @beds.size and @beds[index].holds(level) { index } else { none }
}

// Whether the middle of the bed `to` settled this far above the middle of the bed `from`.
pub spec fn Column.has_spacing(self, from: Size, to: Size, rise: Int) -> Bool {
  from < @beds.size and to < @beds.size and rise == midway(@beds[to]) - midway(@beds[from])
}

spec fn midway(bed: Bed) -> Int { (bed.base + bed.top).floor_div(2) }

// Whether no other bed is made of the same rock as this one.
pub fn Column.is_unmistakable(self, index: Size) -> Bool {
  require index < @beds.size

  every other in 0..@beds.size { other == index or @beds[other].rock != @beds[index].rock }
}
