// The cliff as it stands today: its history, and the grass that hides parts of it.
import ./column { Bed }
import ./curves { bumps }
import ./history { History }
import ./units { Point, Span, foot, mile }

pub const cliff_length = 3 * mile

// No part of a cliff is as high as this.
pub const cliff_height = 320 * foot

const turf_depth = 3 * foot

// The sea and the rain keep the rock bare for about this far from a fault or a scar.
const scour = 150 * foot

// Where grass grows, apart from the patches that `salt` scatters everywhere.
pub data Overgrowth {
  salt: Int,
  // The levels that have weathered back into grassy ledges, beyond the first fault.
  ledges: List<Span>,
  // The levels that lie under one broad slope, beyond the last fault.
  slope: Span,
  // Where landslips have left scars from top to bottom.
  scars: List<Int>,
}

// `seam` is the position of the lost seam in the column. The player is shown it at `outcrop`, and
// may dig for it in `meadow`.
pub data Cliff {
  history: History,
  seam: Size,
  overgrowth: Overgrowth,
  outcrop: Point,
  meadow: Span,
}
  where seam < history.column.beds.size
    and overgrowth.ledges.any(ledge => covers(ledge, history.column.beds[seam]))

pub type Sight = air | sea | grass | rock(Size)

fn covers(ledge: Span, bed: Bed) -> Bool { ledge.low <= bed.base and bed.top <= ledge.high }

pub fn Cliff.bed(self, index: Size) -> Bed { @history.column.beds[index] }

// Returns what can be seen at this point without digging.
pub fn Cliff.sight(self, point: Point) -> Sight {
  // Grass may hide a bed, but a bed that shows is the one that the history put there.
  claim if result is :rock(index) { @history.bed_at(point) == index }

  // Wherever there's rock above the sea, it's either bare or under grass.
  claim (result is :sea) == (point.y < 0)
  claim (result is :air) == (point.y >= 0 and @history.bed_at(point) is none)
  claim if point.y >= 0 and @history.bed_at(point) is some(index) {
    result == if @is_overgrown(point) { :grass } else { :rock(index) }
  }

  // The seam is in plain sight as far as the first fault, and is lost there.
  claim if is_on_face(self, point) and @history.bed_at(point) == @seam {
    if @history.block_at(point) == 0 and @bed(@seam).thickness() < 16 * foot {
      result == :rock(@seam)
    }
  }

  claim if @history.block_at(point) > 0 { result != :rock(@seam) }

  // Close to a fault or a scar, only a ledge or the slope can hide a bed.
  claim if is_on_face(self, point) and is_washed(self, point) and not is_by_ledge(self, point) {
    result is not :grass
  }

  if point.y < 0 { return :sea }
  index = @history.bed_at(point) else return :air
  if @is_overgrown(point) { :grass } else { :rock(index) }
}

// Whether the point is above the sea, and below the turf.
spec fn is_on_face(cliff: Cliff, point: Point) -> Bool {
  0 <= point.y < cliff.history.skyline.height_at(point.x) - 3 * foot
}

spec fn is_washed(cliff: Cliff, point: Point) -> Bool {
  cliff.overgrowth.scars.any(x => (point.x - x).abs() < 75 * foot)
    or cliff.history.movements.any(step => {
      step is :fault(fault) and fault.distance(point).abs() < 75 * foot
    })
}

// Whether the rock here is on a ledge or the slope, or near enough for their grass to spill over
// it. The ledges start at the first fault, and the slope at the last.
spec fn is_by_ledge(cliff: Cliff, point: Point) -> Bool {
  (level, slope) = (cliff.history.origin(point).y, cliff.overgrowth.slope)
  block = cliff.history.block_at(point)
  (block > 0
      and cliff.overgrowth.ledges.any(
        ledge => ledge.low - 11 * foot <= level < ledge.high + 11 * foot
      ))
    or (block == cliff.history.fault_count()
      and slope.low - 22 * foot <= level < slope.high + 22 * foot)
}

fn Cliff.is_overgrown(self, point: Point) -> Bool {
  if point.y >= @history.skyline.height_at(point.x) - turf_depth { return true }
  level = @history.origin(point).y
  block = @history.block_at(point)
  fringe = @overgrowth.fringe(point)

  // The seam is in plain sight until it meets the first fault.
  if block == 0 and (level - @bed(@seam).middle()).abs() < 8 * foot + fringe { return false }

  if block > 0 and @overgrowth.ledges.any(ledge => reaches(ledge, fringe, level)) { return true }
  if block == @history.fault_count() and reaches(@overgrowth.slope, 2 * fringe, level) {
    return true
  }

  @overgrowth.has_patch(point) and not @is_scoured(point)
}

fn reaches(levels: Span, fringe: Int, level: Int) -> Bool {
  levels.low - fringe <= level < levels.high + fringe
}

fn Cliff.is_scoured(self, point: Point) -> Bool {
  reach = scour * (500 + bumps(@overgrowth.salt + 5, point.x, point.y, 60 * foot, 14 * foot)) / 1000
  @history.is_near_fault(point, reach) or @overgrowth.scars.any(x => (point.x - x).abs() < reach)
}

// Returns how far grass spills over an edge here, so that no edge traces a bed exactly.
fn Overgrowth.fringe(self, point: Point) -> Int {
  claim 0 <= result <= 11 * foot

  broad = bumps(@salt + 3, point.x, point.y, 260 * foot, 30 * foot)
  fine = bumps(@salt + 4, point.x, point.y, 14 * foot, 8 * foot)
  (broad * 9 * foot + fine * 2 * foot) / 1000
}

fn Overgrowth.has_patch(self, point: Point) -> Bool {
  broad = bumps(@salt, point.x, point.y, 700 * foot, 110 * foot)
  medium = bumps(@salt + 1, point.x, point.y, 130 * foot, 30 * foot)
  fine = bumps(@salt + 2, point.x, point.y, 14 * foot, 6 * foot)
  broad * 70 + medium * 24 + fine * 6 > 61_000
}
