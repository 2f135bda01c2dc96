// The three digs, and what they uncover.
import ./cliff { Cliff, Sight, cliff_height }
import ./fairness { is_east_of_every_crack }
import ./puzzle { Puzzle }
import ./units { Point, Span, foot }

pub const max_digs = 3
pub const pit_width = 12 * foot
pub const pit_height = 8 * foot

pub data Pit { center: Point }

pub fn Pit.across(self) -> Span {
  Span { low: @center.x - pit_width / 2, high: @center.x + pit_width / 2 }
}

pub fn Pit.up(self) -> Span {
  Span { low: @center.y - pit_height / 2, high: @center.y + pit_height / 2 }
}

pub fn Pit.has(self, point: Point) -> Bool { @across().has(point.x) and @up().has(point.y) }

// Returns the beds that have any part in the pit, from the top down.
fn Pit.beds(self, cliff: Cliff) -> List<Size> {
  claim every bed: Size { result.has(bed) == has_part_of(cliff, self, bed) }

  // Each bed settled wholly above the next, so none is there twice.
  claim every at in 1..result.size { cliff.bed(result[at]).top <= cliff.bed(result[at - 1]).base }

  // A sliver can be anywhere along the pit's top or bottom, so every point is looked at.
  var found = Set<Size>()
  for x in @across().low..@across().high {
    invariant every bed in found { has_part_of(cliff, self, bed) }
    invariant every point: Point {
      if @has(point) and point.x < x { is_noted(cliff, point, found) }
    }

    for y in @up().low..@up().high {
      invariant every bed in found { has_part_of(cliff, self, bed) }
      invariant every point: Point {
        if @has(point) and (point.x, point.y) < (x, y) { is_noted(cliff, point, found) }
      }

      if cliff.history.bed_at(Point { x, y }) is some(bed) { found.add(bed) }
    }
  }

  // Beds slope, so their heights in the pit don't give their order. Their ages do, since no fold
  // overturns them and no fault reaches the meadow. See `pits_keep_their_order`.
  found.keys().sorted().reversed()
}

// Whether the rock at this point settled within the bed's own levels, and is still there. How it
// looks doesn't come into it.
spec fn is_part_of(cliff: Cliff, point: Point, bed: Size) -> Bool {
  beds = cliff.history.column.beds
  bed < beds.size
    and point.y < cliff.history.skyline.height_at(point.x)
    and beds[bed].base <= cliff.history.origin(point).y < beds[bed].top
}

spec fn has_part_of(cliff: Cliff, pit: Pit, bed: Size) -> Bool {
  any point: Point { pit.has(point) and is_part_of(cliff, point, bed) }
}

// Whether the bed at this point, if there is one, is among those found.
spec fn is_noted(cliff: Cliff, point: Point, found: Set<Size>) -> Bool {
  every bed: Size {
    if is_part_of(cliff, point, bed) { found.has(bed) }
  }
}

pub type Refusal = game_over | west_of_meadow | east_of_meadow | no_grass

pub type Game {
  pub readonly puzzle: Puzzle,
  pub readonly pits: List<Pit> = [],
  pub readonly is_won: Bool = false,
  // The beds in the latest pit, which take too long to find again for each frame.
  pub readonly latest_beds: List<Size> = [],
}
  claim @pits.size <= 3
  claim @is_won == any pit in @pits { has_part_of(@puzzle.cliff, pit, @puzzle.cliff.seam) }
  claim every pit in @pits { @puzzle.cliff.meadow.has(pit.center.x) }
  claim every pit in @pits { 0 <= pit.center.y < cliff_height }
  claim if @pits.last() is some(pit) { @latest_beds == pit.beds(@puzzle.cliff) }

pub fn Game.new(take puzzle: Puzzle) -> Game {
  claim result.pits.is_empty()

  Game { puzzle }
}

pub fn Game.cliff(self) -> read Cliff { @puzzle.cliff }

pub fn Game.digs_left(self) -> Int { max_digs - @pits.size }

pub fn Game.is_over(self) -> Bool { @is_won or @digs_left() == 0 }

// Returns what can be seen at this point, now that the pits have been dug.
pub fn Game.sight(self, point: Point) -> Sight {
  // A pit shows the same history as the bare cliff does.
  claim if result is :rock(index) { @puzzle.cliff.history.bed_at(point) == index }
  claim if @pits.any(pit => pit.has(point)) and @puzzle.cliff.history.bed_at(point) is some(index) {
    result == :rock(index)
  }

  // Digging changes nothing outside the pits.
  claim if not @pits.any(pit => pit.has(point)) or @puzzle.cliff.history.bed_at(point) is none {
    result == @puzzle.cliff.sight(point)
  }

  // Nobody uncovers the lost seam without winning.
  claim if result == :rock(@puzzle.cliff.seam) and @puzzle.cliff.history.block_at(point) > 0 {
    @is_won
  }

  if @pits.any(pit => pit.has(point)) and @cliff().history.bed_at(point) is some(index) {
    return :rock(index)
  }

  @cliff().sight(point)
}

// Returns why there can't be a dig at this point, or none if there can.
pub fn Game.refusal(self, center: Point) -> Refusal? {
  if @is_over() { return :game_over }
  if center.x < @cliff().meadow.low { return :west_of_meadow }
  if center.x >= @cliff().meadow.high { return :east_of_meadow }
  if @sight(center) is not :grass { return :no_grass }
  none
}

pub fn Game.dig(edit self, center: Point) {
  claim succeeds
    == (not old @is_won
      and (old @pits).size < 3
      and @puzzle.cliff.meadow.has(center.x)
      and (old self).sight(center) is :grass)
  claim if fails { self == old self }
  claim if succeeds { @pits == old @pits + [Pit { center }] }
  claim @puzzle == old @puzzle

  // No earlier miss can spoil the place: while a dig is left, one that's aimed at the seam wins.
  claim if not (old self).is_over() and @puzzle.cliff.meadow.has(center.x) and center.y >= 0 {
    if is_part_of(@puzzle.cliff, center, @puzzle.cliff.seam) { succeeds and @is_won }
  }

  if @refusal(center) is some(reason) { fail reason }
  pit = Pit { center }
  @latest_beds = pit.beds(@puzzle.cliff)
  @is_won = @latest_beds.has(@puzzle.cliff.seam)
  @pits.push(pit)
}

// No fault crosses a pit. Take any two bits of its rock, of which one settled straight above the
// other: it's still the higher, and by just as much.
pub proof fn pits_keep_their_order(game: Game, pit: Pit, upper: Point, lower: Point) {
  require game.pits.has(pit), pit.has(upper), pit.has(lower)

  spec history = game.puzzle.cliff.history
  claim is_east_of_every_crack(history.movements, upper)
  claim if history.origin(upper).x == history.origin(lower).x {
    upper.y - lower.y == history.origin(upper).y - history.origin(lower).y
  }
}
