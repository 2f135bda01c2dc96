// Ties, which are the measurements that give the true spacing of two beds.
import ./cliff { Sight }
import ./column { Column }
import ./exposure { is_vivid }
import ./game { Game }
import ./units { Point }

// The middle of the bed `to` is `rise` above the middle of the bed `from`.
pub data Tie { from: Size, to: Size, rise: Int }

pub fn Tie.is_true_of(self, column: Column) -> Bool {
  claim result == column.has_spacing(@from, @to, @rise)

  beds = column.beds
  @from < beds.size and @to < beds.size and beds[@from].middle() + @rise == beds[@to].middle()
}

// Why a measurement between two vivid beds is no tie.
pub type Flaw = not_upright | across_fault | unknown_shell_bed | same_bed

pub type Verdict = tie(Tie) | no_tie(Flaw)

// Returns none unless both ends are on markers or shell beds that are in sight.
pub fn judge(game: Game, from: Point, to: Point, sight: fn(Point) -> Sight) -> Verdict? {
  spec history = game.puzzle.cliff.history

  claim (result is some(:tie(_))) == makes_tie(game, from, to, sight(from), sight(to))
  claim (result is not none) == (is_vivid(history, sight(from)) and is_vivid(history, sight(to)))

  // A tie is of the beds at its ends, and has their true spacing wherever in them those were.
  claim if result is some(:tie(tie)) {
    sight(from) == :rock(tie.from)
      and sight(to) == :rock(tie.to)
      and history.column.has_spacing(tie.from, tie.to, tie.rise)
  }

  // The reason that's given for no tie is true.
  claim if result is some(:no_tie(flaw)) {
    match flaw {
      :not_upright => from.x != to.x
      :across_fault => not are_in_one_block(game, from, to)
      :unknown_shell_bed =>
        not (can_name(game, from, sight(from)) and can_name(game, to, sight(to)))
      :same_bed => sight(from) == sight(to) and can_name(game, from, sight(from))
    }
  }

  cliff = game.cliff()
  (:rock(start), :rock(end)) = (sight(from), sight(to)) else return none
  if not (cliff.bed(start).rock.is_vivid() and cliff.bed(end).rock.is_vivid()) { return none }

  // In this order, no verdict says whether two shell beds that she doesn't know are the same one.
  if from.x != to.x { return :no_tie(:not_upright) }
  if has_fault_between(game, from, to) { return :no_tie(:across_fault) }
  if not (is_known(game, start, from) and is_known(game, end, to)) {
    return :no_tie(:unknown_shell_bed)
  }

  if start == end { return :no_tie(:same_bed) }
  :tie(Tie { from: start, to: end, rise: cliff.bed(end).middle() - cliff.bed(start).middle() })
}

fn has_fault_between(game: Game, one: Point, other: Point) -> Bool {
  claim result != are_in_one_block(game, one, other)

  game.cliff().history.movements
    .any(step => step is :fault(fault) and fault.moves(one) != fault.moves(other))
}

// Whether she can tell which bed this is, when it's in sight at this point. West of the first fault
// she can trace the seam from its sign.
fn is_known(game: Game, bed: Size, point: Point) -> Bool {
  claim if is_vivid(game.puzzle.cliff.history, :rock(bed)) {
    result == can_name(game, point, :rock(bed))
  }

  cliff = game.cliff()
  cliff.bed(bed).rock.kind is :marker
    or (bed == cliff.seam and (cliff.history.block_at(point) == 0 or game.is_over()))
}

// Whether the ends are on two different known beds, on one upright line, with no fault between.
pub spec fn makes_tie(game: Game, from: Point, to: Point, start: Sight, end: Sight) -> Bool {
  can_name(game, from, start)
    and can_name(game, to, end)
    and start != end
    and from.x == to.x
    and are_in_one_block(game, from, to)
}

// Whether this is a marker, or is the seam, either west of every fault or once the game is over.
spec fn can_name(game: Game, point: Point, seen: Sight) -> Bool {
  cliff = game.puzzle.cliff
  is_west = every step in cliff.history.movements {
    if step is :fault(fault) { point.x < fault.crack_at(point.y) }
  }

  is_vivid(cliff.history, seen)
    and seen is :rock(bed)
    and (cliff.history.column.beds[bed].rock.kind is :marker
      or (bed == cliff.seam and (is_west or game.is_won or game.pits.size == 3)))
}

spec fn are_in_one_block(game: Game, one: Point, other: Point) -> Bool {
  every step in game.puzzle.cliff.history.movements {
    if step is :fault(fault) {
      (one.x < fault.crack_at(one.y)) == (other.x < fault.crack_at(other.y))
    }
  }
}
