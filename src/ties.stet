// Ties, which are the measurements that give the true spacing of two beds.
import ./cliff { Sight }
import ./game { Game }
import ./history { History }
import ./units { Point }

// The middle of the bed `to` is `rise` above the middle of the bed `from`.
pub data Tie { from: Size, to: Size, rise: Int }

// Why a measurement between two vivid beds is no tie.
pub type Flaw = not_upright | across_fault | unknown_shell_bed | same_bed

pub type Verdict = tie(Tie) | no_tie(Flaw)

// Returns none unless both ends are on markers or shell beds that are in sight.
pub fn judge(game: Game, from: Point, to: Point, sight: fn(Point) -> Sight) -> Verdict? {
  cliff = game.cliff()
  (:rock(start), :rock(end)) = (sight(from), sight(to)) else return none
  if cliff.bed(start).rock.kind is :common or cliff.bed(end).rock.kind is :common { return none }

  // In this order, no verdict says whether two shell beds that she doesn't know are the same one.
  if from.x != to.x { return :no_tie(:not_upright) }
  if has_fault_between(cliff.history, from, to) { return :no_tie(:across_fault) }
  if not (is_known(game, start, from) and is_known(game, end, to)) {
    return :no_tie(:unknown_shell_bed)
  }

  if start == end { return :no_tie(:same_bed) }
  :tie(Tie { from: start, to: end, rise: cliff.bed(end).middle() - cliff.bed(start).middle() })
}

fn has_fault_between(history: History, one: Point, other: Point) -> Bool {
  history.movements.any(step => step is :fault(fault) and fault.moves(one) != fault.moves(other))
}

// Whether she can tell which bed this is, when it's in sight at this point. West of the first fault
// she can trace the seam from its sign.
fn is_known(game: Game, bed: Size, point: Point) -> Bool {
  cliff = game.cliff()
  cliff.bed(bed).rock.kind is :marker
    or (bed == cliff.seam and (cliff.history.block_at(point) == 0 or game.is_over()))
}
