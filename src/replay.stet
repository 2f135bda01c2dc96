// The replay of the cliff's history. Each frame of it is that same history, cut short.
import ./cliff { Cliff, Sight, cliff_height, cliff_length }
import ./history { History, Skyline, traced }
import ./movement { Percent }
import ./puzzle { Puzzle }
import ./units { Point, Span, foot }

// Every replay shows these heights, which take in rock that has since been worn away.
const usual_heights = Span { low: -60 * foot, high: 440 * foot }

// The seam's height is taken at this spacing. It slopes by under 1 in 5, so it keeps well within
// the margin in between.
const survey_step = 20 * foot
const seam_margin = 10 * foot

// The picture's last column can reach a little past the end of the cliff.
const surveyed_length = cliff_length + 100 * foot

// Until erosion starts, the skyline is out of the picture.
const uneroded_height = 560 * foot

// Each stage moves for a while, and then holds still so that its result can be seen.
const moving_ticks = 30
pub const stage_ticks = 40

// `moving` holds a position in the history's movements.
pub type Stage = settling | moving(Size) | eroding | greening

// `heights` are those that its picture takes in, from start to end.
pub data Replay { heights: Span, ticks: Size = 0, is_paused: Bool = false }

pub fn Replay.new(cliff: Cliff) -> Replay { Replay { heights: survey_heights(cliff) } }

pub fn stage_count(history: History) -> Int { history.movements.size + 3 }

pub fn Replay.stage_index(self) -> Size { @ticks / stage_ticks }

pub fn Replay.is_finished(self, history: History) -> Bool { @stage_index() >= stage_count(history) }

pub fn Replay.skip_forward(edit self) { @skip_to(@stage_index() + 1) }

pub fn Replay.skip_back(edit self) { @skip_to(max(@stage_index() - 1, 0)) }

// A replay that's paused shows the stage's result, to match its caption.
fn Replay.skip_to(edit self, stage: Size) {
  @ticks = stage * stage_ticks + if @is_paused { moving_ticks } else { 0 }
}

pub fn Replay.stage(self, history: History) -> Stage {
  index = @stage_index()
  if index == 0 { return :settling }
  if index <= history.movements.size { return :moving(index - 1) }
  if index == history.movements.size + 1 { :eroding } else { :greening }
}

pub fn Replay.percent(self) -> Percent { min(@ticks % stage_ticks * 100 / moving_ticks, 100) }

// Returns the heights that this cliff's replay shows, which take in everywhere that the seam goes.
// Partway through a movement, rock is between where it starts and where it ends.
fn survey_heights(cliff: Cliff) -> Span {
  // Faults carry rock sideways too, so some that settled beyond the end comes into the picture.
  drift = cliff.history.faults().sum(fault => (fault.x_at(fault.throw) - fault.x).abs())
  var heights = usual_heights
  for x in 0..surveyed_length + drift by survey_step {
    var seam = Point { x, y: cliff.bed(cliff.seam).middle() }
    heights = widened(heights, seam)
    for step in cliff.history.movements {
      seam = step.apply(seam)
      heights = widened(heights, seam)
    }
  }

  heights
}

fn widened(heights: Span, seam: Point) -> Span {
  if seam.x >= surveyed_length { return heights }
  Span {
    low: min(heights.low, seam.y - seam_margin),
    high: max(heights.high, seam.y + seam_margin),
  }
}

// The cliff at one moment of the replay.
pub data Snapshot { stage: Stage, percent: Percent, history: History }

pub fn Replay.snapshot(self, cliff: Cliff) -> Snapshot {
  claim result.stage == @stage(cliff.history) and result.percent == @percent()
  claim is_cut_short(result.history, cliff.history, result.stage, result.percent)

  (stage, percent) = (@stage(cliff.history), @percent())

  // Settling starts at the bottom of the picture, so that she doesn't wait for beds that are below
  // it.
  sea_floor = part_way(@heights.low, cliff.history.column.top, percent)
  Snapshot { stage, percent, history: history_until(cliff.history, stage, percent, sea_floor) }
}

// Whether `past` has all that had happened by this point in `today`'s history, and nothing else.
spec fn is_cut_short(past: History, today: History, stage: Stage, percent: Percent) -> Bool {
  (beds, steps) = (today.column.beds, today.movements)
  is_uneroded = every height in past.skyline.heights { height == uneroded_height }
  match stage {
    :settling => past.column.beds.is_prefix_of(beds)
      and (percent < 100 or past.column.beds == beds)
      and past.movements.is_empty()
      and is_uneroded
    :moving(index) => past.column.beds == beds
      and index < steps.size
      and past.movements == steps[..index] + [steps[index].partly(percent)]
      and is_uneroded
    :eroding => past.column.beds == beds
      and past.movements == steps
      and (percent > 0 or is_uneroded)
      and (percent < 100 or past.skyline.heights == today.skyline.heights)
    :greening => past == today
  }
}

// While the beds are settling, `sea_floor` is the level that they've reached.
fn history_until(history: History, stage: Stage, percent: Percent, sea_floor: Int) -> History {
  uneroded = Skyline { heights: [uneroded_height] }
  match stage {
    :settling => History {
      column: history.column.up_to(sea_floor),
      movements: [],
      skyline: uneroded,
    }
    :moving(index) => {
      var movements = copy history.movements[..index]
      movements.push(history.movements[index].partly(percent))
      History { ..history, movements, skyline: uneroded }
    }
    :eroding => {
      heights = history.skyline.heights.map(height => part_way(uneroded_height, height, percent))
      History { ..history, skyline: Skyline { heights } }
    }
    :greening => history
  }
}

fn part_way(from: Int, to: Int, percent: Percent) -> Int { from + (to - from) * percent / 100 }

// Returns what there was to see at this point. `cliff` is the one whose history is being replayed.
pub fn Snapshot.sight(self, cliff: Cliff, point: Point) -> Sight {
  // Until the grass comes, all the rock that there is shows.
  claim if @stage is not :greening {
    every bed: Size { (result == :rock(bed)) == (@history.bed_at(point) == bed) }
  }

  claim if @stage is not :greening { result is not :grass }

  // The grass climbs from the sea to the top.
  if @stage is :greening and point.y < part_way(0, cliff_height, @percent) {
    return cliff.sight(point)
  }

  if @history.bed_at(point) is some(index) { return :rock(index) }
  if @stage is :settling or point.y < 0 { :sea } else { :air }
}

// Any bed that the replay shows is one of the cliff's own. Its rock settled within that bed, and
// was carried to this point by the movements so far.
pub proof fn replay_shows_the_cliffs_own_rock(cliff: Cliff, replay: Replay, point: Point) {
  spec snapshot = replay.snapshot(cliff)
  claim if snapshot.sight(cliff, point) is :rock(index) {
    index < cliff.history.column.beds.size
      and cliff.bed(index).base <= snapshot.history.origin(point).y < cliff.bed(index).top
  }
}

// Each stage starts with the rock where the one before left it.
pub proof fn stages_join_up(cliff: Cliff, last: Replay, first: Replay, point: Point) {
  require first.ticks == last.ticks + 1, first.stage_index() != last.stage_index()

  spec history = cliff.history
  spec (before, after) = (last.snapshot(cliff).history, first.snapshot(cliff).history)
  claim before.bed_at(point) == after.bed_at(point)

  prove last.percent() == 100 and first.percent() == 0
  prove first.stage_index() == last.stage_index() + 1
  prove before.skyline.height_at(point.x) == after.skyline.height_at(point.x)
  if first.stage(history) is :moving(index) {
    prove before.movements == history.movements[..index]
    spec next = history.movements[index].partly(0)
    prove after.movements[..index] == before.movements
    if traced(after.movements, point) is not none {
      prove next.undo(point) == point
      prove traced(after.movements, point) == traced(before.movements, point)
    }
  }
}

// The last frame is the cliff that was played, as it was before any digging.
pub proof fn replay_ends_with_the_cliff(puzzle: Puzzle, last: Replay, after: Replay, point: Point) {
  spec cliff = puzzle.cliff

  require after.ticks == last.ticks + 1
  require after.is_finished(cliff.history), not last.is_finished(cliff.history)

  claim last.snapshot(cliff).sight(cliff, point) == cliff.sight(point)
}
