// The replay of the cliff's history. Each frame of it is that same history, cut short.
import ./cliff { Cliff, Sight, cliff_height }
import ./history { History, Skyline }
import ./movement { Percent }
import ./units { Point, Span, foot }

// The heights that the replay shows, which take in rock that has since been worn away.
pub const replay_heights = Span { low: -60 * foot, high: 440 * foot }

// Until erosion starts, the skyline is out of the picture.
const uneroded_height = 560 * foot

// Each stage moves for a while, and then holds still so that its result can be seen.
const moving_ticks = 30
const stage_ticks = 40

// `moving` holds a position in the history's movements.
pub type Stage = settling | moving(Size) | eroding | greening

pub data Replay { ticks: Size = 0, is_paused: Bool = false }

pub fn stage_count(history: History) -> Int { history.movements.size + 3 }

pub fn Replay.stage_index(self) -> Size { @ticks / stage_ticks }

pub fn Replay.is_finished(self, history: History) -> Bool { @stage_index() >= stage_count(history) }

pub fn Replay.skip_forward(edit self) { @skip_to(@stage_index() + 1) }

pub fn Replay.skip_back(edit self) { @skip_to(max(@stage_index() - 1, 0)) }

// A replay that's paused shows the stage's result, to match its caption.
fn Replay.skip_to(edit self, stage: Size) {
  @ticks = stage * stage_ticks + if @is_paused { moving_ticks } else { 0 }
}

pub fn Replay.stage(self, history: History) -> Stage {
  index = @stage_index()
  if index == 0 { return :settling }
  if index <= history.movements.size { return :moving(index - 1) }
  if index == history.movements.size + 1 { :eroding } else { :greening }
}

pub fn Replay.percent(self) -> Percent { min(@ticks % stage_ticks * 100 / moving_ticks, 100) }

// The cliff at one moment of the replay.
pub data Snapshot { stage: Stage, percent: Percent, history: History }

pub fn Replay.snapshot(self, history: History) -> Snapshot {
  (stage, percent) = (@stage(history), @percent())
  Snapshot { stage, percent, history: history_until(history, stage, percent) }
}

fn history_until(history: History, stage: Stage, percent: Percent) -> History {
  uneroded = Skyline { heights: [uneroded_height] }
  match stage {
    :settling => {
      level = part_way(replay_heights.low, history.column.top, percent)
      History { column: history.column.up_to(level), movements: [], skyline: uneroded }
    }
    :moving(index) => {
      var movements = copy history.movements[..index]
      movements.push(history.movements[index].partly(percent))
      History { ..history, movements, skyline: uneroded }
    }
    :eroding => {
      heights = history.skyline.heights.map(height => part_way(uneroded_height, height, percent))
      History { ..history, skyline: Skyline { heights } }
    }
    :greening => history
  }
}

fn part_way(from: Int, to: Int, percent: Percent) -> Int { from + (to - from) * percent / 100 }

// Returns what there was to see at this point. `cliff` is the one whose history is being replayed.
pub fn Snapshot.sight(self, cliff: Cliff, point: Point) -> Sight {
  // The grass climbs from the sea to the top.
  if @stage is :greening and point.y < part_way(0, cliff_height, @percent) {
    return cliff.sight(point)
  }

  if @history.bed_at(point) is some(index) { return :rock(index) }
  if @stage is :settling or point.y < 0 { :sea } else { :air }
}
