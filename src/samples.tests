// A small cliff, built by hand, whose every bed is at a known height.
import ./cliff { Cliff, Overgrowth }
import ./column { Column }
import ./game { Game }
import ./history { History, Skyline }
import ./movement { Fault, Movement }
import ./puzzle { Puzzle }
import ./rock { Rock }
import ./units { Point, Span, foot }

// The positions of the beds in the column.
pub const seam = 1
pub const marker = 3
pub const look_alike = 5

pub fn at_feet(x: Int, y: Int) -> Point { Point { x: x * foot, y: y * foot } }

pub fn feet(low: Int, high: Int) -> Span { Span { low: low * foot, high: high * foot } }

// In the west, the seam is from 80 to 82 ft up, the marker from 150 to 154, and the look-alike from
// 180 to 182. An upright fault at 1,000 ft drops them all by 40 ft. The meadow is from 1,200 to
// 1,400 ft, and grass hides both shell beds there.
pub fn small_cliff(marker_rock: Rock = :coal) -> Cliff {
  var column = Column.new(0)
  column.settle(:shale, :laminated, 80 * foot)
  column.settle(:shell_bed, :ammonites, 2 * foot)
  column.settle(:marl, :burrowed, 68 * foot)
  column.settle(marker_rock, :massive, 4 * foot)
  column.settle(:shale, :rippled, 26 * foot)
  column.settle(:shell_bed, :ammonites, 2 * foot)
  column.settle(:marl, :gritty, 200 * foot)
  movements: List<Movement> = [:fault(Fault { x: 1000 * foot, lean: 0, throw: -40 * foot })]
  history = History { column, movements, skyline: Skyline { heights: [250 * foot] } }
  overgrowth = Overgrowth {
    salt: 1,
    ledges: [feet(75, 90), feet(175, 190)],
    slope: feet(0, 110),
    scars: [700 * foot, 1300 * foot],
  }

  Cliff { history, seam, overgrowth, outcrop: at_feet(900, 81), meadow: feet(1200, 1400) }
}

pub fn small_game() -> Game {
  Game.new(Puzzle.of(small_cliff()) else panic("the sample is fair"))
}
