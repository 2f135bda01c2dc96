// Makes up cliffs from a seed until one of them is fair and worth playing.
import random { Rng }
import ./cliff { Cliff, Overgrowth, cliff_length }
import ./curves { bumps, eased }
import ./history { History, Skyline, skyline_spacing }
import ./movement { Fault, Fold, Movement, Tilt }
import ./puzzle { Puzzle }
import ./strata { propose_column }
import ./trail { landmarks_at }
import ./units { Point, Span, foot }

// The cliff is low in the west, so that the first outcrop shows only the beds near the seam.
const west_height = 135 * foot
const east_height = 275 * foot

// The seam is lost at about this height.
const lost_height = 65 * foot

// Between faults the seam may sink below the sea or be worn off the top, but not by much.
const seam_range = Span { low: -20 * foot, high: 290 * foot }

pub fn generate(seed: u32) -> Puzzle {
  var rng = random.new(seed)
  loop {
    cliff = propose(edit rng)
    if has_clear_start(cliff)
        and has_room_to_dig(cliff)
        and is_solid(cliff.history)
        and not has_shortcut(cliff) {
      if Puzzle.of(cliff) is some(puzzle) { return puzzle }
    }
  }
}

fn propose(edit rng: Rng) -> Cliff {
  places = propose_fault_places(edit rng)
  (first, last) = (places[0], places[places.size - 1])
  bends = propose_bends(edit rng)
  var lost_at = Point { x: first, y: lost_height }
  for bend in reverse bends { lost_at = bend.undo(lost_at) }
  seam_level = lost_at.y

  (column, seam) = propose_column(edit rng, seam_level)
  var history = History { column, movements: bends, skyline: propose_skyline(edit rng, first) }

  // Faults come last, and from west to east, so that none of them cuts or moves another.
  for x in places {
    seam_height = history.point_at_level(seam_level, Point { x, y: 0 }).y
    history.movements.push(:fault(propose_fault(edit rng, x, seam_height)))
  }

  middle = history.column.beds[seam].middle()
  outcrop = history.point_at_level(middle, Point { x: first - 200 * foot, y: lost_height })
  meadow = Span { low: last + 400 * foot, high: last + 1100 * foot }
  is_seam_low =
    history.point_at_level(middle, Point { x: meadow.middle(), y: 0 }).y < east_height / 2
  overgrowth = propose_overgrowth(edit rng, middle, is_seam_low, places)
  Cliff { history, seam, overgrowth, outcrop, meadow }
}

fn either_way(edit rng: Rng, low: Int, high: Int) -> Int {
  size = rng.between(low, high)
  if rng.below(2) == 0 { size } else { -size }
}

fn propose_fault_places(edit rng: Rng) -> List<Int> {
  (first, last) = (2100 * foot, cliff_length - 1700 * foot)
  gaps = rng.between(3, 4)
  List.filled_by(
    gaps + 1,
    index => first + (last - first) * index / gaps + rng.between(-350, 350) * foot,
  )
}

// Returns a tilt, broad folds, and the smaller ones that ride on them.
fn propose_bends(edit rng: Rng) -> List<Movement> {
  tilt = Tilt { rise: either_way(edit rng, 20, 45) * foot }
  broad = Fold {
    crest: rng.below(cliff_length),
    half_wave: rng.between(1500, 2300) * foot,
    height: rng.between(36, 56) * foot,
  }

  small = Fold {
    crest: rng.below(cliff_length),
    half_wave: rng.between(620, 900) * foot,
    height: rng.between(6, 12) * foot,
  }

  [:tilt(tilt), :fold(broad), :fold(small)]
}

fn propose_fault(edit rng: Rng, x: Int, seam_height: Int) -> Fault {
  lean = either_way(edit rng, 25, 70)
  throw = either_way(edit rng, 28, 80) * foot
  is_straying = not seam_range.has(seam_height + throw)
    and throw.sign() == (seam_height - seam_range.middle()).sign()
  Fault { x, lean, throw: if is_straying { -throw } else { throw } }
}

fn propose_skyline(edit rng: Rng, first_fault: Int) -> Skyline {
  salt = rng.below(1 << 30)
  climb = 2600 * foot
  heights = List.filled_by(cliff_length / skyline_spacing + 2, index => {
    x = index * skyline_spacing
    base = eased(west_height, east_height, (x - first_fault + 300 * foot).clamp(0, climb), climb)
    hills = (bumps(salt, x, 0, 1300 * foot, 1) - 600) * base / 4000
    base + hills + rng.between(-3, 3) * foot
  })

  Skyline { heights }
}

fn propose_overgrowth(edit rng: Rng, seam: Int, is_seam_low: Bool, faults: [Int]) -> Overgrowth {
  // The seam's ledge is one of several, and it isn't in the middle of that one.
  var ledges: List<Span> = []
  for center in [0, rng.between(50, 190), rng.between(-190, -50)] {
    level = seam + center * foot
    ledges.push(Span {
      low: level - rng.between(2, 9) * foot,
      high: level + rng.between(2, 9) * foot,
    })
  }

  // The slope runs from the seam to the nearer edge of the cliff, and well past it the other way.
  (overlap, to_edge) = (rng.between(45, 115) * foot, 400 * foot)
  slope = if is_seam_low {
    Span { low: seam - to_edge, high: seam + overlap }
  } else {
    Span { low: seam - overlap, high: seam + to_edge }
  }

  scars = faults.map(x => x + rng.between(500, 1000) * foot)
  Overgrowth { salt: rng.below(1 << 30), ledges, slope, scars }
}

// Whether the seam keeps clear of the sea and the top of the cliff on this upright line.
fn is_well_inside(cliff: Cliff, x: Int) -> Bool {
  seam = cliff.history.point_at_level(cliff.bed(cliff.seam).middle(), Point { x, y: lost_height })
  15 * foot < seam.y < cliff.history.skyline.height_at(x) - 20 * foot
}

fn has_clear_start(cliff: Cliff) -> Bool {
  every step in 0..10 { is_well_inside(cliff, cliff.outcrop.x - step * 100 * foot) }
}

fn has_room_to_dig(cliff: Cliff) -> Bool {
  every step in 0..=10 {
    is_well_inside(cliff, cliff.meadow.low + cliff.meadow.size() * step / 10)
  }
}

// Whether the column is deep enough that neither its floor nor its top has been moved into view.
fn is_solid(history: History) -> Bool {
  margin = 30 * foot
  every index, height in history.skyline.heights {
    [-margin, height + margin].all(y => {
      history.column.bed_at(history.origin(Point { x: index * skyline_spacing, y }).y) is not none
    })
  }
}

// Whether one marker shows both beside the seam and by the meadow, so that the player could skip
// the miles between them.
fn has_shortcut(cliff: Cliff) -> Bool {
  var at_start = Set<Size>()
  for back in 0..12 {
    at_start.add_all(landmarks_at(cliff, cliff.outcrop.x + (1 - back) * 120 * foot))
  }

  any x in 0..8 {
    landmarks_at(cliff, cliff.meadow.low + x * 100 * foot).has_any(at_start)
  }
}
