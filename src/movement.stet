// The ways in which rock moves after it has settled. Each can be undone exactly.
import ./curves { eased }
import ./units { Point, Span, mile }

// Raises the east by `rise` for each mile.
pub data Tilt { rise: Int }

// Bends the beds into waves, with a crest at `crest` that's raised by `height`.
pub data Fold { crest: Int, half_wave: Int, height: Int } where half_wave > 0

// A crack that meets sea level at `x`, and leans east by `lean` for each 100 of height. The rock to
// its east slides along it, and ends up higher by `throw`.
pub data Fault { x: Int, lean: Int, throw: Int }

pub type Movement = tilt(Tilt) | fold(Fold) | fault(Fault)

fn Tilt.lift(self, x: Int) -> Int { (x * @rise).floor_div(mile) }

fn Fold.lift(self, x: Int) -> Int {
  from_trough = ((x - @crest).floor_mod(2 * @half_wave) - @half_wave).abs()
  eased(-@height, @height, from_trough, @half_wave)
}

// Returns where the crack is at this height.
pub fn Fault.x_at(self, y: Int) -> Int { @x + (y * @lean).floor_div(100) }

// Returns how far west and east the crack reaches between these heights.
pub fn Fault.extent(self, heights: Span) -> Span {
  claim every y in heights.low..heights.high { result.low <= @crack_at(y) < result.high }

  (bottom, top) = (@x_at(heights.low), @x_at(heights.high))
  Span { low: min(bottom, top), high: max(bottom, top) + 1 }
}

// This is `x_at` for claims, where no number is too large.
pub spec fn Fault.crack_at(self, y: Int) -> Int { @x + (y * @lean).floor_div(100) }

// Returns how far east of the crack a point is, which is negative to its west.
pub fn Fault.distance(self, point: Point) -> Int { point.x - @x_at(point.y) }

pub fn Fault.moves(self, point: Point) -> Bool { @distance(point) >= 0 }

fn Fault.slide(self, point: Point, rise: Int) -> Point {
  // Rock never crosses the crack.
  claim @distance(result) == @distance(point)
  claim result.y == point.y + if @moves(point) { rise } else { 0 }

  if not @moves(point) { return point }
  y = point.y + rise
  Point { x: @x_at(y) + @distance(point), y }
}

// Returns where the movement takes the rock at this point.
pub fn Movement.apply(self, point: Point) -> Point {
  match self {
    :tilt(tilt) => Point { ..point, y: point.y + tilt.lift(point.x) }
    :fold(fold) => Point { ..point, y: point.y + fold.lift(point.x) }
    :fault(fault) => fault.slide(point, fault.throw)
  }
}

// Returns where the rock at this point was before the movement.
pub fn Movement.undo(self, point: Point) -> Point {
  match self {
    :tilt(tilt) => Point { ..point, y: point.y - tilt.lift(point.x) }
    :fold(fold) => Point { ..point, y: point.y - fold.lift(point.x) }
    :fault(fault) => fault.slide(point, -fault.throw)
  }
}

// How far the movement raises rock that's at `x`, supposing that it's east of any crack.
pub spec fn Movement.rise_at(self, x: Int) -> Int {
  match self {
    :tilt(tilt) => tilt.lift(x)
    :fold(fold) => fold.lift(x)
    :fault(fault) => fault.throw
  }
}

pub type Percent = Int where 0 <= it <= 100

// Returns the movement as it stood when this much of it had happened.
pub fn Movement.partly(self, percent: Percent) -> Movement {
  claim if percent == 100 { result == self }

  // It's in the same place, and has gone the same way, but no further.
  claim match (self, result) {
    (:tilt(whole), :tilt(part)) => is_share_of(part.rise, whole.rise, percent)
    (:fold(whole), :fold(part)) => {
      (part.crest, part.half_wave) == (whole.crest, whole.half_wave)
        and is_share_of(part.height, whole.height, percent)
    }
    (:fault(whole), :fault(part)) => {
      (part.x, part.lean) == (whole.x, whole.lean) and is_share_of(part.throw, whole.throw, percent)
    }
    else => false
  }

  match self {
    :tilt(tilt) => :tilt(Tilt { rise: tilt.rise * percent / 100 })
    :fold(fold) => :fold(Fold { ..fold, height: fold.height * percent / 100 })
    :fault(fault) => :fault(Fault { ..fault, throw: fault.throw * percent / 100 })
  }
}

// Whether `part` is that percentage of `whole`, to within an inch.
spec fn is_share_of(part: Int, whole: Int, percent: Int) -> Bool {
  min(whole, 0) <= part <= max(whole, 0) and (100 * part - percent * whole).abs() < 100
}

// No movement loses rock, makes any, or puts two pieces in one place.
pub proof fn movements_are_reversible(movement: Movement, point: Point) {
  claim movement.undo(movement.apply(point)) == point
  claim movement.apply(movement.undo(point)) == point
}
