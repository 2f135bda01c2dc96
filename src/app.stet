// The state of the interface, and what the player can do to it. This knows nothing about keys.
import ./camera { Camera, Zoom }
import ./game { Game }
import ./generator { generate }
import ./units { Point, foot }

pub data App { seed: u32, game: Game, cursor: Point, zoom: Zoom = :face }

pub fn App.new(seed: u32) -> App { App.of(seed, Game.new(generate(seed))) }

pub fn App.of(seed: u32, take game: Game) -> App {
  cursor = game.cliff().outcrop
  App { seed, game, cursor }
}

// Moves the cursor by some of this camera's cells.
pub fn App.move(edit self, camera: Camera, east: Int, up: Int) {
  @cursor = camera.step(@cursor, east, up)
}

// Returns where the outcrop, each fault and the meadow are at the cursor's height, from the west.
fn App.stops(self) -> List<Int> {
  cliff = @game.cliff()
  var stops: List<Int> = [cliff.outcrop.x]
  for fault in cliff.history.faults() { stops.push(fault.x_at(@cursor.y)) }
  stops.push(cliff.meadow.middle())
  stops
}

pub fn App.jump_east(edit self) {
  if @stops().first_where(x => x > @cursor.x) is some(x) { @jump_to(x) }
}

pub fn App.jump_west(edit self) {
  if @stops().last_where(x => x < @cursor.x) is some(x) { @jump_to(x) }
}

// The cursor keeps its height, unless that would leave it in the air.
fn App.jump_to(edit self, x: Int) {
  @cursor = Point { x, y: min(@cursor.y, @game.cliff().history.skyline.height_at(x) - 10 * foot) }
}
