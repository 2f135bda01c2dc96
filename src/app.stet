// The state of the interface, and what the player can do to it. This knows nothing about keys.
import ./camera { Camera, Zoom }
import ./chain { Link, find_chain }
import ./cliff { Sight }
import ./following { is_strides_from, landing_along, vivid_bed_at }
import ./game { Game }
import ./generator { generate }
import ./jumps { MeadowSearch, next_stop }
import ./landing { Way, next_landing }
import ./notebook { Notebook }
import ./notices { Notices }
import ./palette { Medium }
import ./replay { Replay }
import ./sums { heights_from }
import ./ties { Tie, judge, makes_tie }
import ./units { Heading, Point }

// The replay and the review give the answer away, so they come only once the game is over.
pub type Phase = searching | replaying(Replay) | reviewing(is_stripped: Bool)

// Every tie in the notebook is true of the cliff.
// allow(slow-guard): each frame goes through her measurements anyway.
pub data App {
  seed: u32,
  game: Game,
  phase: Phase = :searching,
  cursor: Point,
  zoom: Zoom = :face,
  medium: Medium = :paint,
  shows_help: Bool = false,
  notebook: Notebook = Notebook.new(),
  shows_notebook: Bool = false,
  // Where the sketch that she's carrying was made.
  sketch: Point? = none,
  // A dig takes two keys: one to mark out the pit, and one to dig it.
  is_aiming: Bool = false,
  notices: Notices = Notices.new(),
  // The chain that the review shows, which takes too long to find again for each frame.
  chain: List<Link> = [],
  meadow_search: MeadowSearch = MeadowSearch.new(),
}
  where ((phase is :searching and chain.is_empty()) or game.is_over())
    and notebook.measurements.all(measurement => {
      if measurement.tie is some(tie) {
        tie.is_true_of(game.puzzle.cliff.history.column)
      } else {
        true
      }
    })

pub fn App.new(seed: u32) -> App { App.of(seed, Game.new(generate(seed))) }

pub fn App.of(seed: u32, take game: Game) -> App {
  cursor = game.cliff().outcrop
  App { seed, game, cursor }
}

// Returns what's shown at this point, which is bare rock once the review has stripped the grass.
pub fn App.sight(self, point: Point) -> Sight {
  claim if result is :rock(index) { @game.puzzle.cliff.history.bed_at(point) == index }
  claim if not @game.is_over() { result == @game.sight(point) }

  // Stripping the grass bares all of the rock above the sea, and changes nothing else.
  claim if @phase is :reviewing(true) and point.y >= 0 {
    result == if @game.cliff().history.bed_at(point) is some(index) { :rock(index) } else { :air }
  }

  claim if @phase is not :reviewing(true) or point.y < 0 { result == @game.sight(point) }

  seen = @game.sight(point)
  if seen is :grass
      and @phase is :reviewing(true)
      and @game.cliff().history.bed_at(point) is some(index) {
    return :rock(index)
  }

  seen
}

// Returns her column, which is the height from the seam of each bed that she has tied to it.
pub fn App.column(self) -> Map<Size, Int> {
  claim every bed, height in result {
    @game.puzzle.cliff.history.column.has_spacing(@game.puzzle.cliff.seam, bed, height)
  }

  heights_from(@notebook.ties(), @game.cliff().seam)
}

// Returns how a marker that's in sight at this point lies from the seam, if it's in her column.
pub fn App.tie_to_seam(self, point: Point) -> Tie? {
  claim if result is some(tie) {
    @sight(point) == :rock(tie.to)
      and tie.from == @game.puzzle.cliff.seam
      and @game.puzzle.cliff.history.column.has_spacing(tie.from, tie.to, tie.rise)
  }

  seam = @game.cliff().seam
  :rock(bed) = @sight(point) else return none
  if bed == seam { return none }
  Tie { from: seam, to: bed, rise: try @column().get(bed) }
}

// Moves the cursor by some of this camera's cells.
pub fn App.move(edit self, camera: Camera, east: Int, up: Int) {
  @move_to(camera.step(@cursor, east, up))
}

// Moves the cursor straight up or down to the next marker or shell bed in sight.
pub fn App.land(edit self, way: Way) {
  match next_landing(@game.cliff().history, @cursor, way, point => @sight(point)) {
    some(point) => @move_to(point)
    none => @notices.post(:nothing_to_land_on(way))
  }
}

// Moves the cursor along the marker or shell bed that it's on, by one or more strides of this
// length.
pub fn App.follow(edit self, heading: Heading, stride: Int) {
  require stride > 0

  spec before = old self

  // She's never left on another bed, nor taken to a part of this one that's out of sight.
  claim @sight(@cursor) == before.sight(before.cursor)
  claim @game.puzzle.cliff.history.bed_at(@cursor)
    == before.game.puzzle.cliff.history.bed_at(before.cursor)

  // Only the cursor and the advice change.
  claim identical(self, App { ..before, cursor: @cursor, notices: @notices })

  // She goes that way by whole strides, or else stays and is told.
  claim if @notices.showing() is none {
    is_strides_from(before.cursor.x, heading.sign * stride, @cursor.x)
  } else {
    @cursor == before.cursor and @notices.showing() is some(:nothing_to_follow | :no_further(_))
  }

  history = @game.cliff().history
  bed = vivid_bed_at(history, @cursor, point => @sight(point)) else {
    @notices.post(:nothing_to_follow)
    return
  }

  match landing_along(history, bed, @cursor, heading.sign * stride, point => @sight(point)) {
    some(point) => @move_to(point)
    none => @notices.post(:no_further(heading))
  }
}

// Moves the cursor to the next stop that way, if there is one.
pub fn App.jump(edit self, heading: Heading) {
  claim identical(@game, old @game)

  if next_stop(@game.cliff(), @cursor, heading, edit @meadow_search) is some(stop) {
    @move_to(stop)
  }
}

fn App.move_to(edit self, point: Point) {
  @cursor = point
  @notices.expire(:move)
}

// Pegs the tape at the cursor, or finishes the measurement there.
pub fn App.measure(edit self) {
  spec before = old self

  // A finished measurement is written down, and has a tie exactly if its ends make one.
  claim if before.notebook.peg is some(from) and from != @cursor {
    @notebook.measurements.last() is some(measurement)
      and @notebook.measurements == before.notebook.measurements + [measurement]
      and (measurement.tie is not none)
        == makes_tie(@game, from, @cursor, before.sight(from), before.sight(@cursor))
  } else {
    @notebook.measurements == before.notebook.measurements
  }

  var tie: Tie? = none
  @notices.expire(:measure)
  if @notebook.peg is some(from)
      and from != @cursor
      and judge(@game, from, @cursor, point => @sight(point)) is some(verdict) {
    @notices.post(:measured(verdict))
    if verdict is :tie(made) { tie = made }
  }

  @notebook.measure(@cursor, tie)
}

pub fn App.take_back(edit self) {
  @notebook.take_back()
  @notices.expire(:take_back)
}

// Marks out a pit at the cursor, from close enough to see its edges.
pub fn App.aim(edit self) {
  if @game.refusal(@cursor) is some(reason) { return @notices.post(:refused(reason)) }
  @notices.expire(:aim)
  @is_aiming = true
  if Int(@zoom) < Int(Zoom.beds) { @zoom = :beds }
}

pub fn App.stop_aiming(edit self) {
  @is_aiming = false
  @notices.expire(:stop_aiming)
}

pub fn App.dig(edit self) {
  @game.dig(@cursor) catch reason { return @notices.post(:refused(reason)) }

  // A tape that led here has done its job, and neither its reading nor its tie may hide the
  // dig's report.
  if @notebook.peg is not none { @measure() }
  @notices.expire(:dig)
  (@is_aiming, @zoom) = (false, :grain)
}

pub fn App.start_replay(edit self) {
  require @game.is_over()

  @phase = :replaying(Replay.new(@game.cliff()))
}

// Carries on from this point in the replay, or goes on to the review if that's its end.
pub fn App.continue_replay(edit self, replay: Replay) {
  if replay.is_finished(@game.cliff().history) { @review() } else { @phase = :replaying(replay) }
}

pub fn App.review(edit self) {
  (@phase, @zoom) = (:reviewing(true), :headland)
  @notices.expire(:review)
  @chain = find_chain(@game.puzzle)
}

pub fn App.toggle_grass(edit self) {
  :reviewing(is_stripped) = @phase else return
  @phase = :reviewing(not is_stripped)
  @notices.expire(:toggle_grass)
}

pub fn App.next_cliff(edit self) { self = App { ..App.new(@seed +% 1), medium: @medium } }
