// What the lines of text around the picture say. The caption is the bold line just under it, which
// is about the cursor or the replay's stage. The advice comes below that.
import extra/tui { Run, display_width, wrap }
import ./app { App }
import ./camera { Camera }
import ./cliff { Cliff, cliff_length }
import ./column { Bed }
import ./game { Game, Refusal, max_digs }
import ./history { History }
import ./notebook { Measurement }
import ./notices { Notice }
import ./replay { Stage }
import ./ties { Flaw, Tie }
import ./units { in_feet, in_miles }

const standing_advice =
  "The gold seam is lost at a fault. Follow it east, and dig for it in the meadow."

// Two beds that look alike get the same words.
pub fn describe_bed(bed: Bed) -> Text {
  "{bed.rock.title}, {bed.grain.title}, {in_feet(bed.thickness())} thick"
}

// Says where the cursor is, and what's under it.
pub fn cursor_caption(app: App, camera: Camera) -> Text {
  "{in_miles(app.cursor.x)} east, {in_feet(app.cursor.y)} up: {under_cursor(app, camera)}"
}

fn under_cursor(app: App, camera: Camera) -> Text {
  // A bed is called by its own rock, until the review says which shell bed is which.
  claim if app.sight(app.cursor) is :rock(index) {
    if app.phase is :reviewing(_) and app.game.cliff().bed(index).rock is :shell_bed {
      (result == "the seam itself") == (index == app.game.cliff().seam)
    } else {
      result.starts_with(app.game.cliff().bed(index).rock.title)
    }
  }

  cliff = app.game.cliff()
  match app.sight(app.cursor) {
    :air => "open air"
    :sea => "the sea"
    :grass => if cliff.meadow.has(app.cursor.x) { "meadow grass" } else { "grass" }
    :rock(index) if app.phase is :reviewing(_) and cliff.bed(index).rock is :shell_bed => {
      if index == cliff.seam { "the seam itself" } else { "a look-alike of the seam" }
    }
    :rock(index) if camera.shows_grain() => describe_bed(cliff.bed(index))
    :rock(index) => "{cliff.bed(index).rock.title} (zoom in to read its grain)"
  }
}

// Until the game is over, two places that look the same get the same words, even on two cliffs. So
// the words can't tell the seam from a look-alike, or say what's under the grass.
pub proof fn words_tell_only_what_shows(one: App, other: App, camera: Camera) {
  require not one.game.is_over(), not other.game.is_over(), look_the_same(one, other)
  claim under_cursor(one, camera) == under_cursor(other, camera)
}

spec fn look_the_same(one: App, other: App) -> Bool {
  (here, there) = (one.game.puzzle.cliff, other.game.puzzle.cliff)
  match (one.sight(one.cursor), other.sight(other.cursor)) {
    (:air, :air) | (:sea, :sea) => true
    (:grass, :grass) => here.meadow.has(one.cursor.x) == there.meadow.has(other.cursor.x)
    (:rock(this), :rock(that)) => {
      (a, b) = (here.bed(this), there.bed(that))
      a.rock == b.rock and a.grain == b.grain and a.top - a.base == b.top - b.base
    }
    else => false
  }
}

// Returns a line that stands for the whole cliff, with its faults, the meadow and the cursor.
pub fn route_map(app: App, columns: Int) -> Text {
  require columns >= 1

  cliff = app.game.cliff()
  var marks = List.filled(columns, '─')
  for column in cliff.meadow.low * columns / cliff_length
      ..cliff.meadow.high * columns / cliff_length {
    marks[column] = '"'
  }

  for fault in cliff.history.faults() {
    marks[fault.x * columns / cliff_length] = if fault.lean > 0 { '/' } else { '\\' }
  }

  marks[app.cursor.x * columns / cliff_length] = '●'
  var line = ""
  for mark in marks { line.push_char(mark) }
  line
}

pub fn digs_left(game: Game) -> Text {
  "digs {"●".repeat(game.digs_left())}{"○".repeat(max_digs - game.digs_left())}"
}

// Says what has just happened, or else what to do, in as many lines as it takes to fit in
// `columns`. Then it gives the heights of the markers at the peg and the cursor, each on one line.
pub fn advice(app: App, columns: Size) -> Text {
  heights = marker_heights(app)
  news = latest_news(app) else if heights.is_empty() { standing_advice } else { "" }
  var text = wrapped(news, columns)
  for height in heights {
    if text.lines().last() is some(line) {
      text.add(if display_width("{line} {height}") <= columns { " " } else { "\n" })
    }

    text.add(height)
  }

  text
}

fn marker_heights(app: App) -> List<Text> {
  var heights = List<Text>()
  for point in [app.notebook.peg else app.cursor, app.cursor] {
    tie = app.tie_to_seam(point) else continue

    // If she has just tied this marker to the seam, the notice gives its height already.
    if app.notices.showing() == :measured(:tie(tie)) { continue }
    heights.push_unique(sentence(app.game.cliff(), tie))
  }

  heights
}

fn latest_news(app: App) -> Text? {
  if app.notices.showing() is some(notice) { return tell(app.game.cliff(), notice) }
  if app.is_aiming {
    return "Move the pit if you like. Enter digs it, and Esc thinks again."
  }

  if app.notebook.peg is some(from) {
    reading = Measurement { from, to: app.cursor }.reading()
    return "Tape: {reading}, and {in_feet((app.cursor.x - from.x).abs())} along. m writes it on the cliff."
  }

  if app.phase is :reviewing(_) { return scorecard(app.game) }
  dig_report(app.game)
}

fn wrapped(text: Str, columns: Size) -> Text {
  rows = wrap([Run { text }], columns)
  rows.map(row => Text(row.map(run => run.text).join("").trim_end())).join("\n")
}

fn tell(cliff: Cliff, notice: Notice) -> Text {
  match notice {
    :refused(reason) => explain(reason)
    :nothing_to_land_on(:up) => "There's nothing above to land on."
    // A pit can bare rock below the sea, where the cursor doesn't go.
    :nothing_to_land_on(:down) => "There's nothing to land on between here and the sea."
    :nothing_to_follow => "Land on a marker or a shell bed first, with the . or , key."
    :no_further(heading) => "This bed can't be followed further {heading.name}."
    :measured(:tie(tie)) => "Tied. {sentence(cliff, tie)}"
    :measured(:no_tie(flaw)) => "That's no tie: {explain_flaw(flaw)}."
  }
}

table explain_flaw(flaw: Flaw) -> Str {
  :not_upright       => "its ends aren't on one upright line"
  :across_fault      => "a fault lies between its ends"
  :unknown_shell_bed => "an end is on a shell bed that isn't known to be the seam"
  :same_bed          => "both ends are on the same bed"
}

// This is only for beds that have been tied, since it tells the seam from a look-alike.
pub fn tied_name(cliff: Cliff, bed: Size) -> Str {
  if bed == cliff.seam { "the seam" } else { cliff.bed(bed).rock.title }
}

// Returns words such as "45 ft above". A height rounds the same way above and below.
pub fn offset(rise: Int) -> Text {
  "{in_feet(rise.abs())} {if rise < 0 { "below" } else { "above" }}"
}

// Returns words such as "coal is 45 ft above the seam". The seam is always what's measured from.
pub fn spacing(cliff: Cliff, tie: Tie) -> Text {
  (base, bed, rise) = if tie.to == cliff.seam {
    (tie.to, tie.from, -tie.rise)
  } else {
    (tie.from, tie.to, tie.rise)
  }

  "{tied_name(cliff, bed)} is {offset(rise)} {tied_name(cliff, base)}"
}

fn sentence(cliff: Cliff, tie: Tie) -> Text {
  words = spacing(cliff, tie)
  "{words[..1].upper_ascii()}{words[1..]}."
}

table explain(reason: Refusal) -> Str {
  :game_over      => "The digging is over."
  :west_of_meadow => "You may dig only in the meadow, past the last fault. ] jumps toward it."
  :east_of_meadow => "You may dig only in the meadow, which is to the west. [ jumps to it."
  :no_grass       => "There's no grass to dig through here."
}

// Says what the latest pit found. A miss gives no hint but the rock itself.
fn dig_report(game: Game) -> Text? {
  claim (result is none) == game.pits.is_empty()
  claim if result is some(report) { report.starts_with("Ammonites!") == game.is_won }

  if game.pits.is_empty() { return none }
  if game.is_won {
    return "Ammonites! Dig {game.pits.size} struck the lost seam."
  }

  rocks = game.latest_beds.map(bed => game.cliff().bed(bed).rock)
  if rocks.has(:shell_bed) {
    return "Dig {game.pits.size} struck a shell bed, but it's only a look-alike."
  }

  "Dig {game.pits.size} missed. It found {rocks.map(rock => rock.title).join(" over ")}."
}

// Says what happens in a stage of the replay.
pub fn stage_caption(history: History, stage: Stage) -> Text {
  match stage {
    :settling => "Settling: mud, sand and shells sink to the sea floor. The seam is gold."
    :moving(index) => match history.movements[index] {
      :tilt(tilt) => {
        way = if tilt.rise > 0 { "rises" } else { "sinks" }
        "Tilting: the sea drains away, and the east {way} by {in_feet(tilt.rise.abs())} a mile."
      }
      :fold(fold) => "Folding: the beds buckle into waves {in_miles(2 * fold.half_wave)} long."
      :fault(fault) => {
        way = if fault.throw > 0 { "up" } else { "down" }
        "Breaking: a fault at {in_miles(fault.x)} slips the east {way} by {in_feet(fault.throw.abs())}."
      }
    }
    :eroding => "Erosion: rain and frost wear the land down."
    :greening => "Today: grass climbs the cliff, and the seam is lost."
  }
}

pub fn outcome(game: Game) -> Text {
  if game.is_won {
    "You found the seam with dig {game.pits.size}."
  } else {
    "All three digs missed."
  }
}

// Says how far the middle of each pit was from the seam.
fn scorecard(game: Game) -> Text {
  cliff = game.cliff()
  var scores = List<Text>()
  for index, pit in game.pits {
    above = cliff.history.origin(pit.center).y - cliff.bed(cliff.seam).middle()
    score = if game.is_won and index == game.pits.size - 1 {
      "struck the seam"
    } else {
      "was {in_feet(above.abs())} too {if above > 0 { "high" } else { "low" }}"
    }

    scores.push("Dig {index + 1} {score}.")
  }

  scores.join(" ")
}
