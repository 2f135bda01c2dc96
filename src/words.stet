// What the lines of text around the picture say.
import ./app { App }
import ./camera { Camera }
import ./cliff { cliff_length }
import ./column { Bed }
import ./game { Game, Refusal, max_digs }
import ./notebook { Measurement }
import ./units { in_feet, in_miles }

// Two beds that look alike get the same words.
pub fn describe_bed(bed: Bed) -> Text {
  "{bed.rock.title}, {bed.grain.title}, {in_feet(bed.thickness())} thick"
}

// Says where the cursor is, and what's under it.
pub fn lens(app: App, camera: Camera) -> Text {
  "{in_miles(app.cursor.x)} east, {in_feet(app.cursor.y)} up: {under_cursor(app, camera)}"
}

fn under_cursor(app: App, camera: Camera) -> Text {
  cliff = app.game.cliff()
  match app.game.sight(app.cursor) {
    :air => "open air"
    :sea => "the sea"
    :grass => if cliff.meadow.has(app.cursor.x) { "meadow grass" } else { "grass" }
    :rock(index) if camera.shows_grain() => describe_bed(cliff.bed(index))
    :rock(index) => "{cliff.bed(index).rock.title} (zoom in to read its grain)"
  }
}

// Returns a line that stands for the whole cliff, with its faults, the meadow and the cursor.
pub fn route_map(app: App, columns: Int) -> Text {
  require columns >= 1

  cliff = app.game.cliff()
  var marks = List.filled(columns, '─')
  for column in cliff.meadow.low * columns / cliff_length
      ..cliff.meadow.high * columns / cliff_length {
    marks[column] = '"'
  }

  for fault in cliff.history.faults() {
    marks[fault.x * columns / cliff_length] = if fault.lean > 0 { '/' } else { '\\' }
  }

  marks[app.cursor.x * columns / cliff_length] = '●'
  var line = ""
  for mark in marks { line.push_char(mark) }
  line
}

pub fn digs_left(game: Game) -> Text {
  "digs {"●".repeat(game.digs_left())}{"○".repeat(max_digs - game.digs_left())}"
}

// Says what has just happened, or else what to do.
pub fn advice(app: App) -> Text {
  if app.refusal is some(reason) { return explain(reason) }
  if app.is_aiming {
    return "Move the pit if you like. Enter digs it, and Esc thinks again."
  }

  if app.notebook.peg is some(from) {
    reading = Measurement { from, to: app.cursor }.reading()
    return "Tape: {reading}, and {in_feet((app.cursor.x - from.x).abs())} along. m writes it on the cliff."
  }

  dig_report(app.game)
    else "The gold seam is lost at a fault. Follow it east, and dig for it in the meadow."
}

table explain(reason: Refusal) -> Str {
  :game_over      => "The digging is over."
  :outside_meadow => "You may dig only in the meadow, past the last fault. ] jumps toward it."
  :no_grass       => "There's no grass to dig through here."
}

// Says what the latest pit found. A miss gives no hint but the rock itself.
fn dig_report(game: Game) -> Text? {
  pit = try game.pits.last()
  if game.is_won {
    return "Ammonites! Dig {game.pits.size} struck the lost seam."
  }

  rocks = pit.beds(game.cliff()).map(bed => game.cliff().bed(bed).rock)
  if rocks.has(:shell_bed) {
    return "Dig {game.pits.size} struck a shell bed, but it's only a look-alike."
  }

  "Dig {game.pits.size} missed. It found {rocks.map(rock => rock.title).join(" over ")}."
}
