// What the lines of text around the picture say.
import ./app { App }
import ./camera { Camera }
import ./cliff { cliff_length }
import ./column { Bed }
import ./units { in_feet, mile }

// Two beds that look alike get the same words.
pub fn describe_bed(bed: Bed) -> Text {
  "{bed.rock.title}, {bed.grain.title}, {in_feet(bed.thickness())} thick"
}

// Says where the cursor is, and what's under it.
pub fn lens(app: App, camera: Camera) -> Text {
  miles = (F64(app.cursor.x) / F64(mile)).to_fixed(2)
  "{miles} mi east, {in_feet(app.cursor.y)} up: {under_cursor(app, camera)}"
}

fn under_cursor(app: App, camera: Camera) -> Text {
  cliff = app.game.cliff()
  match app.game.sight(app.cursor) {
    :air => "open air"
    :sea => "the sea"
    :grass => if cliff.meadow.has(app.cursor.x) { "meadow grass" } else { "grass" }
    :rock(index) if camera.shows_grain() => describe_bed(cliff.bed(index))
    :rock(index) => "{cliff.bed(index).rock.title} (zoom in to read its grain)"
  }
}

// Returns a line that stands for the whole cliff, with its faults, the meadow and the cursor.
pub fn route_map(app: App, columns: Int) -> Text {
  require columns >= 1

  cliff = app.game.cliff()
  var marks = List.filled(columns, '─')
  for column in cliff.meadow.low * columns / cliff_length
      ..cliff.meadow.high * columns / cliff_length {
    marks[column] = '"'
  }

  for fault in cliff.history.faults() {
    marks[fault.x * columns / cliff_length] = if fault.lean > 0 { '/' } else { '\\' }
  }

  marks[app.cursor.x * columns / cliff_length] = '●'
  var line = ""
  for mark in marks { line.push_char(mark) }
  line
}
