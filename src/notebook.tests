// Measures at random on generated cliffs, and holds the notebook against a plain model of the
// rules.
import random { Rng }
import ./app { App }
import ./cliff { cliff_height }
import ./page { page_lines }
import ./players { dig_somewhere, somewhere }

// Returns the marker or the seam that's at this point, if it's in sight and she knows it.
fn known_bed(app: App, point: Point) -> Size? {
  cliff = app.game.cliff()
  :rock(bed) = app.sight(point) else return none
  is_west = point.x < cliff.history.faults()[0].x_at(point.y)
  is_known = if bed == cliff.seam {
    is_west or app.game.is_over()
  } else {
    cliff.history.column.is_unmistakable(bed)
  }

  if is_known { bed } else { none }
}

fn tied_pair(app: App, from: Point, to: Point) -> (Size, Size)? {
  (one, other) = (try known_bed(app, from), try known_bed(app, to))
  is_faulted = app.game.cliff().history.faults().any(fault => {
    any y in min(from.y, to.y)..max(from.y, to.y) {
      (fault.x_at(y) <= from.x) != (fault.x_at(y + 1) <= from.x)
    }
  })

  if from.x != to.x or one == other or is_faulted { none } else { (one, other) }
}

// Returns the beds that the pairs connect to this one, uppermost first.
fn connected(pairs: [(Size, Size)], start: Size) -> List<Size> {
  var beds = Set.of([start])
  for _ in pairs {
    for (one, other) in pairs {
      if beds.has(one) or beds.has(other) { beds.extend([one, other]) }
    }
  }

  beds.keys().sorted().reversed()
}

// Returns the page's words, with each height taken straight from the cliff.
fn true_page(app: App, pairs: [(Size, Size)]) -> List<Text> {
  cliff = app.game.cliff()
  var rows = List<Text>(), groups = List<List<Size>>()
  for bed in connected(pairs, cliff.seam) {
    side = if bed > cliff.seam { "above" } else { "below" }
    height = "{cliff.bed(bed).rock.title} {feet_apart(app, bed, cliff.seam)} ft {side} "
    rows.push("{if bed == cliff.seam { "" } else { height }}the seam")
  }

  for (bed, _) in pairs {
    if not connected(pairs, bed).has(cliff.seam) { groups.push_unique(connected(pairs, bed)) }
  }

  if not groups.is_empty() { rows.push("not yet tied to the seam") }
  for group in groups.sorted_by(group => Text(cliff.bed(group[0]).rock.title)) {
    for at, bed in group {
      if at > 0 { rows.push("{feet_apart(app, bed, group[at - 1])} ft apart") }
      rows.push(cliff.bed(bed).rock.title)
    }
  }

  rows
}

fn feet_apart(app: App, one: Size, other: Size) -> F64 {
  (a, b) = (app.game.cliff().bed(one), app.game.cliff().bed(other))
  (F64((a.base + a.top - b.base - b.top).abs()) / 24.0).round()
}

// Returns the words of her part of the page, without its first heading or the beds' letters.
fn written_page(app: App) -> List<Text> {
  lines = page_lines(app)[1..]
    .filter_map(line => line.last().map(run => run.text.words().list().join(" ")))
  end = lines.find_where(line => line.starts_with("a chain") or line.starts_with("Measure"))
  copy lines[..end else lines.size]
}

// Moves to an end for the tape, which is mostly on a vivid bed, though not always at its middle.
fn wander(edit app: App, edit rng: Rng) {
  for _ in 0..rng.between(1, 2) {
    app.land(if rng.below(2) == 0 { :up } else { :down })
  }

  if rng.below(3) == 0 {
    app.cursor.y = (app.cursor.y + rng.between(-20, 20)).clamp(0, cliff_height - 1)
  }

  if rng.below(12) == 0 { app.cursor.x += 4 }
}

test "the page has just what her ties establish, and each height is true of the cliff" (seed: u32) {
  set_time_limit(120s)
  var app = App.new(seed), rng = random.new(seed), made = List<(Size, Size)?>()
  for round in 0..40 {
    if round % 10 == 9 { dig_somewhere(edit app, edit rng) }
    if round == 32 { app.review() }
    if rng.below(4) == 0 { app.toggle_grass() }
    app.cursor = if rng.below(6) == 0 {
      app.game.cliff().outcrop
    } else {
      somewhere(app.game, edit rng)
    }

    wander(edit app, edit rng)
    from = app.cursor
    app.measure()
    wander(edit app, edit rng)
    app.measure()
    if app.cursor != from { made.push(tied_pair(app, from, app.cursor)) }
    if rng.below(5) == 0 {
      app.take_back()
      _ = made.pop()
    }

    expect written_page(app) == true_page(app, made.filter_map(pair => pair))
  }
}
