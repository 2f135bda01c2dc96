import extra/tui { Color, Run, format_runs }
import ./camera { Zoom }
import ./generator { generate }
import ./inspector { Inspector }
import ./rock { Rock }
import ./samples { at_feet, feet, small_cliff }
import ./screen { cells_of }

fn picture_at(zoom: Zoom, focus: Point) -> Frame {
  cliff = small_cliff()
  var frame = Frame.new((40, 20))
  painter = Painter {
    medium: :paint,
    camera: Camera.new(zoom, focus, 40, 20),
    history: cliff.history,
    meadow: cliff.meadow,
  }

  painter.paint(edit frame, point => cliff.sight(point))
  frame
}

fn shows(frame: Frame, rock: Rock) -> Bool {
  color = rock_color(rock).color()
  frame.runs().any(row => row.any(run => run.style.color == color or run.style.background == color))
}

test "the thin seam shows at every zoom" {
  expect shows(picture_at(each(Zoom.all), at_feet(700, 81)), :shell_bed)
}

test "a seam that's under grass leaves no trace" {
  expect not shows(picture_at(each(Zoom.beds, Zoom.grain), at_feet(1300, 41)), :shell_bed)
}

test "grain shows only from close by" {
  close = picture_at(:grain, at_feet(700, 81)).text()
  expect close.contains("@") and close.contains("─") and close.contains("¦")
  far = picture_at(:face, at_feet(700, 81)).text()
  expect not (far.contains("@") or far.contains("─") or far.contains("¦"))
}

fn stripped(history: History, point: Point) -> Sight {
  if history.bed_at(point) is some(bed) { :rock(bed) } else { :air }
}

test "a thin bed whose middle is on the edge between two pixels is still drawn" {
  cliff = generate(190_080).cliff
  (history, camera) = (cliff.history, Camera.new(:coast, cliff.outcrop, 24, 19))
  var frame = Frame.new((24, 19))
  Painter { medium: :paint, camera, history, meadow: cliff.meadow }.paint(
    edit frame,
    point => stripped(history, point),
  )
  cells = cells_of(frame).map(row => row[23])
  expect Inspector { medium: :paint, camera, history }.errors(
    23,
    cells,
    point => stripped(history, point),
  ) == []
}

test "a shell bed that rounding has made an inch thinner than a pixel is still drawn" {
  cliff = generate(43_263).cliff
  (history, thin) = (cliff.history, Point { x: 186_588, y: 1704 })
  camera = Camera.new(:outcrop, thin, 24, 5)
  var frame = Frame.new((24, 5))
  Painter { medium: :paint, camera, history, meadow: cliff.meadow }.paint(
    edit frame,
    point => stripped(history, point),
  )
  column = camera.column_of(thin.x)
  expect Inspector { medium: :paint, camera, history }.errors(
    column,
    cells_of(frame).map(row => row[column]),
    point => stripped(history, point),
  ) == []
}

test "the bare seam can't slip between two pixels, wherever their edges fall" (seed: u32) {
  set_time_limit(120s)
  cliff = generate(seed).cliff
  (history, camera) = (cliff.history, Camera.new(:outcrop, cliff.outcrop, 24, 5))
  painter = Painter { medium: :paint, camera, history, meadow: cliff.meadow }
  for x in cliff.meadow.low..cliff.meadow.high by 7 * foot {
    middle = history.point_at_level(cliff.bed(cliff.seam).middle(), Point { x, y: 0 }).y
    for height in 12..=30 {
      for offset in 0..height {
        expect any step in -1..=1 {
          low = middle - offset + step * height
          pixel =
            painter.pixel(x, Span { low, high: low + height }, point => stripped(history, point))
          pixel.sight == :rock(cliff.seam)
        }
      }
    }
  }
}

// Returns the number that a terminal with 256 colors is sent for this one.
fn numbered(color: Color) -> Int {
  codes = format_runs([Run { text: "x", style: Style { color } }], :ansi256)
  codes.cut('m').0.cut_last(';').1?.to_int() else panic("{codes} has no color")
}

// Returns the colors, out of 256, of a view that's all grass: first its ground, and then its tufts.
fn grass_colors(zoom: Zoom, meadow: Span) -> (Set<Int>, Set<Int>) {
  var frame = Frame.new((80, 20)), ground = Set<Int>(), tufts = Set<Int>()
  history = History { ..small_cliff().history, movements: [] }
  camera = Camera.new(zoom, at_feet(5000, 100), 80, 20)
  Painter { medium: :paint, camera, history, meadow }.paint(edit frame, _ => :grass)
  for row in cells_of(frame) {
    for cell in row {
      ground.add(numbered(cell.style.background))
      if cell.mark == "▀" { ground.add(numbered(cell.style.color)) }
      if cell.mark == "\"" or cell.mark == "," { tufts.add(numbered(cell.style.color)) }
    }
  }

  (ground, tufts)
}

test "in 256 colors grass is green and not olive, and the meadow stands out from the rest" {
  zoom = each(Zoom.all)
  (rough, rough_tufts) = grass_colors(zoom, feet(0, 0))
  (meadow, meadow_tufts) = grass_colors(zoom, feet(0, 20_000))

  // These are #005f00, #008700, #5faf00 and #87af87. The olives are 58, 64 and 100.
  expect rough == Set.of([22, 28]) and meadow == Set.of([70])
  expect Set.of([22, 108]).has_all(rough_tufts.union(meadow_tufts))
}
