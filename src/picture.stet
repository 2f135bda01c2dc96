// Paints the cliff. The painter draws only what's in sight at each point, and draws a bed by its
// rock and grain. It isn't told which shell bed is the seam until the game is over.
import extra/tui { Frame, Style }
import ./camera { Camera }
import ./cliff { Sight, cliff_height }
import ./curves { bumps, speckle }
import ./history { History }
import ./palette { Medium, Rgb, grain_mark, ink_mark, rock_color }
import ./rock { Rock }
import ./units { Point, Span, foot }

// A pixel that's no taller than this can't miss the seam, even where rounding has thinned it by an
// inch or two, so it just shows what's at its center.
const sharp_height = 20

// Common beds blur together only in a pixel that's taller than the thinnest of them.
const blur_height = 2 * foot

// If there's a `spotlight`, every bed but that one is faded.
pub data Painter {
  medium: Medium,
  camera: Camera,
  history: read History,
  meadow: Span,
  spotlight: Size? = none,
}

// In paint, the top or bottom half of a cell, and in ink the whole of it.
data Pixel { sight: Sight, color: Rgb, is_cracked: Bool }

// What's put in one cell of the screen. In paint it has the pixels that gave it its colors.
pub type Tile { mark: Str, style: Style, halves: [Pixel; 2]? = none }

// Whether this has the rock's letter, or either half of it has the rock's unfaded color.
pub fn Tile.shows(self, rock: Rock) -> Bool {
  halves = @halves else return @mark == ink_mark(rock)
  halves.any(pixel => pixel.color == shaded(rock_color(rock), pixel.is_cracked))
}

pub fn Painter.paint(self, edit frame: Frame, sight: fn(Point) -> Sight) {
  for row in 0..@camera.rows {
    for column in 0..@camera.columns {
      tile = @tile(column, row, sight)
      frame.put(column, row, tile.mark, tile.style)
    }
  }
}

pub fn Painter.tile(self, column: Int, row: Int, sight: fn(Point) -> Sight) -> Tile {
  (x, heights) = (@camera.x_of(column), @camera.heights_of(row))
  match @medium {
    :paint => {
      upper = @pixel(x, Span { ..heights, low: heights.middle() }, sight)
      lower = @pixel(x, Span { ..heights, high: heights.middle() }, sight)
      (mark, style) = @painted_cell(column, row, upper, lower)
      Tile { mark, style, halves: [upper, lower] }
    }
    :ink => {
      (mark, style) = @inked_cell(@pixel(x, heights, sight))
      Tile { mark, style }
    }
  }
}

fn Painter.painted_cell(self, column: Int, row: Int, upper: Pixel, lower: Pixel) -> (Str, Style) {
  is_uniform = upper.sight == lower.sight and not (upper.is_cracked or lower.is_cracked)
  chance = speckle(0, @camera.left + column, @camera.top - row)
  if is_uniform and @texture(upper.sight, chance) is some(mark) {
    color = upper.color.contrasting(45).color()
    return (mark, Style { color, background: upper.color.color() })
  }

  if upper.color == lower.color { return (" ", Style { background: upper.color.color() }) }
  ("▀", Style { color: upper.color.color(), background: lower.color.color() })
}

fn Painter.inked_cell(self, pixel: Pixel) -> (Str, Style) {
  if pixel.is_cracked { return ("|", Style { bold: true }) }
  match pixel.sight {
    :air => (" ", Style {})
    :sea => ("~", Style { color: :blue })
    :grass => ("\"", Style { color: :green })
    :rock(index) => {
      rock = @history.column.beds[index].rock
      is_faded = @spotlight is some(lit) and lit != index
      match rock.kind {
        :common => (ink_mark(rock), Style { dim: true })
        :marker => (ink_mark(rock), Style { bold: not is_faded })
        :shell_bed if is_faded => ("o", Style {})
        :shell_bed => (ink_mark(rock), Style { color: :yellow, bold: true })
      }
    }
  }
}

fn Painter.pixel(self, x: Int, heights: Span, sight: fn(Point) -> Sight) -> Pixel {
  proved require heights.low < heights.high

  // A pixel shows something that's in sight within it, and from close by what's at its center.
  claim is_in_sight(result.sight, x, heights, sight)
  claim if heights.high - heights.low <= 20 {
    result.sight == sight(Point { x, y: heights.middle() })
  }

  // No bed lends it any color, unless that bed is in sight within it too.
  claim before Painter.bed_color(_, index) { is_in_sight(:rock(index), x, heights, sight) }

  center = Point { x, y: heights.middle() }
  (seen, color) = if heights.size() <= sharp_height {
    at_center = sight(center)
    (at_center, @color_of(at_center, center))
  } else {
    @from_afar(center, heights, sight)
  }

  is_cracked =
    seen is :rock(_) | :grass and @history.is_near_fault(center, @camera.cell_width.ceil_div(2))
  Pixel { sight: seen, color: shaded(color, is_cracked), is_cracked }
}

fn shaded(color: Rgb, is_cracked: Bool) -> Rgb {
  if is_cracked { color.toward(palette.black, 55) } else { color }
}

spec fn is_in_sight(seen: Sight, x: Int, heights: Span, sight: fn(Point) -> Sight) -> Bool {
  any y in heights.low..heights.high { sight(Point { x, y }) == seen }
}

// For a pixel that's tall enough to miss a bed. Common ones blur together, while a marker or
// a shell bed takes the whole of the pixel that its middle is in, so that it stays a fine line.
// A shell bed comes before a marker there, and the one in the spotlight before any other.
fn Painter.from_afar(
  self,
  center: Point,
  heights: Span,
  sight: fn(Point) -> Sight,
) -> (Sight, Rgb) {
  proved require heights.has(center.y)
  claim is_in_sight(result.0, center.x, heights, sight)
  claim before Painter.bed_color(_, index) { is_in_sight(:rock(index), center.x, heights, sight) }

  seen = sight(center)
  lift = center.y - @history.origin(center).y
  beds = @history.column.beds
  var blur = palette.black, blurred = 0, standout: Size? = none
  for index in beds.partition_point(bed => bed.top + lift <= heights.low)..beds.size {
    invariant if standout is some(found) { is_in_sight(:rock(found), center.x, heights, sight) }

    bed = beds[index]
    part = Span { low: max(bed.base + lift, heights.low), high: min(bed.top + lift, heights.high) }
    if part.size() <= 0 { break }
    is_vivid = bed.rock.is_vivid()
    matters = if is_vivid {
      @history.has_level_within(bed.middle(), center, heights)
    } else {
      seen is :rock(_) and heights.size() > blur_height
    }

    shows = matters
      and (seen == :rock(index) or sight(Point { ..center, y: part.middle() }) == :rock(index))
    if not shows { continue }
    if not is_vivid {
      blurred += part.size()
      blur = blur.toward(@bed_color(index), 100 * part.size() / blurred)
    } else if standout is none or (bed.rock.kind is :shell_bed and standout != @spotlight) {
      standout = index
    }
  }

  if standout is some(index) { return (:rock(index), @bed_color(index)) }
  (seen, if blurred > 0 { blur } else { @color_of(seen, center) })
}

fn Painter.color_of(self, seen: Sight, point: Point) -> Rgb {
  match seen {
    :air => {
      row_height = point.y.floor_div(@camera.cell_height) * @camera.cell_height
      palette.low_sky.toward(palette.high_sky, (row_height * 100 / cliff_height).clamp(0, 100))
    }
    :sea => palette.sea
    :grass => {
      tufts = bumps(1, point.x, point.y, 5 * @camera.cell_width, 2 * @camera.cell_height)
      color = palette.dark_grass.toward(palette.light_grass, tufts / 200 * 20)
      if @meadow.has(point.x) { color.toward(palette.meadow_grass, 55) } else { color }
    }
    :rock(index) => @bed_color(index)
  }
}

fn Painter.bed_color(self, index: Size) -> Rgb {
  rock = @history.column.beds[index].rock
  if @spotlight is none or @spotlight == index { return rock_color(rock) }
  rock_color(rock).toward(palette.shadow, if rock.kind is :shell_bed { 62 } else { 42 })
}

// Returns the mark for a cell that shows just one thing. `chance` scatters them.
fn Painter.texture(self, seen: Sight, chance: Int) -> Str? {
  is_close = @camera.shows_grain()
  match seen {
    :air => none
    :sea => if chance < 250 { "~" } else { none }
    :grass => if is_close and chance < 50 {
      "\""
    } else if is_close and chance < 100 {
      ","
    } else {
      none
    }
    :rock(index) => {
      density = if @camera.cell_height < foot { 600 } else { 330 }
      if is_close and chance < density {
        grain_mark(@history.column.beds[index].grain)
      } else {
        none
      }
    }
  }
}

// With no spotlight, nothing tells two beds of the same rock and grain apart, such as the seam and
// a look-alike.
pub proof fn like_beds_are_drawn_alike(
  painter: Painter,
  one: Size,
  other: Size,
  pixel: Pixel,
  chance: Int,
) {
  spec beds = painter.history.column.beds

  require painter.spotlight is none, one < beds.size, other < beds.size
  require beds[one].rock == beds[other].rock, beds[one].grain == beds[other].grain

  claim painter.bed_color(one) == rock_color(beds[one].rock)
    and painter.bed_color(one) == painter.bed_color(other)
  claim painter.texture(:rock(one), chance) == painter.texture(:rock(other), chance)
  claim painter.inked_cell(Pixel { ..pixel, sight: :rock(one) })
    == painter.inked_cell(Pixel { ..pixel, sight: :rock(other) })
}
