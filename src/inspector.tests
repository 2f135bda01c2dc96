// Holds a drawn column of cells against what's in sight at every inch of its height.
import extra/tui { Color }
import ./camera { Camera }
import ./cliff { Sight }
import ./history { History }
import ./palette { Medium, Rgb, black, grain_mark, ink_mark, rock_color, shadow }
import ./screen { Cell }
import ./units { Point, Span, foot }

pub data Inspector {
  medium: Medium,
  camera: Camera,
  history: read History,
  spotlight: Size? = none,
}

// One pixel of the screen, and what's really in sight at each inch of it, from the bottom up.
data Patch { cell: Cell, color: Color, center: Point, heights: Span, sights: List<Sight> }

// Returns all that's wrong with the column. `cells` go from the top row down, and those that a sign
// covers are passed over.
pub fn Inspector.errors(self, column: Int, cells: [Cell], sight: fn(Point) -> Sight) -> List<Text> {
  x = @camera.x_of(column)
  var patches = List<Patch>()
  for row, cell in reverse cells {
    whole = @camera.heights_of(row)
    (lower, upper) = (Span { ..whole, high: whole.middle() }, Span { ..whole, low: whole.middle() })
    top_color = if cell.mark == "▀" { cell.style.color } else { cell.style.background }
    var parts: List<(Span, Color)> = [(lower, cell.style.background), (upper, top_color)]
    if @medium is :ink { parts = [(whole, top_color)] }
    for (heights, color) in parts {
      sights = List.filled_by(heights.size(), up => sight(Point { x, y: heights.low + up }))
      patches.push(Patch { cell, color, center: Point { x, y: heights.middle() }, heights, sights })
    }
  }

  wrong = patches.filter(patch => not (patch.cell.style.reverse or @is_true(patch)))
  lost = List.filled_by(@history.column.beds.size, bed => bed).filter(bed => @is_lost(bed, patches))
  wrong.map(patch => @describe(patch)) + lost.map(bed => "bed {bed} is lost at {x}, by {@camera}")
}

fn Inspector.describe(self, patch: Patch) -> Text {
  "{patch.cell.mark} in {patch.color} at {patch.center}, over {Set.of(patch.sights).keys()}, by {@camera}"
}

// Whether the pixel shows what's at its center, or from afar a vivid bed that's bare within it.
fn Inspector.is_true(self, patch: Patch) -> Bool {
  at_center = patch.sights[patch.center.y - patch.heights.low]
  if patch.heights.size() <= 20 { return @shows(patch, at_center) }
  beds = Set.of(patch.sights.filter_map(seen => if seen is :rock(bed) { bed } else { none })).keys()
  @shows(patch, at_center)
    or beds.any(bed => @is_vivid(bed) and @shows(patch, :rock(bed)))
    or (patch.heights.size() > 2 * foot
      and at_center is :rock(_)
      and @is_blend(patch, beds.filter(bed => not @is_vivid(bed))))
}

// A vivid bed that's bare right through has to be drawn, however thin it is beside a pixel, unless
// it has to share one with another vivid bed, a sign or a fault.
fn Inspector.is_lost(self, bed: Size, patches: [Patch]) -> Bool {
  if not @is_vivid(bed) { return false }
  own = patches.filter(patch => patch.sights.has(:rock(bed)))
  inches = own.sum(patch => patch.sights.count(seen => seen == :rock(bed)))

  // Rounding can take an inch from each side of it.
  inches >= @history.column.beds[bed].thickness() - 2
    and not own.any(patch => @is_crowded(patch, bed) or @shows(patch, :rock(bed)))
}

fn Inspector.is_crowded(self, patch: Patch, bed: Size) -> Bool {
  (bottom, top) = (
    Point { ..patch.center, y: patch.heights.low },
    Point { ..patch.center, y: patch.heights.high },
  )
  patch.cell.style.reverse
    or patch.sights.any(seen => seen is :rock(other) and other != bed and @is_vivid(other))
    or @history.block_at(bottom) != @history.block_at(top)
}

fn Inspector.is_vivid(self, bed: Size) -> Bool {
  @history.column.beds[bed].rock.kind is not :common
}

fn Inspector.is_faded(self, bed: Size) -> Bool { @spotlight is not none and @spotlight != bed }

// A fault is drawn in the pixel that it passes through, at the height of that pixel's center.
fn Inspector.is_cracked(self, patch: Patch) -> Bool {
  reach = (@camera.cell_width + 1) / 2
  @history.faults().any(fault => -reach <= patch.center.x - fault.x_at(patch.center.y) < reach)
}

fn Inspector.shows(self, patch: Patch, seen: Sight) -> Bool {
  match @medium {
    :ink => patch.cell.mark == @letter(patch, seen)
    :paint => @has_color_of(patch, seen) and @has_mark_of(patch, seen)
  }
}

fn Inspector.letter(self, patch: Patch, seen: Sight) -> Str {
  if @is_cracked(patch) and seen is :grass | :rock(_) { return "|" }
  match seen {
    :air => " "
    :sea => "~"
    :grass => "\""
    :rock(bed) => {
      rock = @history.column.beds[bed].rock
      if rock is :shell_bed and @is_faded(bed) { "o" } else { ink_mark(rock) }
    }
  }
}

fn Inspector.has_color_of(self, patch: Patch, seen: Sight) -> Bool {
  match seen {
    :air => is_between(patch.color, [palette.low_sky, palette.high_sky])
    :sea => patch.color == palette.sea.color()
    :grass => {
      greens = [palette.dark_grass, palette.light_grass, palette.meadow_grass]
      is_between(patch.color, greens.map(green => @shaded(patch, green)))
        and patch.color is :rgb(red, green, blue)
        and green > red
        and red > blue
    }
    :rock(bed) => patch.color == @shaded(patch, @color_of(bed)).color()
  }
}

fn Inspector.has_mark_of(self, patch: Patch, seen: Sight) -> Bool {
  mark = patch.cell.mark
  mark == " " or mark == "▀" or match seen {
    :air => false
    :sea => mark == "~"
    :grass => mark == "\"" or mark == ","
    :rock(bed) =>
      @camera.cell_width <= 6 * foot and mark == grain_mark(@history.column.beds[bed].grain)
  }
}

fn Inspector.is_blend(self, patch: Patch, beds: [Size]) -> Bool {
  @medium is :paint
    and (patch.cell.mark == " " or patch.cell.mark == "▀")
    and is_between(patch.color, beds.map(bed => @shaded(patch, @color_of(bed))))
}

fn Inspector.color_of(self, bed: Size) -> Rgb {
  rock = @history.column.beds[bed].rock
  rock_color(rock)
    .toward(shadow, if not @is_faded(bed) { 0 } else if rock is :shell_bed { 62 } else { 42 })
}

fn Inspector.shaded(self, patch: Patch, color: Rgb) -> Rgb {
  if @is_cracked(patch) { color.toward(black, 55) } else { color }
}

// Whether these colors could be mixed to give this one.
fn is_between(color: Color, mix: [Rgb]) -> Bool {
  :rgb(red, green, blue) = color else return false
  is_among(red, mix.map(one => one.red))
    and is_among(green, mix.map(one => one.green))
    and is_among(blue, mix.map(one => one.blue))
}

fn is_among(value: u8, others: [u8]) -> Bool {
  others.any(low => low <= value) and others.any(high => value <= high)
}
