// The colors and marks that things are drawn with.
import extra/tui
import ./rock { Grain, Rock }

pub data Rgb { red: u8, green: u8, blue: u8 }

pub fn rgb(hex: u32) -> Rgb {
  Rgb { red: u8.wrap(hex >> 16), green: u8.wrap(hex >> 8), blue: u8.wrap(hex) }
}

pub fn Rgb.color(self) -> tui.Color { :rgb(@red, @green, @blue) }

// Returns the color that's `percent` of the way from this one to `other`.
pub fn Rgb.toward(self, other: Rgb, percent: Int) -> Rgb {
  require 0 <= percent <= 100

  Rgb {
    red: blend(@red, other.red, percent),
    green: blend(@green, other.green, percent),
    blue: blend(@blue, other.blue, percent),
  }
}

fn blend(from: Int, to: Int, percent: Int) -> u8 { u8(from + (to - from) * percent / 100) }

// Returns a shade of this color that can be read against it.
pub fn Rgb.contrasting(self, percent: Int) -> Rgb {
  is_dark = Int(@red) + 2 * Int(@green) + @blue < 340
  @toward(if is_dark { white } else { black }, percent)
}

pub const black = rgb(0x000000)
pub const white = rgb(0xffffff)
pub const shadow = rgb(0x4a4642)
pub const low_sky = rgb(0xb4d7f5)
pub const high_sky = rgb(0x87b4f0)
pub const sea = rgb(0x24597f)

// Duller greens than these turn gray on a terminal with 256 colors, and so do duller dark markers.
// Greens with any more red in them turn olive.
pub const dark_grass = rgb(0x226414)
pub const light_grass = rgb(0x2e881e)
pub const meadow_grass = rgb(0x6cd828)

// Common rocks are drab, so that markers stand out.
pub table rock_color(rock: Rock) -> Rgb {
  :sandstone    => rgb(0xc4a378)
  :siltstone    => rgb(0x96795c)
  :mudstone     => rgb(0x935f4e)
  :shale        => rgb(0x60626b)
  :limestone    => rgb(0xbdb9aa)
  :marl         => rgb(0x8f9190)
  :coal         => rgb(0x121214)
  :ash          => rgb(0xffffff)
  :ironstone    => rgb(0xe8701c)
  :blue_clay    => rgb(0x4a7fe0)
  :jasper       => rgb(0xcc1f32)
  :salt         => rgb(0xf7a8c8)
  :puddingstone => rgb(0xa35cc9)
  :copper_slate => rgb(0x2cc7b8)
  :lava         => rgb(0x5f0a50)
  :flint        => rgb(0x141e78)
  :shell_bed    => rgb(0xffd530)
}

pub table grain_mark(grain: Grain) -> Str {
  :massive      => "·"
  :laminated    => "─"
  :rippled      => "~"
  :cross_bedded => "/"
  :burrowed     => "¦"
  :gritty       => ":"
  :ammonites    => "@"
}

// Half-cell pixels need many colors. A terminal that lacks them gets a drawing made of letters.
pub type Medium = paint | ink

// Markers are capitals, so that they stand out.
pub table ink_mark(rock: Rock) -> Str {
  :sandstone    => "."
  :siltstone    => ":"
  :mudstone     => "-"
  :shale        => "="
  :limestone    => "+"
  :marl         => "_"
  :coal         => "C"
  :ash          => "A"
  :ironstone    => "I"
  :blue_clay    => "B"
  :jasper       => "J"
  :salt         => "S"
  :puddingstone => "P"
  :copper_slate => "K"
  :lava         => "L"
  :flint        => "F"
  :shell_bed    => "@"
}

expect black.toward(white, 50) == rgb(0x7f7f7f) and black.toward(white, 100) == white

test "no two rocks have the same color or letter, and no two grains the same mark" {
  expect Set.of(Rock.all.map(rock => rock_color(rock))).size == Rock.all.size
  expect Set.of(Rock.all.map(rock => Text(ink_mark(rock)))).size == Rock.all.size
  expect Set.of(Grain.all.map(grain => Text(grain_mark(grain)))).size == Grain.all.size
}
