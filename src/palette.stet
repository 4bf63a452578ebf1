// The colors of the map.
import colors { ColorSupport }
import extra/tui { Color, Style }
import ./valley { Ground }

pub data Rgb { red: u8, green: u8, blue: u8 }

fn rgb(red: u8, green: u8, blue: u8) -> Rgb { Rgb { red, green, blue } }

const black = rgb(0, 0, 0)
const white = rgb(255, 255, 255)

pub fn Rgb.color(self) -> Color { :rgb(@red, @green, @blue) }

pub fn Rgb.mixed_with(self, other: Rgb, percent: Int) -> Rgb {
  rgb(
    mix(@red, other.red, percent),
    mix(@green, other.green, percent),
    mix(@blue, other.blue, percent),
  )
}

fn mix(from: Int, to: Int, percent: Int) -> u8 { u8(from + (to - from) * percent / 100) }

// A style for writing on this color. At a `contrast` of 100, the text is black or white.
pub fn Rgb.as_background(self, contrast: Int) -> Style {
  is_light = 3 * Int(@red) + 6 * Int(@green) + @blue > 1100
  ink = @mixed_with(if is_light { black } else { white }, contrast)
  Style { color: ink.color(), background: @color() }
}

// How the map is painted on terminals of each kind. With 16 colors, a faint symbol would round to
// the color behind it and vanish.
pub type Paint = in_color(symbol_contrast: Int) | in_shades

pub table paint_for(support: ColorSupport) -> Paint {
  :true_color or :ansi256 => :in_color(35)
  :ansi16                 => :in_color(100)
  :no_color or :plain     => :in_shades
}

pub table ground_color(ground: Ground) -> Rgb {
  :soil   => rgb(214, 184, 128)
  :gravel => rgb(178, 156, 120)
  :rock   => rgb(134, 124, 114)
}

// Colors come in bands, whose edges read as contour lines.
pub const band_count = 32
pub type Band = Int where 0 <= it < band_count

// A scale runs from 0 to `top` decimeters. It's the same all game, so a color keeps its meaning.
// Depth runs past `depth.deepest` to 80 m, so that each band is 2.5 m and the legend's labels fall
// on 20, 40 and 60 m.
pub table Scale | top: Int {
  depth         | 800
  uncertainty   | 320
}

// Shallow water is blue and deep water is brown. What's known is bright and the unknown is dark.
table color_stops(scale: Scale) -> [Rgb; 6] {
  :depth       => [rgb(10, 50, 190), rgb(45, 170, 230), rgb(150, 220, 150), rgb(235, 205, 115), rgb(195, 120, 60), rgb(105, 50, 35)]
  :uncertainty => [rgb(255, 250, 205), rgb(252, 165, 110), rgb(215, 75, 110), rgb(125, 40, 130), rgb(50, 22, 90), rgb(12, 10, 35)]
}

pub fn Scale.band_of(self, decimeters: F64) -> Band {
  (decimeters * F64(band_count) / F64(@top)).floor().to_int_clamped(0, band_count - 1)
}

pub fn Scale.color_of(self, band: Band) -> Rgb {
  stops = color_stops(self)
  percent = (2 * band + 1) * (stops.size - 1) * 100 / (2 * band_count)
  stops[percent / 100].mixed_with(stops[percent / 100 + 1], percent % 100)
}

// Stands in for a band's color where there are none. Shallow or well known ground is solid.
pub fn shade_of(band: Band) -> Str {
  shades = ["█", "▓", "▒", "░", ":", " "]
  shades[band * shades.size / band_count]
}

expect [0.0, 24.9, 25.0, 800.0].map(value => Scale.depth.band_of(value)) == [0, 0, 1, 31]

test "every band of both scales has a color of its own" {
  var seen = Set<Rgb>()
  for scale in Scale.all {
    for band in 0..band_count { expect seen.add(scale.color_of(band)) }
  }
}

test "shallow water is blue and deep water is brown" {
  (shallow, deep) = (Scale.depth.color_of(0), Scale.depth.color_of(band_count - 1))
  expect shallow.blue > shallow.green > shallow.red and deep.red > deep.green > deep.blue
}

test "the less certain a plot is, the darker its color and the thinner its shade" {
  colors = List.filled_by(band_count, band => Scale.uncertainty.color_of(band))
  expect colors.map(color => -Int(color.red) - color.green - color.blue).is_sorted()

  var shades = List.filled_by(band_count, band => shade_of(band))
  shades.dedup()
  expect shades.join("") == "█▓▒░: "
}
