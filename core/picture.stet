// A grid of pixels, with rectangles and a little text to draw on it.

import masks
import ./png

// Red, green and blue, as 0xRRGGBB.
pub type Color = u32 where it <= 0xff_ffff

// The pixels go from left to right, and then from top to bottom.
pub type Picture {
  pub readonly width: Size,
  pub readonly height: Size,
  pub readonly pixels: List<Color>,
} where pixels.size == width * height

internal fn Picture.new(width: Size, height: Size, take pixels: List<Color>) -> Picture {
  Picture { width, height, pixels }
}

pub fn Picture.line(self, y: Int) -> [Color] {
  require 0 <= y < @height

  @pixels.chunk(y, @width)
}

// Returns four bytes for each pixel, as a canvas or a texture takes them.
pub fn Picture.rgba(self) -> List<u8> {
  var bytes = List.filled(4 * @pixels.size, u8(0))
  bytes.parallel_chunks(4 * pixels_per_job, (at, edit part) => {
    put_rgba(@pixels[at / 4..(at + part.size) / 4], edit part)
  })

  bytes
}

const pixels_per_job = 1 << 14

simd fn put_rgba(pixels: [Color], edit bytes: [u8]) {
  require bytes.size == 4 * pixels.size

  for at, color in pixels { bytes.store_le32(4 * at, ((color << 8) | 0xff).swap_bytes()) }
}

// Returns the contents of a PNG file.
pub fn Picture.png(self) -> List<u8> { png.encode(self) }

// The functions below draw on a band of whole lines, so that cores can paint their own bands.

// `right` and `bottom` are just outside the rectangle.
internal data Rectangle { left: Int, top: Int, right: Int, bottom: Int }

internal fn fill(edit band: [Color], width: Int, area: Rectangle, color: Color) {
  require 0 <= area.left <= area.right <= width
  claim every at, pixel in band {
    area.top * width <= at < area.bottom * width or pixel == (old band)[at]
  }

  for y in area.top..area.bottom { band.chunk(y, width)[area.left..area.right].fill(color) }
}

// Fills these columns from the top of the band to the bottom.
internal fn fill_columns(edit band: [Color], width: Int, columns: [u32], color: Color) {
  proved require width > 0
  claim every y in 0..band.size / width {
    is_filled(old band, band, y * width, width, columns, color)
  }

  for y in 0..band.size / width { fill_pixels(edit band.chunk(y, width), columns, color) }
}

inline fn fill_pixels(edit pixels: [Color], columns: [u32], color: Color) {
  claim is_filled(old pixels, pixels, 0, pixels.size, columns, color)

  for x in columns { pixels[x] = color }
}

internal spec fn has_column(columns: [u32], x: Int) -> Bool {
  any each in columns { each == x }
}

// In the line that begins at `at`, just these columns have changed, to this color.
internal spec fn is_filled(
  before: [Color],
  after: [Color],
  at: Int,
  width: Int,
  columns: [u32],
  color: Color,
) -> Bool {
  opaque

  0 <= at <= before.size - width and after.size == before.size and every x in 0..width {
    after[at + x] == if has_column(columns, x) { color } else { before[at + x] }
  }
}

// Line `y` of the band has these pixels.
internal spec fn has_line(band: [Color], y: Int, pixels: [Color]) -> Bool {
  at = y * pixels.size
  0 <= at <= band.size - pixels.size and every x, pixel in pixels { band[at + x] == pixel }
}

// Copies the first line to each of the others.
internal fn repeat_line(edit band: [Color], width: Int) {
  claim if width > 0 {
    every y in 0..band.size / width { has_line(band, y, (old band).first_items(width)) }
  }

  for y in 1..band.size / width { band.copy_items(0, y * width, width) }
}

// Its red, its green and its blue are each `percent` of the way from the base's to the color's.
internal spec fn is_mix(mixed: Color, color: Color, base: Color, percent: Int) -> Bool {
  opaque

  claim if percent == 100 and result { mixed == color }

  is_part_mixed(mixed % 0x100, color % 0x100, base % 0x100, percent)
    and is_part_mixed(mixed / 0x100 % 0x100, color / 0x100 % 0x100, base / 0x100 % 0x100, percent)
    and is_part_mixed(mixed / 0x1_0000, color / 0x1_0000, base / 0x1_0000, percent)
}

spec fn is_part_mixed(mixed: Int, color: Int, base: Int, percent: Int) -> Bool {
  mixed == (color * percent + base * (100 - percent)) / 100
}

// Mixes `percent` of one color with the rest of another.
internal fn blend(color: Color, base: Color, percent: Int) -> Color {
  require 0 <= percent <= 100
  claim is_mix(result, color, base, percent)

  red = blend_part(color >> 16, base >> 16, percent)
  green = blend_part((color >> 8) & 0xff, (base >> 8) & 0xff, percent)
  blue = blend_part(color & 0xff, base & 0xff, percent)
  red * 0x1_0000 + green * 0x100 + blue
}

inline fn blend_part(color: u32, base: u32, percent: Int) -> u32 {
  proved require color <= 0xff, base <= 0xff, 0 <= percent <= 100
  claim result <= 0xff and is_part_mixed(result, color, base, percent)

  u32((Int(color) * percent + Int(base) * (100 - percent)) / 100)
}

internal const glyph_width = 5
internal const glyph_height = 7

internal fn text_width(text: [u8]) -> Int { text.size * (glyph_width + 1) - 1 }

// All of the text has to fit in the band, since part of a number would read as a different one.
internal fn write(edit band: [Color], width: Int, left: Int, top: Int, text: [u8], color: Color) {
  require 0 <= left <= width - text_width(text), 0 <= top, (top + glyph_height) * width <= band.size

  for at, symbol in text {
    for y, bits in glyph(symbol) {
      var rest = u64(bits)
      while rest != 0 {
        column = left + at * (glyph_width + 1) + glyph_width - 1 - masks.first_set_bit(rest)
        rest = masks.clear_first_set_bit(rest)
        band[(top + y) * width + column] = color
      }
    }
  }
}

// Only the symbols that a pileup needs. Each number is a line of pixels, from the top.
table glyph(symbol: u8) -> [u8; 7] {
  ' '  => [0b00000, 0b00000, 0b00000, 0b00000, 0b00000, 0b00000, 0b00000]
  ','  => [0b00000, 0b00000, 0b00000, 0b00000, 0b00100, 0b00100, 0b01000]
  '0'  => [0b01110, 0b10001, 0b10011, 0b10101, 0b11001, 0b10001, 0b01110]
  '1'  => [0b00100, 0b01100, 0b00100, 0b00100, 0b00100, 0b00100, 0b01110]
  '2'  => [0b01110, 0b10001, 0b00001, 0b00010, 0b00100, 0b01000, 0b11111]
  '3'  => [0b11110, 0b00001, 0b00001, 0b01110, 0b00001, 0b00001, 0b11110]
  '4'  => [0b00010, 0b00110, 0b01010, 0b10010, 0b11111, 0b00010, 0b00010]
  '5'  => [0b11111, 0b10000, 0b11110, 0b00001, 0b00001, 0b10001, 0b01110]
  '6'  => [0b00110, 0b01000, 0b10000, 0b11110, 0b10001, 0b10001, 0b01110]
  '7'  => [0b11111, 0b00001, 0b00010, 0b00100, 0b01000, 0b01000, 0b01000]
  '8'  => [0b01110, 0b10001, 0b10001, 0b01110, 0b10001, 0b10001, 0b01110]
  '9'  => [0b01110, 0b10001, 0b10001, 0b01111, 0b00001, 0b00010, 0b01100]
  'A'  => [0b01110, 0b10001, 0b10001, 0b11111, 0b10001, 0b10001, 0b10001]
  'C'  => [0b01110, 0b10001, 0b10000, 0b10000, 0b10000, 0b10001, 0b01110]
  'D'  => [0b11110, 0b10001, 0b10001, 0b10001, 0b10001, 0b10001, 0b11110]
  'E'  => [0b11111, 0b10000, 0b10000, 0b11110, 0b10000, 0b10000, 0b11111]
  'G'  => [0b01110, 0b10001, 0b10000, 0b10111, 0b10001, 0b10001, 0b01111]
  'H'  => [0b10001, 0b10001, 0b10001, 0b11111, 0b10001, 0b10001, 0b10001]
  'M'  => [0b10001, 0b11011, 0b10101, 0b10101, 0b10001, 0b10001, 0b10001]
  'N'  => [0b10001, 0b11001, 0b11001, 0b10101, 0b10011, 0b10011, 0b10001]
  'O'  => [0b01110, 0b10001, 0b10001, 0b10001, 0b10001, 0b10001, 0b01110]
  'P'  => [0b11110, 0b10001, 0b10001, 0b11110, 0b10000, 0b10000, 0b10000]
  'R'  => [0b11110, 0b10001, 0b10001, 0b11110, 0b10100, 0b10010, 0b10001]
  'S'  => [0b01111, 0b10000, 0b10000, 0b01110, 0b00001, 0b00001, 0b11110]
  'T'  => [0b11111, 0b00100, 0b00100, 0b00100, 0b00100, 0b00100, 0b00100]
  else => [0b11111, 0b10001, 0b10001, 0b10001, 0b10001, 0b10001, 0b11111]
}
