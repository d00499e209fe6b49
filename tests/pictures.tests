// Draws pictures for the other tests, and picks out parts of them.

import pileup { Color, Colors, Picture, Reference, Style, Window }
import ./samples { Read, pileup_of }

pub const colors = Colors {}

// Some of those default colors are spelled out, so that a change to one fails a test.
pub const purple: Color = 0x9333ea
pub const red: Color = 0xdc2626
pub const black: Color = 0x111827
pub const gray: Color = 0xd5d9df
pub const white: Color = 0xffffff

// 30% of the way from gray to red.
pub const pale_red: Color = 0xd7a3a7

// Ten letters share each pixel.
pub const wide = Window { start: 0, end: 1000, width: 100 }

pub type RowHeight = u16 where 1 <= it <= 12

pub fn draw(
  sample: [Read],
  window: Window = wide,
  style: Style = Style {},
  reference: Reference = Reference { letters: "" },
) -> Picture {
  pileup_of(sample).draw(window, reference, style)
}

// The pixels of the lines from `top` up to, but not including, `bottom`.
pub fn pixels_between(picture: Picture, top: Int, bottom: Int) -> List<Color> {
  copy picture.pixels[top * picture.width..bottom * picture.width]
}

// The pixels above the depth graph.
pub fn ruler_of(picture: Picture) -> List<Color> {
  pixels_between(picture, 0, Style {}.graph_top())
}

// The pixels below the stack.
pub fn footer_of(picture: Picture) -> List<Color> {
  pixels_between(picture, picture.height - 11, picture.height)
}

pub fn columns_with(color: Color, line: [Color]) -> List<Int> {
  List.filled_by(line.size, x => x).filter(x => line[x] == color)
}
