// How a picture looks, as far as a caller can choose.

part layout

import ./picture { Color, glyph_height }
import ./reads { gap_kind, is_insertion }

pub data Colors {
  // In the order of Base: A, C, G, T and N.
  bases: [Color; 5] = [0x16a34a, 0x2563eb, 0xe08600, 0xdc2626, 0x64748b],
  gap: Color = 0x111827,
  insertion: Color = 0x9333ea,
  matching: Color = 0xd5d9df,
  depth: Color = 0x8b95a5,
  text: Color = 0x374151,
  background: Color = 0xffffff,
}

// Heights are in pixels. A row of three or more leaves its last line blank.
pub data Style {
  row_height: u16 where it > 0 = 10,
  graph_height: u16 where it > 0 = 60,
  colors: Colors = Colors {},
}

internal fn Colors.of(self, kind: u8) -> Color {
  if kind == gap_kind { @gap } else if is_insertion(kind) { @insertion } else { @bases[kind] }
}
