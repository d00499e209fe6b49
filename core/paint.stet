// Paints a view. Each part of the picture, and each row, is a band of lines that one core works out
// and paints.

part paint/frame, paint/lines, paint/marks, paint/terms, proofs/paint

import masks
import parallel
import ./census { support_of }
import ./cover { Cover }
import ./depth { Depth }
import ./differences { Differences, is_in_line, is_boldness }
import ./picture {
  Color, Picture, Rectangle, blend, glyph_height, glyph_width, has_column, is_mix, text_width,
}
import ./reads { Base, Change, gap_kind, is_insertion, kind_count, long_insertion_kind }
import ./stored { Span, StoredEdit }
import ./style {
  Band, Colors, Style, band_at, header, margin, ruler_height, summary_height, text_line,
}
import ./track { blank, matching }
import ./view { Line, batch_size, is_shown, look_ahead, padding }
import ./window { Range, Scale }

// The reference's letters from `start` on, in either case. It can be just the part that's on show.
pub data Reference { letters: [u8], start: u32 = 0 }

// What to paint. `shown` is the rows in the stack, from the top.
internal data Scene {
  cover: read Cover,
  differences: read Differences,
  scale: Scale,
  shown: List<Int>,
  sorted_at: Int?,
  depths: List<Depth>,
  summary: Line,
  left_out: Int,
}

// Each kind of change at each boldness, from 0 to 100 percent.
type Palette = [[Color; 101]; kind_count]

type Painter {
  scene: read Scene,
  scale: Scale,
  style: Style,
  palette: Palette,
  // The highest depth in the window.
  peak: Int,
}
  claim every kind in 0..kind_count {
    every percent in 0..101 {
      is_mix(
        @palette[kind][percent],
        color_of_kind(@style.colors, kind),
        @style.colors.matching,
        percent,
      )
    }
  }

internal fn paint(scene: Scene, reference: Reference, style: Style) -> Picture {
  proved require scene.cover.placed == scene.differences.ranking.placed
  proved require scene.summary.shows(scene.differences.ranking, [], none, scene.scale)
  claim result.width == scene.scale.width
  claim result.height == style.picture_height(scene.shown.size)
  claim if is_unlettered(scene.scale) {
    is_stack_painted(
      scene.differences, scene.cover.reads, scene.shown, style, scene.scale, result.pixels,
    )
  }

  painter = Painter.new(scene, style)
  (width, row_count) = (scene.scale.width, scene.shown.size)
  height = style.picture_height(row_count)
  bounds = style.band_bounds(width, row_count)

  // A list of zeros is the quickest to make, and every band paints all of its own pixels.
  var pixels = List.filled(bounds[bounds.size - 1], Color(0))
  parallel.parts(edit pixels, bounds, (index, edit band) => {
    invariant every done in 0..index {
      painter.has_band(band_at(done, row_count), pixels[bounds[done]..bounds[done + 1]])
    }

    painter.band(edit band, band_at(index, row_count), reference)
  })

  proof if is_unlettered(scene.scale) { bands_make_the_stack(painter, bounds, pixels) }
  Picture.new(width, height, pixels)
}

fn Painter.band(self, edit pixels: [Color], band: Band, reference: Reference) {
  proved require @scene.cover.placed == @scene.differences.ranking.placed
  proved require @scene.summary.shows(@scene.differences.ranking, [], none, @scale)
  proved require if band is :row(index) { 0 <= index < @scene.shown.size }
  claim @has_band(band, pixels)

  match band {
    :ruler => @ruler(edit pixels)
    :graph => @graph(edit pixels)
    :summary => @summary(edit pixels)
    :reference => {
      @reference(edit pixels, reference)
      @sort_mark(edit pixels)
    }
    :row(index) => @row(edit pixels, index)
    :footer => @footer(edit pixels)
  }
}

simd fn Painter.new(scene: Scene, style: Style) -> Painter {
  claim identical(result.scene, scene) and result.scale == scene.scale and result.style == style

  var palette: Palette = [[0; 101]; kind_count], peak = 0
  for kind in 0..kind_count {
    color = style.colors.of(u8(kind))
    for percent in 0..101 {
      palette[kind][percent] = blend(color, style.colors.matching, percent)
    }
  }

  for depth in scene.depths { peak = max(peak, depth.highest) }
  Painter { scene, scale: scene.scale, style, palette, peak }
}

fn Painter.fill(self, edit band: [Color], columns: Range, top: Int, bottom: Int, color: Color) {
  area = Rectangle { left: columns.start, top, right: columns.end, bottom }
  picture.fill(edit band, @scale.width, area, color)
}

// The kind of the difference that has won a column.
inline fn Painter.kind_at(self, line: Line, x: Int) -> u8 {
  @scene.differences.kind_of(line.winners[x], line.kinds[x])
}

fn Painter.letters_share_pixels(self) -> Bool { @scale.letter_count() > @scale.width }

fn Painter.has_room_for_letters(self, height: Int) -> Bool {
  @scale.width / @scale.letter_count() - @scale.slot > glyph_width and height >= glyph_height + 2
}

fn Painter.write_base(self, edit band: [Color], base: Int, cell: Range, height: Int, color: Color) {
  (left, top) = ((cell.start + cell.end - glyph_width) / 2, (height - glyph_height) / 2)
  picture.write(edit band, @scale.width, left, top, ["ACGTN"[base]], color)
}
