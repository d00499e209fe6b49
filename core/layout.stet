// Where each part of a picture goes.

part of style

internal const text_line = glyph_height + 4
internal const ruler_height = text_line + 5
internal const summary_height = 9
internal const margin = 3

// Where the depth graph's first line of pixels is.
pub fn Style.graph_top(self) -> Int { ruler_height + text_line }

// Where the summary's first line of pixels is.
pub fn Style.summary_top(self) -> Int { @graph_top() + @graph_height + margin }

fn Style.reference_top(self) -> Int { @summary_top() + summary_height + margin }

// Where a row's first line of pixels is, counting from 0 at the first row that's shown.
pub fn Style.row_top(self, row: Int) -> Int {
  @reference_top() + text_line + margin + row * @row_height
}

// The height of a picture whose stack has this many rows.
internal fn Style.picture_height(self, row_count: Int) -> Int { @row_top(row_count) + text_line }

// Some whole lines of a picture, which one core paints. A row is counted from 0 at the first that's
// shown.
internal type Band = ruler | graph | summary | reference | row(Int) | footer

// The bands above the stack, from the top.
internal const header: [Band; 4] = [:ruler, :graph, :summary, :reference]

// The band that's this far down a picture whose stack has `row_count` rows.
internal fn band_at(index: Int, row_count: Int) -> Band {
  require index >= 0

  row = index - header.size
  if row < 0 { header[index] } else if row < row_count { :row(row) } else { :footer }
}

fn Style.top_of(self, band: Band, row_count: Int) -> Int {
  match band {
    :ruler => 0
    :graph => @graph_top()
    :summary => @summary_top() - margin
    :reference => @reference_top()
    :row(row) => @row_top(row)
    :footer => @row_top(row_count)
  }
}

// Where each band's pixels begin, and then where the last one's end.
internal fn Style.band_bounds(self, width: Int, row_count: Int) -> List<Int> {
  proved require width > 0, row_count >= 0
  claim @are_bounds(result, width, row_count)

  var tops = List.filled_by(
    header.size + row_count + 1,
    index => @top_of(band_at(index, row_count), row_count),
  )
  tops.push(@picture_height(row_count))
  bounds = tops.map(top => top * width)
  prove every at in 1..tops.size { 0 <= bounds[at - 1] <= bounds[at] }
  prove every later in 0..bounds.size {
    every earlier in 0..later { bounds[earlier] <= bounds[later] }
  }

  bounds
}

// The bands go down the picture in order, and the summary's and each row's begin where the style
// says.
internal spec fn Style.are_bounds(self, bounds: [Int], width: Int, row_count: Int) -> Bool {
  row_count >= 0
    and bounds.size == header.size + row_count + 2
    and bounds[0] == 0
    and (every later in 0..bounds.size {
      every earlier in 0..later { bounds[earlier] <= bounds[later] }
    })
    and (any index, band in header {
      band is :summary and bounds[index] == (@summary_top() - margin) * width
    })
    and every row in 0..row_count { bounds[header.size + row] == @row_at(width, row) }
}

spec fn Style.row_at(self, width: Int, row: Int) -> Int {
  opaque

  (@row_top(0) + row * @row_height) * width
}
