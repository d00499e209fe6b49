// Where each part of a picture goes. From the top, there's a ruler, the depth graph, the summary of
// differences, the reference, the stack, and a footer.

part of style

internal const text_line = glyph_height + 4
internal const ruler_height = text_line + 5
internal const summary_height = 9
internal const margin = 3

// Where the depth graph's first line of pixels is.
pub fn Style.graph_top(self) -> Int { ruler_height + text_line }

// Where the summary's first line of pixels is.
pub fn Style.summary_top(self) -> Int { @graph_top() + @graph_height + margin }

internal fn Style.reference_top(self) -> Int { @summary_top() + summary_height + margin }

// Where a row's first line of pixels is, counting from 0 at the first row that's shown.
pub fn Style.row_top(self, row: Int) -> Int {
  @reference_top() + text_line + margin + row * @row_height
}

// The height of a picture whose stack has this many rows.
internal fn Style.picture_height(self, row_count: Int) -> Int { @row_top(row_count) + text_line }
