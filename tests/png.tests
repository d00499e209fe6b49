import pileup { Reference, Style, Window }
import ./plain_png
import ./samples { Read, pileup_of, random_reads, random_window }

test "a PNG is the plain writer's, and the RGBA bytes are the pixels" (seed: u32) {
  sample = random_reads(seed, most: 30)
  style = Style { row_height: 3, graph_height: 4 }
  picture = pileup_of(sample).draw(random_window(seed, sample), Reference { letters: "ACG" }, style)
  expect picture.png() == plain_png.encode(picture)
  expect picture.rgba()
    == picture.pixels.flat_map(color => { copy ((color << 8) | 0xff).be_bytes()[..] })
}

// These widths end a line just before, at and just after the longest copy and a part of the sums.
test "wide lines are the plain writer's too" {
  width = each(86, 87, 88, 1365, 1366)
  window = Window { start: 0, end: 100, width }
  style = Style { row_height: 1, graph_height: 1 }
  picture = pileup_of([Read { start: 3, end: 90 }]).draw(window, Reference { letters: "" }, style)
  expect picture.png() == plain_png.encode(picture)
}
