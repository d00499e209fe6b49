// Times an analyst's sitting: three samples, each added read by read, packed once and browsed.
//
// With `check`, it also prints a checksum of every answer, so that two builds can be compared.

import crc
import pileup { Pileup, Reads, Reference, Window }
import random
import ./samples { Sample }

const picture_count = 1000
const rows = 80

type Times {
  add: Duration = 0s,
  pack: Duration = 0s,
  draw: Duration = 0s,
  rgba: Duration = 0s,
  png: Duration = 0s,
}

fn main() {
  is_checking = Env.args().any(arg => arg == "check")
  Console.print("milliseconds     add    pack    draw    rgba     png     all")
  var total = 0s
  for sample in [samples.chromosome, samples.panel, samples.long_reads] {
    var times = Times {}
    stack = load(sample, edit times)
    checksum = browse(sample, stack, is_checking, edit times)
    parts = [times.add, times.pack, times.draw, times.rgba, times.png]
    all = times.add + times.pack + times.draw + times.rgba + times.png
    Console.print("{sample.title.pad_end(12)}{parts.map(in_ms).join("")}{in_ms(all)}")
    if is_checking {
      Console.print("checksum {checksum.hex(8)} {check_data(stack).hex(8)}")
    }

    total += all
  }

  Console.print("{"sitting".pad_end(52)}{in_ms(total)}")
}

fn in_ms(time: Duration) -> Text { "{time.ms()}".pad_start(8) }

fn load(sample: Sample, edit times: Times) -> Pileup {
  var reads = Reads.new()
  sample.sequence(batch => {
    began = Clock.monotonic()
    var first_edit = 0
    for each in batch.reads {
      reads.add(each.start, each.end, batch.edits[first_edit..each.edits_end])
      first_edit = each.edits_end
    }

    times.add += Clock.monotonic() - began
  })

  began = Clock.monotonic()
  stack = Pileup.new(reads)
  times.pack = Clock.monotonic() - began
  stack
}

fn browse(sample: Sample, stack: Pileup, is_checking: Bool, edit times: Times) -> u32 {
  var rng = random.new(1), checksum: u32 = 0
  letters = List.filled_by(sample.letters, _ => "ACGT"[rng.below(4)])
  for index, window in windows(sample, stack.row_count()) {
    began = Clock.monotonic()
    picture = stack.draw(window, Reference { letters })
    drawn = Clock.monotonic()
    rgba = picture.rgba()
    converted = Clock.monotonic()
    png = if index % 10 == 0 { picture.png() } else { List<u8>() }
    times.png += Clock.monotonic() - converted
    times.rgba += converted - drawn
    times.draw += drawn - began

    // Some of the bytes are always read, or they might not be made.
    checksum = crc.crc32(crc.crc32(checksum, if is_checking { rgba } else { rgba[..64] }), png)
    if is_checking and index % 7 == 0 { checksum = crc.crc32(checksum, "{stack.view(window)}") }
  }

  checksum
}

// Zooms out from 100 letters to all of them and back in, five times over, each time at another
// place. It pans as it goes, and scrolls down for one picture in four.
fn windows(sample: Sample, row_count: Int) -> List<Window> {
  var rng = random.new(2), center = 0
  List.filled_by(picture_count, index => {
    if index % 100 == 0 {
      center = sample.stretch_start(rng.below(sample.stretches)) + rng.below(sample.stretch_letters)
    }

    zoom = F64(min(index % 200, 199 - index % 200)) / 99.0
    size = (100.0 * (F64(sample.letters) / 100.0).pow(zoom)).to_int_clamped(100, sample.letters)
    start = (center - size + size * (index % 8 + 1) / 9).clamp(0, sample.letters - size)
    first_row = if index % 4 == 3 { rng.below(max(row_count - rows, 0) + 1) } else { 0 }
    Window { start, end: start + size, width: 1920, rows, first_row }
  })
}

fn check_data(stack: Pileup) -> u32 {
  var bytes = List<u8>()
  for index in 0..stack.read_count() { bytes.put_le16(u16(stack.row_of(index))) }
  for position in 0..64_000_000 by 13 { bytes.put_le16(u16(stack.depth_at(position))) }
  var checksum = crc.crc32(0, bytes)
  for rank in 0..stack.difference_count() {
    checksum = crc.crc32(checksum, "{stack.difference(rank)}")
  }

  checksum
}
