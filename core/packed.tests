import random

test "blocks of any count and width come back as they went in" (seed: u32) {
  var rng = random.new(seed), bytes = List<u8>()
  blocks = List.filled_by(20, _ => {
    spread = [0, 1, 15, 16, 255, 256, 0xffff, 0x1_0000, 0xffff_ffff][rng.below(9)]
    least = [0, rng.below((1 << 32) - spread), 0xffff_ffff - spread][rng.below(3)]
    count = if rng.chance(0.5) { block_size } else { 1 + rng.below(block_size) }
    List.filled_by(count, _ => u32(least + [0, spread, rng.below(spread + 1)][rng.below(3)]))
  })

  for numbers in blocks { put(edit bytes, numbers) }

  var at = 0, lanes: Lanes = [0; block_size]
  for numbers in blocks {
    count = get(bytes, edit at, edit lanes)
    expect lanes[..count] == numbers
  }

  expect at == bytes.size
}

test "close numbers take half a byte each, however large they are" {
  var bytes = List<u8>()
  put(edit bytes, List.filled_by(block_size, k => u32(4_000_000_000 + k % 16)))
  expect bytes.size == header_size + block_size / 2
}
