// Like `partition_point`, but its cost goes by how far the answer is from the start. A search of a
// long list from its middle would miss the cache at nearly every step.
internal inline fn gallop<T: Any>(items: [T], is_before: fn(T) -> Bool) -> Int {
  var known = 0, stride = 1
  while known + stride <= items.size and is_before(items[known + stride - 1]) {
    known += stride
    stride *= 2
  }

  known + items[known..min(known + stride - 1, items.size)].partition_point(is_before)
}

test "it finds what a plain search does" (numbers: List<u8>, limit: u8) {
  expect gallop(numbers.sorted(), number => number < limit) == numbers.count(each => each < limit)
}
