// Searches that touch little memory. A picture's own pixels push everything else out of the cache,
// so nearly every step of a plain binary search would have to wait.

// How many items have a key below `limit`. The keys have to be in order.
//
// It guesses twice as if the keys were evenly spread, and then searches outward. So uneven keys
// take at most about twice the steps of a binary search.
internal inline fn count_below<T: Any>(items: [T], limit: Int, key_of: fn(T) -> u32) -> Int {
  claim 0 <= result <= items.size
  claim result == 0 or key_of(items[result - 1]) < limit
  claim result == items.size or limit <= key_of(items[result])

  if items.is_empty() or limit <= key_of(items[0]) { return 0 }
  (first, last) = (Int(key_of(items[0])), Int(key_of(items[items.size - 1])))
  if limit > last { return items.size }

  items_per_key = F64(items.size - 1) / F64(last - first)
  var guess = (F64(limit - first) * items_per_key).to_int_clamped(0, items.size - 1)
  correction = F64(limit - key_of(items[guess])) * items_per_key
  guess = (F64(guess) + correction).to_int_clamped(0, items.size - 1)

  // The answer is above `low`, and at most `high`.
  var low = guess, high = guess, stride = 2
  while key_of(items[low]) >= limit {
    invariant 0 <= low <= high < items.size and stride > 0

    (low, high, stride) = (max(low - stride, 0), low, 2 * stride)
  }

  while key_of(items[high]) < limit {
    invariant 0 <= low <= high < items.size and stride > 0 and key_of(items[low]) < limit

    (low, high, stride) = (high, min(high + stride, items.size - 1), 2 * stride)
  }

  low + 1 + items[low + 1..high].partition_point(item => key_of(item) < limit)
}

test "it finds what a plain count does" (keys: List<u32>, crowd: List<u8>, limit: u32, at: u8) {
  all = (keys + crowd.map(key => u32(key))).sorted()
  for own in [Int(limit), Int(at), -1, 1 << 32, Int(all.get(at) else 0)] {
    expect count_below(all, own, key => key) == all.count(key => key < own)
  }
}
