// Says where a counting sort puts each item. The three such sorts all rest on this, and it has no
// code.

// How many keys are less than this one.
internal spec fn below(keys: [Int], key: Int) -> Int {
  opaque

  claim 0 <= result <= keys.size

  keys.count(each => each < key)
}

// How many of the first `count` keys are this one.
internal spec fn seen(keys: [Int], count: Int, key: Int) -> Int {
  claim 0 <= result <= max(count, 0)

  if not 0 < count <= keys.size { return 0 }
  seen(keys, count - 1, key) + Int(keys[count - 1] == key)
}

// Where an item goes.
internal spec fn slot_of(keys: [Int], index: Int) -> Int {
  key = keys.get(index) else return -1
  below(keys, key) + seen(keys, index, key)
}

// Which item goes to a slot.
internal spec fn source_of(keys: [Int], slot: Int) -> Int {
  opaque

  range_list(0, keys.size).find_where(index => slot_of(keys, index) == slot) else -1
}

internal proof fn below_next(keys: [Int], key: Int) {
  claim below(keys, key + 1) == below(keys, key) + seen(keys, keys.size, key)
  claim if every each in keys { key <= each } { below(keys, key) == 0 }
  claim if every each in keys { each < key } { below(keys, key) == keys.size }
}

internal proof fn below_rises(keys: [Int], low: Int, high: Int) {
  require low <= high
  claim below(keys, low) <= below(keys, high)
}

proof fn seen_rises(keys: [Int], few: Int, more: Int, key: Int) {
  require few <= more <= keys.size
  decreases more - few
  claim seen(keys, few, key) <= seen(keys, more, key)

  if few < more { seen_rises(keys, few, more - 1, key) }
}

proof fn slot_in_range(keys: [Int], index: Int) {
  require 0 <= index < keys.size
  claim below(keys, keys[index]) <= slot_of(keys, index) < below(keys, keys[index] + 1)

  seen_rises(keys, index + 1, keys.size, keys[index])
}

// The order of a stable sort.
internal spec fn goes_before(keys: [Int], a: Int, b: Int) -> Bool {
  0 <= a < keys.size
    and 0 <= b < keys.size
    and (keys[a] < keys[b] or (keys[a] == keys[b] and a < b))
}

proof fn slots_in_order(keys: [Int], a: Int, b: Int) {
  require goes_before(keys, a, b)
  claim slot_of(keys, a) < slot_of(keys, b)
}

// An item never overwrites an earlier one.
internal proof fn slot_is_new(keys: [Int], index: Int) {
  require 0 <= index < keys.size
  claim 0 <= slot_of(keys, index) < keys.size
  claim every earlier in 0..index {
    0 <= slot_of(keys, earlier) < keys.size and slot_of(keys, earlier) != slot_of(keys, index)
  } by {
    slot_in_range(keys, earlier)
    if keys[earlier] <= keys[index] { slots_in_order(keys, earlier, index) }
  }
}

// Every slot gets an item.
internal proof fn slot_has_source(keys: [Int], slot: Int) {
  require 0 <= slot < keys.size
  claim 0 <= source_of(keys, slot) < keys.size and slot_of(keys, source_of(keys, slot)) == slot

  prove every later in 0..keys.size {
    0 <= slot_of(keys, later) < keys.size
      and every earlier in 0..later { slot_of(keys, earlier) != slot_of(keys, later) }
  } by {
    slot_is_new(keys, later)
  }

  pigeonhole_in_range(range_list(0, keys.size), index => slot_of(keys, index), 0, keys.size)
}

internal proof fn sources_in_order(keys: [Int], earlier: Int, later: Int) {
  require 0 <= earlier < later < keys.size

  spec (a, b) = (source_of(keys, earlier), source_of(keys, later))
  claim goes_before(keys, a, b) and slot_of(keys, a) == earlier and slot_of(keys, b) == later

  slot_has_source(keys, earlier)
}

// The first `count` items are in their slots.
internal spec fn are_dealt<T: Exact>(keys: [Int], items: [T], count: Int, slots: [T]) -> Bool {
  count <= items.size and count <= keys.size == slots.size and every index in 0..count {
    0 <= slot_of(keys, index) < slots.size and identical(slots[slot_of(keys, index)], items[index])
  }
}

// The indexes of the items that have a key, in order.
internal spec fn picks(keys: [Int], key: Int) -> [Int] {
  opaque

  claim result.size == below(keys, key + 1) - below(keys, key) by {
    below_rises(keys, key, key + 1)
  }

  claim every k in 0..result.size { result[k] == source_of(keys, below(keys, key) + k) }

  range_list(below(keys, key), below(keys, key + 1)).map(slot => source_of(keys, slot))
}

internal proof fn picks_are_exact(keys: [Int], key: Int) {
  spec (picked, first) = (picks(keys, key), below(keys, key))
  claim every k in 0..picked.size {
    0 <= picked[k] < keys.size and keys[picked[k]] == key and slot_of(keys, picked[k]) == first + k
  } by {
    slot_in_range(keys, picked[k])
  }

  claim every later in 0..picked.size {
    every earlier in 0..later { picked[earlier] < picked[later] }
  }

  claim every index in 0..keys.size {
    if keys[index] == key { picked.has(index) }
  } by {
    slot_in_range(keys, index)
    slot_has_source(keys, slot_of(keys, index))
  }
}

// `picked` has just the items that have a key, in order.
internal spec fn are_picked<T: Exact>(keys: [Int], items: [T], key: Int, picked: [T]) -> Bool {
  indexes = picks(keys, key)
  items.size == keys.size
    and picked.size == indexes.size
    and (every k, index in indexes {
      0 <= index < keys.size and keys[index] == key and identical(picked[k], items[index])
    })
    and (every later in 0..indexes.size {
      every earlier in 0..later { indexes[earlier] < indexes[later] }
    })
    and every index in 0..keys.size { keys[index] != key or indexes.has(index) }
}

// Dealing all the items loses none, and repeats none.
internal proof fn dealt_is_permutation<T: Exact>(keys: [Int], items: [T], slots: [T]) {
  require items.size == keys.size, are_dealt(keys, items, items.size, slots)
  claim is_permutation(slots, items)

  spec targets = range_list(0, keys.size).map(index => slot_of(keys, index))
  prove every later in 0..keys.size {
    every earlier in 0..later { targets[earlier] != targets[later] }
  } by {
    slot_is_new(keys, later)
  }

  moved_is_permutation(items, targets, slots)
}

proof fn moved_is_permutation<T: Exact>(items: [T], targets: [Int], slots: [T]) {
  require items.size == targets.size == slots.size
  require every index, target in targets {
    0 <= target < slots.size and identical(slots[target], items[index])
  }

  require every later in 0..targets.size {
    every earlier in 0..later { targets[earlier] != targets[later] }
  }

  decreases items.size
  claim is_permutation(slots, items)

  if items.size > 0 {
    spec (last, gone) = (items.size - 1, targets[items.size - 1])
    spec others = targets[..last].map(target => if target < gone { target } else { target - 1 })
    moved_is_permutation(items[..last], others, slots.without(gone))
  }
}
