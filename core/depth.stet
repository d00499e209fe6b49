// Counts the reads over each letter. It never looks at rows, so it can't miss a read that has none.

import parallel
import ./rows { EndOrder }
import ./window { Scale }

// Larger blocks make a wide window quicker, but leave more single steps at each column's edges.
const steps_per_block = 64

// The depth of the letters from `start` up to, but not including, `end`. `total` is the sum of
// their depths, so the mean is `total` divided by `end - start`.
pub data Depth { start: Int, end: Int, lowest: Int, highest: Int, total: Int }

internal fn Depth.mean_rounded_up(self) -> Int { @total.ceil_div(@end - @start) }

// The depth from this position up to the next step's.
type Step { position: u32, depth: u32 }

// The first step is at 0, and the last has a depth of 0 and never ends. Each block sums up
// `steps_per_block` steps, so that a column which covers them all needn't visit them.
internal type Profile { steps: List<Step>, blocks: List<Depth> }

internal fn Profile.new(starts: [u32], by_end: EndOrder) -> Profile {
  steps = merge_into_steps(starts, by_end)
  blocks = parallel.filled_by((steps.size - 1) / steps_per_block, block => {
    sum_up(steps[block * steps_per_block..(block + 1) * steps_per_block + 1])
  })

  Profile { steps, blocks }
}

// Whether a start or an end comes next is a coin toss, so the loop doesn't branch on it.
fn merge_into_steps(starts: [u32], by_end: EndOrder) -> List<Step> {
  var steps = List.filled(2 * starts.size + 1, Step { position: 0, depth: 0 })
  var started = 0, ended = 0, last = 0, last_position: u32 = 0
  while ended < starts.size {
    next_start = if started < starts.size { starts[started] } else { u32.max_value() }
    next_end = by_end.end(ended)
    is_start = next_start < next_end
    started += Int(is_start)
    ended += Int(not is_start)

    position = min(next_start, next_end)
    last += Int(position != last_position)
    last_position = position
    steps[last] = Step { position, depth: u32(started - ended) }
  }

  steps.truncate(last + 1)
  steps
}

// The last of the steps only says where the one before it ends.
fn sum_up(steps: [Step]) -> Depth {
  var sum = Depth.before(steps[0].position)
  for at in 1..steps.size { sum.extend(steps[at].position, steps[at - 1].depth) }
  sum
}

// A Depth of no letters, which is only there to be extended.
fn Depth.before(start: Int) -> Depth {
  Depth { start, end: start, lowest: Int.max_value(), highest: 0, total: 0 }
}

fn Depth.extend(edit self, end: Int, depth: Int) {
  @join(Depth { start: @end, end, lowest: depth, highest: depth, total: depth * (end - @end) })
}

fn Depth.join(edit self, next: Depth) {
  @end = next.end
  @lowest = min(@lowest, next.lowest)
  @highest = max(@highest, next.highest)
  @total += next.total
}

// Returns how many of the blocks it took. It doesn't look at their steps, since each look would be
// a cache miss.
fn Depth.join_while_within(edit self, blocks: [Depth], end: Int) -> Int {
  for at, block in blocks {
    if block.start != @end or block.end > end { return at }
    @join(block)
  }

  blocks.size
}

internal fn Profile.depth_at(self, position: Int) -> Int {
  if position < 0 { 0 } else { @steps[@step_at(position)].depth }
}

fn Profile.step_at(self, position: Int) -> Int {
  @steps.partition_point(step => step.position <= position) - 1
}

fn Profile.end_of_step(self, at: Int) -> Int {
  if at + 1 < @steps.size { @steps[at + 1].position } else { Int.max_value() }
}

// Returns the depth of each column.
internal fn Profile.columns(self, scale: Scale) -> List<Depth> {
  var columns = List<Depth>(), at = @step_at(scale.start)
  for column in 0..scale.width {
    letters = scale.letters_of(column)
    var sum = Depth.before(letters.start)
    while sum.end < letters.end {
      // `at` only moves on when it has to, since the next column may show the same letter.
      if @end_of_step(at) <= sum.end { at += 1 }
      joined = if at % steps_per_block == 0 {
        sum.join_while_within(@blocks[at / steps_per_block..], letters.end)
      } else {
        0
      }

      if joined > 0 {
        at += joined * steps_per_block - 1
      } else {
        sum.extend(min(@end_of_step(at), letters.end), @steps[at].depth)
      }
    }

    columns.push(sum)
  }

  columns
}
