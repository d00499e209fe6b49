// Finds the strongest span in each column of pixels, without visiting most of the spans.
//
// The spans are the leaves of a tree, and each node knows its letters and its best rank. A node
// that fits in one column enters its best rank there and is never opened. Nor is one that can't
// beat what its columns already have. So the work goes by the window's width, and hardly by its
// letters.

import ./window { Range, Scale }

const fanout = 8

// The smaller rank wins a pixel. These two lose to every difference.
internal const matching: u32 = 0xffff_fffe
internal const blank: u32 = 0xffff_ffff

// A read or a difference. An insertion covers no letters, so it ends where it starts.
internal data Span { start: u32, end: u32, rank: u32 }

// It has its last letter and not an end, since an insertion can be at the very last position.
type Node { first: u32, last: u32, best: u32 }

fn Span.node(self) -> Node {
  Node { first: @start, last: max(@start, max(@end, 1) - 1), best: @rank }
}

// The first level's nodes each stand for `fanout` spans, and so on up to a level of at most
// `fanout` nodes. Spans may overlap, and are in order of their starts.
internal type Track { internal readonly spans: List<Span>, levels: List<List<Node>> }

internal fn Track.new(take spans: List<Span>) -> Track {
  var levels = List<List<Node>>()
  if spans.size > fanout { levels.push(parents_of(spans, span => span.node())) }
  while levels.last() is some(top) and top.size > fanout {
    levels.push(parents_of(top, node => node))
  }

  Track { spans, levels }
}

fn parents_of<T: Plain>(children: [T], node_of: fn(T) -> Node) -> List<Node> {
  List.filled_by(children.size.ceil_div(fanout), index => {
    family = children.chunk_up_to(index, fanout)
    var parent = node_of(family[0])
    for child in family[1..] {
      node = node_of(child)
      parent.last = max(parent.last, node.last)
      parent.best = min(parent.best, node.best)
    }

    parent
  })
}

// A node that couldn't be settled whole, and the columns that it may reach.
type Open { index: Int, columns: Range, best: u32 }

// Lowers each column's winner to the best rank of the spans that cover it.
//
// It finishes a whole level before it opens the next, so that the columns are as strong as they can
// be when it decides which nodes to skip.
internal fn Track.compete(self, scale: Scale, edit winners: [u32]) {
  require winners.size == scale.width

  var open = List<Open>(), next = List<Open>()
  open.push(Open { index: 0, columns: Range { start: 0, end: scale.width }, best: 0 })
  for nodes in reverse @levels {
    for parent in open {
      if not parent.can_win(winners) { continue }
      for offset, node in nodes.chunk_up_to(parent.index, fanout) {
        if node.last < scale.start or node.first >= scale.end { continue }
        first = max(Int(node.first), scale.start)
        last = min(Int(node.last), scale.end - 1)
        columns = Range { start: scale.columns_of(first).start, end: scale.columns_of(last).end }
        if columns.end - columns.start == 1 and first == node.first and last == node.last {
          winners[columns.start] = min(winners[columns.start], node.best)
        } else {
          next.push(Open { index: parent.index * fanout + offset, columns, best: node.best })
        }
      }
    }

    swap(edit open, edit next)
    next.clear()
  }

  for parent in open {
    if not parent.can_win(winners) { continue }
    for span in @spans.chunk_up_to(parent.index, fanout) {
      columns = scale.columns_covered(span.start, span.end) else continue
      for edit winner in winners[columns.start..columns.end] { winner = min(winner, span.rank) }
    }
  }
}

fn Open.can_win(self, winners: [u32]) -> Bool {
  winners[@columns.start..@columns.end].any(winner => @best < winner)
}
