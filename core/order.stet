// Puts a batch of new steps in dependency order, or finds a cycle among them.
//
// The graph package does this too, but doesn't claim that what it fails with is a cycle. So with
// it, we couldn't prove that a valid batch is accepted.

import ./plan { Node, Position }

// Each of these new steps needs the next, and the last needs the first. They go by their offsets in
// the batch.
pub data Cycle { offsets: List<Size> }

// `order` has the position of each new node once, after all the new ones that it needs.
pub spec fn is_needs_first(order: [Position], nodes: [Node], first: Int) -> Bool {
  order.size == nodes.size
    and every at in order { first <= at < first + nodes.size }
    and every at in first..first + nodes.size {
      any listed in order { listed == at }
    }
    and every j, later in order {
      every i in 0..j { order[i] != later }
    }
    and every i, at in order {
      every j in i..order.size { not nodes[at - first].needs.has(order[j]) }
    }
}

pub spec fn is_cycle(offsets: [Size], nodes: [Node], first: Int) -> Bool {
  offsets.size > 0
    and is_path(offsets, nodes, first)
    and nodes[offsets[offsets.size - 1]].needs.any(need => need == first + offsets[0])
}

spec fn is_path(offsets: [Size], nodes: [Node], first: Int) -> Bool {
  every offset in offsets { offset < nodes.size } and every i in 1..offsets.size {
    nodes[offsets[i - 1]].needs.any(need => need == first + offsets[i])
  }
}

// Where a step is in a search: not reached yet, or at this index of the path or of the order.
type Mark = unseen | on_path(Size) | ordered(Size)

// A depth-first search. It keeps its own stack, since a chain can be deeper than the caller's.
type Search {
  first: Position,
  marks: List<Mark>,
  path: List<Size> = [],
  order: List<Position> = [],
}
  claim @first + @marks.size <= Size.largest()
  claim every i, offset in @path { @marks.get(offset) == :on_path(i) }
  claim every i, at in @order { @marks.get(at - @first) == :ordered(i) }
  claim every offset, mark in @marks {
    match mark {
      :unseen => true
      :on_path(i) => @path.get(i) == offset
      :ordered(i) => i < @order.size and @order[i] == @first + offset
    }
  }
  claim @order.size == @marks.count(mark => mark is :ordered(_))

// Returns the positions of new nodes, which start at `first`, with each after all that it needs.
// No older step needs a new one, so a cycle can only be among the new ones.
pub fn needs_first(nodes: [Node], first: Position) -> List<Position> fails Cycle {
  proved require first + nodes.size <= Size.largest()
  proved require every node in nodes {
    every need in node.needs { need < first + nodes.size }
  }

  claim if succeeds { is_needs_first(result, nodes, first) }
  claim if fails cycle { is_cycle(cycle.offsets, nodes, first) }

  var search = Search { first, marks: List.filled(nodes.size, Mark.unseen) }
  var needs_met = List.filled(nodes.size, Size(0))
  for root in 0..nodes.size {
    invariant search.first == first and search.is_sound(nodes, needs_met) and search.path.is_empty()
    invariant every offset in 0..root { search.marks[offset] is :ordered(_) }

    if search.marks[root] is :unseen { search.enter(root) }
    while search.path.last() is some(here) {
      invariant search.first == first and search.is_sound(nodes, needs_met)
      invariant every offset in 0..root + 1 { search.marks[offset] is not :unseen }

      need = nodes[here].needs.get(needs_met[here]) else {
        search.leave()
        continue
      }

      if need < first {
        needs_met[here] += 1
        continue
      }

      match search.marks[need - first] {
        :unseen => search.enter(need - first)
        :on_path(i) => fail Cycle { offsets: search.path[i..] }
        :ordered(_) => needs_met[here] += 1
      }
    }
  }

  search.order
}

fn Search.enter(edit self, offset: Size) {
  proved require @marks[offset] is :unseen

  @marks[offset] = :on_path(@path.size)
  @path.push(offset)
}

fn Search.leave(edit self) {
  offset = @path.pop() else return
  @marks[offset] = :ordered(@order.size)
  @order.push(@first + offset)
}

// The needs that are counted as met are old or in the order, and a step there follows its needs.
spec fn Search.is_sound(self, nodes: [Node], needs_met: [Size]) -> Bool {
  @marks.size == nodes.size
    and needs_met.size == nodes.size
    and is_path(@path, nodes, @first)
    and every offset, node in nodes {
      every k, need in node.needs {
        if k < needs_met[offset] { @is_before(need, @order.size) }
      }
    }
    and every offset, mark in @marks {
      if mark is :ordered(i) {
        every need in nodes[offset].needs { @is_before(need, i) }
      }
    }
}

spec fn Search.is_before(self, at: Position, index: Int) -> Bool {
  at < @first or (@marks.get(at - @first) is some(:ordered(i)) and i < index)
}
