// Puts a batch of new steps in dependency order, or finds a cycle among them.
//
// The graph package does this too, but doesn't claim that what it fails with is a cycle. So with
// it, we couldn't prove that a valid batch is accepted.

import ./plan { Node, Position }

// Each of these new steps needs the next, and the last needs the first. They go by their offsets in
// the batch.
pub data Cycle { offsets: List<Size> }

// `order` has the position of each new node once, after all the new ones that it needs.
pub spec fn is_needs_first(order: [Position], nodes: [Node], first: Int) -> Bool {
  order.size == nodes.size
    and every at in order { first <= at < first + nodes.size }
    and every at in first..first + nodes.size {
      any listed in order { listed == at }
    }
    and every j, later in order {
      every i in 0..j { order[i] != later }
    }
    and every i, at in order {
      every j in i..order.size { not nodes[at - first].needs.has(order[j]) }
    }
}

pub spec fn is_cycle(offsets: [Size], nodes: [Node], first: Int) -> Bool {
  offsets.size > 0
    and is_path(offsets, nodes, first)
    and nodes[offsets[offsets.size - 1]].needs.any(need => need == first + offsets[0])
}

spec fn is_path(offsets: [Size], nodes: [Node], first: Int) -> Bool {
  every offset in offsets { offset < nodes.size } and every i in 1..offsets.size {
    nodes[offsets[i - 1]].needs.any(need => need == first + offsets[i])
  }
}

// Where a step is in a search: not reached yet, or at this index of the path or of the order.
type Mark = unseen | on_path(Size) | ordered(Size)

// A depth-first search. It keeps its own stack, since a chain can be deeper than the caller's.
type Search {
  first: Position,
  marks: List<Mark>,
  path: List<Size> = [],
  order: List<Position> = [],
}
  claim @first + @marks.size <= Size.largest()
  claim every i, offset in @path { @marks.get(offset) == :on_path(i) }
  claim every i, at in @order { @marks.get(at - @first) == :ordered(i) }
  claim every offset, mark in @marks {
    match mark {
      :unseen => true
      :on_path(i) => @path.get(i) == offset
      :ordered(i) => i < @order.size and @order[i] == @first + offset
    }
  }
  claim @order.size == @marks.count(mark => mark is :ordered(_))

// Returns the positions of new nodes, which start at `first`, with each after all that it needs.
// No older step needs a new one, so a cycle can only be among the new ones.
pub fn needs_first(nodes: [Node], first: Position) -> List<Position> fails Cycle {
  proved require first + nodes.size <= Size.largest()
  proved require every node in nodes {
    every need in node.needs { need < first + nodes.size }
  }

  claim terminates
  claim if succeeds { is_needs_first(result, nodes, first) }
  claim if fails cycle { is_cycle(cycle.offsets, nodes, first) }

  var search = Search { first, marks: List.filled(nodes.size, Mark.unseen) }
  var needs_met = List.filled(nodes.size, Size(0))
  for root in 0..nodes.size {
    invariant search.first == first and search.is_sound(nodes, needs_met) and search.path.is_empty()
    invariant every offset in 0..root { search.marks[offset] is :ordered(_) }

    if search.marks[root] is :unseen { search.enter(root) }
    while search.path.last() is some(here) {
      decreases (search.moves_left(), search.needs_left(nodes, needs_met))
      invariant search.first == first and search.is_sound(nodes, needs_met)
      invariant every offset in 0..root + 1 { search.marks[offset] is not :unseen }

      need = nodes[here].needs.get(needs_met[here]) else {
        search.leave()
        continue
      }

      if need < first {
        needs_met[here] += 1
        continue
      }

      match search.marks[need - first] {
        :unseen => search.enter(need - first)
        :on_path(i) => fail Cycle { offsets: search.path[i..] }
        :ordered(_) => needs_met[here] += 1
      }
    }
  }

  proof ends_in_order(search, nodes, needs_met)
  search.order
}

fn Search.enter(edit self, offset: Size) {
  proved require @marks[offset] is :unseen

  @marks[offset] = :on_path(@path.size)
  @path.push(offset)
}

fn Search.leave(edit self) {
  offset = @path.pop() else return
  @marks[offset] = :ordered(@order.size)
  @order.push(@first + offset)
}

// The needs that are counted as met are old or in the order, and a step there follows its needs.
spec fn Search.is_sound(self, nodes: [Node], needs_met: [Size]) -> Bool {
  @marks.size == nodes.size
    and needs_met.size == nodes.size
    and is_path(@path, nodes, @first)
    and every offset, node in nodes {
      every k, need in node.needs {
        if k < needs_met[offset] { @is_before(need, @order.size) }
      }
    }
    and every offset, mark in @marks {
      if mark is :ordered(i) {
        every need in nodes[offset].needs { @is_before(need, i) }
      }
    }
}

spec fn Search.is_before(self, at: Position, index: Int) -> Bool {
  at < @first or (@marks.get(at - @first) is some(:ordered(i)) and i < index)
}

// Each step is entered once and left once.
spec fn Search.moves_left(self) -> Int { 2 * @marks.count(mark => mark is :unseen) + @path.size }

// How many needs of the last step on the path are still to be looked at.
spec fn Search.needs_left(self, nodes: [Node], needs_met: [Size]) -> Int {
  here = @path.last() else return 0
  node = nodes.get(here) else return 0
  max(node.needs.size - (needs_met.get(here) else 0), 0)
}

proof fn ends_in_order(search: Search, nodes: [Node], needs_met: [Size]) {
  require search.is_sound(nodes, needs_met) and every mark in search.marks { mark is :ordered(_) }
  claim is_needs_first(search.order, nodes, search.first)

  // The marks say where each step is in the order.
  prove every at in search.first..search.first + nodes.size {
    any listed in search.order { listed == at }
  } by {
    prove search.marks[at - search.first] is :ordered(i) and search.order[i] == at
  }
}
