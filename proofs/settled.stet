// What it means for the queue to be up to date.

part of dispatcher

// The queue has an entry for the step just if it's ready, and that entry is right.
spec fn is_settled(node: Node, nodes: [Node], chain: Int, slot: Entry?) -> Bool {
  if not rules.is_ready(node, nodes) { return slot is none }
  entry = slot else return false
  node.is_ready()
    and if rules.is_unchanged(node, nodes) {
      entry.resources == Resources { processors: 0, memory: 0 }
        and entry.priority == Int.max_value()
        and not entry.is_marked
    } else {
      entry.resources == node.step.resources
        and entry.priority == chain
        and entry.duration_ms == node.step.duration_ms
        and entry.is_marked == node.step.may_hold_room
    }
}

// A step's readiness and its inputs depend only on its needs' ids and outputs.
proof fn only_needs_matter(node: Node, before: [Node], after: [Node]) {
  require every need in node.needs {
    need < before.size
      and need < after.size
      and before[need].step.id == after[need].step.id
      and before[need].state.output() == after[need].state.output()
  }

  claim rules.is_ready(node, before) == rules.is_ready(node, after)
  claim rules.is_unchanged(node, before) == rules.is_unchanged(node, after)
}

// While no step's output changes, only the steps that do change have to be listed as unsettled.
proof fn stays_settled(was: Dispatcher, nodes: [Node], lengths: [Int], unsettled: [Position]) {
  spec before = was.plan.nodes

  require before.size <= nodes.size and lengths.size == nodes.size
  require every at in was.unsettled { unsettled.has(at) }
  require every at, node in before {
    node.step == nodes[at].step and node.state.output() == nodes[at].state.output()
  }

  require every at, node in before {
    unsettled.has(at)
      or (node == nodes[at] and lengths[at] == was.chains.lengths[at])
      or (node.state is not :pending and nodes[at].state is not :pending)
  }

  claim every at in 0..before.size {
    unsettled.has(at) or is_settled(nodes[at], nodes, lengths[at], was.queue.slots[at])
  } by {
    only_needs_matter(before[at], before, nodes)
  }
}

// Settling the queue changes nothing that a decision depends on.
proof fn looks_the_same(before: [Node], after: [Node], terms: Terms) {
  require rules.only_moves(before, after, none) and rules.only_advances(before, after)
  claim every at, was in before {
    rules.is_ready(was, before) == rules.is_ready(after[at], after)
      and rules.is_unchanged(was, before) == rules.is_unchanged(after[at], after)
      and rules.fits(was, before, terms.limits) == rules.fits(after[at], after, terms.limits)
      and rules.may_launch(at, before, terms) == rules.may_launch(at, after, terms)
  }

  claim rules.is_stalled(before, terms) == rules.is_stalled(after, terms)
  claim rules.processors_in_use(before) == rules.processors_in_use(after)
  claim rules.memory_in_use(before) == rules.memory_in_use(after)
}
