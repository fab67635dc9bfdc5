// What it means for the queue to be up to date.

part of dispatcher

// The queue has an entry for the step just if it's ready, and that entry is right.
spec fn is_settled(node: Node, nodes: [Node], chain: Int, slot: Entry?) -> Bool {
  if not rules.is_ready(node, nodes) { return slot is none }
  entry = slot else return false
  node.is_ready()
    and if rules.is_unchanged(node, nodes) {
      entry.resources == Resources { processors: 0, memory: 0 }
    } else {
      entry.resources == node.step.resources and entry.priority == chain
    }
}

// A step's readiness and its inputs depend only on its needs' ids and outputs.
proof fn only_needs_matter(node: Node, before: [Node], after: [Node]) {
  require every need in node.needs {
    need < before.size
      and need < after.size
      and before[need].step.id == after[need].step.id
      and before[need].state.output() == after[need].state.output()
  }

  claim rules.is_ready(node, before) == rules.is_ready(node, after)
  claim rules.is_unchanged(node, before) == rules.is_unchanged(node, after)
}
