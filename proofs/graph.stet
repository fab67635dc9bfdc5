// What follows from the steps' being in dependency order.

part of dispatcher

// Orders all the steps: first those that have started, by their turns, and then the rest by depth.
spec fn level(build: Dispatcher, at: Int) -> Int {
  claim result >= 0

  node = build.plan.nodes.get(at) else return 0
  if not rules.is_unstarted(node.state) { return build.plan.turns[at] }
  build.plan.done_count + 1 + build.depths.of[at]
}

proof fn needs_are_lower(build: Dispatcher, at: Position, need: Position) {
  require at < build.plan.nodes.size and build.plan.nodes[at].needs.has(need)
  claim level(build, need) < level(build, at)
}

// Nothing is running or ready.
spec fn is_idle(nodes: [Node]) -> Bool {
  every node in nodes {
    node.state is not :running and not rules.is_ready(node, nodes)
  }
}

proof fn nothing_is_forgotten(build: Dispatcher) {
  spec nodes = build.plan.nodes

  require is_idle(nodes)

  claim every node in nodes { node.state is not :pending }
  claim rules.has_failure(nodes) or every node in nodes { rules.is_done(node.state) }

  prove every at, node in nodes { is_over(node, nodes) } by { comes_to_an_end(build, at) }
}

// The step is done, or is lost to a failure.
spec fn is_over(node: Node, nodes: [Node]) -> Bool {
  rules.is_done(node.state) or (node.state is :failed | :blocked and rules.has_failure(nodes))
}

proof fn comes_to_an_end(build: Dispatcher, at: Position) {
  spec nodes = build.plan.nodes

  require is_idle(nodes) and at < nodes.size

  claim is_over(nodes[at], nodes)

  decreases level(build, at)

  prove every need in nodes[at].needs { is_over(nodes[need], nodes) } by {
    comes_to_an_end(build, need)
  }
}
