// What follows from the steps' being in dependency order.

part of dispatcher

// Orders all the steps: first those that have started, by their turns, and then the rest by depth.
spec fn level(build: Dispatcher, at: Int) -> Int {
  claim result >= 0

  node = build.plan.nodes.get(at) else return 0
  if not rules.is_unstarted(node.state) { return build.plan.turns[at] }
  build.plan.done_count + 1 + build.depths.of[at]
}

proof fn needs_are_lower(build: Dispatcher, at: Position, need: Position) {
  require at < build.plan.nodes.size and build.plan.nodes[at].needs.has(need)
  claim level(build, need) < level(build, at)
}
