// What holds partway through the search for a cycle, and partway through pushing steps deeper.

part of depths

// Each step that was found, apart from the root, needs the one that it came from.
spec fn Depths.is_tree(
  self,
  came_from: Map<Position, Position>,
  root: Position,
  nodes: [Node],
) -> Bool {
  @agrees_with(nodes) and came_from.has(root) and every step, need in came_from {
    step < nodes.size
      and rules.is_unstarted(nodes[step].state)
      and (step == root or (came_from.has(need) and nodes[step].needs.has(need)))
  }
}

// All the dependents of the steps that were found have been found too, unless they're deeper than
// `limit`, or their need is still to be visited.
spec fn Depths.is_searched_but_for(
  self,
  unvisited: [Position],
  came_from: Map<Position, Position>,
  limit: Int,
  plan: Plan,
) -> Bool {
  every step in unvisited { came_from.has(step) } and every step, _ in came_from {
    step < plan.nodes.size
      and (unvisited.has(step) or @are_found(plan.dependents[step], came_from, limit))
  }
}

spec fn Depths.are_found(
  self,
  steps: [Position],
  came_from: Map<Position, Position>,
  limit: Int,
) -> Bool {
  every step in steps {
    step < @of.size and (came_from.has(step) or @of[step] > limit)
  }
}

// Only the moved steps have gone deeper, and those that were deeper than `reached` are still to be
// visited.
spec fn is_pushed(
  was: [Int],
  now: [Int],
  moved: Set<Position>,
  unvisited: [(Int, Position)],
  reached: Int,
  nodes: [Node],
) -> Bool {
  was.size == nodes.size
    and now.size == nodes.size
    and is_heap(unvisited, is_shallower)
    and every step in 0..now.size {
      now[step] >= was[step] and (moved.has(step) or now[step] == was[step])
    }
    and every step in moved {
      step < nodes.size
        and rules.is_unstarted(nodes[step].state)
        and (was[step] <= reached or unvisited.has((was[step], step)))
    }
    and every entry in unvisited {
      moved.has(entry.1) and entry.0 == was[entry.1] and entry.0 >= reached
    }
}

// Each step is above its dependents, unless it's being visited or is still to be.
spec fn is_in_order_but_for(
  visiting: Position?,
  was: [Int],
  now: [Int],
  unvisited: [(Int, Position)],
  plan: Plan,
) -> Bool {
  was.size == plan.nodes.size and every step in 0..was.size {
    visiting == step
      or unvisited.has((was[step], step))
      or every next in plan.dependents[step] { is_below(now, plan.nodes, next, step) }
  }
}

proof fn no_more_than(steps: [Position], count: Size) {
  require steps.all_distinct(step => step) and every step in steps { step < count }
  claim steps.size <= count

  pigeonhole_in_range(steps, step => Int(step), 0, count)
}
