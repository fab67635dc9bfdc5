// Keeps the steps that haven't started in dependency order, as the graph grows. Each has a depth
// that's greater than those of all its needs that haven't started.
//
// Most discovered needs are already shallower than the step that needs them. Those can't close a
// cycle and change no depth, so they cost nothing, however large the graph is.

part depths_proof

import ./order { is_needs_first }
import ./plan { Node, Plan, Position }
import ./rules
import ./step { count_overflowed }

pub type Depths { pub readonly of: List<Int> = [] }
  claim every depth in @of { depth >= 0 }

// A new need would close a cycle. Each of these steps needs the next, and the last would need the
// first.
pub data Cycle { path: List<Position> }

pub spec fn Depths.agrees_with(self, nodes: [Node]) -> Bool {
  @of.size == nodes.size and every at in 0..nodes.size { is_below_needs(@of, nodes, at) }
}

spec fn is_below_needs(depths: [Int], nodes: [Node], at: Int) -> Bool {
  0 <= at < nodes.size and every need in nodes[at].needs { is_below(depths, nodes, at, need) }
}

pub spec fn is_below(depths: [Int], nodes: [Node], at: Int, need: Int) -> Bool {
  depths.size == nodes.size
    and 0 <= at < nodes.size
    and 0 <= need < nodes.size
    and (not rules.is_unstarted(nodes[need].state) or depths[need] < depths[at])
}

pub fn Depths.new() -> Depths { Depths {} }

// Places the steps that were just added. `added` has each after all that it needs.
pub fn Depths.add(edit self, plan: Plan, added: [Position]) {
  spec first = old @of.size

  proved require @of.size <= plan.nodes.size and @agrees_with(plan.nodes[..@of.size])
  proved require is_needs_first(added, plan.nodes[@of.size..], @of.size)
  claim @agrees_with(plan.nodes)

  @of.grow_by(added.size, 0)
  for i, at in added {
    invariant @of.size == plan.nodes.size and every depth in @of { depth >= 0 }
    invariant every earlier in 0..first { @of[earlier] == (old @of)[earlier] }
    invariant every j in 0..i { is_below_needs(@of, plan.nodes, added[j]) }

    @of[at] = depth_for(@of, plan, at)
  }
}

fn depth_for(depths: [Int], plan: Plan, at: Position) -> Int {
  proved require depths.size == plan.nodes.size and at < plan.nodes.size
  claim result >= 0
  claim every need in plan.nodes[at].needs {
    if rules.is_unstarted(plan.nodes[need].state) { depths[need] < result }
  }

  var depth = 0
  for need in plan.nodes[at].needs {
    if not plan.nodes[need].state.has_started() { depth = max(depth, below(depths[need])) }
  }

  depth
}

// Makes room for `at`, which hasn't started, to need `need`, unless that would close a cycle.
pub fn Depths.add_need(edit self, plan: Plan, at: Position, need: Position) fails Cycle {
  proved require @agrees_with(plan.nodes), need < plan.nodes.size
  proved require at < plan.nodes.size and rules.is_unstarted(plan.nodes[at].state)
  claim terminates
  claim never panics except [count_overflowed]
  claim if fails { identical(self, old self) }
  claim if fails cycle { rules.is_path(cycle.path, need, at, plan.nodes) }
  claim if succeeds {
    @agrees_with(plan.nodes) and is_below(@of, plan.nodes, at, need)
  }

  if plan.nodes[need].state.has_started() or @of[need] < @of[at] { return }
  came_from = @search(plan, at, need)
  if came_from.has(need) { fail Cycle { path: @path_back(came_from, need, at, plan) } }

  // Going by the old depths, each step is visited after all that push it down, and so only once.
  spec was = @of
  spec var reached = was[at]
  var moved = Set<Position>(), unvisited = Heap<(Int, Position)>()
  moved.add(at)
  unvisited.push((@of[at], at), is_shallower)
  @of[at] = below(@of[need])
  while unvisited.pop(is_shallower) is some((_depth, here)) {
    decreases plan.nodes.size - moved.size + unvisited.size
    invariant is_pushed(was, @of, moved, unvisited.items(), reached, plan.nodes)
    invariant is_in_order_but_for(none, was, @of, unvisited.items(), plan)
    invariant @of[at] > was[need]
      and every step in moved { came_from.has(step) or was[step] > was[need] }

    spec reached = _depth
    spec waiting = unvisited.size - moved.size
    for k, next in plan.dependents[here] {
      invariant is_pushed(was, @of, moved, unvisited.items(), reached, plan.nodes)
      invariant is_in_order_but_for(here, was, @of, unvisited.items(), plan)
      invariant @of[at] > was[need]
        and every step in moved { came_from.has(step) or was[step] > was[need] }
      invariant moved.has(here) and unvisited.size - moved.size == waiting
      invariant every j in 0..k { @of[plan.dependents[here][j]] > @of[here] }

      // The search found no way down to `need`, so that never moves.
      prove was[next] > was[here] and (came_from.has(next) or was[next] > was[need])
      if @of[next] > @of[here] { continue }
      spec listed = unvisited.items()
      if moved.add(next) { unvisited.push((@of[next], next), is_shallower) }

      // This step is now waiting for its visit, and so are all that were.
      prove unvisited.items().has((was[next], next))
        and every entry in listed { unvisited.items().has(entry) }
      @of[next] = below(@of[here])
    }

    proof no_more_than(moved.keys(), plan.nodes.size)
  }
}

fn below(depth: Int) -> Int { depth.checked_add(1) else count_overflowed() }

fn is_shallower(a: (Int, Position), b: (Int, Position)) -> Bool { a < b }

// Looks for `goal` among the steps that need `start`, directly or not. Returns those that it
// reached, each with the need that it was reached from. No step that's deeper than the goal can
// lead to it.
fn Depths.search(self, plan: Plan, start: Position, goal: Position) -> Map<Position, Position> {
  proved require start < plan.nodes.size and goal < plan.nodes.size and @agrees_with(plan.nodes)
  proved require rules.is_unstarted(plan.nodes[start].state)
  claim terminates
  claim @is_tree(result, start, plan.nodes)
  claim result.has(goal) or @is_searched_but_for([], result, @of[goal], plan)

  var came_from = Map<Position, Position>(), unvisited: List<Position> = [start]
  came_from[start] = start
  while unvisited.pop() is some(here) {
    decreases plan.nodes.size - came_from.size + unvisited.size
    invariant @is_tree(came_from, start, plan.nodes)
    invariant @is_searched_but_for(unvisited, came_from, @of[goal], plan)

    if here == goal { break }
    spec waiting = unvisited.size - came_from.size
    for k, next in plan.dependents[here] {
      invariant @is_tree(came_from, start, plan.nodes)
      invariant @is_searched_but_for([here] + unvisited, came_from, @of[goal], plan)
      invariant @are_found(plan.dependents[here][..k], came_from, @of[goal])
      invariant unvisited.size - came_from.size == waiting

      if @of[next] > @of[goal] or came_from.has(next) { continue }
      came_from[next] = here
      unvisited.push(next)
    }

    proof no_more_than(came_from.keys(), plan.nodes.size)
  }

  came_from
}

fn Depths.path_back(
  self,
  came_from: Map<Position, Position>,
  from: Position,
  root: Position,
  _plan: Plan,
) -> List<Position> {
  proved require @is_tree(came_from, root, _plan.nodes) and came_from.has(from)
  claim terminates
  claim rules.is_path(result, from, root, _plan.nodes)

  var path: List<Position> = [from], here = from
  while here != root {
    decreases @of[here]
    invariant came_from.has(here) and rules.is_path(path, from, here, _plan.nodes)

    here = came_from.get(here) else panic("every step was reached from the root")
    path.push(here)
  }

  path
}
