// Keeps the steps that haven't started in dependency order, as the graph grows. Each has a depth
// that's greater than those of all its needs that haven't started.
//
// Most discovered needs are already shallower than the step that needs them. Those can't close a
// cycle and change no depth, so they cost nothing, however large the graph is.

import ./plan { Plan, Position }

pub type Depths { pub readonly of: List<Int> = [] }

pub fn Depths.new() -> Depths { Depths {} }

// Places the steps that were just added. `added` has each after all that it needs.
pub fn Depths.add(edit self, plan: Plan, added: [Position]) {
  @of.grow_by(added.size, 0)
  for at in added {
    for need in plan.nodes[at].needs {
      if not plan.nodes[need].state.has_started() { @of[at] = max(@of[at], @of[need] + 1) }
    }
  }
}

// Returns the cycle that there would be if `at`, which hasn't started, came to need `need`.
pub fn Depths.cycle_through(self, plan: Plan, at: Position, need: Position) -> List<Position>? {
  if not @is_out_of_order(plan, at, need) { return none }

  var came_from = Map<Position, Position>(), unvisited: List<Position> = [at]
  while unvisited.pop() is some(here) {
    if here == need { return path_back(came_from, need) }
    for next in plan.dependents[here] {
      if @of[next] > @of[need] or came_from.has(next) { continue }
      came_from[next] = here
      unvisited.push(next)
    }
  }

  none
}

// Takes note that `at` has come to need `need`, which closed no cycle.
pub fn Depths.add_need(edit self, plan: Plan, at: Position, need: Position) {
  if not @is_out_of_order(plan, at, need) { return }

  // Going by the old depths, each step is visited after all that push it down, and so only once.
  var moved = Set<Position>(), unvisited = Heap<(Int, Position)>()
  unvisited.push((@of[at], at), (a, b) => a < b)
  @of[at] = @of[need] + 1
  while unvisited.pop((a, b) => a < b) is some((_, here)) {
    for next in plan.dependents[here] {
      if @of[next] > @of[here] { continue }
      if moved.add(next) { unvisited.push((@of[next], next), (a, b) => a < b) }
      @of[next] = @of[here] + 1
    }
  }
}

fn Depths.is_out_of_order(self, plan: Plan, at: Position, need: Position) -> Bool {
  not plan.nodes[need].state.has_started() and @of[need] >= @of[at]
}

fn path_back(came_from: Map<Position, Position>, end: Position) -> List<Position> {
  var path: List<Position> = [end]
  while came_from.get(path[path.size - 1]) is some(previous) { path.push(previous) }
  path
}
