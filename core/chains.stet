// The length of the longest remaining chain that each pending step heads: its own duration, plus
// the longest chain among the pending steps that need it.
//
// A change to the graph only marks the steps that it directly affects. `refresh` then carries all
// the changes upstream at once, so many small additions cost little more than one large one.

import ./plan { Plan, Position }

pub type Chains {
  pub readonly lengths: List<Int> = [],  // In milliseconds. Only a pending step's is kept up.
  stale: Set<Position> = Set(),  // Steps whose lengths may not agree with their dependents'.
}

pub fn Chains.new() -> Chains { Chains {} }

// Measures the steps that were just added. `added` has each after all that it needs.
pub fn Chains.add(edit self, plan: Plan, added: [Position]) {
  first = @lengths.size
  @lengths.grow_by(added.size, 0)
  for at in reverse added {
    if plan.nodes[at].state is not :pending { continue }
    @lengths[at] = @measure(plan, at)
    for need in plan.nodes[at].needs {
      if need < first { @note_change(plan, need, 0, @lengths[at]) }
    }
  }
}

// Takes note that `at` has come to need `need`.
pub fn Chains.add_need(edit self, plan: Plan, at: Position, need: Position) {
  if plan.nodes[at].state is :pending { @note_change(plan, need, 0, @lengths[at]) }
}

// Takes steps that were just blocked out of the chains that led to them.
pub fn Chains.remove(edit self, plan: Plan, blocked: [Position]) {
  for at in blocked {
    for need in plan.nodes[at].needs { @note_change(plan, need, @lengths[at], 0) }
  }
}

// Brings every length up to date, and returns the steps whose lengths changed.
pub fn Chains.refresh(edit self, plan: Plan) -> List<Position> {
  var changed = List<Position>()
  if @stale.is_empty() { return changed }

  for at in reverse upstream_of(plan, @stale.keys()) {
    if not @stale.swap_remove(at) { continue }
    now = @measure(plan, at)
    was = replace(edit @lengths[at], now)
    if now == was { continue }

    changed.push(at)
    for need in plan.nodes[at].needs { @note_change(plan, need, was, now) }
  }

  changed
}

fn Chains.measure(self, plan: Plan, at: Position) -> Int {
  var longest = 0
  for dependent in plan.dependents[at] {
    if plan.nodes[dependent].state is :pending { longest = max(longest, @lengths[dependent]) }
  }

  longest + plan.nodes[at].step.duration_ms
}

// The chain of one of this step's dependents has changed its length. That only matters if it's now
// longer than the longest, or if it was the longest.
fn Chains.note_change(edit self, plan: Plan, at: Position, was: Int, now: Int) {
  if plan.nodes[at].state is not :pending { return }
  longest = @lengths[at] - plan.nodes[at].step.duration_ms
  if now > longest or (was == longest and now < was) { @stale.add(at) }
}

type Visit = enter(Position) | leave(Position)

// Returns `starts` and the pending steps that they need, directly or not, with each after all that
// it needs. It keeps its own stack, since a chain can be deeper than the caller's.
fn upstream_of(plan: Plan, starts: [Position]) -> List<Position> {
  var order = List<Position>(), seen = Set<Position>()
  var stack = starts.map(at => Visit.enter(at))
  while stack.pop() is some(visit) {
    match visit {
      :leave(at) => order.push(at)
      :enter(at) => if seen.add(at) {
        stack.push(:leave(at))
        for need in plan.nodes[at].needs {
          if plan.nodes[need].state is :pending { stack.push(:enter(need)) }
        }
      }
    }
  }

  order
}
