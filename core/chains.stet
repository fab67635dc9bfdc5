// The length of the longest remaining chain that each pending step heads: its own duration, plus
// the longest chain among the pending steps that need it.
//
// A change to the graph only marks the steps that it directly affects. `refresh` then carries all
// the changes upstream at once, and only as far as they make a difference.

import ./depths { Depths }
import ./plan { Plan, Position }

pub type Chains {
  // In milliseconds. A blocked step's is 0, and one that has started is no longer kept up.
  pub readonly lengths: List<Int> = [],
  // At least this many of a step's dependents head its longest chain. In a build with no history
  // they may all tie, and without this, each one that's blocked would cost a look at all the
  // others.
  ties: List<Int> = [],
  stale: Set<Position> = Set(),  // Steps whose lengths may not agree with their dependents'.
}

pub fn Chains.new() -> Chains { Chains {} }

// Measures the steps that were just added. `added` has each after all that it needs.
pub fn Chains.add(edit self, plan: Plan, added: [Position]) {
  proved require every at in added { at >= @lengths.size }
  claim @lengths.size == old @lengths.size + added.size
  claim (old @lengths).is_prefix_of(@lengths)

  first = @lengths.size
  @lengths.grow_by(added.size, 0)
  @ties.grow_by(added.size, 0)
  for at in reverse added {
    if plan.nodes[at].state is not :pending { continue }
    @measure(plan, at)
    for need in plan.nodes[at].needs {
      if need < first { @add_need(plan, at, need) }
    }
  }
}

// Takes note that `at` has come to need `need`.
pub fn Chains.add_need(edit self, plan: Plan, at: Position, need: Position) {
  _ = @note_change(plan, need, 0, @lengths[at])
}

// Takes steps that were just blocked out of the chains that led to them.
pub fn Chains.remove(edit self, plan: Plan, blocked: [Position]) {
  claim @lengths.size == old @lengths.size
  claim every at, length in @lengths { blocked.has(at) or length == (old @lengths)[at] }

  for at in blocked {
    was = replace(edit @lengths[at], 0)
    for need in plan.nodes[at].needs { _ = @note_change(plan, need, was, 0) }
  }
}

// Brings every length up to date, and returns the steps whose lengths changed.
pub fn Chains.refresh(edit self, plan: Plan, depths: Depths) -> List<Position> {
  claim @lengths.size == old @lengths.size
  claim every at, length in @lengths { result.has(at) or length == (old @lengths)[at] }

  var changed = List<Position>()
  if @stale.is_empty() { return changed }

  // The deepest go first, so that a step is measured once, after all that need it.
  var unmeasured = Heap.of(@stale.keys().map(at => (depths.of[at], at)), (a, b) => a > b)
  while unmeasured.pop((a, b) => a > b) is some((_, at)) {
    _ = @stale.swap_remove(at)
    if plan.nodes[at].state is not :pending { continue }
    was = @lengths[at]
    @measure(plan, at)
    now = @lengths[at]
    if now == was { continue }

    changed.push(at)
    for need in plan.nodes[at].needs {
      if @note_change(plan, need, was, now) {
        unmeasured.push((depths.of[need], need), (a, b) => a > b)
      }
    }
  }

  changed
}

fn Chains.measure(edit self, plan: Plan, at: Position) {
  var longest = 0, ties = 0
  for dependent in plan.dependents[at] {
    if @lengths[dependent] > longest { (longest, ties) = (@lengths[dependent], 0) }
    if @lengths[dependent] == longest { ties += 1 }
  }

  @lengths[at] = longest + plan.nodes[at].step.duration_ms
  @ties[at] = ties
}

// The chain of one of this step's dependents has changed its length. That only matters if it's now
// longer than the longest, or if it was the last of the longest. Returns whether it made the step
// stale.
fn Chains.note_change(edit self, plan: Plan, at: Position, was: Int, now: Int) -> Bool {
  if plan.nodes[at].state is not :pending or @stale.has(at) { return false }

  longest = @lengths[at] - plan.nodes[at].step.duration_ms
  if now < was and was == longest {
    @ties[at] -= 1
    if @ties[at] > 0 { return false }
  } else if now <= longest {
    return false
  }

  @stale.add(at)
}
