// The length of the longest remaining chain that each pending step heads: its own duration, plus
// the longest chain among the pending steps that need it.
//
// A change to the graph only marks the steps that it directly affects. `refresh` then carries all
// the changes upstream at once, and only as far as they make a difference.

part chains_proof

import ./depths { Depths }
import ./order { is_needs_first }
import ./plan { Node, Plan, Position, only_appends }
import ./rules
import ./step { count_overflowed }

pub type Chains {
  // In milliseconds. A blocked step's is 0, and one that has started is no longer kept up.
  pub readonly lengths: List<Int> = [],
  // At least this many of a step's dependents head its longest chain. In a build with no history
  // they may all tie, and without this, each one that's blocked would cost a look at all the
  // others.
  ties: List<Int> = [],
  stale: Set<Position> = Set(),  // Steps whose lengths may not agree with their dependents'.
}
  claim @ties.size == @lengths.size and every length in @lengths { 0 <= length < Int.max_value() }
  claim every at in @stale { at < @lengths.size }

// Each length is right, given those of the step's dependents, or else is known to be stale.
pub spec fn Chains.agrees_with(self, plan: Plan) -> Bool { @agrees_but_for(plan, []) }

// The same, but that these steps were just blocked, and may still have lengths.
pub spec fn Chains.agrees_but_for(self, plan: Plan, blocked: [Position]) -> Bool {
  @lengths.size == plan.nodes.size and every at, node in plan.nodes {
    @accounts_for(plan, at) and (node.state is not :blocked or @lengths[at] == 0 or blocked.has(at))
  }
}

pub fn Chains.new() -> Chains { Chains {} }

// Measures the steps that were just added. `added` has each after all that it needs.
pub fn Chains.add(edit self, plan: Plan, added: [Position], _before: ProofOnly<Plan>) {
  proved require @agrees_with(_before) and only_appends(_before, plan)
  proved require is_needs_first(added, plan.nodes[@lengths.size..], @lengths.size)
  claim @agrees_with(plan) and (old @lengths).is_prefix_of(@lengths)

  first = @lengths.size
  @lengths.grow_by(added.size, 0)
  @ties.grow_by(added.size, 0)
  prove every at in 0..first { @accounts_for(plan, at) } by {
    if plan.nodes[at].state is :pending and not @stale.has(at) {
      idle_dependents_change_nothing(
        (old self).tail(_before, at),
        plan.dependents[at],
        old @lengths,
        @lengths,
      )
    }
  }

  for i, at in reverse added {
    invariant @lengths.size == plan.nodes.size and (old @lengths).is_prefix_of(@lengths)
    invariant every earlier in 0..first { @accounts_for(plan, earlier) }
    invariant every j in i..added.size { @accounts_for(plan, added[j]) }
    invariant every other, node in plan.nodes { node.state is not :blocked or @lengths[other] == 0 }

    // The new steps that it needs are still to be measured, so only older ones have to be told.
    if plan.nodes[at].state is :pending { _ = @measure(plan, at, first) }
  }
}

// Takes note that `at` has come to need `need`.
pub fn Chains.add_need(
  edit self,
  plan: Plan,
  at: Position,
  need: Position,
  _before: ProofOnly<Plan>,
) {
  proved require @agrees_with(_before) and at < plan.nodes.size and need < plan.nodes.size
  proved require plan.nodes.size == _before.nodes.size and every other, node in plan.nodes {
    node.step == _before.nodes[other].step and node.state == _before.nodes[other].state
  }

  proved require plan.dependents
    == _before.dependents.with_item_at(need, _before.dependents[need] + [at])
  claim @agrees_with(plan) and @lengths == old @lengths

  proof one_more_dependent(_before.dependents[need], at, @lengths, @tail(plan, need).longest)
  _ = @note_change(plan, need, 0, @lengths[at])
}

// Takes steps that were just blocked out of the chains that led to them.
pub fn Chains.remove(edit self, plan: Plan, blocked: [Position]) {
  proved require @agrees_but_for(plan, blocked)
  proved require every at in blocked { at < plan.nodes.size and plan.nodes[at].state is :blocked }
  claim @agrees_with(plan)
  claim every at, length in @lengths { blocked.has(at) or length == (old @lengths)[at] }

  for i, at in blocked {
    invariant @agrees_but_for(plan, blocked[i..])

    _ = @record(plan, at, 0, 0, plan.nodes.size)
  }
}

// Brings every length up to date, and returns the steps whose lengths changed.
pub fn Chains.refresh(edit self, plan: Plan, depths: Depths) -> List<Position> {
  proved require @agrees_with(plan) and depths.agrees_with(plan.nodes)
  claim terminates
  claim never panics except [count_overflowed]
  claim @agrees_with(plan) and rules.are_chains(@lengths, plan.nodes)
  claim every at, length in @lengths { result.has(at) or length == (old @lengths)[at] }
  claim every at in result { at < plan.nodes.size }

  var changed = List<Position>()
  if not @stale.is_empty() {
    // The deepest go first, so that a step is measured once, after all that need it.
    var unmeasured = Heap.of(@stale.keys().map(at => (depths.of[at], at)), is_deeper)
    spec var reached = depths.of.max() else 0
    while unmeasured.pop(is_deeper) is some((_depth, at)) {
      decreases (reached, unmeasured.items().count(entry => entry.0 == reached))
      invariant reached >= 0 and is_heap(unmeasured.items(), is_deeper)
      invariant @agrees_with(plan) and every other in changed { other < plan.nodes.size }
      invariant are_within(unmeasured.items(), depths.of, reached)
      invariant every other in @stale { unmeasured.items().has((depths.of[other], other)) }
      invariant every other, length in @lengths {
        changed.has(other) or length == (old @lengths)[other]
      }

      spec reached = _depth
      spec as_deep = unmeasured.items().count(entry => entry.0 == reached)
      _ = @stale.swap_remove(at)
      if plan.nodes[at].state is not :pending { continue }
      was = @lengths[at]
      made_stale = @measure(plan, at, plan.nodes.size)
      if @lengths[at] != was { changed.push(at) }
      for k, need in made_stale {
        invariant are_within(unmeasured.items(), depths.of, reached)
          and is_heap(unmeasured.items(), is_deeper)
        invariant unmeasured.items().count(entry => entry.0 == reached) == as_deep
        invariant every other in @stale {
          made_stale[k..].has(other) or unmeasured.items().has((depths.of[other], other))
        }

        unmeasured.push((depths.of[need], need), is_deeper)
      }
    }
  }

  proof fresh_lengths_are_chains(self, plan)
  changed
}

fn is_deeper(a: (Int, Position), b: (Int, Position)) -> Bool { a > b }

// Works out a pending step's length from its dependents', and records it.
fn Chains.measure(edit self, plan: Plan, at: Position, end: Position) -> List<Position> {
  proved require @lengths.size == plan.nodes.size and at < plan.nodes.size
  claim @has_recorded(old self, plan, at, end, result)

  var longest = 0, ties = 0
  for dependent in plan.dependents[at] {
    if @lengths[dependent] > longest { (longest, ties) = (@lengths[dependent], 0) }
    if @lengths[dependent] == longest { ties += 1 }
  }

  // The largest Int is kept for ranking skips above every chain.
  duration = plan.nodes[at].step.duration_ms
  if longest >= Int.max_value() - duration { count_overflowed() }
  @record(plan, at, longest + duration, ties, end)
}

// Sets a step's length, and tells those of its needs whose positions are below `end`. Returns the
// ones that this made stale.
fn Chains.record(
  edit self,
  plan: Plan,
  at: Position,
  now: Int,
  ties: Int,
  end: Position,
) -> List<Position> {
  spec needs = plan.nodes[at].needs

  proved require @lengths.size == plan.nodes.size and at < plan.nodes.size
  proved require 0 <= now < Int.max_value()
  proved require if plan.nodes[at].state is :pending {
    is_right(
      Tail {
        longest: now - plan.nodes[at].step.duration_ms,
        ties,
        dependents: plan.dependents[at],
      },
      @lengths,
    )
  }

  claim @has_recorded(old self, plan, at, end, result) and @lengths[at] == now

  var made_stale = List<Position>()
  was = replace(edit @lengths[at], now)
  @ties[at] = ties
  prove every other in 0..plan.nodes.size {
    if other == at or (old self).accounts_for(plan, other) {
      @awaits(plan, other, was, now, needs.count_of(other))
    }
  } by {
    if plan.nodes[other].state is :pending and not @stale.has(other) {
      after_a_change(@tail(plan, other), old @lengths, at, now)
    }
  }

  if now == was { return made_stale }
  for k, need in plan.nodes[at].needs {
    invariant every other in @stale { (old @stale).has(other) or made_stale.has(other) }
    invariant every other in made_stale { needs.has(other) and plan.nodes[other].state is :pending }
    invariant every other in 0..plan.nodes.size {
      if (other == at or (old self).accounts_for(plan, other))
          and (other < end or not needs.has(other)) {
        @awaits(plan, other, was, now, needs[k..].count_of(other))
      }
    }

    prove every other in 0..plan.nodes.size {
      needs[k..].count_of(other) == needs[k + 1..].count_of(other) + Int(other == need)
    }

    if need < end and @note_change(plan, need, was, now) { made_stale.push(need) }
  }

  made_stale
}

// The chain of one of this step's dependents has changed its length. That only matters if it's now
// longer than the longest, or if it was the last of the longest. Returns whether it made the step
// stale.
fn Chains.note_change(edit self, plan: Plan, at: Position, was: Int, now: Int) -> Bool {
  proved require @lengths.size == plan.nodes.size and at < plan.nodes.size

  if plan.nodes[at].state is not :pending or @stale.has(at) { return false }

  longest = @lengths[at] - plan.nodes[at].step.duration_ms
  has_left_longest = now < was and was == longest
  if has_left_longest and @ties[at] > 1 {
    @ties[at] -= 1
    return false
  }

  (has_left_longest or now > longest) and @stale.add(at)
}
