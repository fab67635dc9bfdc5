// What it means for a step's length to be right, and why each change keeps it so.

part of chains

// What's on record about the steps that need one step.
spec data Tail { longest: Int, ties: Int, dependents: List<Position> }

spec fn Chains.tail(self, plan: Plan, at: Int) -> Tail {
  require 0 <= at < plan.nodes.size and at < @lengths.size

  longest = @lengths[at] - plan.nodes[at].step.duration_ms
  Tail { longest, ties: @ties[at], dependents: plan.dependents[at] }
}

// How many of these dependents head a chain of this length.
spec fn heads(dependents: [Position], lengths: [Int], length: Int) -> Int {
  dependents.count(at => lengths.get(at) == length)
}

spec fn is_bound(dependents: [Position], lengths: [Int], length: Int) -> Bool {
  length >= 0 and every at in dependents { at < lengths.size and lengths[at] <= length }
}

// No dependent's chain is longer than `longest`, and some are that long, unless it's 0.
spec fn is_right(tail: Tail, lengths: [Int]) -> Bool {
  is_bound(tail.dependents, lengths, tail.longest)
    and (tail.longest == 0 or 1 <= tail.ties <= heads(tail.dependents, lengths, tail.longest))
}

// The tail will be right, or be found stale, once it has been told `untold` times that a
// dependent's length went from `was` to `now`.
spec fn is_nearly_right(tail: Tail, lengths: [Int], was: Int, now: Int, untold: Int) -> Bool {
  if untold > 0 and now > tail.longest { return true }
  lost = if was == tail.longest and now < was { untold } else { 0 }
  is_bound(tail.dependents, lengths, tail.longest)
    and (tail.longest == 0
      or 1 <= tail.ties <= heads(tail.dependents, lengths, tail.longest) + lost)
}

spec fn Chains.accounts_for(self, plan: Plan, at: Int) -> Bool {
  0 <= at < plan.nodes.size
    and at < @lengths.size
    and (plan.nodes[at].state is not :pending
      or @stale.has(at)
      or is_right(@tail(plan, at), @lengths))
}

spec fn Chains.awaits(self, plan: Plan, at: Int, was: Int, now: Int, untold: Int) -> Bool {
  0 <= at < plan.nodes.size
    and at < @lengths.size
    and (plan.nodes[at].state is not :pending
      or @stale.has(at)
      or is_nearly_right(@tail(plan, at), @lengths, was, now, untold))
}

// Only this step's length has changed, and it's right. So are those that were right before, apart
// from its needs from `end` on, and those that were made stale.
spec fn Chains.has_recorded(
  self,
  before: Chains,
  plan: Plan,
  at: Position,
  end: Position,
  made_stale: [Position],
) -> Bool {
  before.lengths.size == plan.nodes.size
    and @lengths.size == plan.nodes.size
    and at < plan.nodes.size
    and @lengths == before.lengths.with_item_at(at, @lengths[at])
    and every other in @stale { before.stale.has(other) or made_stale.has(other) }
    and every other in made_stale {
      plan.nodes[at].needs.has(other) and plan.nodes[other].state is :pending
    }
    and every other in 0..plan.nodes.size {
      if (other == at or before.accounts_for(plan, other))
          and (other < end or not plan.nodes[at].needs.has(other)) {
        @accounts_for(plan, other)
      }
    }
}

// Each entry is a step with its depth, and none is deeper than `reached`.
spec fn are_within(entries: [(Int, Position)], depths: [Int], reached: Int) -> Bool {
  every entry in entries { depths.get(entry.1) == entry.0 and entry.0 <= reached }
}

proof fn after_a_change(tail: Tail, lengths: [Int], at: Position, now: Int) {
  require at < lengths.size and is_right(tail, lengths)
  claim is_nearly_right(
    tail,
    lengths.with_item_at(at, now),
    lengths[at],
    now,
    tail.dependents.count_of(at),
  )
}

proof fn one_more_dependent(dependents: [Position], at: Position, lengths: [Int], length: Int) {
  claim heads(dependents + [at], lengths, length) >= heads(dependents, lengths, length)
}

// New dependents don't matter while their lengths are 0.
proof fn idle_dependents_change_nothing(
  tail: Tail,
  dependents: [Position],
  before: [Int],
  after: [Int],
) {
  require is_right(tail, before)
    and before.is_prefix_of(after)
    and tail.dependents.is_prefix_of(dependents)
  require every i in tail.dependents.size..dependents.size { after.get(dependents[i]) == 0 }
  claim is_right(Tail { ..tail, dependents }, after)
}

proof fn fresh_lengths_are_chains(chains: Chains, plan: Plan) {
  require chains.agrees_with(plan) and chains.stale.is_empty()
  claim rules.are_chains(chains.lengths, plan.nodes)

  prove every at, node in plan.nodes {
    if node.state is :pending { rules.is_chain_length(at, chains.lengths, plan.nodes) }
  } by {
    prove is_right(chains.tail(plan, at), chains.lengths)
    prove every other in plan.dependents[at] { rules.is_unstarted(plan.nodes[other].state) }
  }
}
