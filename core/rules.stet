// The spec's words, for claims to use. They're written apart from the code that they judge.

import ./plan { Node, Plan }
import ./step { Input, LimitsProblem, Problem, Resources, State, Step, StepId }
import ./timeline { Run }

pub spec fn is_done(state: State) -> Bool { state is :succeeded(_) | :skipped(_) }

pub spec fn is_unstarted(state: State) -> Bool { state is :pending | :blocked }

// The step is pending, and everything it needs has succeeded or been found current.
pub spec fn is_ready(node: Node, nodes: [Node]) -> Bool {
  node.state is :pending
    and every need in node.needs { need < nodes.size and is_done(nodes[need].state) }
}

// Something that the step needs has failed or is blocked.
pub spec fn is_doomed(node: Node, nodes: [Node]) -> Bool {
  any need in node.needs {
    need < nodes.size and nodes[need].state is :failed | :blocked
  }
}

// The steps that are blocked are just those that are doomed.
pub spec fn blocks_the_doomed(nodes: [Node]) -> Bool {
  every node in nodes { (node.state is :blocked) == is_doomed(node, nodes) }
}

// The step would read just what its last successful run did, and that run's output is still there.
pub spec fn is_unchanged(node: Node, nodes: [Node]) -> Bool {
  last = node.step.last_run else return false
  node.step.sources == last.sources
    and node.step.output_on_disk == last.output
    and every need in node.needs {
      any input in last.inputs { supplies(nodes, need, input) }
    }
    and every input in last.inputs {
      any need in node.needs { supplies(nodes, need, input) }
    }
}

pub spec fn supplies(nodes: [Node], need: Size, input: Input) -> Bool {
  need < nodes.size
    and nodes[need].step.id == input.step
    and (nodes[need].state == :succeeded(input.output)
      or nodes[need].state == :skipped(input.output))
}

pub spec fn processors_in_use(nodes: [Node]) -> Int {
  nodes.sum(node => if node.state is :running { Int(node.step.resources.processors) } else { 0 })
}

pub spec fn memory_in_use(nodes: [Node]) -> Int {
  nodes.sum(node => if node.state is :running { node.step.resources.memory } else { 0 })
}

pub spec fn is_within(resources: Resources, limits: Resources) -> Bool {
  resources.processors <= limits.processors and resources.memory <= limits.memory
}

pub spec fn pending_are_within(nodes: [Node], limits: Resources) -> Bool {
  every node in nodes {
    if node.state is :pending { is_within(node.step.resources, limits) }
  }
}

// Each limit is the larger of what's wanted and the most that any one pending step takes of it.
pub spec fn are_lowest_limits(limits: Resources, wanted: Resources, nodes: [Node]) -> Bool {
  is_within(wanted, limits)
    and pending_are_within(nodes, limits)
    and (limits.processors == wanted.processors or any node in nodes {
      node.state is :pending and node.step.resources.processors == limits.processors
    })
    and (limits.memory == wanted.memory or any node in nodes {
      node.state is :pending and node.step.resources.memory == limits.memory
    })
}

pub spec fn running_are_within(nodes: [Node], limits: Resources) -> Bool {
  processors_in_use(nodes) <= limits.processors and memory_in_use(nodes) <= limits.memory
}

// The step could run beside those that are running.
pub spec fn fits(node: Node, nodes: [Node], limits: Resources) -> Bool {
  processors_in_use(nodes) + node.step.resources.processors <= limits.processors
    and memory_in_use(nodes) + node.step.resources.memory <= limits.memory
}

// An amount of processors and memory, with no limit either way.
pub spec data Room { processors: Int, memory: Int }

pub spec fn Room.fits(self, wanted: Resources) -> Bool {
  wanted.processors <= @processors and wanted.memory <= @memory
}

pub spec fn Room.less(self, taken: Resources) -> Room {
  Room { processors: @processors - taken.processors, memory: @memory - taken.memory }
}

pub spec fn Room.equals(self, other: Resources) -> Bool {
  @processors == other.processors and @memory == other.memory
}

pub spec fn taken_by(runs: [Run]) -> Room {
  Room {
    processors: runs.sum(run => Int(run.resources.processors)),
    memory: runs.sum(run => run.resources.memory),
  }
}

// What's free while just these steps run.
pub spec fn room_beside(runs: [Run], limits: Resources) -> Room {
  taken = taken_by(runs)
  Room { processors: limits.processors - taken.processors, memory: limits.memory - taken.memory }
}

// By expected end, and in a tie, by launch.
pub spec fn are_in_order_of_ending(runs: [Run]) -> Bool {
  every j, later in runs {
    every i in 0..j {
      runs[i].end_ms < later.end_ms
        or (runs[i].end_ms == later.end_ms and runs[i].launch < later.launch)
    }
  }
}

// This run is the only new one, and counts as launched after all the others.
pub spec fn joins(before: [Run], run: Run, after: [Run]) -> Bool {
  every other in before { other.launch < run.launch } and leaves(after, run, before)
}

pub spec fn leaves(before: [Run], run: Run, after: [Run]) -> Bool {
  any i, listed in before { listed == run and after == before.without(i) }
}

// Of the fewest runs from the front whose ending would let `wanted` fit, this is the last.
pub spec fn last_to_wait_for(wanted: Resources, runs: [Run], limits: Resources) -> Int? {
  opaque

  claim if result is some(last) {
    0 <= last < runs.size and fits_after(last, wanted, runs, limits)
  }

  claim every i in 0..(result else runs.size) { not fits_after(i, wanted, runs, limits) }

  range_list(0, runs.size).find_where(last => fits_after(last, wanted, runs, limits))
}

pub spec fn fits_after(last: Int, wanted: Resources, runs: [Run], limits: Resources) -> Bool {
  0 <= last < runs.size and room_beside(runs[last + 1..], limits).fits(wanted)
}

// The runs are just the running steps, in the order that they're expected to end.
pub spec fn lists_the_running(runs: [Run], nodes: [Node]) -> Bool {
  are_in_order_of_ending(runs)
    and every run in runs {
      run.position < nodes.size
        and nodes[run.position].state is :running
        and nodes[run.position].step.resources == run.resources
    }
    and every at, node in nodes {
      if node.state is :running {
        any run in runs { run.position == at }
      }
    }
    and taken_by(runs)
      == Room { processors: processors_in_use(nodes), memory: memory_in_use(nodes) }
}

// The step is marked and ready, and isn't current.
pub spec fn may_hold(node: Node, nodes: [Node]) -> Bool {
  node.step.may_hold_room and is_ready(node, nodes) and not is_unchanged(node, nodes)
}

pub spec fn is_best_marked(at: Int, nodes: [Node], chains: [Int]) -> Bool {
  0 <= at < nodes.size and may_hold(nodes[at], nodes) and every other, node in nodes {
    if other != at and may_hold(node, nodes) { is_ahead(at, other, chains) }
  }
}

pub spec fn best_marked(nodes: [Node], chains: [Int]) -> Int? {
  opaque

  claim if result is some(at) { is_best_marked(at, nodes, chains) }
  claim every at in 0..nodes.size {
    if is_best_marked(at, nodes, chains) { result == at }
  }

  range_list(0, nodes.size).find_where(at => is_best_marked(at, nodes, chains))
}

pub spec data Hold { holder: Int, takes: Resources, due_ms: Int, spare: Room }

pub spec fn hold_of(nodes: [Node], limits: Resources, chains: [Int], runs: [Run]) -> Hold? {
  holder = try best_marked(nodes, chains)
  if fits(nodes[holder], nodes, limits) { return none }
  takes = nodes[holder].step.resources
  last = try last_to_wait_for(takes, runs, limits)
  spare = room_beside(runs[last + 1..], limits).less(takes)
  Hold { holder, takes, due_ms: runs[last].end_ms, spare }
}

// What a decision goes by, apart from the steps themselves.
pub spec data Terms { limits: Resources, chains: List<Int>, hold: Hold?, now: Int? }

pub spec fn is_held_back(at: Int, step: Step, terms: Terms) -> Bool {
  hold = terms.hold else return false
  is_short = terms.now is some(now) and now + step.duration_ms < hold.due_ms
  is_ahead(hold.holder, at, terms.chains) and not hold.spare.fits(step.resources) and not is_short
}

pub spec fn may_launch(at: Int, nodes: [Node], terms: Terms) -> Bool {
  node = nodes.get(at) else return false
  is_ready(node, nodes)
    and fits(node, nodes, terms.limits)
    and not is_unchanged(node, nodes)
    and not is_held_back(at, node.step, terms)
}

// There's nothing to skip or launch.
pub spec fn is_stalled(nodes: [Node], terms: Terms) -> Bool {
  every at, node in nodes {
    if is_ready(node, nodes) {
      not is_unchanged(node, nodes)
        and (not fits(node, nodes, terms.limits) or is_held_back(at, node.step, terms))
    }
  }
}

// If each run ends when it's expected to, `wanted` fits beside those that are left at this time.
pub spec fn has_room_at(time: Int, wanted: Resources, runs: [Run], limits: Resources) -> Bool {
  room_beside(runs.filter(run => run.end_ms > time), limits).fits(wanted)
}

pub spec fn has_failure(nodes: [Node]) -> Bool {
  any node in nodes { node.state is :failed }
}

// Pending steps, each of which is needed by the next.
pub spec data Chain { steps: List<Size> }

pub spec fn is_headed_by(chain: Chain, at: Int, nodes: [Node]) -> Bool {
  chain.steps.size > 0
    and chain.steps[0] == at
    and every step in chain.steps { step < nodes.size and nodes[step].state is :pending }
    and every i in 1..chain.steps.size { waits_for(nodes[chain.steps[i]], chain.steps[i - 1]) }
}

pub spec fn duration(chain: Chain, nodes: [Node]) -> Int {
  chain.steps.sum(step => if nodes.get(step) is some(node) {
    Int(node.step.duration_ms)
  } else {
    0
  })
}

// The step heads a chain that's as long as any that's headed by a step that could be launched.
pub spec fn heads_the_longest(at: Int, nodes: [Node], terms: Terms) -> Bool {
  any longest: Chain {
    is_headed_by(longest, at, nodes) and has_no_longer(duration(longest, nodes), nodes, terms)
  }
}

pub spec fn has_no_longer(length: Int, nodes: [Node], terms: Terms) -> Bool {
  every other in 0..nodes.size {
    every rival: Chain {
      if may_launch(other, nodes, terms) and is_headed_by(rival, other, nodes) {
        duration(rival, nodes) <= length
      }
    }
  }
}

// Each pending step's length is that of the longest remaining chain that it heads.
pub spec fn are_chains(lengths: [Int], nodes: [Node]) -> Bool {
  lengths.size == nodes.size and every at, node in nodes {
    if node.state is :pending { is_chain_length(at, lengths, nodes) }
  }
}

// The step's length is its own duration, plus the longest among the pending steps that need it.
pub spec fn is_chain_length(at: Int, lengths: [Int], nodes: [Node]) -> Bool {
  if not (0 <= at < nodes.size and lengths.size == nodes.size) { return false }
  rest = lengths[at] - nodes[at].step.duration_ms
  rest >= 0
    and every next, node in nodes {
      if waits_for(node, at) { lengths[next] <= rest }
    }
    and (rest == 0 or any next, node in nodes { waits_for(node, at) and lengths[next] == rest })
}

pub spec fn waits_for(node: Node, at: Int) -> Bool {
  node.state is :pending and any need in node.needs { need == at }
}

// No step that could be launched is ahead of this one.
pub spec fn goes_first(at: Int, nodes: [Node], terms: Terms) -> Bool {
  every other in 0..nodes.size {
    if may_launch(other, nodes, terms) { not is_ahead(other, at, terms.chains) }
  }
}

// None of the steps before `end` could be skipped.
pub spec fn has_no_skip_before(end: Int, nodes: [Node]) -> Bool {
  every at, node in nodes {
    if at < end and is_ready(node, nodes) { not is_unchanged(node, nodes) }
  }
}

// Step `a` heads a longer chain than step `b`, or an equal one and was added first.
pub spec fn is_ahead(a: Int, b: Int, chains: [Int]) -> Bool {
  0 <= a < chains.size
    and 0 <= b < chains.size
    and (chains[a] > chains[b] or (chains[a] == chains[b] and a < b))
}

// A step keeps its description and its needs, and its state only moves forward. So it can't be
// launched twice, and an output that another step has read never changes. Once it has started, it
// gains no needs.
pub spec fn only_advances(before: [Node], after: [Node]) -> Bool {
  before.size <= after.size and every at, was in before {
    after[at].step == was.step
      and was.needs.is_prefix_of(after[at].needs)
      and (is_unstarted(was.state) or after[at].needs == was.needs)
      and may_become(was.state, after[at].state)
  }
}

spec fn may_become(was: State, now: State) -> Bool {
  match was {
    :pending => now is :pending | :running | :skipped(_) | :blocked
    :running => now is :running | :succeeded(_) | :failed
    :succeeded(_) | :skipped(_) | :failed | :blocked => now == was
  }
}

// No step has been launched or skipped, not even a new one.
pub spec fn starts_nothing(before: [Node], after: [Node]) -> Bool {
  every at, node in after {
    is_unstarted(node.state) or (at < before.size and not is_unstarted(before[at].state))
  }
}

// Every running step is still running, unless it has this id.
pub spec fn only_ends(before: [Node], after: [Node], id: StepId?) -> Bool {
  before.size <= after.size and every at, was in before {
    if was.state is :running { after[at].state is :running or was.step.id == id }
  }
}

// The steps are those that there were, with the same needs, but for one more that `at` has.
pub spec fn only_links(before: [Node], after: [Node], at: Size, need: Size) -> Bool {
  before.size == after.size and every other, was in before {
    after[other].needs == if other == at { was.needs + [need] } else { was.needs }
  }
}

pub spec fn has_same_needs(before: [Node], after: [Node]) -> Bool {
  before.size == after.size and every at, was in before { after[at].needs == was.needs }
}

// The steps are as they were, but for the state of the one with this id.
pub spec fn only_moves(before: [Node], after: [Node], id: StepId?) -> Bool {
  before.size == after.size and every at, was in before {
    after[at].needs == was.needs and (was.step.id == id or after[at].state == was.state)
  }
}

// The node is the step as the caller gave it, linked to the steps that it names.
pub spec fn stands_for(node: Node, step: Step, nodes: [Node]) -> Bool {
  node.step == step
    and node.needs.size == step.needs.size
    and every i, need in node.needs { need < nodes.size and nodes[need].step.id == step.needs[i] }
}

// The problem is what's wrong with reporting the step `id`, whose state is none if it's unknown.
pub spec fn is_bad_report(problem: Problem, id: StepId, state: State?) -> Bool {
  if state is none { problem == :unknown_step(id) } else { problem == :not_running(id) }
}

// The problem is what's wrong with these limits: the first pending step that's too large for them,
// or if there's none, the running steps.
pub spec fn are_bad_limits(problem: LimitsProblem, limits: Resources, nodes: [Node]) -> Bool {
  match problem {
    :below_pending(id) => any at, node in nodes {
      node.step.id == id
        and node.state is :pending
        and not is_within(node.step.resources, limits)
        and pending_are_within(nodes[..at], limits)
    }
    :below_running => pending_are_within(nodes, limits) and not running_are_within(nodes, limits)
  }
}

// The problem is something that's really wrong with adding this batch to the steps in `nodes`.
pub spec fn is_bad_batch(
  problem: Problem,
  batch: [Step],
  nodes: [Node],
  limits: Resources,
) -> Bool {
  match problem {
    :duplicate_step(id) => any i, step in batch {
      step.id == id and (has_step(nodes, id) or any j in 0..i { batch[j].id == id })
    }
    :unknown_step(id) => any step in batch { step.needs.has(id) }
      and not has_step(nodes, id)
      and every step in batch { step.id != id }
    :exceeds_limits(id) => any step in batch {
      step.id == id and not is_within(step.resources, limits)
    }
    :cycle(ids) => ids.size > 0
      and every i in 1..ids.size { names_need(batch, ids[i - 1], ids[i]) }
      and names_need(batch, ids[ids.size - 1], ids[0])
    :not_running(_) | :already_started(_) => false
  }
}

spec fn has_step(nodes: [Node], id: StepId) -> Bool {
  any node in nodes { node.step.id == id }
}

pub spec fn names_need(batch: [Step], id: StepId, needed: StepId) -> Bool {
  any step in batch { step.id == id and step.needs.has(needed) }
}

// The path leads from one step to the other, and each step on it needs the next.
pub spec fn is_path(path: [Size], from: Int, to: Int, nodes: [Node]) -> Bool {
  path.size > 0
    and path[0] == from
    and path[path.size - 1] == to
    and every at in path { at < nodes.size }
    and every i in 1..path.size { nodes[path[i - 1]].needs.has(path[i]) }
}

// Each of these steps needs the next, and the last needs the first.
pub spec fn is_cycle(path: [Size], nodes: [Node]) -> Bool {
  last = path.last() else return false
  is_path(path, path[0], last, nodes) and nodes[last].needs.has(path[0])
}

// The problem is something that's really wrong with making the step `id` need the step `needed`.
pub spec fn is_bad_need(problem: Problem, id: StepId, needed: StepId, plan: Plan) -> Bool {
  match problem {
    :unknown_step(named) => (named == id or named == needed) and plan.state_of(named) is none
    :already_started(named) =>
      named == id and plan.state_of(id) is some(state) and not is_unstarted(state)
    :cycle(ids) => ids.first() == needed
      and ids.last() == id
      and every i in 1..ids.size { plan.has_need(ids[i - 1], ids[i]) }
    :duplicate_step(_) | :exceeds_limits(_) | :not_running(_) => false
  }
}
