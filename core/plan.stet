// The graph of steps, how far each has got, and what the running ones take. This module says what
// may happen, and leaves the choice of what does happen to the dispatcher.

import ./comparison { Comparison }
import ./order { is_needs_first, needs_first }
import ./rules
import ./sizes { Sizes, no_size }
import ./step { Fingerprint, Input, LimitsProblem, Problem, Resources, State, Step, StepId }

// Inside the library a step goes by its position, which counts up in the order of adding.
pub type Position = Size

pub data Node {
  step: Step,
  needs: List<Position>,  // Those of `step`, and then any that were discovered.
  // This many needs, from the first, are known to be done. So a step with many needs doesn't have
  // to look at them all each time that one finishes.
  needs_met: Size = 0,
  state: State = :pending,
}

pub type Plan {
  pub readonly limits: Resources,
  pub readonly free: Resources,
  pub readonly nodes: List<Node> = [],
  pub readonly dependents: List<List<Position>> = [],  // For each step, the steps that need it.
  pub readonly running_count: Size = 0,
  pub readonly done_count: Size = 0,
  positions: Map<StepId, Position> = Map(),
  pending: Pending = Pending {},
  // For each step that has started, how many were done by then. Only proofs use this.
  pub readonly turns: ProofOnly<List<Size>> = proof_only([]),
}
  // **Limits.** What's free is never negative, so the running steps never take more than the
  // limits.
  claim rules.processors_in_use(@nodes) + @free.processors == @limits.processors
  claim rules.memory_in_use(@nodes) + @free.memory == @limits.memory
  // Every step that may yet be launched would fit if it ran alone.
  claim rules.pending_are_within(@nodes, @limits)
  claim @pending.sizes.of.size == @nodes.size and every at, node in @nodes {
    @pending.sizes.of[at] == if node.state is :pending { node.step.resources } else { no_size }
  }
  // **Order.** A step that has started has had all its needs met.
  claim every node in @nodes { needs_are_counted(node, @nodes) }
  claim every node in @nodes {
    node.state is :pending | :blocked or node.needs_met == node.needs.size
  }
  // And they had their turns before it did.
  claim @turns.size == @nodes.size
  claim every at, node in @nodes {
    rules.is_unstarted(node.state) or every need in node.needs { @turns[need] < @turns[at] }
  }
  claim every at, node in @nodes { @turns[at] + Int(node.state.is_done()) <= @done_count }
  claim @running_count == @nodes.count(node => node.state is :running)
  claim @done_count == @nodes.count(node => node.state.is_done())
  claim @dependents.size == @nodes.size
  claim every at, node in @nodes {
    every need in node.needs { @dependents[need].has(at) }
  }
  claim every need, dependents in @dependents {
    every at in dependents { at < @nodes.size and @nodes[at].needs.has(need) }
  }
  // A need that's repeated is listed as often among the dependents.
  claim every need, dependents in @dependents {
    every at, node in @nodes { dependents.count_of(at) == node.needs.count_of(need) }
  }
  claim every id, at in @positions { at < @nodes.size and @nodes[at].step.id == id }
  claim every at, node in @nodes { @positions.get(node.step.id) == at }
  claim @pending.comparisons.size == @nodes.size
  claim every at, node in @nodes { is_compared(node, @nodes, @pending.comparisons[at]) }

// What's only kept of a step while it's pending, by position.
type Pending {
  sizes: Sizes = Sizes.new(),
  comparisons: List<Comparison?> = [],  // Only for the steps that may be current.
}

fn Pending.push(edit self, step: Step) {
  @sizes.push(step.resources)
  @comparisons.push(Comparison.of(step))
}

// Forgets a step that has been skipped, launched or blocked.
fn Pending.clear(edit self, at: Position) {
  proved require at < @sizes.of.size and at < @comparisons.size

  @sizes.set(at, no_size)
  @comparisons[at] = none
}

spec fn needs_are_counted(node: Node, nodes: [Node]) -> Bool {
  node.needs_met <= node.needs.size
    and every need in node.needs { need < nodes.size }
    and every i in 0..node.needs_met { rules.is_done(nodes[node.needs[i]].state) }
}

// A step has a comparison just if it may yet be skipped, and that has seen the needs that are met.
spec fn is_compared(node: Node, nodes: [Node], comparison: Comparison?) -> Bool {
  opaque

  if node.state is not :pending or not node.step.may_be_current() { return comparison is none }
  comparison is some(kept)
    and node.step.last_run is some(last)
    and kept.expected == last.inputs
    and kept.seen.size == node.needs_met
    and node.needs_met <= node.needs.size
    and every i in 0..node.needs_met { rules.supplies(nodes, node.needs[i], kept.seen[i]) }
    and (not node.is_ready() or kept.has_answer())
}

pub fn Plan.new(limits: Resources) -> Plan { Plan { limits, free: limits } }

// Changes the limits, unless they'd leave a pending step no way to run, or be exceeded already.
pub fn Plan.set_limits(edit self, limits: Resources) fails LimitsProblem {
  // The pending steps come first, so that a caller doesn't let the running ones end for nothing.
  if not @largest_pending().fits_in(limits) {
    at = @pending.sizes.of.find_where(size => not size.fits_in(limits))
      else panic("the largest size is some step's")
    fail :below_pending(@nodes[at].step.id)
  }

  taken = @limits.less(@free)
  if not taken.fits_in(limits) { fail :below_running }
  @limits = limits
  @free = limits.less(taken)
}

// The least room that each pending step fits in.
pub fn Plan.largest_pending(self) -> Resources {
  claim rules.are_lowest_limits(result, no_size, @nodes)

  @pending.sizes.largest()
}

pub spec fn Plan.position_of(self, id: StepId) -> Position? { @positions.get(id) }

pub spec fn Plan.state_of(self, id: StepId) -> State? {
  claim every node in @nodes {
    if node.step.id == id { result == node.state }
  }

  claim (result is none) == every node in @nodes { node.step.id != id }

  @nodes[try @position_of(id)].state
}

// The step `id` needs the step `needed`.
pub spec fn Plan.has_need(self, id: StepId, needed: StepId) -> Bool {
  @position_of(id) is some(at) and @position_of(needed) is some(need) and @nodes[at].needs.has(need)
}

pub fn Plan.find(self, id: StepId) -> Position fails Problem {
  @positions.get(id) else fail :unknown_step(id)
}

// Adds all of the steps, or none. They may need each other, and steps that were added before.
// Returns their positions, with each after all that it needs.
pub fn Plan.add(edit self, steps: [Step]) -> List<Position> fails Problem {
  proved require rules.blocks_the_doomed(@nodes)
  claim terminates
  claim never panics
  claim if fails { identical(self, old self) }
  claim if succeeds {
    @nodes.size == old @nodes.size + steps.size and (old @nodes).is_prefix_of(@nodes)
  }

  claim if succeeds {
    is_needs_first(result, @nodes[old @nodes.size..], old @nodes.size)
  }

  claim if fails problem { rules.is_bad_batch(problem, steps, @nodes, @limits) }
  claim if succeeds {
    every step in steps { rules.is_within(step.resources, @limits) }
  }

  claim rules.blocks_the_doomed(@nodes) and @limits == old @limits and only_appends(old self, self)
  claim if succeeds {
    every i, step in steps {
      spec node = @nodes[old @nodes.size + i]
      rules.stands_for(node, step, @nodes) and node.state is :pending | :blocked
    }
  }

  first = @nodes.size
  nodes = @nodes_for(steps)
  order = needs_first(nodes, first) catch cycle {
    fail :cycle(cycle.offsets.map(offset => steps[offset].id))
  }

  @append(nodes)
  @block_new(order)
  order
}

// The old steps are as they were, but that new ones may need them.
pub spec fn only_appends(before: Plan, after: Plan) -> Bool {
  before.nodes.is_prefix_of(after.nodes) and every at, was in before.dependents {
    was.is_prefix_of(after.dependents[at]) and every i in was.size..after.dependents[at].size {
      after.dependents[at][i] >= before.nodes.size
    }
  }
}

// Blocks those of the steps just added that are doomed. `order` has each after all that it needs.
fn Plan.block_new(edit self, order: [Position]) {
  spec first = old @nodes.size - order.size

  proved require first >= 0 and is_needs_first(order, @nodes[first..], first)
  proved require every at in first..@nodes.size { @nodes[at].state is :pending }
  claim only_blocks(old @nodes, @nodes) and @nodes[..first] == (old @nodes)[..first]
  claim every at in first..@nodes.size {
    (@nodes[at].state is :blocked) == rules.is_doomed(@nodes[at], @nodes)
  }

  claim @limits == old @limits and @dependents == old @dependents

  for i, at in order {
    invariant only_blocks(old @nodes, @nodes) and @nodes[..first] == (old @nodes)[..first]
    invariant every j in i..order.size { @nodes[order[j]].state is :pending }
    invariant every j in 0..i {
      (@nodes[order[j]].state is :blocked) == rules.is_doomed(@nodes[order[j]], @nodes)
    }

    if @nodes[at].needs.any(need => @nodes[need].state.is_lost()) { _ = @give_up(at) }
  }
}

// Some pending steps have been blocked, and that's all.
pub spec fn only_blocks(before: [Node], after: [Node]) -> Bool {
  before.size == after.size and every at, was in before {
    after[at] == was or (was.state is :pending and after[at] == Node { ..was, state: :blocked })
  }
}

fn Plan.append(edit self, take nodes: List<Node>) {
  proved require every node in nodes { is_fresh(node, @nodes.size + nodes.size) }
  proved require every node in nodes { rules.is_within(node.step.resources, @limits) }
  proved require has_new_ids(nodes.map(node => node.step), @positions)
  claim @nodes == old @nodes + old nodes and @limits == old @limits and only_appends(old self, self)

  first = @nodes.size
  @dependents.grow_by(nodes.size, [])
  @turns = proof_only(@turns + nodes.map(_ => Size(0)))
  for offset, node in nodes {
    invariant @dependents.size == first + nodes.size
    invariant every need, dependents in @dependents {
      every at in 0..first { dependents.count_of(at) == @nodes[at].needs.count_of(need) }
        and every i, other in nodes {
          dependents.count_of(first + i) == if i < offset { other.needs.count_of(need) } else { 0 }
        }
    }

    link(edit @dependents, first + offset, node.needs)
    @positions[node.step.id] = first + offset
    @pending.push(node.step)
  }

  @nodes.append(nodes)
}

// Lists a step among the dependents of each of its needs.
fn link(edit dependents: List<List<Position>>, at: Position, needs: [Position]) {
  proved require every need in needs { need < dependents.size }
  claim dependents.size == old dependents.size
  claim every need, was in old dependents {
    is_linked(was, dependents[need], at, needs.count_of(need))
  }

  for i, need in needs {
    invariant every other, was in old dependents {
      is_linked(was, dependents[other], at, needs[..i].count_of(other))
    }

    dependents[need].push(at)
  }
}

spec fn is_linked(was: [Position], now: [Position], at: Position, times: Int) -> Bool {
  was.is_prefix_of(now)
    and every i in was.size..now.size { now[i] == at }
    and every other: Position {
      now.count_of(other) == was.count_of(other) + if other == at { times } else { 0 }
    }
}

spec fn has_new_ids(steps: [Step], known: Map<StepId, Position>) -> Bool {
  every i, step in steps {
    not known.has(step.id) and every j in 0..i { steps[j].id != step.id }
  }
}

spec fn is_fresh(node: Node, count: Int) -> Bool {
  node.state is :pending and node.needs_met == 0 and every need in node.needs { need < count }
}

// Checks each new step, and finds the positions of its needs.
fn Plan.nodes_for(self, steps: [Step]) -> List<Node> fails Problem {
  claim if fails problem { rules.is_bad_batch(problem, steps, @nodes, @limits) }
  claim if succeeds { result.size == steps.size }
  claim if succeeds {
    every step in steps { rules.is_within(step.resources, @limits) }
  }

  claim if succeeds {
    every i, node in result { rules.stands_for(node, steps[i], @nodes + result) }
  }

  claim if succeeds {
    result.map(node => node.step) == steps and has_new_ids(steps, @positions)
  }

  claim if succeeds {
    every node in result { is_fresh(node, @nodes.size + steps.size) }
  }

  var added = Map<StepId, Position>()
  for offset, step in steps {
    invariant every id, at in added {
      @nodes.size <= at < @nodes.size + offset and steps[at - @nodes.size].id == id
    }

    if @positions.has(step.id) or added.has(step.id) { fail :duplicate_step(step.id) }
    if not step.resources.fits_in(@limits) { fail :exceeds_limits(step.id) }
    added[step.id] = @nodes.size + offset
  }

  var nodes = List<Node>()
  nodes.reserve(steps.size)
  for offset, step in steps {
    invariant nodes.size == offset

    nodes.push(Node { step, needs: @find_all(step.needs, added) })
  }

  nodes
}

spec fn Plan.position_with(self, added: Map<StepId, Position>, id: StepId) -> Position? {
  added.get(id) else @positions.get(id)
}

// Finds steps that were added before, or are being added now.
fn Plan.find_all(self, ids: [StepId], added: Map<StepId, Position>) -> List<Position>
    fails Problem {
  claim if fails problem {
    problem is :unknown_step(id) and ids.has(id) and not added.has(id) and not @positions.has(id)
  }

  claim if succeeds {
    result.size == ids.size and every k, at in result { @position_with(added, ids[k]) == at }
  }

  var found = List<Position>()
  found.reserve(ids.size)
  for id in ids { found.push(added.get(id) else @find(id)) }
  found
}

pub fn Plan.find_unstarted(self, id: StepId) -> Position fails Problem {
  at = @find(id)
  if @nodes[at].state.has_started() { fail :already_started(id) }
  at
}

// Makes a step need another. The caller has to see that this closes no cycle.
pub fn Plan.add_need(edit self, at: Position, need: Position) {
  proved require not @nodes[at].state.has_started(), need < @nodes.size

  @nodes[at].needs.push(need)
  @dependents[need].push(at)
}

// Takes note of the needs that have finished since this was last called for the step.
pub fn Plan.catch_up(edit self, at: Position) {
  proved require at < @nodes.size
  claim @nodes[at].is_ready() == rules.is_ready(@nodes[at], @nodes)
  claim @nodes
    == (old @nodes).with_item_at(at, Node { ..(old @nodes)[at], needs_met: @nodes[at].needs_met })

  var met = @nodes[at].needs_met
  while @nodes[at].needs.get(met) is some(need) and @nodes[need].state.is_done() { met += 1 }
  if met > @nodes[at].needs_met and edit @pending.comparisons[at] is some(comparison) {
    compare(edit comparison, @nodes[at], @nodes, met)
  }

  @nodes[at].needs_met = met
}

// Shows a step's comparison the outputs of its needs that have just been met, up to `met`.
fn compare(edit comparison: Comparison, node: Node, nodes: [Node], met: Size) {
  proved require node.needs_met <= met and needs_are_counted(Node { ..node, needs_met: met }, nodes)
  proved require is_compared(node, nodes, comparison)
  claim is_compared(Node { ..node, needs_met: met }, nodes, comparison)

  last = node.step.last_run else panic("a step with a comparison has a receipt")
  for i in node.needs_met..met {
    invariant comparison.expected == last.inputs and comparison.seen.size == i

    comparison.see(nodes[node.needs[i]].as_input(), last.inputs)
  }

  if met == node.needs.size { comparison.conclude(last.inputs) }
}

// Whether the step was free to start when `catch_up` was last called for it.
pub fn Node.is_ready(self) -> Bool { @state is :pending and @needs_met == @needs.size }

// The outputs of a step's needs, which all have to be done.
pub fn Plan.inputs(self, at: Position) -> List<Input> {
  proved require at < @nodes.size
    and every need in @nodes[at].needs { rules.is_done(@nodes[need].state) }
  claim result.size == @nodes[at].needs.size
  claim every i, need in @nodes[at].needs { rules.supplies(@nodes, need, result[i]) }

  @nodes[at].needs.map(need => @nodes[need].as_input())
}

fn Node.as_input(self) -> Input {
  proved require rules.is_done(@state)

  output = @state.output() else panic("a step's needs are done before it's looked at")
  Input { step: @step.id, output }
}

// Returns a ready step's output if running it again would change nothing.
pub fn Plan.current_output(self, at: Position) -> Fingerprint? {
  proved require at < @nodes.size and @nodes[at].is_ready()
  claim (result is not none) == rules.is_unchanged(@nodes[at], @nodes)
  claim if result is some(output) { @nodes[at].step.output_on_disk == output }

  comparison = try @pending.comparisons[at]
  last = try @nodes[at].step.last_run
  if comparison.is_match(last.inputs) { last.output } else { none }
}

pub fn Plan.skip(edit self, at: Position, output: Fingerprint) {
  proved require @nodes[at].is_ready()

  @turns = proof_only(@turns.with_item_at(at, @done_count))
  @done_count += 1
  @nodes[at].state = :skipped(output)
  @pending.clear(at)
}

pub fn Plan.start(edit self, at: Position) {
  proved require @nodes[at].is_ready(), @nodes[at].step.resources.fits_in(@free)
  claim @nodes == (old @nodes).with_item_at(at, Node { ..(old @nodes)[at], state: :running })
  claim @limits == old @limits and @dependents == old @dependents

  taken = @nodes[at].step.resources
  @free.processors -= taken.processors
  @free.memory -= taken.memory
  @running_count += 1
  @turns = proof_only(@turns.with_item_at(at, @done_count))
  @nodes[at].state = :running
  @pending.clear(at)
}

pub fn Plan.find_running(self, id: StepId) -> Position fails Problem {
  at = @find(id)
  if @nodes[at].state is not :running { fail :not_running(id) }
  at
}

// Ends a running step, and gives back what it took.
pub fn Plan.finish(edit self, at: Position, outcome: State) {
  proved require @nodes[at].state is :running, outcome is :succeeded(_) | :failed
  claim @nodes == (old @nodes).with_item_at(at, Node { ..(old @nodes)[at], state: outcome })

  taken = @nodes[at].step.resources
  @free.processors += taken.processors
  @free.memory += taken.memory
  @running_count -= 1
  if outcome.is_done() { @done_count += 1 }
  @nodes[at].state = outcome
}

// Gives up these steps and all that need them, directly or not. Returns those that were pending.
pub fn Plan.block(edit self, doomed: [Position]) -> List<Position> {
  proved require is_blocking(@nodes, doomed)
  claim rules.blocks_the_doomed(@nodes) and only_blocks(old @nodes, @nodes)
  claim every at, node in @nodes { result.has(at) or node == (old @nodes)[at] }
  claim every at in result { at < @nodes.size and @nodes[at].state is :blocked }
  claim @limits == old @limits and @dependents == old @dependents

  var blocked = List<Position>(), unvisited = copy doomed
  while unvisited.pop() is some(at) {
    decreases (@nodes.count(node => node.state is :pending), unvisited.size)
    invariant is_blocking(@nodes, unvisited) and only_blocks(old @nodes, @nodes)
    invariant every other, node in @nodes { blocked.has(other) or node == (old @nodes)[other] }

    if @give_up(at) {
      blocked.push(at)
      unvisited.extend(@dependents[at])
    }
  }

  blocked
}

// The doomed steps are just those that are blocked, and those that are listed.
pub spec fn is_blocking(nodes: [Node], listed: [Position]) -> Bool {
  every at in listed { at < nodes.size } and every at, node in nodes {
    rules.is_doomed(node, nodes) == (node.state is :blocked or listed.has(at))
  }
}

// Blocks a step if it's pending, and returns whether it was.
fn Plan.give_up(edit self, at: Position) -> Bool {
  spec was = (old @nodes)[at]

  proved require at < @nodes.size
  claim result == (was.state is :pending)
  claim @nodes
    == if result {
      (old @nodes).with_item_at(at, Node { ..was, state: :blocked })
    } else {
      old @nodes
    }

  claim @limits == old @limits and @dependents == old @dependents

  if @nodes[at].state is not :pending { return false }
  @nodes[at].state = :blocked
  @pending.clear(at)
  true
}
