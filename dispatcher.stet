// Chooses which build step to launch next. The caller launches the processes and examines the
// files, and this library only decides.

part proofs/graph, proofs/holding, proofs/longest, proofs/settled

// A panic would abort the caller, so every index and sum has to be proved.
must only panic explicitly

import ./core/chains { Chains }
import ./core/depths { Depths }
import ./core/plan { Node, Plan, Position, is_blocking, only_blocks }
import ./core/queue { Queue }
import ./core/ranking { Entry }
import ./core/rules { Chain, Terms }
import ./core/step {
  Fingerprint, Holder, LimitsProblem, Problem, Receipt, Resources, State, Step, StepId, Time,
  TimeProblem, count_overflowed,
}
import ./core/timeline { Opening, Run, Timeline }

// What the caller should do now.
pub type Action =
  | launch(StepId)  // Start this step, and report how it ends. It already counts as running.
  | skip(StepId)    // This step is current. It already counts as done, so don't report it.
  | wait(Holder?)   // Nothing can start until a running step has been reported.
  | built           // Every step is done.
  | failed          // Some step has failed, and all that could be done without it has been.

// The step that room is held for in one decision.
type Hold { holder: Entry, opening: Opening }

// One build.
pub type Dispatcher {
  plan: Plan,
  depths: Depths = Depths.new(),
  chains: Chains = Chains.new(),
  queue: Queue = Queue.new(),
  timeline: Timeline = Timeline.new(),
  unsettled: List<Position> = [],  // Steps whose entries in the queue may be out of date.
  now: Time? = none,               // The time that was last told.
}
  // Plan has the claims about the limits and the order. These are about what any call may change.
  claim every method except [set_limits] { @plan.limits == old @plan.limits }
  claim every method { rules.only_advances(old @plan.nodes, @plan.nodes) }
  claim every method except [tell_time] { @now == old @now }
  // Only `next` launches or skips a step, and only a report ends one.
  claim every pub method except [next] { rules.starts_nothing(old @plan.nodes, @plan.nodes) }
  claim every pub method except [report_success, report_failure] {
    rules.only_ends(old @plan.nodes, @plan.nodes, none)
  }
  // And only those calls change what's expected to end when.
  claim every pub method except [next, report_success, report_failure] {
    @timeline.runs() == (old @timeline).runs()
  }
  claim @timeline.agrees_with(@plan.nodes)
  claim @timeline.is_sorted() or every node in @plan.nodes { not node.step.may_hold_room }
  // A step is blocked just if something that it needs has failed or is blocked.
  claim rules.blocks_the_doomed(@plan.nodes)
  claim @depths.agrees_with(@plan.nodes) and @chains.agrees_with(@plan)
  // The queue is up to date, apart from the unsettled steps.
  claim @queue.slots.size == @plan.nodes.size and @chains.lengths.size == @plan.nodes.size
  claim every at in @unsettled { at < @plan.nodes.size }
  claim every at, node in @plan.nodes {
    @unsettled.has(at) or is_settled(node, @plan.nodes, @chains.lengths[at], @queue.slots[at])
  }

// Whatever calls were made, no step needs itself, directly or not.
pub proof fn has_no_cycle(build: Dispatcher, path: [Position]) {
  claim not rules.is_cycle(path, build.plan.nodes)

  if rules.is_cycle(path, build.plan.nodes) {
    prove every i in 0..path.size { level(build, path[i]) <= level(build, path[0]) } by {
      if i > 0 { needs_are_lower(build, path[i - 1], path[i]) }
    }

    // The levels only fall along the path, so the last step can't need the first.
    needs_are_lower(build, path[path.size - 1], path[0])
  }
}

// Begins a build that has no steps yet. Its running steps will never take more than the limits,
// which are these until `set_limits` changes them.
export fn Dispatcher.new(limits: Resources) -> Dispatcher {
  claim terminates
  claim never panics
  claim result.plan.limits == limits and result.plan.nodes.is_empty() and result.now is none

  Dispatcher { plan: Plan.new(limits) }
}

// Adds all of the steps, or none. They may need each other in any order, and any step that was
// added before. This can be called at any point in the build, even after it was over.
export fn Dispatcher.add(edit self, steps: [Step]) fails Problem {
  claim terminates
  claim never panics except [count_overflowed]

  // A batch is only refused for a real fault, so a valid one is accepted.
  claim if fails problem {
    rules.is_bad_batch(problem, steps, @plan.nodes, @plan.limits)
  }

  claim if fails { identical(self, old self) }
  claim if succeeds { @plan.nodes.size == old @plan.nodes.size + steps.size }
  claim if succeeds {
    every step in steps { rules.is_within(step.resources, @plan.limits) }
  }

  claim (old @plan.nodes).is_prefix_of(@plan.nodes)
  claim if succeeds {
    every i, step in steps {
      spec node = @plan.nodes[old @plan.nodes.size + i]
      rules.stands_for(node, step, @plan.nodes) and node.state is :pending | :blocked
    }
  }

  first = @plan.nodes.size
  added = @plan.add(steps)
  @depths.add(@plan, added)
  @chains.add(@plan, added, proof_only(old @plan))
  @queue.grow_by(added.size)
  if steps.any(step => step.may_hold_room) { @timeline.keep_sorted() }
  @unsettled.append(List.filled_by(added.size, offset => first + offset))
  prove every at in first..@plan.nodes.size { @unsettled[old @unsettled.size + at - first] == at }
  proof stays_settled(old self, @plan.nodes, @chains.lengths, @unsettled)
}

// Makes a step that hasn't started wait for another, and read its output.
//
// Steps only start in `next`. So if a step's output names more work, add that work and its needs
// before you call `next` again, whether the step succeeded or was skipped. The steps that need it
// can't have started by then.
export fn Dispatcher.add_need(edit self, id: StepId, needed: StepId) fails Problem {
  claim terminates
  claim never panics except [count_overflowed]

  // A need is only refused for a real fault, so a valid one is accepted.
  claim if fails problem { rules.is_bad_need(problem, id, needed, @plan) }
  claim if fails { identical(self, old self) }
  claim if succeeds {
    @plan.position_of(id) is some(at)
      and @plan.position_of(needed) is some(need)
      and rules.only_links(old @plan.nodes, @plan.nodes, at, need)
  }

  at = @plan.find_unstarted(id)
  need = @plan.find(needed)
  @depths.add_need(@plan, at, need) catch cycle {
    fail :cycle(cycle.path.map(on_cycle => @plan.nodes[on_cycle].step.id))
  }

  @plan.add_need(at, need)
  @chains.add_need(@plan, at, need, proof_only(old @plan))
  @unsettled.push(at)
  if @plan.nodes[need].state.is_lost() { block(edit @plan, edit @chains, edit @unsettled, [at]) }
  proof stays_settled(old self, @plan.nodes, @chains.lengths, @unsettled)
}

// Tells the time, in milliseconds from 0 to 2^62, on any clock that never goes back. Do that
// before each call of `next`. Until it has been told, no step is short enough to pass a holder.
export fn Dispatcher.tell_time(edit self, now_ms: Int) fails TimeProblem {
  spec is_in_range = 0 <= now_ms <= 1 << 62
  spec is_earlier = old @now is some(last) and now_ms < last

  claim terminates
  claim never panics
  claim succeeds == (is_in_range and not is_earlier)
  claim if fails problem {
    if problem is :out_of_range { not is_in_range } else { is_earlier }
  }

  claim if fails { identical(self, old self) }
  claim if succeeds { @now is some(now) and now == now_ms }
  claim identical(self, Dispatcher { ..old self, now: @now })

  now = Time.of(now_ms) else fail :out_of_range
  if @now is some(last) and now < last { fail :earlier_than_last }
  @now = now
}

// Sets new limits, which later decisions and new steps go by. This can be called at any point in
// the build. It launches nothing, so call `next` afterward, even if that last said to wait.
//
// It's refused if a pending step could never run within them, or if the running steps take more.
// `nearest_limits` avoids the first. To get below what the running steps take, stop calling `next`,
// and try again after each report.
export fn Dispatcher.set_limits(edit self, limits: Resources) fails LimitsProblem {
  claim terminates
  claim never panics
  claim succeeds
    == (rules.pending_are_within(@plan.nodes, limits)
      and rules.running_are_within(@plan.nodes, limits))
  claim if fails problem { rules.are_bad_limits(problem, limits, @plan.nodes) }
  claim if fails { identical(self, old self) }
  claim if succeeds { @plan.limits == limits }

  // The steps, their ranks and their expected ends all stay as they were.
  claim @plan.nodes == old @plan.nodes and identical(self, Dispatcher { ..old self, plan: @plan })

  // The limits can always be raised, and setting them to what they are changes nothing at all.
  claim if rules.is_within(old @plan.limits, limits) { succeeds }
  claim if limits == old @plan.limits { identical(self, old self) }

  @plan.set_limits(limits)
}

// Returns the limits to set in order to get as near to `wanted` as the pending steps allow. Each is
// the larger of what's wanted and the most that any one pending step takes of it. Ask again later,
// since they go lower once those steps have started.
export fn Dispatcher.nearest_limits(self, wanted: Resources) -> Resources {
  claim terminates
  claim never panics
  claim rules.are_lowest_limits(result, wanted, @plan.nodes)

  // No pending step makes `set_limits` refuse them, and one does if either is kept any lower.
  claim every limits: Resources {
    rules.is_within(result, limits)
      == (rules.is_within(wanted, limits) and rules.pending_are_within(@plan.nodes, limits))
  }

  wanted.raised_to(@plan.largest_pending())
}

// Makes one decision. Call it again until it says to wait, or that the build is over.
//
// It skips any ready step that's current. Otherwise, of the ready steps that fit and aren't held
// back, it launches the one that heads the longest remaining chain, and in a tie, the one that was
// added first.
//
// If the best marked step that's ready doesn't fit, it's the holder. A step that ranks below it is
// then held back, unless it fits in the room that the holder won't need, or should end before the
// holder is due.
export fn Dispatcher.next(edit self) -> Action {
  claim terminates
  claim never panics except [count_overflowed, "deep recursion"]
  spec before = old @plan.nodes
  spec runs = (old @timeline).runs()
  spec was = old self

  // A decision goes by the true lengths of the chains, and by just the steps that are running.
  claim rules.are_chains(@chains.lengths, before) and rules.lists_the_running(runs, before)

  // **A launch.** The step was ready, fits, and isn't current or held back, and nothing could have
  // been skipped. `goes_first` ranks it by the lengths on record, and is what settles a tie.
  // `heads_the_longest` is the spec's own rule, about the chains themselves, so it would catch
  // lengths that were defined wrongly.
  claim if result is :launch(id) {
    spec terms = @terms_at(was)
    @plan.position_of(id) is some(at)
      and rules.may_launch(at, before, terms)
      and rules.has_no_skip_before(before.size, before)
      and rules.goes_first(at, before, terms)
      and rules.heads_the_longest(at, before, terms)
      // It alone has started, and is expected to end its duration after the time last told.
      and @plan.nodes[at].state is :running
      and rules.only_moves(before, @plan.nodes, id)
      and @timeline.run_of(at) is some(run)
      and run.position == at
      and run.end_ms == Int(@now else 0) + before[at].step.duration_ms
      and rules.joins(runs, run, @timeline.runs())
      // If it ranks below the holder, the due time hasn't moved.
      and if terms.hold is some(hold) and rules.is_ahead(hold.holder, at, @chains.lengths) {
        is_due(hold, @timeline.runs(), @plan.limits)
      }
  } else {
    @timeline.runs() == runs
  }

  // **A skip.** The step was ready and current, and the first such to have been added.
  claim if result is :skip(id) {
    @plan.position_of(id) is some(at)
      and rules.is_ready(before[at], before)
      and rules.is_unchanged(before[at], before)
      and rules.has_no_skip_before(at, before)
      and @plan.nodes[at].state is :skipped(output)
      and before[at].step.output_on_disk == output
      and rules.only_moves(before, @plan.nodes, id)
  }

  // **Any other answer** means that there was nothing to launch or skip.
  claim if result is :wait(_) | :built | :failed {
    rules.only_moves(before, @plan.nodes, none) and rules.is_stalled(before, @terms_at(was))
  }

  claim if result is :wait(named) {
    names_the_holder(named, @terms_at(was).hold, before)
      and any node in before { node.state is :running }
  }

  // **The end.** No step is forgotten: a build only ends unbuilt if a step has failed, and then all
  // that's left undone has failed or is blocked.
  claim (result is :built) == every node in before { rules.is_done(node.state) }
  claim if result is :failed {
    rules.has_failure(before) and every node in before { node.state is not :pending | :running }
  }

  // **Holding room.** The due time is the first at which the holder is expected to fit.
  claim if @terms_at(was).hold is some(hold) { is_due(hold, runs, @plan.limits) }

  // With no marks, nothing is held back, whatever times were told. So a step that fits is only
  // passed over for a skip, or for one that's ahead of it.
  claim if every node in before { not node.step.may_hold_room } {
    result is not :wait(some(_)) and every other, node in before {
      if rules.is_ready(node, before) and rules.fits(node, before, @plan.limits) {
        result is :skip(_)
          or (result is :launch(id)
            and @plan.position_of(id) is some(at)
            and not rules.is_ahead(other, at, @chains.lengths))
      }
    }
  }

  @settle()
  spec settled = @plan.nodes
  spec chains = @chains.lengths
  spec terms = @terms()
  proof looks_the_same(before, settled, terms)
  proof holds_the_same(before, settled, @plan.limits, chains, runs)
  proof @timeline.lists_the_running(settled)
  proof hold_is_due(settled, @plan.limits, chains, runs)
  hold = @hold()
  at = @best(hold) else return @outcome(hold)
  id = @plan.nodes[at].step.id
  prove @plan.position_of(id) == at
  if @plan.current_output(at) is some(output) {
    @skip(at, output)
    return :skip(id)
  }

  proof first_heads_the_longest(old self, terms, at)
  @launch(at)
  prove if terms.hold is some(held) and rules.is_ahead(held.holder, at, chains) {
    is_due(held, @timeline.runs(), @plan.limits)
  } by {
    if terms.hold is some(kept) and @timeline.run_of(at) is some(run) {
      stays_due(kept, runs, run, @timeline.runs(), @plan.limits)
    }
  }

  :launch(id)
}

fn Dispatcher.hold(self) -> Hold? {
  proved require @unsettled.is_empty()
  claim is_hold(self, result)

  proof @timeline.lists_the_running(@plan.nodes)
  prove every at, node in @plan.nodes {
    rules.may_hold(node, @plan.nodes) == (@queue.slots[at] is some(entry) and entry.is_marked)
  }

  holder = try @queue.best_marked()
  prove rules.is_best_marked(holder.position, @plan.nodes, @chains.lengths)
  if holder.resources.fits_in(@plan.free) { return none }
  Hold {
    holder,
    opening: @timeline.opening_for(holder.resources, @plan.free, proof_only(@plan.limits)),
  }
}

// Returns the step to skip or launch, if there is one.
fn Dispatcher.best(self, hold: Hold?) -> Position? {
  spec nodes = @plan.nodes

  proved require @unsettled.is_empty() and is_hold(self, hold)
  claim if result is none { rules.is_stalled(nodes, @terms()) }
  claim if result is some(at) {
    at < nodes.size and rules.is_ready(nodes[at], nodes) and nodes[at].is_ready()
  }

  claim if result is some(at) and not rules.is_unchanged(nodes[at], nodes) {
    rules.may_launch(at, nodes, @terms()) and rules.goes_first(at, nodes, @terms())
  }

  claim if result is some(at) {
    rules.has_no_skip_before(
      if rules.is_unchanged(nodes[at], nodes) { at } else { nodes.size },
      nodes,
    )
  }

  first = try @queue.best_within(@plan.free)
  held = hold else return first.position
  if first.outranks(held.holder) { return first.position }

  // All that fits ranks below the holder.
  beside = @queue.best_within(@plan.free.capped_by(held.opening.spare))
  now = @now else return beside?.position
  short =
    @queue.best_short_within(@plan.free, held.opening.due_ms - now) else return beside?.position
  if beside is some(rival) and rival.outranks(short) { rival.position } else { short.position }
}

// Says how the build stands when there's nothing to skip or launch.
fn Dispatcher.outcome(self, hold: Hold?) -> Action {
  spec nodes = @plan.nodes

  proved require rules.is_stalled(nodes, @terms()) and is_hold(self, hold)
  claim if result is :wait(named) { names_the_holder(named, @terms().hold, nodes) }
  claim result is :wait(_) | :built | :failed
  claim (result is :wait(_)) == any node in nodes { node.state is :running }
  claim (result is :built) == every node in nodes { rules.is_done(node.state) }
  claim if result is :failed {
    rules.has_failure(nodes) and every node in nodes { node.state is not :pending }
  }

  if hold is some(held) {
    step = @plan.nodes[held.holder.position].step.id
    return :wait(Holder { step, due_ms: held.opening.due_ms })
  }

  if @plan.running_count > 0 { return :wait(none) }

  // All the room is free and every pending step fits in that, so none is ready.
  prove rules.processors_in_use(nodes) == 0 and rules.memory_in_use(nodes) == 0
  proof nothing_is_forgotten(self)
  if @plan.done_count == @plan.nodes.size { :built } else { :failed }
}

// The step at `at` has taken this state, and that's the only change.
spec fn is_moved(before: [Node], after: [Node], at: Position, state: State) -> Bool {
  at < before.size and after == before.with_item_at(at, Node { ..before[at], state })
}

fn Dispatcher.skip(edit self, at: Position, output: Fingerprint) {
  proved require @plan.nodes[at].is_ready()
  claim is_moved(old @plan.nodes, @plan.nodes, at, :skipped(output))
  claim @plan.position_of(@plan.nodes[at].step.id) == at and @chains.lengths == old @chains.lengths
  claim @timeline.runs() == (old @timeline).runs()

  @queue.remove(at)
  @plan.skip(at, output)
  @unsettled.extend(@plan.dependents[at])
  prove every other, node in @plan.nodes {
    if other != at and not @unsettled.has(other) {
      is_settled(node, @plan.nodes, @chains.lengths[other], @queue.slots[other])
    }
  } by {
    only_needs_matter(node, old @plan.nodes, @plan.nodes)
  }
}

fn Dispatcher.launch(edit self, at: Position) {
  proved require @plan.nodes[at].is_ready(), @plan.nodes[at].step.resources.fits_in(@plan.free)
  claim is_moved(old @plan.nodes, @plan.nodes, at, :running)
  claim @plan.position_of(@plan.nodes[at].step.id) == at and @chains.lengths == old @chains.lengths
  claim @timeline.run_of(at) is some(run)
    and run.position == at
    and run.resources == @plan.nodes[at].step.resources
    and run.end_ms == Int(@now else 0) + @plan.nodes[at].step.duration_ms
    and rules.joins((old @timeline).runs(), run, @timeline.runs())

  @queue.remove(at)
  @plan.start(at)
  step = @plan.nodes[at].step
  @timeline.start(at, step.resources, Int(@now else 0) + step.duration_ms)
}

// Brings the queue up to date with all that has been added and reported.
fn Dispatcher.settle(edit self) {
  claim @unsettled.is_empty() and rules.are_chains(@chains.lengths, @plan.nodes)
  claim rules.only_moves(old @plan.nodes, @plan.nodes, none) and identical(@timeline, old @timeline)

  @unsettled.append(@chains.refresh(@plan, @depths))

  // A step is listed once for each need that was added or met, and only has to be settled once.
  @unsettled = Set.of(@unsettled).keys()
  proof stays_settled(old self, @plan.nodes, @chains.lengths, @unsettled)
  while not @unsettled.is_empty() {
    decreases @unsettled.size

    @settle_one()
  }
}

fn Dispatcher.settle_one(edit self) {
  claim @unsettled.size == max(old @unsettled.size - 1, 0)

  at = @unsettled.pop() else return
  @plan.catch_up(at)
  if @plan.nodes[at].is_ready() {
    @queue.put(entry_for(@plan, at, @chains.lengths[at]))
  } else {
    @queue.remove(at)
  }
}

// A skip takes no room, and holds none. It goes ahead of every launch, since it may make a better
// step ready.
fn entry_for(plan: Plan, at: Position, chain: Int) -> Entry {
  proved require at < plan.nodes.size and plan.nodes[at].is_ready()
  claim result.position == at and is_settled(plan.nodes[at], plan.nodes, chain, result)

  if plan.current_output(at) is none {
    step = plan.nodes[at].step
    return Entry {
      position: at,
      priority: chain,
      resources: step.resources,
      duration_ms: step.duration_ms,
      is_marked: step.may_hold_room,
    }
  }

  Entry {
    position: at,
    priority: Int.max_value(),
    resources: Resources { processors: 0, memory: 0 },
  }
}

// Reports that a running step has succeeded, and what it wrote. Save the receipt that this returns,
// and pass it as the step's `last_run` in the next build. But drop it if a file that the step reads
// has been written since you fingerprinted it, because the step may then have read something else.
export fn Dispatcher.report_success(edit self, id: StepId, output: Fingerprint) -> Receipt
    fails Problem {
  claim terminates
  claim never panics
  claim succeeds == ((old @plan).state_of(id) == :running)
  claim if fails problem { rules.is_bad_report(problem, id, @plan.state_of(id)) }
  claim if fails { identical(self, old self) }
  claim if succeeds {
    rules.only_moves(old @plan.nodes, @plan.nodes, id)
      and @plan.position_of(id) is some(at)
      and @plan.nodes[at].state == :succeeded(output)
  }

  claim if succeeds { has_left(id, old self, self) }

  // The receipt describes this run, so handing it back with this output would skip the step.
  claim if succeeds and @plan.position_of(id) is some(at) {
    spec node = @plan.nodes[at]
    spec step = Step { ..node.step, last_run: result, output_on_disk: output }
    rules.is_unchanged(Node { ..node, step }, @plan.nodes)
  }

  at = @plan.find_running(id)
  @plan.finish(at, :succeeded(output))
  @timeline.finish(at)
  @unsettled.extend(@plan.dependents[at])
  Receipt { sources: @plan.nodes[at].step.sources, inputs: @plan.inputs(at), output }
}

// Reports that a running step has failed, or couldn't be launched. The steps that need it are
// blocked, and the others go on.
export fn Dispatcher.report_failure(edit self, id: StepId) fails Problem {
  claim terminates
  claim never panics
  claim succeeds == ((old @plan).state_of(id) == :running)
  claim if fails problem { rules.is_bad_report(problem, id, @plan.state_of(id)) }
  claim if fails { identical(self, old self) }
  claim if succeeds {
    rules.only_ends(old @plan.nodes, @plan.nodes, id)
      and rules.has_same_needs(old @plan.nodes, @plan.nodes)
      and @plan.position_of(id) is some(at)
      and @plan.nodes[at].state is :failed
  }

  claim if succeeds { has_left(id, old self, self) }

  at = @plan.find_running(id)
  @plan.finish(at, :failed)
  @timeline.finish(at)
  block(edit @plan, edit @chains, edit @unsettled, @plan.dependents[at])
  proof stays_settled(old self, @plan.nodes, @chains.lengths, @unsettled)
}

// The step's run is the only one that has gone.
spec fn has_left(id: StepId, before: Dispatcher, after: Dispatcher) -> Bool {
  before.plan.position_of(id) is some(at)
    and before.timeline.run_of(at) is some(run)
    and rules.leaves(before.timeline.runs(), run, after.timeline.runs())
}

// This isn't a method, since a Dispatcher's claims don't hold until it has run.
fn block(edit plan: Plan, edit chains: Chains, edit unsettled: List<Position>, doomed: [Position]) {
  proved require is_blocking(plan.nodes, doomed) and chains.agrees_with(plan)
  claim rules.blocks_the_doomed(plan.nodes) and only_blocks(old plan.nodes, plan.nodes)
  claim plan.limits == old plan.limits and chains.agrees_with(plan)
  claim every at in old unsettled { unsettled.has(at) }
  claim every at in unsettled { at < plan.nodes.size or (old unsettled).has(at) }
  claim every at, length in chains.lengths {
    unsettled.has(at) or length == (old chains.lengths)[at]
  }

  claim every at, node in plan.nodes { unsettled.has(at) or node == (old plan.nodes)[at] }

  blocked = plan.block(doomed)
  chains.remove(plan, blocked)
  unsettled.extend(blocked)
}

// Returns how far a step has got.
export fn Dispatcher.state(self, id: StepId) -> State fails Problem {
  claim terminates
  claim never panics
  claim if @plan.state_of(id) is some(state) {
    succeeds and result == state
  } else {
    fails :unknown_step(named) and named == id
  }

  @plan.nodes[@plan.find(id)].state
}
