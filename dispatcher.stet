// Chooses which build step to launch next. The caller launches the processes and examines the
// files, and this library only decides.

import ./core/chains { Chains }
import ./core/depths { Depths }
import ./core/plan { Plan, Position }
import ./core/queue { Queue }
import ./core/ranking { Entry }
import ./core/step { Fingerprint, Problem, Receipt, Resources, State, Step, StepId }

// What the caller should do now.
pub type Action =
  | launch(StepId)  // Start this step, and report how it ends. It already counts as running.
  | skip(StepId)    // This step is current. It already counts as done, so don't report it.
  | wait            // Nothing can start until a running step has been reported.
  | built           // Every step is done.
  | failed          // Some step has failed, and all that could be done without it has been.

// One build.
pub type Dispatcher {
  plan: Plan,
  depths: Depths = Depths.new(),
  chains: Chains = Chains.new(),
  queue: Queue = Queue.new(),
  unsettled: List<Position> = [],  // Steps whose entries in the queue may be out of date.
}

// Begins a build that has no steps yet. Its running steps will never take more than `limits`.
export fn Dispatcher.new(limits: Resources) -> Dispatcher { Dispatcher { plan: Plan.new(limits) } }

// Adds all of the steps, or none. They may need each other in any order, and any step that was
// added before. This can be called at any point in the build, even after it was over.
export fn Dispatcher.add(edit self, steps: [Step]) fails Problem {
  added = @plan.add(steps)
  @depths.add(@plan, added)
  @chains.add(@plan, added)
  @queue.grow_by(added.size)
  @unsettled.extend(added)
}

// Makes a step that hasn't started wait for another, and read its output.
//
// Steps only start in `next`. So if a step's output names more work, add that work and its needs
// before you call `next` again, whether the step succeeded or was skipped. The steps that need it
// can't have started by then.
export fn Dispatcher.add_need(edit self, id: StepId, needed: StepId) fails Problem {
  at = @plan.find_unstarted(id)
  need = @plan.find(needed)
  if @depths.cycle_through(@plan, at, need) is some(cycle) {
    fail :cycle(cycle.map(on_cycle => @plan.nodes[on_cycle].step.id))
  }

  @plan.add_need(at, need)
  @depths.add_need(@plan, at, need)
  @chains.add_need(@plan, at, need)
  @unsettled.push(at)
  if @plan.nodes[need].state.is_lost() { @block([at]) }
}

// Makes one decision. Call it again until it says to wait, or that the build is over.
//
// It skips any ready step that's current. Otherwise, of the ready steps that fit, it launches the
// one that heads the longest remaining chain, and in a tie, the one that was added first.
export fn Dispatcher.next(edit self) -> Action {
  @settle()
  if @queue.best_within(@plan.free) is some(best) {
    at = best.position
    id = @plan.nodes[at].step.id
    @queue.remove(at)
    if @plan.current_output(at) is some(output) {
      @plan.skip(at, output)
      @unsettled.extend(@plan.dependents[at])
      return :skip(id)
    }

    @plan.start(at)
    return :launch(id)
  }

  if @plan.running_count > 0 { return :wait }
  if @plan.done_count == @plan.nodes.size { :built } else { :failed }
}

// Brings the queue up to date with all that has been added and reported.
fn Dispatcher.settle(edit self) {
  @unsettled.append(@chains.refresh(@plan, @depths))
  while @unsettled.pop() is some(at) {
    @plan.catch_up(at)
    if @plan.nodes[at].is_ready() {
      @queue.put(entry_for(@plan, at, @chains.lengths[at]))
    } else {
      @queue.remove(at)
    }
  }
}

// A skip takes no room. It goes ahead of every launch, since it may make a better step ready.
fn entry_for(plan: Plan, at: Position, chain: Int) -> Entry {
  if plan.current_output(at) is none {
    return Entry { position: at, priority: chain, resources: plan.nodes[at].step.resources }
  }

  Entry {
    position: at,
    priority: Int.max_value(),
    resources: Resources { processors: 0, memory: 0 },
  }
}

// Reports that a running step has succeeded, and what it wrote. Save the receipt that this returns,
// and pass it as the step's `last_run` in the next build.
export fn Dispatcher.report_success(edit self, id: StepId, output: Fingerprint) -> Receipt
    fails Problem {
  at = @plan.find_running(id)
  @plan.finish(at, :succeeded(output))
  @unsettled.extend(@plan.dependents[at])
  Receipt { sources: @plan.nodes[at].step.sources, inputs: @plan.inputs(at), output }
}

// Reports that a running step has failed, or couldn't be launched. The steps that need it are
// blocked, and the others go on.
export fn Dispatcher.report_failure(edit self, id: StepId) fails Problem {
  at = @plan.find_running(id)
  @plan.finish(at, :failed)
  @block(@plan.dependents[at])
}

fn Dispatcher.block(edit self, doomed: [Position]) {
  blocked = @plan.block(doomed)
  @chains.remove(@plan, blocked)
}

// Returns how far a step has got.
export fn Dispatcher.state(self, id: StepId) -> State fails Problem {
  @plan.nodes[@plan.find(id)].state
}
