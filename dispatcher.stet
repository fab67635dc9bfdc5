// Chooses which build step to launch next. The caller launches the processes and examines the
// files, and this library only decides.

import ./core/plan { Plan }
import ./core/step { Problem, Resources, State, Step, StepId }

// What the caller should do now.
pub type Action =
  | launch(StepId)  // Start this step, and report how it ends. It already counts as running.
  | wait            // Nothing can start until a running step has been reported.
  | built           // Every step is done.
  | failed          // Some step has failed, and all that could be done without it has been.

// One build.
pub type Dispatcher { plan: Plan }

// Begins a build that has no steps yet. Its running steps will never take more than `limits`.
export fn Dispatcher.new(limits: Resources) -> Dispatcher { Dispatcher { plan: Plan.new(limits) } }

// Adds all of the steps, or none. They may need each other in any order, and any step that was
// added before.
export fn Dispatcher.add(edit self, steps: [Step]) fails Problem { @plan.add(steps) }

// Makes one decision. Call it again until it says to wait, or that the build is over.
export fn Dispatcher.next(edit self) -> Action {
  for at in 0..@plan.nodes.size {
    @plan.catch_up(at)
    if @plan.nodes[at].is_ready() and @plan.nodes[at].step.resources.fits_in(@plan.free) {
      @plan.start(at)
      return :launch(@plan.nodes[at].step.id)
    }
  }

  if @plan.running_count > 0 { return :wait }
  if @plan.done_count == @plan.nodes.size { :built } else { :failed }
}

// Reports that a running step has succeeded.
export fn Dispatcher.report_success(edit self, id: StepId) fails Problem {
  @plan.finish(@plan.find_running(id), :succeeded)
}

// Reports that a running step has failed, or couldn't be launched. The steps that need it are
// blocked, and the others go on.
export fn Dispatcher.report_failure(edit self, id: StepId) fails Problem {
  at = @plan.find_running(id)
  @plan.finish(at, :failed)
  @plan.block_dependents(at)
}

// Returns how far a step has got.
export fn Dispatcher.state(self, id: StepId) -> State fails Problem {
  @plan.nodes[@plan.find(id)].state
}
