// The data that the caller and the library exchange.
//
// No type here has a range, because a C++ caller that broke one would be aborted. Every number is
// either accepted or refused with a Problem.

// The caller's name for a step, such as an asset's id or a hash of its path.
pub type StepId = u64

// What a step takes while it runs, or what all the running steps may take together.
pub data Resources {
  processors: u32,
  memory: u64,  // In any unit, as long as the steps and the limit use the same one.
}

pub fn Resources.fits_in(self, room: Resources) -> Bool {
  @processors <= room.processors and @memory <= room.memory
}

pub data Step {
  id: StepId,
  needs: List<StepId> = [],  // The steps whose outputs this one reads, in any order.
  resources: Resources,
  duration_ms: u32,  // How long it took before, or a guess. It only affects the order of launches.
}

pub type State =
  | pending
  | running
  | succeeded
  | failed
  | blocked  // It will never start, because a step that it needs has failed or is blocked.

// Whether the steps that need this one may use its output.
pub fn State.is_done(self) -> Bool { self is :succeeded }

// Whether the steps that need this one can never start.
pub fn State.is_lost(self) -> Bool { self is :failed | :blocked }

// Why a call was refused.
pub type Problem =
  | duplicate_step(StepId)
  | unknown_step(StepId)
  | exceeds_limits(StepId)  // The step wouldn't fit even if it ran alone.
  | cycle(List<StepId>)     // Each of these steps needs the next, and the last needs the first.
  | not_running(StepId)

Problem is Shown {
  fn text(self) -> Text {
    match self {
      :duplicate_step(id) => "step {id} was added twice"
      :unknown_step(id) => "there's no step {id}"
      :exceeds_limits(id) => "step {id} needs more than the limits allow"
      :cycle(ids) => "these steps need each other in a cycle: {ids}"
      :not_running(id) => "step {id} isn't running"
    }
  }
}
