// The data that the caller and the library exchange.
//
// No type that the caller passes has a range, because a C++ caller that broke one would be aborted.
// Every number is either accepted or refused.

// The caller's name for a step, such as an asset's id or a hash of its path. Receipts
// mention it, so it has to be the same from one build to the next.
pub type StepId = u64

// What a step takes while it runs, or what all the running steps may take together.
pub data Resources {
  processors: u32,
  memory: u64,  // In any unit, as long as the steps and the limit use the same one.
}

pub fn Resources.fits_in(self, room: Resources) -> Bool {
  @processors <= room.processors and @memory <= room.memory
}

// What's left of this room once a part of it is taken.
pub fn Resources.less(self, taken: Resources) -> Resources {
  proved require taken.fits_in(self)

  Resources { processors: @processors - taken.processors, memory: @memory - taken.memory }
}

// The most that fits in both.
pub fn Resources.capped_by(self, other: Resources) -> Resources {
  Resources { processors: min(@processors, other.processors), memory: min(@memory, other.memory) }
}

// The least that both fit in.
pub fn Resources.raised_to(self, other: Resources) -> Resources {
  Resources { processors: max(@processors, other.processors), memory: max(@memory, other.memory) }
}

// A 128-bit hash of some contents, made by the caller. The library only compares them.
pub data Fingerprint { high: u64, low: u64 }

// The output of one step, as another step read it.
pub data Input { step: StepId, output: Fingerprint }

// What a successful run read and wrote. The caller saves it, and hands it back in the next build.
pub data Receipt { sources: Fingerprint, inputs: List<Input>, output: Fingerprint }

pub data Step {
  id: StepId,
  needs: List<StepId> = [],  // The steps whose outputs this one reads, in any order.
  resources: Resources,
  duration_ms: u32,  // How long it took before, or a guess. It only affects when steps launch.
  // Covers all that the step reads apart from its needs' outputs: its command, tool and files.
  sources: Fingerprint,
  last_run: Receipt? = none,            // From its last success, if it has had one.
  output_on_disk: Fingerprint? = none,  // Its output as it is now, or none if that's missing.
  // Marks it as a step that may hold room for itself while it doesn't fit. This isn't an input.
  may_hold_room: Bool = false,
}

// Whether its sources and its output match its receipt, which leaves just its inputs to compare.
pub fn Step.may_be_current(self) -> Bool {
  @last_run is some(last) and @sources == last.sources and @output_on_disk == last.output
}

// The marked step that room is being held for, and when enough of it is expected to be free. That
// time may have passed.
pub data Holder { step: StepId, due_ms: Int }

pub type State =
  | pending
  | running
  | succeeded(Fingerprint)  // It ran, and wrote this output.
  | skipped(Fingerprint)    // It was found current, with this output.
  | failed
  | blocked  // It will never start, because a step that it needs has failed or is blocked.

// What the steps that need this one will read, once they may.
pub fn State.output(self) -> Fingerprint? {
  match self {
    :succeeded(output) | :skipped(output) => output
    :pending | :running | :failed | :blocked => none
  }
}

pub fn State.is_done(self) -> Bool { @output() is not none }

pub fn State.has_started(self) -> Bool { self is not :pending | :blocked }

// Whether the steps that need this one can never start.
pub fn State.is_lost(self) -> Bool { self is :failed | :blocked }

// Why a call was refused.
pub type Problem =
  | duplicate_step(StepId)
  | unknown_step(StepId)
  | exceeds_limits(StepId)  // The step wouldn't fit even if it ran alone.
  | cycle(List<StepId>)     // Each of these steps needs the next, and the last needs the first.
  | not_running(StepId)
  | already_started(StepId)  // It has been launched or skipped, so it's too late for a new need.

// A time that has been accepted, in milliseconds. The caller passes a plain Int.
pub type Time = Int where 0 <= it <= 1 << 62

// Why a time was refused. This is apart from Problem, so that a caller's `switch` over that stays
// complete.
pub type TimeProblem = out_of_range | earlier_than_last

// Why new limits were refused. This is apart from Problem for the same reason.
pub type LimitsProblem =
  | below_pending(StepId)  // This step is still to run, and wouldn't fit even if it ran alone.
  | below_running          // The running steps take more than that, until enough have ended.

// A chain's length, a step's depth, a tree's height or the count of launches has overflowed, which
// would take billions of steps or calls.
pub fn count_overflowed() -> never { panic("a build's chains and depths fit in 63 bits") }
