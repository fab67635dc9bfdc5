// The running steps in the order that they're expected to end, which says when there will be room.

import sorted { SortedMap }
import ./step { Resources }

pub data Run { position: Size, resources: Resources }

// A step's expected end, and how many steps were launched before it.
pub type Ending = (Int, Size)

// When there should be room for a step, and what would be left beside it.
pub data Opening { due_ms: Int, spare: Resources }

pub type Timeline {
  runs: SortedMap<Ending, Run> = SortedMap.new(),
  // For each step that has ever been launched, so its size counts the launches.
  endings: Map<Size, Ending> = Map(),
}

pub fn Timeline.new() -> Timeline { Timeline {} }

pub fn Timeline.start(edit self, run: Run, expected_end: Int) {
  ending: Ending = (expected_end, @endings.size)
  @endings[run.position] = ending
  _ = @runs.put(ending, run)
}

pub fn Timeline.finish(edit self, position: Size) {
  ending = @endings.get(position) else panic("a running step has been launched")
  _ = @runs.remove(ending)
}

// Ends the fewest steps from the front that would make room for one that doesn't fit in `free`.
pub fn Timeline.opening_for(self, wanted: Resources, free: Resources) -> Opening {
  var room = free
  for run in @runs.iter() {
    room.processors += run.value.resources.processors
    room.memory += run.value.resources.memory
    if wanted.fits_in(room) {
      spare = Resources {
        processors: room.processors - wanted.processors,
        memory: room.memory - wanted.memory,
      }

      return Opening { due_ms: run.key.0, spare }
    }
  }

  panic("every step fits when nothing is running")
}
