// The running steps in the order that they're expected to end, which says when there will be room.

import sorted { SortedMap }
import ./rules
import ./step { Resources, count_overflowed }

pub data Run {
  position: Size,
  resources: Resources,
  end_ms: Int,  // When it's expected to end.
  launch: Int,  // How many steps were launched before it.
}

// When there should be room for a step, and what would be left beside it.
pub data Opening { due_ms: Int, spare: Resources }

pub type Timeline {
  by_end: SortedMap<(Int, Int), Run> = SortedMap.new(),
  by_position: Map<Size, Run> = Map(),
  launch_count: Int = 0,
}
  claim @by_end.is_valid()
  claim every entry in @by_end.entries() {
    entry.key == entry.value.key() and @by_position.get(entry.value.position) == entry.value
  }
  claim every position, run in @by_position {
    run.position == position and run.launch < @launch_count and @by_end.get(run.key()) == run
  }

fn Run.key(self) -> (Int, Int) { (@end_ms, @launch) }

pub spec fn Timeline.runs(self) -> [Run] { @by_end.entries().map(entry => entry.value) }

pub spec fn Timeline.run_of(self, position: Size) -> Run? { @by_position.get(position) }

pub proof fn Timeline.lists_its_runs(self) {
  claim rules.are_in_order_of_ending(@runs())
  claim every run in @runs() { @run_of(run.position) == run }
  claim every position: Size {
    if @run_of(position) is some(run) { run.position == position and @runs().has(run) }
  }

  @by_end.is_ascending_when_valid()
}

pub fn Timeline.new() -> Timeline {
  claim result.runs().size == 0 and every position: Size { result.run_of(position) is none }

  Timeline {}
}

pub fn Timeline.start(edit self, position: Size, resources: Resources, end_ms: Int) {
  proved require @run_of(position) is none
  claim every other: Size {
    other == position or @run_of(other) == (old self).run_of(other)
  }

  claim @run_of(position) is some(run)
    and run.position == position
    and run.resources == resources
    and run.end_ms == end_ms
    and rules.joins((old self).runs(), run, @runs())

  run = Run { position, resources, end_ms, launch: @launch_count }
  @launch_count = @launch_count.checked_add(1) else count_overflowed()
  @by_position[position] = run
  _ = @by_end.put(run.key(), run)
}

pub fn Timeline.finish(edit self, position: Size) {
  proved require @run_of(position) is not none
  claim every other: Size {
    @run_of(other) == if other == position { none } else { (old self).run_of(other) }
  }

  claim (old self).run_of(position) is some(run) and rules.leaves((old self).runs(), run, @runs())

  run = @by_position.swap_remove(position) else panic("a running step has been launched")
  _ = @by_end.remove(run.key())
}

// Ends the fewest steps from the front that would make room for one that doesn't fit in `free`.
pub fn Timeline.opening_for(
  self,
  wanted: Resources,
  free: Resources,
  _limits: ProofOnly<Resources>,
) -> Opening {
  spec runs = @runs()

  proved require rules.room_beside(runs, _limits).equals(free)
  proved require wanted.fits_in(_limits) and not wanted.fits_in(free)
  claim rules.last_to_wait_for(wanted, runs, _limits) is some(last)
    and result.due_ms == runs[last].end_ms
    and rules.room_beside(runs[last + 1..], _limits).less(wanted).equals(result.spare)

  var room = free
  for i, entry in @by_end.iter() {
    invariant i <= runs.size
      and identical(_rest.entries(), @by_end.entries()[i..])
      and _rest.is_valid()
      and not _rest.is_reversed()
    invariant rules.room_beside(runs[i..], _limits).equals(room) and not wanted.fits_in(room)
    invariant every j in 0..i { not rules.fits_after(j, wanted, runs, _limits) }

    run = entry.value
    prove run == runs[i]
    room.processors += run.resources.processors
    room.memory += run.resources.memory
    prove rules.room_beside(runs[i + 1..], _limits).equals(room)
    prove rules.fits_after(i, wanted, runs, _limits) == wanted.fits_in(room)
    if wanted.fits_in(room) {
      prove rules.last_to_wait_for(wanted, runs, _limits) == i
      spare = Resources {
        processors: room.processors - wanted.processors,
        memory: room.memory - wanted.memory,
      }

      return Opening { due_ms: run.end_ms, spare }
    }
  }

  panic("every step fits when nothing is running")
}
