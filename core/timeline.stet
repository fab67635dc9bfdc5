// The running steps in the order that they're expected to end, which says when there will be room.

import ./plan { Node }
import ./rules
import ./step { Resources, count_overflowed }

// A time in milliseconds, which may be later than any that can be told.
pub type End = Int where it >= 0

pub data Run {
  position: Size,
  resources: Resources,
  end_ms: End,  // When it's expected to end.
  launch: Int,  // How many steps were launched before it.
}

// When there should be room for a step, and what would be left beside it.
pub data Opening { due_ms: End, spare: Resources }

pub type Timeline {
  by_position: Map<Size, Run> = Map(),
  // The same runs in order, once `keep_sorted` has been called. A build with no marks doesn't pay
  // for that.
  by_end: List<Run>? = none,
  order: ProofOnly<List<Run>> = proof_only([]),  // What `by_end` is, or would be.
  launch_count: Int = 0,
}
  claim rules.are_in_order_of_ending(@order)
  claim if @by_end is some(runs) { runs == @order }
  claim every run in @order { @by_position.get(run.position) == run }
  claim every position, run in @by_position {
    run.position == position and run.launch < @launch_count and @order.has(run)
  }

fn Run.is_before(self, other: Run) -> Bool {
  @end_ms < other.end_ms or (@end_ms == other.end_ms and @launch < other.launch)
}

// Where the run is, or would go.
fn place_of(run: Run, runs: [Run]) -> Size {
  proved require rules.are_in_order_of_ending(runs)
  claim result == place_in_order(run, runs)

  runs.partition_point(other => other.is_before(run))
}

spec fn place_in_order(run: Run, runs: [Run]) -> Int {
  opaque

  claim 0 <= result <= runs.size and every i in 0..result { runs[i].is_before(run) }
  claim result == runs.size or not runs[result].is_before(run)

  runs.find_where(other => not other.is_before(run)) else runs.size
}

pub spec fn Timeline.runs(self) -> [Run] { @order }

pub spec fn Timeline.is_sorted(self) -> Bool { @by_end is not none }

pub spec fn Timeline.run_of(self, position: Size) -> Run? { @by_position.get(position) }

// It has a run for just the steps that are running.
pub spec fn Timeline.agrees_with(self, nodes: [Node]) -> Bool {
  every at: Size {
    if @run_of(at) is some(run) {
      at < nodes.size and nodes[at].state is :running and nodes[at].step.resources == run.resources
    } else {
      at >= nodes.size or nodes[at].state is not :running
    }
  }
    and rules.taken_by(@runs()).processors == rules.processors_in_use(nodes)
    and rules.taken_by(@runs()).memory == rules.memory_in_use(nodes)
}

pub proof fn Timeline.lists_the_running(self, nodes: [Node]) {
  require @agrees_with(nodes)
  claim rules.lists_the_running(@runs(), nodes)

  // The run that lists a running step is the one that the map has for it.
  prove every at, node in nodes {
    if node.state is :running {
      @run_of(at) is some(run) and run.position == at and @order.has(run)
    }
  }
}

pub fn Timeline.new() -> Timeline {
  claim result.runs().size == 0 and every position: Size { result.run_of(position) is none }

  Timeline {}
}

pub fn Timeline.start(edit self, position: Size, resources: Resources, end_ms: End) {
  proved require @run_of(position) is none
  claim @is_sorted() == (old self).is_sorted()
  claim every other: Size {
    other == position or @run_of(other) == (old self).run_of(other)
  }

  claim @run_of(position) is some(run)
    and run.position == position
    and run.resources == resources
    and run.end_ms == end_ms
    and rules.joins((old self).runs(), run, @runs())
  claim rules.taken_by(@runs()).less(resources) == rules.taken_by((old self).runs())

  run = Run { position, resources, end_ms, launch: @launch_count }
  @launch_count = @launch_count.checked_add(1) else count_overflowed()
  @by_position[position] = run
  spec place = place_in_order(run, @order)
  @order = proof_only(@order[..place] + [run] + @order[place..])
  prove @order[place] == run and @order.without(place) == old @order
  if edit @by_end is some(runs) { runs.insert(place_of(run, runs), run) }
}

pub fn Timeline.finish(edit self, position: Size) {
  proved require @run_of(position) is not none
  claim @is_sorted() == (old self).is_sorted()
  claim every other: Size {
    @run_of(other) == if other == position { none } else { (old self).run_of(other) }
  }

  claim (old self).run_of(position) is some(run)
    and rules.leaves((old self).runs(), run, @runs())
    and rules.taken_by(@runs()) == rules.taken_by((old self).runs()).less(run.resources)

  run = @by_position.swap_remove(position) else panic("a running step has been launched")
  spec place = place_in_order(run, @order)
  prove place < @order.size and @order[place] == run
  @order = proof_only(@order.without(place))
  if edit @by_end is some(runs) { _ = runs.remove(place_of(run, runs)) }
}

// Sorts the runs, and keeps them so from now on.
pub fn Timeline.keep_sorted(edit self) {
  claim @is_sorted() and @runs() == (old self).runs()
  claim every position: Size { @run_of(position) == (old self).run_of(position) }

  if @by_end is not none { return }
  var runs = @by_position.values()
  runs.sort_with((a, b) => a.is_before(b))
  proof same_members_sorted(runs, @order, (a, b) => a.is_before(b))
  @by_end = runs
}

// Ends the fewest steps from the front that would make room for one that doesn't fit in `free`.
pub fn Timeline.opening_for(
  self,
  wanted: Resources,
  free: Resources,
  _limits: ProofOnly<Resources>,
) -> Opening {
  spec runs = @runs()

  proved require @is_sorted() and rules.room_beside(runs, _limits).equals(free)
  proved require wanted.fits_in(_limits) and not wanted.fits_in(free)
  claim rules.last_to_wait_for(wanted, runs, _limits) is some(last)
    and result.due_ms == runs[last].end_ms
    and rules.room_beside(runs[last + 1..], _limits).less(wanted).equals(result.spare)

  by_end = @by_end else panic("the runs are sorted once a step is marked")
  var room = free
  for i, run in by_end {
    invariant rules.room_beside(runs[i..], _limits).equals(room) and not wanted.fits_in(room)
    invariant every j in 0..i { not rules.fits_after(j, wanted, runs, _limits) }

    room.processors += run.resources.processors
    room.memory += run.resources.memory
    prove rules.room_beside(runs[i + 1..], _limits).equals(room)
    prove rules.fits_after(i, wanted, runs, _limits) == wanted.fits_in(room)
    if wanted.fits_in(room) {
      prove rules.last_to_wait_for(wanted, runs, _limits) == i
      return Opening { due_ms: run.end_ms, spare: room.less(wanted) }
    }
  }

  panic("every step fits when nothing is running")
}
