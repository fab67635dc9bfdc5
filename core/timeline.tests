fn taking(processors: u32, memory: u64) -> Resources { Resources { processors, memory } }

// The limits are what's free, and all that's running.
fn Timeline.opening(self, wanted: Resources, free: Resources) -> Opening {
  var limits = free
  for _, run in @by_position {
    limits.processors += run.resources.processors
    limits.memory += run.resources.memory
  }

  @opening_for(wanted, free, proof_only(limits))
}

test "room opens once there's enough of both processors and memory" {
  var timeline = Timeline.new()
  timeline.start(0, taking(1, 50), 300)
  timeline.start(1, taking(2, 10), 100)
  timeline.start(2, taking(1, 30), 200)
  timeline.keep_sorted()
  free = taking(0, 10)
  expect timeline.opening(taking(2, 5), free) == Opening { due_ms: 100, spare: taking(0, 15) }
  expect timeline.opening(taking(1, 21), free) == Opening { due_ms: 200, spare: taking(2, 29) }
  expect timeline.opening(taking(4, 0), free) == Opening { due_ms: 300, spare: taking(0, 100) }

  timeline.finish(2)
  expect timeline.opening(taking(1, 61), taking(1, 40)).due_ms == 300
}

test "in a tie, the step that was launched first ends first, and the other adds no spare room" {
  var timeline = Timeline.new()
  if each(true, false) { timeline.keep_sorted() }
  timeline.start(9, taking(2, 0), 100)
  timeline.start(1, taking(3, 0), 100)
  timeline.keep_sorted()
  expect timeline.opening(taking(1, 0), taking(0, 0)).spare == taking(1, 0)
}
