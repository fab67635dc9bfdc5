fn taking(processors: u32, memory: u64) -> Resources { Resources { processors, memory } }

test "room opens once there's enough of both processors and memory" {
  var timeline = Timeline.new()
  timeline.start(Run { position: 0, resources: taking(1, 50) }, 300)
  timeline.start(Run { position: 1, resources: taking(2, 10) }, 100)
  timeline.start(Run { position: 2, resources: taking(1, 30) }, 200)
  free = taking(0, 10)
  expect timeline.opening_for(taking(2, 5), free) == Opening { due_ms: 100, spare: taking(0, 15) }
  expect timeline.opening_for(taking(1, 21), free) == Opening { due_ms: 200, spare: taking(2, 29) }
  expect timeline.opening_for(taking(4, 0), free) == Opening { due_ms: 300, spare: taking(0, 100) }

  timeline.finish(2)
  expect timeline.opening_for(taking(1, 61), taking(1, 40)).due_ms == 300
}

test "in a tie, the step that was launched first ends first, and the other adds no spare room" {
  var timeline = Timeline.new()
  timeline.start(Run { position: 9, resources: taking(2, 0) }, 100)
  timeline.start(Run { position: 1, resources: taking(3, 0) }, 100)
  expect timeline.opening_for(taking(1, 0), taking(0, 0)).spare == taking(1, 0)
}
