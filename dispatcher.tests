import ./core/step { Input }

fn hash(n: u64) -> Fingerprint { Fingerprint { high: 0, low: n } }

// A step that takes one processor and no memory, for a millisecond.
fn job(id: StepId, needs: [StepId] = []) -> Step {
  resources = Resources { processors: 1, memory: 0 }
  Step { id, needs, resources, duration_ms: 1, sources: hash(0) }
}

fn Step.taking(self, processors: u32, memory: u64) -> Step {
  Step { ..self, resources: Resources { processors, memory } }
}

fn Step.lasting(self, duration_ms: u32) -> Step { Step { ..self, duration_ms } }

fn Step.marked(self) -> Step { Step { ..self, may_hold_room: true } }

// The step as it is after a build in which each step's output was the hash of its id.
fn Step.built_before(self) -> Step {
  inputs = @needs.map(need => Input { step: need, output: hash(need) })
  last_run = Receipt { sources: @sources, inputs, output: hash(@id) }
  Step { ..self, last_run, output_on_disk: hash(@id) }
}

// A build with four processors and 100 units of memory.
fn build_of(steps: [Step]) -> Dispatcher {
  var build = Dispatcher.new(Resources { processors: 4, memory: 100 })
  build.add(steps)
  build
}

// Asks for steps until there's none to launch.
fn Dispatcher.launch_all(edit self) -> List<StepId> {
  var launched = List<StepId>()
  while @next() is :launch(id) { launched.push(id) }
  launched
}

fn Dispatcher.finish(edit self, id: StepId) { _ = @report_success(id, hash(id)) }

test "a build with no steps is built" {
  var build = build_of([])
  expect build.next() == :built
}

test "a step waits for all that it needs, even if those are listed later or twice" {
  var build = build_of([job(30, [20, 10, 20]), job(10), job(20)])
  expect build.launch_all() == [10, 20]
  build.finish(20)
  expect build.next() == :wait(none) and build.state(30) == :pending
  build.finish(10)
  expect build.launch_all() == [30] and build.state(30) == :running
  expect build.next() == :wait(none)
  build.finish(30)
  expect build.next() == :built
}

test "running steps stay within the processor limit" {
  var build = build_of([job(1).taking(3, 0), job(2).taking(2, 0), job(3), job(4)])
  expect build.launch_all() == [1, 3]
  build.finish(1)
  expect build.launch_all() == [2, 4]
}

test "running steps stay within the memory limit" {
  var build = build_of([job(1).taking(1, 60), job(2).taking(1, 41), job(3).taking(1, 40)])
  expect build.launch_all() == [1, 3]
  build.finish(3)
  expect build.next() == :wait(none)
  build.finish(1)
  expect build.launch_all() == [2]
}

test "a step that takes no processors still waits for memory, and one that takes nothing doesn't" {
  var build = Dispatcher.new(Resources { processors: 1, memory: 10 })
  build.add([
    job(1).taking(1, 10).lasting(30),
    job(2).taking(0, 1).lasting(20),
    job(3).taking(0, 0).lasting(10),
  ])
  expect build.launch_all() == [1, 3] and build.next() == :wait(none)
  build.finish(1)
  expect build.next() == :launch(2)
}

test "the largest limits don't overflow" {
  most = Resources { processors: u32.max_value(), memory: u64.max_value() }
  var build = Dispatcher.new(most)
  build.add([u64.max_value(), 0].map(id => job(id).taking(most.processors, most.memory)))

  expect build.launch_all() == [u64.max_value()]
  build.finish(u64.max_value())
  expect build.launch_all() == [0]
}

test "a batch with a bad step is refused whole" {
  var build = build_of([job(1)])
  expect build.add([job(2), job(1)]) fails :duplicate_step(1)
  expect build.add([job(2), job(2)]) fails :duplicate_step(2)
  expect build.add([job(2), job(3, [9])]) fails :unknown_step(9)
  expect build.add([job(2), job(3).taking(5, 0)]) fails :exceeds_limits(3)
  expect build.add([job(2), job(3).taking(1, 101)]) fails :exceeds_limits(3)
  expect build.add([job(2, [2])]) fails :cycle([2])
  expect build.add([job(2, [1, 4]), job(3, [2]), job(4, [3]), job(5)]) fails :cycle([2, 4, 3])
  expect build.state(2) fails :unknown_step(2)
  expect build.launch_all() == [1]
}

test "only a running step can be reported, and only once" {
  var build = build_of([job(1)])
  expect build.finish(1) fails :not_running(1)
  expect build.finish(2) fails :unknown_step(2)
  expect build.launch_all() == [1]
  build.finish(1)
  expect build.finish(1) fails :not_running(1)
}

test "a failure blocks all that needs it, and the rest goes on in the room that it leaves" {
  var build = build_of([job(1).taking(4, 100), job(2, [1]), job(3, [2, 4]), job(4)])
  expect build.launch_all() == [1]
  build.report_failure(1)
  expect [1, 2, 3, 4].map(id => build.state(StepId(id))) == [:failed, :blocked, :blocked, :pending]
  expect build.launch_all() == [4] and build.next() == :wait(none)
  build.finish(4)
  expect build.next() == :failed
  expect build.finish(1) fails :not_running(1)
  expect build.report_failure(4) fails :not_running(4)
}

test "steps that are added after a failure are blocked by it too" {
  var build = build_of([job(1)])
  expect build.launch_all() == [1]
  build.report_failure(1)
  build.add([job(2, [3]), job(3, [1])])
  expect build.state(2) == :blocked and build.state(3) == :blocked
  expect build.next() == :failed
}

test "a build that has failed goes on with a new step, and then has failed again" {
  var build = build_of([job(1)])
  expect build.next() == :launch(1)
  build.report_failure(1)
  expect build.next() == :failed
  build.add([job(2)])
  expect build.next() == :launch(2) and build.next() == :wait(none)
  build.finish(2)
  expect build.next() == :failed
}

test "the longest chain goes first, and not the longest step or the most dependents" {
  var build = build_of([
    job(1).lasting(50),
    job(2).lasting(10),
    job(21, [2]).lasting(30),
    job(22, [2]).lasting(30),
    job(3).lasting(1),
    job(31, [3]).lasting(25),
    job(32, [31]).lasting(25),
  ])
  expect build.launch_all() == [3, 1, 2]
}

test "in a tie, the step that was added first goes first" {
  var build = build_of([job(9).lasting(0), job(3).lasting(0), job(5).lasting(0)])
  expect build.launch_all() == [9, 3, 5]
}

test "a step that doesn't fit is overtaken by the best one that does" {
  var build = build_of([
    job(1).taking(1, 60).lasting(9),
    job(2).taking(1, 60).lasting(8),
    job(3).taking(4, 0).lasting(7),
    job(4).taking(1, 40).lasting(5),
    job(5).taking(2, 40).lasting(6),
  ])
  expect build.launch_all() == [1, 5]
}

test "a step that's added later lengthens the chains that lead to it" {
  var build = build_of([job(1).lasting(10), job(2), job(3, [2]), job(4).taking(4, 0).lasting(99)])
  expect build.launch_all() == [4]
  build.add([job(5, [3]).lasting(20)])
  build.finish(4)
  expect build.launch_all() == [2, 1]
}

test "a blocked step no longer counts in a chain" {
  var build = build_of([
    job(1).taking(4, 0).lasting(5),
    job(2),
    job(3, [2]),
    job(4, [1, 3]).lasting(100),
    job(5).lasting(10),
  ])
  expect build.launch_all() == [1]
  build.report_failure(1)
  expect build.launch_all() == [5, 2]
}

test "a receipt says what the step read and wrote" {
  var build = build_of([job(1).built_before(), Step { ..job(2, [1]), sources: hash(7) }])
  expect build.next() == :skip(1) and build.next() == :launch(2)
  inputs: List<Input> = [Input { step: 1, output: hash(1) }]
  expect build.report_success(2, hash(8)) == Receipt { sources: hash(7), inputs, output: hash(8) }
  expect build.state(1) == :skipped(hash(1)) and build.state(2) == :succeeded(hash(8))
  expect build.finish(1) fails :not_running(1)
  expect build.next() == :built
}

test "a step is skipped if its need ran again and came out the same" {
  is_same = each(true, false)
  var build = build_of([job(1), job(2, [1]).built_before()])
  expect build.next() == :launch(1) and build.next() == :wait(none)
  _ = build.report_success(1, Fingerprint { high: if is_same { 0 } else { 1 }, low: 1 })
  expect build.next() == if is_same { :skip(2) } else { :launch(2) }
}

test "a step runs if anything about it has changed" {
  before = job(9, [1, 2]).built_before()
  now = each(
    Step { ..before, sources: hash(5) },
    Step { ..before, last_run: none },
    Step { ..before, output_on_disk: none },
    Step { ..before, output_on_disk: hash(5) },
    Step { ..before, needs: [1] },
    Step { ..before, needs: [1, 2, 3] },
  )
  var build = build_of([job(1), job(2), job(3), now])
  for id in build.launch_all() { build.finish(id) }
  expect build.next() == :launch(9)
}

test "a step runs if two of its needs have swapped outputs" {
  var build = build_of([job(1), job(2), job(3, [1, 2]).built_before()])
  for id in build.launch_all() { _ = build.report_success(id, hash(3 - id)) }
  expect build.next() == :launch(3)
}

test "the order of a step's needs, and repeats among them, aren't a change" {
  var build = build_of([job(1), job(2), Step { ..job(3, [1, 2]).built_before(), needs: [2, 1, 2] }])
  for id in build.launch_all() { build.finish(id) }
  expect build.next() == :skip(3)
}

test "a receipt that lists a need twice only matches if both of its outputs do" {
  outputs: [u64; 2] = each([1, 2], [2, 1], [1, 1])
  inputs = outputs.map(output => Input { step: 1, output: hash(output) })
  last_run = Receipt { sources: hash(0), inputs, output: hash(2) }
  var build = build_of([job(1), Step { ..job(2, [1]), last_run, output_on_disk: hash(2) }])
  expect build.next() == :launch(1)
  build.finish(1)
  expect build.next() == if outputs == [1, 1] { :skip(2) } else { :launch(2) }
  expect build.add_need(2, 1) fails :already_started(2)
}

test "skips take no room, and come before launches" {
  var build = build_of([job(1).taking(4, 100), job(2).built_before(), job(3, [2]).lasting(9)])
  expect build.next() == :skip(2) and build.launch_all() == [3]
  build.add([job(4).taking(4, 100).built_before()])
  expect build.next() == :skip(4)
}

test "a step waits for work that its need discovered, whether that ran or was skipped" {
  scan = each(job(1), job(1).built_before())
  var build = build_of([scan, job(9, [1])])
  if build.next() is :launch(id) { build.finish(id) }
  build.add([job(2), job(3)])
  build.add_need(9, 2)
  build.add_need(9, 3)
  expect build.launch_all() == [2, 3]
  build.finish(3)
  expect build.next() == :wait(none)
  build.finish(2)
  expect build.launch_all() == [9]
}

test "a discovered need is an input like any other" {
  is_found_again = each(true, false)
  var build = build_of([job(1), Step { ..job(9, [1]).built_before(), needs: [] }])
  if is_found_again { build.add_need(9, 1) }
  expect build.next() == :launch(1)
  build.finish(1)
  expect build.next() == if is_found_again { :skip(9) } else { :launch(9) }
}

test "a ready step that gains a need goes back to waiting, and passes its chain on" {
  var build =
    build_of([job(1).taking(4, 0).lasting(99), job(2).lasting(50), job(3).lasting(9), job(4)])
  expect build.launch_all() == [1]
  build.add_need(2, 4)
  build.finish(1)
  expect build.launch_all() == [4, 3]
}

test "a discovered need on a failed step blocks, and a blocked step still takes needs" {
  var build = build_of([job(1).taking(4, 0).lasting(9), job(2), job(3, [2]), job(4)])
  expect build.launch_all() == [1]
  build.report_failure(1)
  build.add_need(2, 1)
  expect build.state(2) == :blocked and build.state(3) == :blocked
  build.add_need(2, 4)
  expect build.launch_all() == [4]
}

test "a need that comes too late or closes a cycle is refused" {
  var build = build_of([job(1), job(2, [1]), job(3, [2]), job(4, [3])])
  expect build.launch_all() == [1]
  expect build.add_need(1, 4) fails :already_started(1)
  expect build.add_need(2, 9) fails :unknown_step(9)
  expect build.add_need(9, 2) fails :unknown_step(9)
  expect build.add_need(2, 2) fails :cycle([2])
  expect build.add_need(2, 4) fails :cycle([4, 3, 2])
  build.finish(1)
  expect build.launch_all() == [2]
}

test "a cycle is found however many other steps hang on either end" {
  (needs, dependents) = (each(0, 100), each(0, 100))
  var build = build_of([job(1), job(2, [1]), job(3, [2]), job(4)])
  for n in 0..needs {
    build.add([job(StepId(1000 + n))])
    build.add_need(3, StepId(1000 + n))
  }

  for n in 0..dependents { build.add([job(StepId(2000 + n), [1])]) }
  expect build.add_need(1, 3) fails :cycle([3, 2, 1])
  expect build.add_need(4, 3) succeeds
  expect build.add_need(1, 4) fails :cycle([4, 3, 2, 1])
}

test "a time is refused if it's out of range or earlier than the last, and isn't kept" {
  var build = build_of([])
  for time in [-1, (1 << 62) + 1, Int.min_value(), Int.max_value()] {
    expect build.tell_time(time) fails :out_of_range
  }

  for time in [0, 150, 150] { build.tell_time(time) }
  for time in [0, 149] { expect build.tell_time(time) fails :earlier_than_last }
  expect build.tell_time(1 << 62) succeeds
}

// In the tests from here on, a step that holds room, or might have, is numbered 8 or 9.

fn waiting_for(step: StepId, due_ms: Int) -> Action { :wait(Holder { step, due_ms }) }

// Step 1 has run on two of the four processors since the time 0, and should end at 100.
fn usual_start() -> Dispatcher {
  var build = build_of([job(1).taking(2, 0).lasting(100)])
  build.tell_time(0)
  expect build.next() == :launch(1)
  build
}

test "a marked step holds room until it's launched" {
  var build = usual_start()
  build.add([job(8).taking(4, 0).lasting(500).marked(), job(2).lasting(200)])
  expect build.next() == waiting_for(8, 100)
  build.tell_time(100)
  build.finish(1)
  expect build.next() == :launch(8) and build.next() == :wait(none)
}

test "an unmarked step holds nothing" {
  var build = usual_start()
  build.add([job(8).taking(4, 0).lasting(500), job(2).lasting(200)])
  expect build.next() == :launch(2) and build.next() == :wait(none)
}

test "a step that should end strictly before the due time may use the held room" {
  var build = usual_start()
  build.tell_time(40)
  build.add([job(8).taking(4, 0).lasting(500).marked(), job(2).lasting(60), job(3).lasting(59)])
  expect build.next() == :launch(3) and build.next() == waiting_for(8, 100)
}

test "no step is short until a time has been told, and a refused one doesn't count" {
  var build = build_of([job(1).taking(2, 0).lasting(100)])
  expect build.next() == :launch(1)
  build.add([job(8).taking(4, 0).lasting(500).marked(), job(2).lasting(60), job(3).lasting(59)])
  expect build.next() == waiting_for(8, 100)
  expect build.tell_time(-1) fails :out_of_range
  expect build.next() == waiting_for(8, 100)
}

test "a step that ranks above the holder launches, even if that delays it" {
  var build = usual_start()
  build.add([job(8).taking(4, 0).lasting(500).marked(), job(2).lasting(200)])
  expect build.next() == waiting_for(8, 100)
  build.add([job(3).lasting(600)])
  expect build.launch_all() == [3, 2] and build.next() == waiting_for(8, 600)
  build.add([job(9).taking(4, 0).lasting(700).marked()])
  expect build.next() == waiting_for(9, 600)
}

test "a step that was ready before any marked one can be short too" {
  var build = build_of([
    job(1).taking(2, 0).lasting(100),
    job(2).lasting(50),
    job(3).lasting(40),
    job(4).taking(3, 0).lasting(30),
  ])
  build.tell_time(0)
  expect build.next() == :launch(1)
  build.add([job(8).taking(4, 0).lasting(500).marked()])
  expect build.launch_all() == [2, 3]
  build.finish(2)
  build.finish(3)
  expect build.next() == waiting_for(8, 100)
}

test "a step may take the processors that the holder won't need" {
  var build = usual_start()
  build.add([job(8).taking(3, 0).lasting(500).marked(), job(2).lasting(300), job(3).lasting(200)])
  expect build.next() == :launch(2) and build.next() == waiting_for(8, 100)
}

test "a step may take the memory that the holder won't need" {
  var build = build_of([job(1).taking(1, 60).lasting(100)])
  build.tell_time(0)
  expect build.next() == :launch(1)
  build.add([
    job(8).taking(1, 80).lasting(500).marked(),
    job(2).taking(1, 21).lasting(300),
    job(3).taking(1, 20).lasting(200),
    job(4).taking(1, 1).lasting(150),
  ])
  expect build.next() == :launch(3) and build.next() == waiting_for(8, 100)
}

test "the due time stays as it was when steps run late" {
  var build = build_of([1, 2, 3, 4].map(id => job(StepId(id)).lasting(100)))
  build.tell_time(0)
  expect build.launch_all() == [1, 2, 3, 4]
  build.add([job(8).taking(3, 0).lasting(500).marked(), job(5).lasting(0)])
  build.tell_time(150)
  build.finish(1)
  expect build.next() == waiting_for(8, 100)
  expect build.tell_time(149) fails :earlier_than_last
  build.report_failure(4)
  expect build.next() == waiting_for(8, 100)
  build.finish(2)
  expect build.next() == :launch(8) and build.next() == :wait(none)
}

test "a holder that gains a need releases the room" {
  var build = usual_start()
  build.add([job(8).taking(4, 0).lasting(500).marked(), job(2).lasting(200)])
  expect build.next() == waiting_for(8, 100)
  build.add_need(8, 1)
  expect build.next() == :launch(2) and build.next() == :wait(none)
}

test "a mark isn't an input, and a step that's current holds nothing" {
  var build = usual_start()
  build.add([job(8).taking(4, 0).lasting(500).built_before().marked(), job(2).lasting(200)])
  expect build.next() == :skip(8) and build.next() == :launch(2) and build.next() == :wait(none)
}

test "a skip is never held back" {
  var build = usual_start()
  build.add([job(8).taking(4, 0).lasting(500).marked(), job(2).lasting(200).built_before()])
  expect build.next() == :skip(2) and build.next() == waiting_for(8, 100)
}

test "there's no holder while the best marked step fits" {
  var build = usual_start()
  build.add([job(9).lasting(700).marked(), job(8).taking(4, 0).lasting(500).marked()])
  expect build.next() == :launch(9) and build.next() == waiting_for(8, 700)
}

test "the latest time and the longest duration don't overflow" {
  var build = build_of([
    job(1).taking(2, 0).lasting(u32.max_value()),
    job(8).taking(4, 0).lasting(1).marked(),
  ])
  build.tell_time(1 << 62)
  expect build.next() == :launch(1) and build.next() == waiting_for(8, (1 << 62) + (1 << 32) - 1)
}

fn Dispatcher.limit_to(edit self, processors: u32, memory: u64) {
  @set_limits(Resources { processors, memory })
}

test "more processors let more steps launch, but only when the caller asks" {
  var build = build_of([1, 2, 3, 4, 5, 6].map(id => job(StepId(id)).lasting(100)))
  expect build.launch_all() == [1, 2, 3, 4] and build.next() == :wait(none)
  build.limit_to(4, 100)
  expect build.next() == :wait(none)
  build.limit_to(6, 100)
  expect build.state(5) == :pending
  expect build.launch_all() == [5, 6] and build.next() == :wait(none)
}

test "the limits can be lowered before any decision" {
  var build = build_of([1, 2, 3].map(id => job(StepId(id)).lasting(100)))
  build.limit_to(2, 100)
  expect build.launch_all() == [1, 2] and build.next() == :wait(none)
  build.finish(1)
  expect build.next() == :launch(3) and build.next() == :wait(none)
}

test "more memory lets a step launch as soon as it fits" {
  var build = build_of([job(1).taking(1, 60).lasting(100), job(2).taking(1, 60).lasting(100)])
  expect build.next() == :launch(1) and build.next() == :wait(none)
  build.limit_to(4, 119)
  expect build.next() == :wait(none)
  build.limit_to(4, 120)
  expect build.next() == :launch(2) and build.next() == :wait(none)
}

test "a new step is checked against the new limits" {
  var build = build_of([])
  expect build.add([job(1).taking(6, 0).lasting(100)]) fails :exceeds_limits(1)
  build.limit_to(6, 50)
  build.add([job(1).taking(6, 0).lasting(100)])
  expect build.add([job(2).taking(1, 51).lasting(100)]) fails :exceeds_limits(2)
  expect build.next() == :launch(1) and build.next() == :wait(none)
}

test "higher limits give a holder spare room, and then let it launch" {
  var build = usual_start()
  build.add([job(8).taking(4, 0).lasting(500).marked(), job(2).lasting(200)])
  expect build.next() == waiting_for(8, 100)
  build.limit_to(5, 100)
  expect build.next() == :launch(2) and build.next() == waiting_for(8, 100)
  build.limit_to(7, 100)
  expect build.next() == :launch(8) and build.next() == :wait(none)
}

test "lower limits make a holder due later" {
  var build = build_of([job(1).lasting(100), job(2).lasting(300)])
  build.tell_time(0)
  expect build.launch_all() == [2, 1]
  build.add([job(8).taking(3, 0).lasting(500).marked()])
  expect build.next() == waiting_for(8, 100)
  build.limit_to(3, 100)
  expect build.next() == waiting_for(8, 300)
}

test "the limits can be set after the build is over, and below a step that's done" {
  var build = build_of([job(1).taking(4, 0).lasting(100)])
  expect build.next() == :launch(1)
  build.finish(1)
  expect build.next() == :built
  build.limit_to(1, 100)
  expect build.next() == :built
  build.add([job(2).lasting(100), job(3).lasting(100)])
  expect build.next() == :launch(2) and build.next() == :wait(none)
}

test "limits below what the running steps take are refused until enough of them have ended" {
  var build = build_of([1, 2, 3, 4, 5].map(id => job(StepId(id)).taking(1, 20).lasting(100)))
  expect build.launch_all() == [1, 2, 3, 4]
  (processors, memory) = each((u32(2), u64(200)), (u32(8), u64(40)))
  expect build.limit_to(processors, memory) fails :below_running

  // The limit that would have gone up hasn't changed either.
  expect build.next() == :wait(none) and build.add([job(6).taking(1, 101)]) fails :exceeds_limits(_)
  build.finish(1)
  expect build.limit_to(processors, memory) fails :below_running
  build.report_failure(2)
  build.limit_to(processors, memory)
  expect build.next() == :wait(none)
  build.finish(3)
  expect build.launch_all() == [5]
}

test "limits that a pending step could never run within are refused" {
  large = job(8).taking(3, 60).lasting(100)
  var build = usual_start()
  build.add([each(large, large.marked(), large.built_before(), Step { ..large, needs: [1] })])
  build.add([job(2).taking(3, 60).lasting(900)])
  expect build.limit_to(2, 100) fails :below_pending(8)
  expect build.limit_to(4, 59) fails :below_pending(8)

  // These are below what's running too, but waiting for that wouldn't help.
  expect build.limit_to(1, 100) fails :below_pending(_)
  expect build.limit_to(3, 60) succeeds
}

test "a step that was skipped, failed or is blocked doesn't keep the limits up" {
  large = job(1).taking(4, 100).lasting(100)
  var build = build_of([large, Step { ..large, id: 2, needs: [1] }])
  build.add([Step { ..large, id: 3 }.built_before()])
  expect build.next() == :skip(3) and build.next() == :launch(1)
  build.report_failure(1)
  build.limit_to(0, 0)
  expect build.next() == :failed
}

test "the limits aren't an input" {
  var build = build_of([job(1).built_before()])
  build.limit_to(1, 0)
  expect build.next() == :skip(1) and build.next() == :built
}

test "the limits can go to the largest and back while a step runs" {
  var build = build_of([job(1).taking(4, 100).lasting(100)])
  expect build.next() == :launch(1)
  build.limit_to(u32.max_value(), u64.max_value())
  build.add([job(2).taking(u32.max_value() - 4, u64.max_value() - 100).lasting(100), job(3)])
  expect build.launch_all() == [2]
  build.finish(2)
  build.limit_to(4, 100)
  expect build.next() == :wait(none)
}

test "the nearest limits fall as the large steps start, are skipped or are blocked" {
  nothing = Resources { processors: 0, memory: 0 }
  var build = build_of([job(1).taking(4, 10).built_before(), job(2).taking(3, 20)])
  build.add([job(3, [2]).taking(1, 90), job(4).taking(2, 5)])
  expect build.nearest_limits(nothing) == Resources { processors: 4, memory: 90 }
  expect build.next() == :skip(1)
  expect build.nearest_limits(nothing) == Resources { processors: 3, memory: 90 }
  expect build.next() == :launch(2)
  expect build.nearest_limits(nothing) == Resources { processors: 2, memory: 90 }
  expect build.set_limits(build.nearest_limits(nothing)) fails :below_running
  build.report_failure(2)
  expect build.nearest_limits(nothing) == Resources { processors: 2, memory: 5 }

  // A limit that's wanted higher goes up, even as the other is kept from going down.
  expect build.nearest_limits(Resources { processors: 1, memory: 500 })
    == Resources { processors: 2, memory: 500 }
}
