// Runs random builds on the library and on a slow model that's written from the spec. The model
// stores only what it was told, and works everything else out again each time.

import random
import /core/step {
  Fingerprint, Holder, Input, LimitsProblem, Problem, Receipt, Resources, State, Step, StepId,
}
import /dispatcher { Action, Dispatcher }

type Model {
  limits: Resources,
  steps: Map<StepId, Step> = Map(),
  started: Map<StepId, State> = Map(),
  now: Int? = none,
  launches: List<(StepId, Int)> = [],  // In order, each with the time that was last told by then.
}

fn Model.step(self, id: StepId) -> Step { @steps.get(id) else panic("the model has no such step") }

fn Model.state(self, id: StepId) -> State {
  if @started.get(id) is some(state) { return state }
  is_blocked = @step(id).needs.any(need => @state(need) is :failed | :blocked)
  if is_blocked { :blocked } else { :pending }
}

fn Model.in_state(self, state: State) -> List<Step> {
  @steps.values().filter(step => @state(step.id) == state)
}

// The outputs of those of the step's needs that are done.
fn Model.inputs(self, step: Step) -> List<Input> {
  step.needs.filter_map(need => match @state(need) {
    :succeeded(output) | :skipped(output) => some(Input { step: need, output })
    else => none
  })
}

fn Model.unchanged_output(self, step: Step) -> Fingerprint? {
  last = try step.last_run
  now = @inputs(step)
  is_same = now.all(input => last.inputs.has(input)) and last.inputs.all(input => now.has(input))
  if is_same and step.sources == last.sources and step.output_on_disk == last.output {
    return last.output
  }

  none
}

fn chain(step: Step, pending: [Step]) -> Int {
  after = pending.filter(other => other.needs.has(step.id)).map(other => chain(other, pending))
  Int(step.duration_ms) + (after.max() else 0)
}

// An amount of room, which may be more than the limits or less than nothing.
data Room { processors: Int, memory: i128 }

fn Model.room_beside(self, steps: [Step]) -> Room {
  Room {
    processors: Int(@limits.processors) - steps.sum(step => Int(step.resources.processors)),
    memory: i128(@limits.memory) - steps.sum(step => i128(step.resources.memory)),
  }
}

fn Room.fits(self, step: Step) -> Bool {
  step.resources.processors <= @processors and step.resources.memory <= @memory
}

// The running steps with their expected ends, in that order, and in a tie, in the order of launch.
fn Model.expected_ends(self) -> List<(Step, Int)> {
  running = @launches.filter(((id, _)) => @state(id) == :running)
  running.map(((id, time)) => (@step(id), time + @step(id).duration_ms)).sorted_by(run => run.1)
}

// The due time and the spare room of a step that doesn't fit.
fn Model.opening(self, holder: Step) -> (Int, Room) {
  runs = @expected_ends()
  for i, (_, end) in runs {
    left = runs[i + 1..].map(run => run.0)
    if @room_beside(left).fits(holder) { return (end, @room_beside(left + [holder])) }
  }

  panic("the holder can never fit")
}

fn Model.next(edit self) -> Action {
  pending = @in_state(:pending)
  ready = pending.filter(step => @inputs(step).size == step.needs.size)
  for step in ready {
    output = @unchanged_output(step) else continue
    @started[step.id] = :skipped(output)
    return :skip(step.id)
  }

  running = @in_state(:running)
  free = @room_beside(running)
  var allowed = ready.sorted_by(step => -chain(step, pending)), holder: Holder? = none
  if allowed.find_where(step => step.may_hold_room) is some(rank) and not free.fits(allowed[rank]) {
    (due_ms, spare) = @opening(allowed[rank])
    holder = Holder { step: allowed[rank].id, due_ms }
    allowed = allowed[..rank] + allowed[rank + 1..].filter(step => {
      spare.fits(step) or (@now is some(now) and now + step.duration_ms < due_ms)
    })
  }

  if allowed.first_where(step => free.fits(step)) is some(step) {
    @started[step.id] = :running
    @launches.push((step.id, @now else 0))
    return :launch(step.id)
  }

  if not running.is_empty() { return :wait(holder) }
  if @in_state(:failed).is_empty() { :built } else { :failed }
}

fn Model.leads_to(self, from: StepId, to: StepId) -> Bool {
  from == to or @step(from).needs.any(need => @leads_to(need, to))
}

// Whether each of these steps needs the next and the last needs the first, with none named twice.
fn Model.is_cycle(self, ids: [StepId]) -> Bool {
  for i, id in ids {
    step = @steps.get(id) else return false
    if not step.needs.has(ids[(i + 1) % ids.size]) { return false }
  }

  not ids.is_empty() and Set.of(ids).size == ids.size
}

// Takes away the steps that need none of those that are left. Only a cycle can stop that.
fn Model.has_cycle(self) -> Bool {
  var left = Set.of(@steps.keys())
  while left.keys().first_where(id => not left.has_any(Set.of(@step(id).needs))) is some(id) {
    _ = left.swap_remove(id)
  }

  not left.is_empty()
}

fn Model.with_steps(self, batch: [Step]) -> Model {
  var grown = copy self
  for step in batch { grown.steps[step.id] = step }
  grown
}

// All the reasons to refuse a batch, apart from cycles.
fn Model.faults(self, batch: [Step]) -> List<Problem> {
  ids = @steps.keys() + batch.map(step => step.id)
  var faults = List<Problem>()
  for step in batch {
    if ids.count(id => id == step.id) > 1 { faults.push(:duplicate_step(step.id)) }
    if step.resources.processors > @limits.processors or step.resources.memory > @limits.memory {
      faults.push(:exceeds_limits(step.id))
    }

    for need in step.needs {
      if not ids.has(need) { faults.push(:unknown_step(need)) }
    }
  }

  faults
}

// Why the model, with the limits that it has just been given, would break a rule of NOTES.md.
fn Model.limits_fault(self) -> LimitsProblem? {
  whole = @room_beside([])
  if @in_state(:pending).first_where(step => not whole.fits(step)) is some(step) {
    return :below_pending(step.id)
  }

  free = @room_beside(@in_state(:running))
  if free.processors < 0 or free.memory < 0 { :below_running } else { none }
}

fn Model.nearest_limits(self, wanted: Resources) -> Resources {
  sizes = @in_state(:pending).map(step => step.resources)
  Resources {
    processors: max(wanted.processors, sizes.map(size => size.processors).max() else 0),
    memory: max(wanted.memory, sizes.map(size => size.memory).max() else 0),
  }
}

// One random build, on both.
type Trial {
  rng: random.Rng,
  build: Dispatcher,
  model: Model,
  durations: List<u32>,  // Its steps take one of these, so that chains often tie.
  hashes: (Fingerprint, Fingerprint),
  marks_in_eight: Int,
}

const all_limits: List<Resources> = [
  Resources { processors: 4, memory: 12 },
  Resources { processors: 1, memory: 1000 },
  Resources { processors: 64, memory: 3 },
  Resources { processors: 0, memory: 0 },
  Resources { processors: 16, memory: 1 << 36 },
  Resources { processors: u32.max_value(), memory: u64.max_value() },
]

const all_durations: List<List<u32>> = [
  [0, 1, 2, 3, 4, 5],
  [1],
  [0, 0, 1],
  [7, 300, 65_536, 1_000_000],
  [1, 1 << 31, u32.max_value() - 1, u32.max_value()],
]

fn Trial.new(seed: u64, limits: Resources, marks_in_eight: Int) -> Trial {
  var rng = random.new(seed)
  durations = all_durations[rng.below(all_durations.size)]

  // The two fingerprints differ in just one bit, which may be any of the 128.
  usual = Fingerprint { high: rng.next(), low: rng.next() }
  bit = u64(1) << rng.below(64)
  rare = if rng.below(2) == 0 {
    Fingerprint { ..usual, high: usual.high ^ bit }
  } else {
    Fingerprint { ..usual, low: usual.low ^ bit }
  }

  build = Dispatcher.new(limits)
  Trial { rng, build, model: Model { limits }, durations, hashes: (usual, rare), marks_in_eight }
}

// There are only two, so that they often match.
fn Trial.some_hash(edit self) -> Fingerprint {
  if @rng.below(6) > 0 { @hashes.0 } else { @hashes.1 }
}

fn Trial.some_id(edit self, among: [StepId]) -> StepId { among[@rng.below(among.size)] }

// Usually a step of the build, and now and then one that it has never heard of.
fn Trial.any_id(edit self) -> StepId {
  if @rng.below(20) == 0 { @rng.next() } else { @some_id(@model.steps.keys()) }
}

// A number of twelfths of the limit, or one more than that, so that steps often only just fit.
fn Trial.some_share(edit self, limit: u64) -> u64 {
  twelfths = min(@rng.below(13), @rng.below(13))
  u64(min(i128(limit) * twelfths / 12 + @rng.below(3) / 2, i128(limit)))
}

fn Trial.some_step(edit self, id: StepId, earlier: [StepId]) -> Step {
  var needs = List<StepId>(), inputs = List<Input>()
  for _ in 0..@rng.below(min(earlier.size, 3) + 1) { needs.push(@some_id(earlier)) }
  for need in needs { inputs.push(Input { step: need, output: @some_hash() }) }
  @rng.shuffle(edit inputs)
  match @rng.below(12) {
    0 => _ = inputs.pop()
    1 => inputs.push(Input { step: @rng.choice(earlier) else id, output: @some_hash() })
    else => {}
  }

  receipt = Receipt { sources: @some_hash(), inputs, output: @some_hash() }
  Step {
    id,
    needs,
    resources: Resources {
      processors: u32(@some_share(@model.limits.processors)),
      memory: @some_share(@model.limits.memory),
    },
    duration_ms: @durations[@rng.below(@durations.size)],
    sources: @some_hash(),
    last_run: if @rng.below(2) == 0 { receipt } else { none },
    output_on_disk: if @rng.below(8) > 0 { @some_hash() } else { none },
    may_hold_room: @rng.below(8) < @marks_in_eight,
  }
}

fn Trial.add_steps(edit self, count: Int) {
  var ids = @model.steps.keys(), batch = List<Step>()
  for _ in 0..count {
    id = @rng.next()
    batch.push(@some_step(id, ids))
    ids.push(id)
  }

  @rng.shuffle(edit batch)

  // A refused batch has to leave no trace, so try it first with a step that needs itself, and then
  // with other damage.
  expect @build.add(batch + [Step { ..batch[0], id: 0, needs: [0] }]) fails :cycle([0])
  for _ in 0..3 {
    if @try_to_add(@damaged(batch)) { return }
  }

  expect @try_to_add(batch)
}

// The batch with a few changes, which usually make it a bad one.
fn Trial.damaged(edit self, batch: [Step]) -> List<Step> {
  var steps = copy batch
  new_ids = batch.map(step => step.id)
  for _ in 0..=@rng.below(2) {
    edit step = steps[@rng.below(steps.size)]
    match @rng.below(7) {
      0 => step.id = @some_id(@model.steps.keys() + new_ids)
      1 => step.needs.push(@rng.next())
      2 => step.resources.processors = @model.limits.processors.saturating_add(1)
      3 => step.resources.memory = @model.limits.memory.saturating_add(1)
      4 => step.needs.push(@some_id(new_ids))
      else => {
        ring = @rng.sample(new_ids, 1 + @rng.below(min(new_ids.size, 5)))
        for edit member in steps {
          if ring.find(member.id) is some(i) { member.needs.push(ring[(i + 1) % ring.size]) }
        }
      }
    }
  }

  steps
}

// Returns whether the batch was accepted. If it has several faults, any of them may be named.
fn Trial.try_to_add(edit self, batch: [Step]) -> Bool {
  faults = @model.faults(batch)
  grown = @model.with_steps(batch)
  @build.add(batch) catch problem {
    expect faults.has(problem) or (problem is :cycle(ids) and grown.is_cycle(ids))
    for step in batch {
      if not @model.steps.has(step.id) { expect @build.state(step.id) fails :unknown_step(_) }
    }

    @compare_states()
    return false
  }

  expect faults.is_empty() and not grown.has_cycle()
  @model = grown
  true
}

fn Trial.add_need(edit self) {
  (id, need) = (@any_id(), @any_id())
  if not @model.steps.has(id) {
    expect @build.add_need(id, need) fails :unknown_step(named) and named == id
  } else if @model.started.has(id) {
    expect @build.add_need(id, need) fails :already_started(named) and named == id
  } else if not @model.steps.has(need) {
    expect @build.add_need(id, need) fails :unknown_step(named) and named == need
  } else {
    step = @model.step(id)
    grown = @model.with_steps([Step { ..step, needs: step.needs + [need] }])
    if @model.leads_to(need, id) {
      expect @build.add_need(id, need) fails :cycle(ids) and grown.is_cycle(ids)
    } else {
      @build.add_need(id, need)
      @model = grown
    }
  }
}

// Reports a step that isn't running, which has to be refused.
fn Trial.report_wrongly(edit self) {
  id = @any_id()
  if @model.started.get(id) == :running { return }
  expected: Problem = if @model.steps.has(id) { :not_running(id) } else { :unknown_step(id) }
  expect @build.report_success(id, @hashes.0) fails problem and problem == expected
  expect @build.report_failure(id) fails other and other == expected
}

fn Trial.end_a_step(edit self) {
  running = @model.in_state(:running)
  step = @rng.choice(running) else return
  if @rng.below(7) == 0 {
    @build.report_failure(step.id)
    @model.started[step.id] = :failed
  } else {
    output = @some_hash()
    receipt = Receipt { sources: step.sources, inputs: @model.inputs(step), output }
    expect @build.report_success(step.id, output) == receipt
    @model.started[step.id] = :succeeded(output)
  }
}

// The time mostly moves on by one of the durations, so that steps often end just at a due time.
fn Trial.tell_time(edit self) {
  last = @model.now else 0
  time = match @rng.below(24) {
    0 => 1 << 62
    1..=3 => last - 1
    4..=11 => last + @rng.below(2)
    else => last + @durations[@rng.below(@durations.size)]
  }

  if time < 0 or time > 1 << 62 {
    expect @build.tell_time(time) fails :out_of_range
  } else if time < last {
    expect @build.tell_time(time) fails :earlier_than_last
  } else {
    @build.tell_time(time)
    @model.now = time
  }
}

// A limit that stays, rises, or is just at or below what the largest pending step or all the
// running ones take.
fn Trial.some_limit(edit self, amount: fn(Resources) -> u64, most: u64) -> u64 {
  now = i128(amount(@model.limits))
  largest = @model.in_state(:pending).map(step => i128(amount(step.resources))).max() else 0
  in_use = @model.in_state(:running).sum(step => i128(amount(step.resources)))
  wanted = match @rng.below(8) {
    0 | 1 => now
    2 => now + 1
    3 => now * 2
    4 => largest - @rng.below(2)
    5 => in_use - @rng.below(2)
    else => max(largest, in_use)
  }

  u64(min(max(wanted, 0), i128(most)))
}

fn Trial.set_limits(edit self) {
  limits = Resources {
    processors: u32(@some_limit(room => room.processors, u32.max_value())),
    memory: @some_limit(room => room.memory, u64.max_value()),
  }

  expect @build.nearest_limits(limits) == @model.nearest_limits(limits)
  changed = Model { ..@model, limits }
  if changed.limits_fault() is some(fault) {
    expect @build.set_limits(limits) fails problem and problem == fault
  } else {
    @build.set_limits(limits)
    @model = changed
  }
}

fn Trial.compare_states(self) {
  for id, _ in @model.steps { expect @build.state(id) == @model.state(id) }
}

fn Trial.decide(edit self) -> Action {
  action = @build.next()
  expect action == @model.next()
  @compare_states()
  action
}

test "every decision is the one that the spec's rules give" (seed: u64) {
  var trial = Trial.new(seed, each(all_limits), each(0, 3))
  changes_limits = each(false, true)
  trial.add_steps(14)
  for _ in 0..65 {
    match trial.rng.below(14) {
      0 => trial.add_steps(1 + trial.rng.below(3))
      1..=4 => trial.add_need()
      5..=7 => trial.end_a_step()
      8 => trial.report_wrongly()
      9 => trial.tell_time()
      else => _ = trial.decide()
    }

    if changes_limits and trial.rng.below(5) == 0 { trial.set_limits() }
    trial.compare_states()
  }

  loop {
    match trial.decide() {
      :launch(_) | :skip(_) => {}
      :wait(_) => {
        if trial.rng.below(2) == 0 { trial.tell_time() }
        trial.end_a_step()
        if changes_limits { trial.set_limits() }
      }
      :built | :failed => break
    }
  }

  expect trial.model.in_state(:pending).is_empty()
}
