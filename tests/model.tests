// Runs random builds on the library and on a slow model that's written from the spec. The model
// stores only what it was told, and works everything else out again each time.

import random
import /core/step { Fingerprint, Input, Receipt, Resources, State, Step, StepId }
import /dispatcher { Action, Dispatcher }

type Model {
  limits: Resources,
  steps: Map<StepId, Step> = Map(),
  started: Map<StepId, State> = Map(),
}

fn Model.step(self, id: StepId) -> Step { @steps.get(id) else panic("the model has no such step") }

fn Model.state(self, id: StepId) -> State {
  if @started.get(id) is some(state) { return state }
  is_blocked = @step(id).needs.any(need => @state(need) is :failed | :blocked)
  if is_blocked { :blocked } else { :pending }
}

fn Model.in_state(self, state: State) -> List<Step> {
  @steps.values().filter(step => @state(step.id) == state)
}

// The outputs of those of the step's needs that are done.
fn Model.inputs(self, step: Step) -> List<Input> {
  step.needs.filter_map(need => match @state(need) {
    :succeeded(output) | :skipped(output) => some(Input { step: need, output })
    else => none
  })
}

fn Model.unchanged_output(self, step: Step) -> Fingerprint? {
  last = try step.last_run
  now = @inputs(step)
  is_same = now.all(input => last.inputs.has(input)) and last.inputs.all(input => now.has(input))
  if is_same and step.sources == last.sources and step.output_on_disk == last.output {
    return last.output
  }

  none
}

fn chain(step: Step, pending: [Step]) -> Int {
  after = pending.filter(other => other.needs.has(step.id)).map(other => chain(other, pending))
  Int(step.duration_ms) + (after.max() else 0)
}

fn Model.next(edit self) -> Action {
  pending = @in_state(:pending)
  ready = pending.filter(step => @inputs(step).size == step.needs.size)
  for step in ready {
    output = @unchanged_output(step) else continue
    @started[step.id] = :skipped(output)
    return :skip(step.id)
  }

  running = @in_state(:running)
  fitting = ready.filter(step => {
    together = (running + [step]).map(each => each.resources)
    together.sum(each => Int(each.processors)) <= @limits.processors
      and together.sum(each => Int(each.memory)) <= Int(@limits.memory)
  })

  if fitting.min_by(step => -chain(step, pending)) is some(step) {
    @started[step.id] = :running
    return :launch(step.id)
  }

  if not running.is_empty() { return :wait }
  if @in_state(:failed).is_empty() { :built } else { :failed }
}

fn Model.leads_to(self, from: StepId, to: StepId) -> Bool {
  from == to or @step(from).needs.any(need => @leads_to(need, to))
}

// One random build, on both.
type Trial { rng: random.Rng, build: Dispatcher, model: Model }

// There are only two, so that they often match.
fn Trial.some_hash(edit self) -> Fingerprint {
  Fingerprint { high: 0, low: u64(@rng.below(6) / 5) }
}

fn Trial.some_id(edit self, among: [StepId]) -> StepId { among[@rng.below(among.size)] }

fn Trial.some_step(edit self, id: StepId, earlier: [StepId]) -> Step {
  var needs = List<StepId>(), inputs = List<Input>()
  for _ in 0..@rng.below(min(earlier.size, 2) + 1) { needs.push(@some_id(earlier)) }
  for need in needs { inputs.push(Input { step: need, output: @some_hash() }) }
  @rng.shuffle(edit inputs)
  receipt = Receipt { sources: @some_hash(), inputs, output: @some_hash() }
  Step {
    id,
    needs,
    resources: Resources { processors: u32(@rng.below(4)), memory: u64(@rng.below(11)) },
    duration_ms: u32(@rng.below(6)),
    sources: @some_hash(),
    last_run: if @rng.below(2) == 0 { receipt } else { none },
    output_on_disk: if @rng.below(8) > 0 { @some_hash() } else { none },
  }
}

fn Trial.add_steps(edit self, count: Int) {
  var ids = @model.steps.keys(), batch = List<Step>()
  for _ in 0..count {
    id = StepId(1000 - ids.size)
    batch.push(@some_step(id, ids))
    ids.push(id)
  }

  @rng.shuffle(edit batch)

  // A refused batch has to leave no trace, so try it first with a step that needs itself.
  expect @build.add(batch + [Step { ..batch[0], id: 0, needs: [0] }]) fails :cycle([0])
  @build.add(batch)
  for step in batch { @model.steps[step.id] = step }
}

fn Trial.add_need(edit self) {
  ids = @model.steps.keys()
  (id, need) = (@some_id(ids), @some_id(ids))
  if @model.started.has(id) {
    expect @build.add_need(id, need) fails :already_started(_)
  } else if @model.leads_to(need, id) {
    expect @build.add_need(id, need) fails :cycle(_)
  } else {
    @build.add_need(id, need)
    step = @model.step(id)
    @model.steps[id] = Step { ..step, needs: step.needs + [need] }
  }
}

fn Trial.end_a_step(edit self) {
  running = @model.in_state(:running)
  step = @rng.choice(running) else return
  if @rng.below(7) == 0 {
    @build.report_failure(step.id)
    @model.started[step.id] = :failed
  } else {
    output = @some_hash()
    receipt = Receipt { sources: step.sources, inputs: @model.inputs(step), output }
    expect @build.report_success(step.id, output) == receipt
    @model.started[step.id] = :succeeded(output)
  }
}

fn Trial.decide(edit self) -> Action {
  action = @build.next()
  expect action == @model.next()
  for id, _ in @model.steps { expect @build.state(id) == @model.state(id) }
  action
}

test "every decision is the one that the spec's rules give" (seed: u64) {
  limits = Resources { processors: 4, memory: 12 }
  var trial = Trial {
    rng: random.new(seed),
    build: Dispatcher.new(limits),
    model: Model { limits },
  }

  trial.add_steps(14)
  for _ in 0..60 {
    match trial.rng.below(12) {
      0 => trial.add_steps(1 + trial.rng.below(3))
      1..=4 => trial.add_need()
      5..=7 => trial.end_a_step()
      else => _ = trial.decide()
    }
  }

  loop {
    match trial.decide() {
      :launch(_) | :skip(_) => {}
      :wait => trial.end_a_step()
      :built | :failed => break
    }
  }

  expect trial.model.in_state(:pending).is_empty()
}
