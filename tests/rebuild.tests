// Looks for the harm that skipping could do, without looking at the rule for it. Whatever happens
// to the files between builds, a build that ends as built has to leave what a clean one would.

import random
import xxh
import /core/step { Fingerprint, Receipt, Resources, Step, StepId }
import /dispatcher { Action, Dispatcher }

const step_count = 8

// Step n only needs steps below n.
type Project {
  sources: List<u64> = List.filled(step_count, u64(0)),
  needs: List<List<StepId>> = List.filled(step_count, List<StepId>()),
  disk: Map<StepId, Fingerprint> = Map(),
  receipts: Map<StepId, Receipt> = Map(),
}

// What a step writes, given the disk. Halving makes some edits come out the same, as a comment
// does.
fn Project.output(self, id: StepId, disk: Map<StepId, Fingerprint>) -> Fingerprint {
  read = @needs[Int(id)].sorted().map(need => (need, disk.get(need)?.low else 0))
  Fingerprint { high: 0, low: xxh.xxh64("{@sources[Int(id)] / 2} {read}") }
}

fn Project.clean_build(self) -> Map<StepId, Fingerprint> {
  var disk = Map<StepId, Fingerprint>()
  for n in 0..step_count { disk[StepId(n)] = @output(StepId(n), disk) }
  disk
}

// Returns how the build ended, and how many steps it launched.
fn Project.build(edit self, failing: StepId?) -> (Action, Int) {
  var build = Dispatcher.new(Resources { processors: 1, memory: 0 }), launches = 0
  build.add(List.filled_by(step_count, n => Step {
    id: StepId(n),
    needs: @needs[n],
    resources: Resources { processors: 1, memory: 0 },
    duration_ms: 1,
    sources: Fingerprint { high: 0, low: @sources[n] },
    last_run: @receipts.get(StepId(n)),
    output_on_disk: @disk.get(StepId(n)),
  }))

  loop {
    action = build.next()
    if action is :skip(_) { continue }
    :launch(id) = action else return (action, launches)
    launches += 1
    if failing == id {
      @disk[id] = Fingerprint { high: 1, low: 1 }  // It leaves a half-written file.
      build.report_failure(id)
    } else {
      output = @output(id, @disk)
      @disk[id] = output
      @receipts[id] = build.report_success(id, output)
    }
  }
}

test "a rebuild leaves what a clean build would, and the one after it runs nothing" (seed: u64) {
  var rng = random.new(seed), project = Project {}
  for _ in 0..40 {
    n = 1 + rng.below(step_count - 1)
    other = StepId(rng.below(n))
    match rng.below(8) {
      0 | 1 => project.sources[rng.below(step_count)] = u64(rng.below(4))
      2 | 3 => _ = project.needs[n].push_unique(other)
      4 => _ = project.needs[n].pop()
      5 => _ = project.disk.swap_remove(other)
      6 => _ = project.build(other)
      else => {
        expect project.build(none).0 == :built
        expect project.disk == project.clean_build()
        expect project.build(none) == (:built, 0)
      }
    }
  }
}
