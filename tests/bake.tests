// What holding room is for, on a simulated clock. Sixteen processors cook 2,000 textures of 5 to 15
// seconds. After 20 seconds, a light bake is ready that takes eight of them for 15 minutes.

import /core/step { Fingerprint, Resources, Step, StepId }
import /dispatcher { Dispatcher }

const bake: StepId = 1
const bake_ready_ms = 20_000
const longest_texture_ms = 15_000

// The idle time is that of all the processors until then.
data Outcome { bake_began_ms: Int, idle_ms: Int }

fn job(id: StepId, processors: u32, duration_ms: Int) -> Step {
  resources = Resources { processors, memory: 0 }
  Step { id, resources, duration_ms: u32(duration_ms), sources: Fingerprint { high: 0, low: 0 } }
}

fn run_until_the_bake(may_hold_room: Bool, tells_time: Bool) -> Outcome {
  var steps: List<Step> = [
    job(0, 1, bake_ready_ms),
    Step { ..job(bake, 8, 900_000), needs: [0], may_hold_room },
  ]
  for n in 2..2002 { steps.push(job(StepId(n), 1, 5000 + n * 7919 % 10_000)) }
  var build = Dispatcher.new(Resources { processors: 16, memory: 0 })
  build.add(steps)

  var now = 0, idle_ms = 0, running = List<(Int, StepId)>()
  loop {
    if tells_time { build.tell_time(now) }
    if build.next() is :launch(id) {
      if id == bake { return Outcome { bake_began_ms: now, idle_ms } }
      running.push((now + steps[Int(id)].duration_ms, id))
      continue
    }

    (end, id) = running.min() else panic("told to wait while nothing is running")
    idle_ms += (16 - running.size) * (end - now)
    now = end
    running.retain(run => run.1 != id)
    _ = build.report_success(id, Fingerprint { high: 0, low: 0 })
  }
}

test "a marked bake only waits for the textures that were running, and an unmarked one for all" {
  tells_time = each(true, false)
  expect run_until_the_bake(true, tells_time).bake_began_ms <= bake_ready_ms + longest_texture_ms
  expect run_until_the_bake(false, tells_time).bake_began_ms > 1_200_000
}

test "telling the time leaves fewer processors idle while the bake waits" {
  expect run_until_the_bake(true, true).idle_ms < run_until_the_bake(true, false).idle_ms
}
