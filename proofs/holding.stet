// What it means for a hold to be right, and why the steps that pass a holder never delay it.

part of dispatcher

// The terms of a decision about the build as it `was`, whose chains have since been brought up to
// date.
spec fn Dispatcher.terms_at(self, was: Dispatcher) -> Terms {
  (limits, chains) = (was.plan.limits, @chains.lengths)
  hold = rules.hold_of(was.plan.nodes, limits, chains, was.timeline.runs())
  Terms { limits, chains, hold, now: was.now }
}

spec fn Dispatcher.terms(self) -> Terms { @terms_at(self) }

// The hold is the one that the rules give.
spec fn is_hold(build: Dispatcher, hold: Hold?) -> Bool {
  found = hold else return build.terms().hold is none
  at = found.holder.position
  build.terms().hold is some(right)
    and right.holder == at
    and right.due_ms == found.opening.due_ms
    and right.spare.equals(found.opening.spare)
    and at < build.plan.nodes.size
    and build.queue.slots[at] == found.holder
    and found.holder.is_marked
    and not found.holder.resources.fits_in(build.plan.free)
    and not rules.fits(build.plan.nodes[at], build.plan.nodes, build.plan.limits)
}

spec fn names_the_holder(named: Holder?, hold: rules.Hold?, nodes: [Node]) -> Bool {
  right = hold else return named is none
  named is some(holder)
    and nodes.get(right.holder) is some(node)
    and holder.step == node.step.id
    and holder.due_ms == right.due_ms
}

// The holder is expected to fit from its due time on, and not before.
spec fn is_due(hold: rules.Hold, runs: [Run], limits: Resources) -> Bool {
  every time: Int {
    rules.has_room_at(time, hold.takes, runs, limits) == (time >= hold.due_ms)
  }
}

// What the runs that end after this time take.
spec fn taken_after(time: Int, runs: [Run]) -> rules.Room {
  rules.taken_by(runs.filter(run => run.end_ms > time))
}

spec fn is_at_most(a: rules.Room, b: rules.Room) -> Bool {
  a.processors <= b.processors and a.memory <= b.memory
}

// From the due time on, the spare room is free beside the holder.
spec fn leaves_spare(hold: rules.Hold, runs: [Run], limits: Resources) -> Bool {
  every time: Int {
    if time >= hold.due_ms {
      is_at_most(
        hold.spare,
        rules.room_beside(runs.filter(run => run.end_ms > time), limits).less(hold.takes),
      )
    }
  }
}

proof fn holds_the_same(
  before: [Node],
  after: [Node],
  limits: Resources,
  chains: [Int],
  runs: [Run],
) {
  require before.size == after.size and every at, was in before {
    was.step == after[at].step
      and rules.may_hold(was, before) == rules.may_hold(after[at], after)
      and rules.fits(was, before, limits) == rules.fits(after[at], after, limits)
  }

  claim rules.hold_of(before, limits, chains, runs) == rules.hold_of(after, limits, chains, runs)

  prove every at in 0..before.size {
    rules.is_best_marked(at, before, chains) == rules.is_best_marked(at, after, chains)
  }
}

proof fn hold_is_due(nodes: [Node], limits: Resources, chains: [Int], runs: [Run]) {
  require rules.lists_the_running(runs, nodes)
  claim if rules.hold_of(nodes, limits, chains, runs) is some(hold) {
    is_due(hold, runs, limits) and leaves_spare(hold, runs, limits)
  }

  if rules.hold_of(nodes, limits, chains, runs) is some(found)
      and rules.last_to_wait_for(found.takes, runs, limits) is some(last) {
    prove every time: Int {
      if time < found.due_ms { not rules.has_room_at(time, found.takes, runs, limits) }
    } by {
      later_runs_remain(time, runs, last)
    }

    prove leaves_spare(found, runs, limits) by {
      prove every time: Int {
        if time >= found.due_ms {
          is_at_most(taken_after(time, runs), rules.taken_by(runs[last + 1..]))
        }
      } by {
        earlier_runs_have_ended(time, runs, last + 1)
      }
    }
  }
}

proof fn later_runs_remain(time: Int, runs: [Run], from: Int) {
  require 0 <= from <= runs.size and every i in from..runs.size { runs[i].end_ms > time }
  claim is_at_most(rules.taken_by(runs[from..]), taken_after(time, runs))

  prove runs == runs[..from] + runs[from..]
}

proof fn earlier_runs_have_ended(time: Int, runs: [Run], end: Int) {
  require 0 <= end <= runs.size and every i in 0..end { runs[i].end_ms <= time }
  claim is_at_most(taken_after(time, runs), rules.taken_by(runs[end..]))

  prove runs == runs[..end] + runs[end..]
}

// The new run has ended by the due time, or else takes only what's spare.
proof fn stays_due(hold: rules.Hold, before: [Run], run: Run, after: [Run], limits: Resources) {
  require is_due(hold, before, limits) and leaves_spare(hold, before, limits)
  require rules.leaves(after, run, before)
  require run.end_ms < hold.due_ms or hold.spare.fits(run.resources)
  claim is_due(hold, after, limits)
}
