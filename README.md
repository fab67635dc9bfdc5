# Build step dispatcher

This library tells a build that's written in C++ which step to launch next, so that the build keeps its processors busy without running out of memory. You give it the steps, what each needs and takes, and how each one ends. It favors the steps that the most work is waiting behind, and skips those whose inputs came out unchanged. You launch the processes and examine the files.

You can also add steps that are discovered along the way, hold room for a large step, and change the limits during a build.

## Try the demo
The demo, [examples/asset_build.cpp](examples/asset_build.cpp), is a small asset build that uses the library to run real processes. It scans a manifest for the names of assets, cooks each one by dropping its comments, and joins the results into a pack.

You need Stet, and gcc or clang with C++17. Run these commands in this folder. The first two build the library.

```sh
stet release dispatcher.stet --lib c -o out
cc -O2 -c out/dispatcher_rt.c -o out/runtime.o
c++ -std=c++17 -O2 -Icpp -Iout examples/asset_build.cpp out/runtime.o out/libdispatcher.a -pthread -o out/asset_build
out/asset_build examples/assets out/game   # Runs five steps.
out/asset_build examples/assets out/game   # Skips them all.
```

Now edit a comment in examples/assets/hero.txt, and run it again. The hero is cooked again and comes out the same, so the pack is skipped.

You may kill the demo, run it twice at once, or link its files to others. [NOTES.md](NOTES.md#the-demo) says what it does then, and it has some [known limits](#known-limits).

## The words used here
- A **step** is one piece of work, such as cooking a texture. Its **needs** are the steps whose outputs it reads.
- The **limits** are the processors and memory that the running steps may take together. A step **fits** if it could run beside them within those.
- A step is **pending** from when it's added until it's launched, skipped or blocked. A pending step is **ready** once each of its needs has succeeded or been skipped. A step is **blocked**, and will never run, if one of its needs has failed or is blocked.
- A step's **chain** is its own duration, plus the longest chain among the steps that need it. The longer its chain, the higher its **rank**. In a tie, the step that was added first ranks higher.
- A **fingerprint** is a 128-bit hash of some contents. You make them, and the library only compares them.
- A **receipt** has the fingerprints of what a step read and wrote in a successful run. The library gives it to you, and you save it for the next build. A step that still matches its receipt is **current**, and is skipped.

## Use it
Include [cpp/dispatcher.hpp](cpp/dispatcher.hpp), add your steps, and call `next` until the build is over. Each call skips a current step, launches the highest-ranking ready step that fits, or tells you to wait for a running one. This build only pretends to run its steps.

```cpp
#include <deque>
#include <iostream>

#include "dispatcher.hpp"
using namespace dispatch;

int main() {
  Step texture, mesh, pack;
  texture.id = 1, texture.duration_ms = 200, texture.resources = {1, 6000};
  mesh.id = 2, mesh.duration_ms = 900, mesh.resources = {2, 3000};
  pack.id = 3, pack.needs = {1, 2};

  Dispatcher build({8, 8000});  // Processors, and memory in any unit.
  build.add({texture, mesh, pack});

  std::deque<StepId> running;
  for (;;) {
    Action action = build.next();
    switch (action.kind) {
      case Action::launch:  // 2, then 1 once there's memory for it, then 3.
        std::cout << "launch " << action.step << '\n';
        running.push_back(action.step);
        break;
      case Action::skip: break;
      case Action::wait:  // Wait for any process to end, and report it, or call report_failure.
        build.report_success(running.front(), Fingerprint{0, 42});
        running.pop_front();
        break;
      case Action::built: return 0;
      case Action::failed: return 1;
    }
  }
}
```

Build the library as above, and save that program as out/first.cpp. These commands then print `launch 2`, `launch 1` and `launch 3`.

```sh
c++ -std=c++17 -O2 -Icpp -Iout out/first.cpp out/runtime.o out/libdispatcher.a -pthread -o out/first
out/first
```

A real build has a little more to do.
- **Ids** are any 64-bit numbers that stay the same from build to build, such as hashes of paths.
- **To have steps skipped,** give each its `sources` (a fingerprint of its command, tool and source files), its `output_on_disk`, and as `last_run`, the receipt that `report_success` returned last time. It's skipped if its sources, its output and its needs' outputs all match that receipt. The order of its needs isn't compared, so if that affects its output, put it in `sources`.
- **Don't save a receipt** if one of the step's sources or its needs' outputs was written between your fingerprinting it and the step's end. The step may have read something else, and a later build could skip it wrongly. The demo checks each file's change time. Let nothing else write a step's own output until you've reported it, not even another build or a killed one's steps.
- **To add discovered work,** call `add`, and `add_need` for each existing step that has to wait for it. Do that before the next call of `next`, and also when the step that finds the work was skipped.
- **A failure** blocks the steps that need it, and the rest go on.
- **A mistake,** such as a cycle, an unknown id or a step that's larger than the limits, throws `Refused`. Running out of memory aborts the process.
- Only one thread at a time may use a Dispatcher. Leave each call 128 KiB of stack. That's the 80 KiB that the generated header asks for, and room for `next` to recurse.

## Hold room for a large step
Processors come free one at a time, so small steps can keep overtaking a large one. To stop that, mark the step when you add it, and tell the time before each call of `next`.

```cpp
bake.resources = {8, 4000};
bake.may_hold_room = true;  // Not an input, so it never makes the step run again.
build.add({bake});

// In the loop:
build.tell_time(ms_since_the_build_began);
Action action = build.next();
if (action.holder) {  // Only on a wait.
  std::cout << "holding room for " << action.holder->step << " until " << action.holder->due_ms << '\n';
}
```

If the highest-ranking marked step that's ready doesn't fit, it's the *holder*. Each running step has an *expected end*, going by its duration, and the holder's *due time* is when enough of them should have ended. A step that ranks below the holder is then *held back*, unless it fits in the room that the holder won't need, or is *short*, which means that it should end strictly before the due time. Steps that rank above it launch as usual, even if that delays it. [NOTES.md](NOTES.md) has the exact rules.

- **If you never tell the time,** room is still held, but no step counts as short. So each processor that the holder will need sits idle from when it comes free until the holder starts, however much short work is waiting. Seven processors could idle for the whole of one long step. Every step also counts as launched at 0, so the due time is only a duration, and the dispatcher may misjudge which steps will end first.
- **A time** is in milliseconds from 0 to 2^62, on any clock that never goes back, and may be told at any point. One that's outside that, or earlier than the last, throws `RefusedTime`.
- **Durations matter more now.** A short step that runs late delays the holder. Once the due time has passed, no step is short.

## Change the limits during a build
Call `build.set_limits({processors, memory})` at any point, as often as you like. Later decisions go by the new limits, and so do the steps that you add. The call starts and ends nothing, so call `next` afterward, even if it last said to wait.

Raising the limits always works. Lowering either one throws `RefusedLimits`, and keeps both old limits, in two cases:
- **`below_pending`:** the pending step `refused.step` is larger than that, so the build could never finish. To avoid this, set `build.nearest_limits(wanted)`. Each of those limits is the larger of what you want and the most that any one pending step takes of it. Asking changes nothing. Keep trying, since they go lower once the large steps are out of the way.
- **`below_running`:** the running steps take more than that, which is usual in a busy build. Stop calling `next`, since it would fill the room again, and try again after each report.

```cpp
// Goes as low as the pending steps allow. Returns false while some running steps have to end first.
bool try_limits(Dispatcher &build, Resources wanted) {
  try {
    build.set_limits(build.nearest_limits(wanted));
  } catch (const RefusedLimits &) {
    return false;  // It can only be below_running.
  }
  return true;
}

std::optional<Resources> wanted;

// Once a second, even if the editor hasn't opened or closed since:
wanted = editor_is_open ? Resources{4, 6000} : Resources{8, 8000};

// In the loop, in place of `build.next()`:
if (wanted && try_limits(build, *wanted)) wanted.reset();
Action action = wanted ? Action{Action::wait} : build.next();
```

A step that's discovered later is refused if it's larger than the lowered limits. To add it anyway, first set limits that it fits in.

## What's proved
Stet's compiler proves these rules for every graph of steps and every sequence of calls. Run `stet prove` to check them.

**Order**
- A step is launched or skipped only after everything it needs has succeeded or been skipped, and never twice. Only `next` starts a step, and only its own report ends it.
- Of the ready steps that fit, have to run and aren't held back, the one that's launched heads the longest remaining chain. In a tie, it's the one that was added first.
- The steps never need each other in a cycle.

**Limits**
- The running steps' declared processors and memory never add up to more than the limits that were last accepted. A step is only added if it's within those.
- New limits are accepted exactly when each pending step would fit in them alone, and the running steps fit in them together. So lowering them may be refused until the build is over.
- `nearest_limits` gives, for each limit, the larger of what's wanted and the most that any one pending step takes. So only the running steps can get those limits refused.
- Setting the limits changes no step's state, rank or expected end. Setting them to what they already are changes nothing. Only `set_limits` changes them.

**Skipping**
- A step is skipped only if its fingerprints match its receipt, and launched only if they don't. Skips come before launches, in the order of adding.
- A receipt holds the fingerprints that you gave for the step's sources, its needs' outputs and its own output.

**Holding room**
- The holder, its due time and the steps that are held back follow the rules in NOTES.md, and a wait names that holder and time. A step's expected end is fixed at its launch.
- The due time is the first at which the holder is expected to fit. Launching a step that ranks below the holder doesn't move that time, though launching one above it or changing the limits may.
- With no marked step, nothing is held back, whatever times are told.

**Failing and finishing**
- A step is blocked exactly when something it needs has failed or is blocked.
- `next` only says to wait if something is running, there's nothing to skip, and each ready step that fits is held back.
- No step is forgotten. `next` says `built` exactly when every step has succeeded or been skipped. It says `failed` only if some step has failed, and none is pending or running.

**Calls**
- A valid call is accepted. A refused one changes nothing, and names a real fault, though there may be others. For a cycle, it names steps that would each need the next, with the last needing the first.
- `state` returns a step's true state, and refuses only an unknown id.
- Every call comes to an end, with no index out of range and no sum that overflows, apart from the cases in the next section.
- `next` never recurses deeply, however many steps there are and however long their chains.

The proofs cover the Stet code, and not the C++ class or the demo. They say nothing about how long a call takes. They take your word for the fingerprints, the durations, what a step takes, and how it ended. So they don't show that a skipped step's file is up to date: that also takes fingerprints of what the step really read and wrote. The demo gets that wrong in a few cases, which are under [Known limits](#known-limits).

## What's only checked at run time
The library aborts the process in these cases:
- It runs out of memory, or passes its limit of about four billion steps.
- `next` runs out of stack. That 128 KiB is enough is only tested.
- A chain's length, a step's depth in the graph or the count of launches reaches about 2^63, which would take billions of steps or calls.

## What's only tested
Run `stet test --scripts` to check these.
- Random builds get the same answers as a slow model, one decision at a time, under limits from none to the largest, both fixed and changing. In those, a refused cycle names no step twice.
- A rebuild leaves the same files as a clean build, after random edits, deletions and failures.
- In one simulated build, a mark gets a large step started sooner, and telling the time leaves fewer processors idle.
- The time doesn't grow quadratically, for the fourteen shapes of build under [Speed](#speed). A waiting step's receipt doesn't make a build much slower, and `try_limits` stays cheap.
- The C++ class passes each kind of value intact, and older callers still compile. The first program above and `try_limits` are compiled from this page, and run.
- The demo keeps no stale pack and changes no source, when files change as it runs, files are linked, or builds overlap or are killed. The known limits below are the exceptions.

## Known limits
- The demo can keep a stale pack after a change that's made during a build and then undone, if that's done by switching a link or a folder, by writing through a memory map, or by an asset that's there only during its step.
- The demo stops if it inherits a child process, if SIGCHLD is ignored, or if an asset is a folder. Its pack runs two assets together if the first has no final newline. It reads each file whole, outside its own memory limit.
- A running step that overruns its duration can idle the machine behind a holder. One simulated build took 1,099 s with a mark, and 602 s without.

## Speed
A decision normally takes a few microseconds. [cpp/tests/scale.cpp](cpp/tests/scale.cpp) runs fourteen awkward shapes of build, including some with marks and one whose limits keep changing. On one core, each took about 2 seconds or less with 100,000 steps, and 2 to 34 seconds with a million, in at most 1.8 GB with the caller's own data. The test fails if one takes over 20 times as long as the same number of steps do in small builds.

| What | What it costs |
|-|-|
| A decision | It looks at each different number of processors that the ready steps ask for. |
| A discovery or a failure | It looks at each step whose chain or depth it changes, and at that step's neighbors. |
| A receipt | Each input is compared with it as that input arrives, and not at each decision. |
| A mark | From the first one on, queueing a ready step is two or three times as slow. A launch, a report or a decision with a holder may also look at every running step, which only matters if tens of thousands run at once. |
| Changing the limits | It looks at no step, so you can call `try_limits` before every decision. Only a `below_pending` refusal may read them all. |

Those costs can add up to quadratic time, so these unusual builds are much slower.

| Build | Steps | Time |
|-|-|-|
| A third of the steps fail, and keep shortening the chains of another third that are ready | 100,000 | 30 s |
| Each discovery lengthens the chain of every ready step | 10,000 | 10 s |
| One chain is linked by `add_need`, from its last step back to its first. Giving the needs to `add` avoids this | 30,000 | 15 s |
| The steps ask for 8,000 different numbers of processors, as thousandths of a core might | 100,000 | 11 s |
| Some steps are marked, and half of the others take no processors and next to no memory | 100,000 | 4 s |
| Nearly all of the steps take nothing, and run at once while a holder waits | 100,000 | 36 s |
