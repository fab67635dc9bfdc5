// Runs large builds of awkward shapes on a small stack, and checks the order, the limits and how the
// time grows.
// Usage: scale STEPS
#include <pthread.h>

#include <functional>
#include <queue>
#include <random>

#include "helpers.hpp"

static const Resources usual_limits = {32, 64'000}, wide_limits = {64, 64'000};
static std::mt19937_64 rng(1);

// A build on a simulated clock. A step's id is its index in `steps`.
struct Simulation {
  Resources limits;
  Dispatcher build{limits};
  std::optional<Resources> wanted_limits;
  std::vector<Step> steps;
  std::vector<bool> is_done;
  std::uint64_t now = 0;
  std::size_t launched = 0, skipped = 0, holds = 0, limit_changes = 0;
  std::function<void(StepId)> after_success = [](StepId) {};
  std::function<bool(StepId)> should_fail = [](StepId) { return false; };

  explicit Simulation(Resources room = usual_limits) : limits(room) {}

  // Makes the next step, with a random size and duration. It still has to be added to the build.
  Step &new_step(std::vector<StepId> needs = {}) {
    Step &step = steps.emplace_back(job(steps.size(), std::move(needs), {1, 1 + rng() % 4000}));
    step.duration_ms = 1 + rng() % 10'000;
    is_done.push_back(false);
    return step;
  }

  Action::Kind run() {
    using Ending = std::pair<std::uint64_t, StepId>;
    std::priority_queue<Ending, std::vector<Ending>, std::greater<>> running;
    std::uint64_t processors = 0, memory = 0;
    for (;;) {
      build.tell_time(now);
      Action action = try_wanted_limits() ? build.next() : Action{Action::wait};
      EXPECT(processors <= limits.processors && memory <= limits.memory);
      if (action.kind == Action::built || action.kind == Action::failed) return action.kind;

      if (action.kind == Action::wait) {
        EXPECT(!running.empty());
        if (action.holder) holds++;
        auto [time, id] = running.top();
        running.pop();
        now = time;
        processors -= steps[id].resources.processors;
        memory -= steps[id].resources.memory;
        end(id);
        continue;
      }

      const Step &step = steps[action.step];
      for (StepId need : step.needs) EXPECT(is_done[need]);
      if (action.kind == Action::skip) {
        skipped++;
        is_done[step.id] = true;
      } else {
        launched++;
        processors += step.resources.processors;
        memory += step.resources.memory;
        EXPECT(processors <= limits.processors && memory <= limits.memory);
        running.push({now + step.duration_ms, step.id});
      }
    }
  }

  // Returns false while some running steps have to end first. The shapes never want less than a pending
  // step takes, so this sets just what's wanted. limits.cpp tests the README's way, by `nearest_limits`.
  bool try_wanted_limits() {
    if (!wanted_limits) return true;
    try {
      build.set_limits(*wanted_limits);
    } catch (const RefusedLimits &refused) {
      EXPECT(refused.kind == RefusedLimits::below_running);
      return false;
    }
    limits = *std::exchange(wanted_limits, std::nullopt);
    limit_changes++;
    return true;
  }

  void end(StepId id) {
    if (should_fail(id)) return build.report_failure(id);
    steps[id].output_on_disk = {0, id};
    steps[id].last_run = build.report_success(id, {0, id});
    is_done[id] = true;
    after_success(id);
  }

  void expect_all_run() { EXPECT(run() == Action::built && launched == steps.size()); }
};

static std::vector<StepId> ids_below(StepId end) {
  std::vector<StepId> ids;
  for (StepId id = 0; id < end; id++) ids.push_back(id);
  return ids;
}

static void layers_and_rebuild(StepId count) {
  Simulation first, second;
  for (StepId id = 0; id < count; id++) {
    first.new_step(id ? std::vector<StepId>{rng() % id, rng() % id, rng() % id} : std::vector<StepId>{});
  }
  first.build.add(first.steps);
  first.expect_all_run();

  second.steps = std::move(first.steps);
  second.is_done.assign(count, false);
  second.steps[0].sources = {1, 1};
  second.build.add(second.steps);
  EXPECT(second.run() == Action::built && second.launched == 1 && second.skipped == count - 1);
}

// All are ready at once, and the best are too large for what's free, in one way or the other.
static void crowded(StepId count) {
  Simulation sim;
  for (StepId id = 0; id < count; id++) {
    sim.new_step().resources = id % 2 ? Resources{1, 40'000} : Resources{std::uint32_t(17 + id % 16), 1};
  }
  sim.new_step(ids_below(count));
  sim.build.add(sim.steps);
  sim.expect_all_run();
}

// All are ready at once, with durations made up from a common hash of their numbers.
static void hashed_durations(StepId count) {
  Simulation sim;
  for (StepId id = 0; id < count; id++) {
    std::uint64_t hash = (id ^ id >> 30) * 0xbf58476d1ce4e5b9;
    hash = (hash ^ hash >> 27) * 0x94d049bb133111eb;
    sim.new_step().duration_ms = hash >> 40;
  }
  sim.build.add(sim.steps);
  sim.expect_all_run();
}

static void one_chain_added_a_step_at_a_time(StepId count) {
  Simulation sim;
  sim.build.add({sim.new_step()});
  for (StepId id = 1; id < count; id++) sim.build.add({sim.new_step({id - 1})});
  sim.expect_all_run();
}

// Each step needs the next two in the batch, so ordering them goes as deep as the batch is long.
static void one_chain_listed_backward(StepId count) {
  Simulation sim;
  for (StepId id = 0; id < count; id++) sim.new_step({id + 1, id + 2});
  sim.new_step();
  sim.new_step();
  sim.build.add(sim.steps);
  sim.expect_all_run();
}

// Each scan finds a step that needs a tool that's still to be built, and that the package needs.
static void discoveries(StepId count) {
  Simulation sim;
  const StepId scans = count / 2, tool = scans + 1, package = scans;
  for (StepId id = 0; id < scans; id++) sim.new_step();
  sim.new_step(ids_below(scans));
  sim.new_step(ids_below(scans));
  sim.after_success = [&](StepId id) {
    if (id >= scans) return;
    const Step &found = sim.new_step({tool});
    sim.build.add({found});
    sim.build.add_need(package, found.id);
    sim.steps[package].needs.push_back(found.id);
  };
  sim.build.add(sim.steps);
  sim.expect_all_run();
}

// A package that's current is told of all its needs at once, after they're done.
static void late_needs(StepId count) {
  Simulation sim;
  for (StepId id = 0; id < count; id++) sim.new_step();
  sim.build.add(sim.steps);
  sim.expect_all_run();

  Step &package = sim.new_step();
  package.output_on_disk = Fingerprint{};
  package.last_run = Receipt{};
  for (StepId id = count; id-- > 0;) package.last_run->inputs.push_back({id, {0, id}});
  sim.build.add({package});
  for (StepId id = 0; id < count; id++) sim.build.add_need(package.id, id);
  EXPECT(sim.run() == Action::built && sim.skipped == 1);
}

// Each failure blocks a step that also needs a tool, whose chain gets shorter while it waits for room.
static void failures(StepId count) {
  Simulation sim;
  const StepId sources = count / 2, tool = sources;
  for (StepId id = 0; id < sources; id++) sim.new_step().duration_ms += 1;
  Step &large = sim.new_step();
  large.resources = sim.limits;
  large.duration_ms = 0;
  for (StepId id = 0; id < sources; id++) sim.new_step({id, tool});
  sim.should_fail = [&](StepId id) { return id < sources; };
  sim.build.add(sim.steps);
  EXPECT(sim.run() == Action::failed && sim.launched == sources + 1);
}

// The same, with no history to tell the steps apart, so that every blocked chain was the longest.
static void tied_failures(StepId count) {
  Simulation sim;
  const StepId sources = count / 2, tool = sources;
  for (StepId id = 0; id <= sources; id++) sim.new_step().duration_ms = 1;
  sim.steps[tool].resources = sim.limits;
  for (StepId id = 0; id < sources; id++) sim.new_step({id, tool}).duration_ms = 1;
  sim.should_fail = [&](StepId id) { return id < sources; };
  sim.build.add(sim.steps);
  EXPECT(sim.run() == Action::failed && sim.launched == sources + 1);
}

// Makes one step in a hundred a large one that's marked, and runs the build.
static void run_with_marks(Simulation &sim) {
  for (StepId id = 0; id < sim.steps.size(); id += 100) {
    sim.steps[id].resources = {std::uint32_t(8 + rng() % 57), rng() % 64'000};
    sim.steps[id].may_hold_room = true;
  }
  sim.build.add(sim.steps);
  sim.expect_all_run();
  EXPECT(sim.holds > 0 || sim.steps.size() < 10'000);  // A small build may happen to hold nothing.
}

// The marked steps become ready all through the build.
static void marks_in_layers(StepId count) {
  Simulation sim(wide_limits);
  for (StepId id = 0; id < count; id++) {
    Step &step = sim.new_step(id % 3 ? std::vector<StepId>{rng() % id} : std::vector<StepId>{});
    step.resources = {std::uint32_t(1 + rng() % 16), rng() % 16'000};
  }
  run_with_marks(sim);
}

// Nearly all are ready at once. Each is needed by one of a few long steps, so its rank says little
// about its own duration. The marked ones are needed by the longest, so they rank first.
static void crowd_behind_marks(StepId count, void (*resize)(Step &)) {
  Simulation sim(wide_limits);
  const StepId packs = count / 100, sources = count - packs;
  for (StepId id = 0; id < sources; id++) resize(sim.new_step());
  for (StepId pack = 0; pack < packs; pack++) sim.new_step().duration_ms = rng() % 1'000'000;
  sim.steps.back().duration_ms = 10'000'000;
  for (StepId id = 0; id < sources; id++) sim.steps[id % 100 ? sources + rng() % packs : count - 1].needs.push_back(id);
  run_with_marks(sim);
}

static void marks_and_every_size(StepId count) {
  crowd_behind_marks(count, [](Step &step) { step.resources = {std::uint32_t(rng() % 65), rng() % 64'000}; });
}

// Steps that are short enough are too large, and those that are small enough are too long.
static void marks_and_short_or_small(StepId count) {
  crowd_behind_marks(count, [](Step &step) {
    const bool is_short = rng() % 2;
    step.resources.memory = is_short ? 40'000 : 10;
    step.duration_ms = is_short ? 1 + rng() % 10 : 20'000 + rng() % 1000;
  });
}

// Steps that are all alike make the tree of sizes as deep as it gets.
static void marks_and_one_size(StepId count) {
  crowd_behind_marks(count, [](Step &step) {
    step.resources.memory = 100;
    step.duration_ms = 1000;
  });
}

// Once a second, the limits are set to the whole machine or to some part of it. One large step has
// run by then, and doesn't keep them up.
static void changing_limits(StepId count) {
  Simulation sim(wide_limits);
  sim.new_step().resources = wide_limits;
  for (StepId id = 1; id < count; id++) sim.new_step({0});
  std::uint64_t next_change = 0;
  sim.after_success = [&](StepId) {
    if (sim.now < next_change || sim.wanted_limits) return;
    next_change = sim.now + 1000;
    sim.wanted_limits = rng() % 2 ? wide_limits : Resources{std::uint32_t(8 + rng() % 57), 8000 + rng() % 56'000};
  };
  sim.build.add(sim.steps);
  sim.expect_all_run();
  EXPECT(sim.limit_changes > count / 100);
}

using Shape = void (*)(StepId);

static double seconds_for(Shape shape, StepId steps, int builds) {
  const Stopwatch stopwatch;
  for (int i = 0; i < builds; i++) shape(steps);
  return stopwatch.seconds();
}

// A limit in seconds would depend on the machine. So one large build is compared with the same
// number of steps in many small ones. If the work is quadratic, it takes up to `small_builds` times
// as long. If it isn't, logarithms and cache misses still make it 2 to 10 times slower.
static const int small_builds = 200;
static const double max_slowdown = 20;

static bool scales(const char *name, Shape shape, StepId steps) {
  const double small = seconds_for(shape, steps / small_builds, small_builds);
  const double large = seconds_for(shape, steps, 1);
  std::printf("%-26s %.2f s, %.1f times as long as in small builds\n", name, large, large / small);
  std::fflush(stdout);
  return large <= max_slowdown * small;
}

static void *run_shapes(void *argument) {
  const StepId steps = std::stoull(static_cast<char *>(argument));
  const std::pair<const char *, Shape> shapes[] = {
      {"layers, built and rebuilt", layers_and_rebuild},
      {"crowded", crowded},
      {"hashed durations", hashed_durations},
      {"one chain", one_chain_added_a_step_at_a_time},
      {"one chain, backward", one_chain_listed_backward},
      {"discoveries", discoveries},
      {"late needs", late_needs},
      {"failures", failures},
      {"tied failures", tied_failures},
      {"marks in layers", marks_in_layers},
      {"marks, every size", marks_and_every_size},
      {"marks, short or small", marks_and_short_or_small},
      {"marks, one size", marks_and_one_size},
      {"changing limits", changing_limits},
  };
  for (auto [name, shape] : shapes) {
    // A busy machine can spoil one measurement, but quadratic work is slow every time.
    EXPECT(scales(name, shape, steps) || scales(name, shape, steps));
  }
  return nullptr;
}

// The builds get the stack that the README asks for.
int main(int argc, char **argv) {
  EXPECT(argc == 2);
  pthread_attr_t attributes;
  pthread_t thread;
  EXPECT(pthread_attr_init(&attributes) == 0 && pthread_attr_setstacksize(&attributes, 128 * 1024) == 0);
  EXPECT(pthread_create(&thread, &attributes, run_shapes, argv[1]) == 0 && pthread_join(thread, nullptr) == 0);
}
