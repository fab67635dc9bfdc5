// Checks the way of changing the limits that users are shown. test/hosts.sh copies `try_limits` from
// README.md to readme.hpp.
#include <algorithm>
#include <deque>
#include <iostream>
#include <random>

#include "helpers.hpp"
#include "readme.hpp"

// Why a step that needs itself is refused shows whether it's within the limits, and changes nothing.
static bool allows(Dispatcher &build, Resources size) {
  return is_refused(Refused::cycle, {UINT64_MAX}, [&] { build.add({job(UINT64_MAX, {UINT64_MAX}, size)}); });
}

static bool has_limits(Dispatcher &build, Resources limits) {
  return allows(build, limits) && !allows(build, {limits.processors + 1, 0}) && !allows(build, {0, limits.memory + 1});
}

static void a_large_last_step_keeps_only_its_own_size() {
  Dispatcher build({16, 64'000});
  Step pack = job(12, {}, {8, 8000});
  for (StepId id = 0; id < 12; id++) {
    build.add({job(id, {}, {1, 1000})});
    pack.needs.push_back(id);
  }
  build.add({pack});
  EXPECT(try_limits(build, {4, 16'000}) && has_limits(build, {8, 16'000}));
  for (int i = 0; i < 8; i++) EXPECT(build.next().kind == Action::launch);
  EXPECT(build.next().kind == Action::wait);
}

static void each_limit_goes_as_low_as_it_can() {
  Dispatcher build({8, 8000});
  build.add({job(1, {}, {6, 1000}), job(2, {}, {1, 7000}), job(3, {}, {7, 500})});
  EXPECT(is_refused(RefusedLimits::below_pending, {1}, [&] { build.set_limits({4, 6000}); }));
  EXPECT(try_limits(build, {4, 6000}) && has_limits(build, {7, 7000}));
  for (int i = 0; i < 3; i++) build.report_success(build.next().step, {});
  EXPECT(try_limits(build, {4, 6000}) && has_limits(build, {4, 6000}));
}

static void rising_sizes_take_one_quick_try() {
  Dispatcher build({8, 100'000});
  for (StepId id = 1; id <= 100'000; id++) build.add({job(id, {}, {1, id})});
  const Stopwatch stopwatch;
  EXPECT(try_limits(build, {4, 50'000}) && has_limits(build, {4, 100'000}));
  EXPECT(stopwatch.seconds() < 0.1);
}

// At any point of any build, each limit becomes the larger of what's wanted and the most that a pending
// step takes, unless the running steps take more than that.
static void random_builds_get_the_lowest_limits(std::mt19937_64 &rng) {
  Resources limits = {8, 8};
  Dispatcher build(limits);
  std::vector<Step> steps;
  auto within = [&](Resources most) {
    return Resources{std::uint32_t(rng() % (most.processors + 1)), rng() % (most.memory + 1)};
  };
  for (int turn = 0; turn < 100; turn++) {
    const StepId some_id = steps.empty() ? 0 : rng() % steps.size();
    if (steps.empty() || rng() % 4 == 0) {
      Step step = job(steps.size(), {}, within(limits));
      if (!steps.empty() && rng() % 2) step.needs = {some_id};
      if (rng() % 4 == 0) step.last_run = Receipt{}, step.output_on_disk = Fingerprint{};
      build.add({steps.emplace_back(step)});
    } else if (build.state(some_id) != State::running) {
      build.next();
    } else if (rng() % 3) {
      build.report_success(some_id, {});
    } else {
      build.report_failure(some_id);
    }

    const Resources wanted = within({9, 9});
    Resources lowest = wanted, taken = {};
    for (const Step &step : steps) {
      const auto [processors, memory] = step.resources;
      if (build.state(step.id) == State::running) taken = {taken.processors + processors, taken.memory + memory};
      if (build.state(step.id) != State::pending) continue;
      lowest = {std::max(lowest.processors, processors), std::max(lowest.memory, memory)};
    }
    const bool has_room = taken.processors <= lowest.processors && taken.memory <= lowest.memory;
    EXPECT(try_limits(build, wanted) == has_room);
    if (has_room) limits = lowest;
    EXPECT(has_limits(build, limits));
  }
}

// The processor time of a build of steps with these needs for memory, which tries the limits before
// every decision. The largest go first, so the most that's pending changes all the time.
static double seconds_for(const std::vector<std::uint64_t> &sizes, std::optional<Resources> wanted) {
  const Stopwatch stopwatch;
  Dispatcher build({8, sizes.size()});
  for (StepId id = 0; id < sizes.size(); id++) {
    Step step = job(id, {}, {1, sizes[id]});
    step.duration_ms = sizes[id];
    build.add({step});
  }
  std::deque<StepId> running;
  for (;;) {
    const Action action = wanted && !try_limits(build, *wanted) ? Action{Action::wait} : build.next();
    if (action.kind == Action::built) return stopwatch.seconds();
    if (action.kind == Action::launch) {
      running.push_back(action.step);
    } else {
      build.report_success(running.front(), {});
      running.pop_front();
    }
  }
}

static void tries_are_cheap_in_any_order(std::mt19937_64 &rng) {
  std::vector<std::uint64_t> rising(100'000);
  for (std::size_t i = 0; i < rising.size(); i++) rising[i] = i + 1;
  std::vector<std::uint64_t> falling(rising.rbegin(), rising.rend()), shuffled = rising;
  std::shuffle(shuffled.begin(), shuffled.end(), rng);
  for (const auto &sizes : {rising, falling, shuffled}) {
    // Each wait for the running steps throws, which takes longer than a decision. Reading every step
    // would take a thousand times as long.
    EXPECT(seconds_for(sizes, Resources{4, 1000}) < 30 * seconds_for(sizes, std::nullopt));
  }
}

int main() {
  std::mt19937_64 rng(1);
  for (int i = 0; i < 300; i++) random_builds_get_the_lowest_limits(rng);
  tries_are_cheap_in_any_order(rng);
  a_large_last_step_keeps_only_its_own_size();
  each_limit_goes_as_low_as_it_can();
  rising_sizes_take_one_quick_try();
}
