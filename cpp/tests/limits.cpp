// Checks the way of changing the limits that users are shown. test/hosts.sh copies `try_limits` from
// README.md to readme.hpp.
#include <ctime>
#include <iostream>

#include "dispatcher.hpp"
#include "expect.hpp"

using namespace dispatch;

#include "readme.hpp"

static Step job(StepId id, Resources resources, std::vector<StepId> needs = {}) {
  Step step;
  step.id = id;
  step.resources = resources;
  step.needs = std::move(needs);
  return step;
}

// Why a step that needs itself is refused shows whether it's within the limits, and changes nothing.
static bool allows(Dispatcher &build, Resources size) {
  try {
    build.add({job(UINT64_MAX, size, {UINT64_MAX})});
  } catch (const Refused &refused) {
    return refused.kind == Refused::cycle;
  }
  return false;
}

static bool has_limits(Dispatcher &build, Resources limits) {
  return allows(build, limits) && !allows(build, {limits.processors + 1, 0}) && !allows(build, {0, limits.memory + 1});
}

static void a_large_last_step_keeps_only_its_own_size() {
  Dispatcher build({16, 64'000});
  Step pack = job(12, {8, 8000});
  for (StepId id = 0; id < 12; id++) {
    build.add({job(id, {1, 1000})});
    pack.needs.push_back(id);
  }
  build.add({pack});
  EXPECT(try_limits(build, {4, 16'000}) && has_limits(build, {8, 16'000}));
  for (int i = 0; i < 8; i++) EXPECT(build.next().kind == Action::launch);
  EXPECT(build.next().kind == Action::wait);
}

static void each_limit_goes_as_low_as_it_can() {
  Dispatcher build({8, 8000});
  build.add({job(1, {6, 1000}), job(2, {1, 7000}), job(3, {7, 500})});
  try {
    build.set_limits({4, 6000});
    EXPECT(false);
  } catch (const RefusedLimits &refused) {
    EXPECT(refused.kind == RefusedLimits::below_pending && refused.step == 1);
  }
  EXPECT(try_limits(build, {4, 6000}) && has_limits(build, {7, 7000}));
  for (int i = 0; i < 3; i++) build.report_success(build.next().step, {});
  EXPECT(try_limits(build, {4, 6000}) && has_limits(build, {4, 6000}));
}

static void rising_sizes_take_one_quick_try() {
  Dispatcher build({8, 100'000});
  for (StepId id = 1; id <= 100'000; id++) build.add({job(id, {1, id})});
  const std::clock_t start = std::clock();
  EXPECT(try_limits(build, {4, 50'000}) && has_limits(build, {4, 100'000}));
  EXPECT(std::clock() - start < CLOCKS_PER_SEC / 10);
}

int main() {
  a_large_last_step_keeps_only_its_own_size();
  each_limit_goes_as_low_as_it_can();
  rising_sizes_take_one_quick_try();
}
