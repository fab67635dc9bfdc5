// Checks that a step's receipt never makes a build much slower, however long the step waits.
#include <ctime>
#include <deque>

#include "dispatcher.hpp"
#include "expect.hpp"

using namespace dispatch;

static const StepId pack_id = UINT64_MAX;
static const double max_slowdown = 4;

static Step new_step(StepId id, std::uint32_t processors = 1) {
  Step step;
  step.id = id;
  step.resources = {processors, 0};
  return step;
}

struct Outcome {
  Action::Kind pack = Action::wait;  // Whether it was launched or skipped.
  Receipt receipt;
  double seconds = 0;  // Of processor time.
};

// Runs the steps from 0 to `count`, in order, and calls `after` as each is done. The pack takes every
// processor, so it has to wait for them all. Each step's output is its id, but for `changed`.
template <class After>
static Outcome run(Dispatcher &build, StepId count, std::optional<StepId> changed, After after) {
  const std::clock_t start = std::clock();
  Outcome outcome;
  std::deque<StepId> running;
  StepId done = 0;
  for (Action action = build.next(); action.kind != Action::built; action = build.next()) {
    if (action.kind != Action::wait && action.step == pack_id) {
      EXPECT(done == count);
      outcome.pack = action.kind;
    }
    if (action.kind == Action::launch) {
      running.push_back(action.step);
      continue;
    }

    StepId id = action.step;
    if (action.kind != Action::skip) {
      EXPECT(!running.empty());
      id = running.front();
      running.pop_front();
      Receipt receipt = build.report_success(id, {id == changed, id});
      if (id == pack_id) outcome.receipt = std::move(receipt);
    }
    if (id < count) {
      done++;
      after(id);
    }
  }
  outcome.seconds = double(std::clock() - start) / CLOCKS_PER_SEC;
  return outcome;
}

static Step pack_with(const std::optional<Receipt> &receipt) {
  Step pack = new_step(pack_id, 8);
  pack.last_run = receipt;
  pack.output_on_disk = {0, pack_id};
  return pack;
}

// A busy machine can spoil one measurement, but quadratic work is slow every time.
template <class Build>
static void expect_quick(const char *name, const Outcome &first, Action::Kind expected, Build rebuild) {
  for (int tries = 1;; tries++) {
    const Outcome again = rebuild();
    EXPECT(again.pack == expected);
    if (again.seconds <= max_slowdown * first.seconds) return;
    std::fprintf(stderr, "%s: %.2f s, against %.2f s with no receipt\n", name, again.seconds, first.seconds);
    EXPECT(tries < 3 && again.seconds < 5 * max_slowdown * first.seconds);
  }
}

static void a_pack_gains_each_step_as_a_need() {
  const StepId count = 100'000;
  auto build_with = [](const std::optional<Receipt> &receipt, std::optional<StepId> changed) {
    Dispatcher build({8, 0});
    for (StepId id = 0; id < count; id++) build.add({new_step(id)});
    build.add({pack_with(receipt)});
    return run(build, count, changed, [&](StepId id) { build.add_need(pack_id, id); });
  };
  const Outcome first = build_with(std::nullopt, std::nullopt);
  EXPECT(first.pack == Action::launch);
  expect_quick("nothing changed", first, Action::skip, [&] { return build_with(first.receipt, std::nullopt); });
  expect_quick("the last changed", first, Action::launch, [&] { return build_with(first.receipt, count - 1); });
}

int main() { a_pack_gains_each_step_as_a_need(); }
