// Checks that a step's receipt never makes a build much slower, however long the step waits.
#include <algorithm>
#include <deque>
#include <random>

#include "helpers.hpp"

static const StepId pack_id = UINT64_MAX;
static const double max_slowdown = 4;

struct Outcome {
  Action::Kind pack = Action::wait;  // Whether it was launched or skipped.
  Receipt receipt;
  double seconds = 0;  // Of processor time.
};

// Runs the steps from 0 to `count`, in order, and calls `after` as each is done. The pack takes every
// processor, so it has to wait for them all. Each step's output is its id, but for `changed`.
template <class After>
static Outcome run(Dispatcher &build, StepId count, std::optional<StepId> changed, After after) {
  const Stopwatch stopwatch;
  Outcome outcome;
  std::deque<StepId> running;
  StepId done = 0;
  for (Action action = build.next(); action.kind != Action::built; action = build.next()) {
    if (action.kind != Action::wait && action.step == pack_id) {
      EXPECT(done == count);
      outcome.pack = action.kind;
    }
    if (action.kind == Action::launch) {
      running.push_back(action.step);
      continue;
    }

    StepId id = action.step;
    if (action.kind != Action::skip) {
      EXPECT(!running.empty());
      id = running.front();
      running.pop_front();
      Receipt receipt = build.report_success(id, {id == changed, id});
      if (id == pack_id) outcome.receipt = std::move(receipt);
    }
    if (id < count) {
      done++;
      after(id);
    }
  }
  outcome.seconds = stopwatch.seconds();
  return outcome;
}

static Step pack_with(const std::optional<Receipt> &receipt) {
  Step pack = job(pack_id, {}, {8, 0});
  pack.last_run = receipt;
  pack.output_on_disk = {0, pack_id};
  return pack;
}

// A busy machine can spoil one measurement, but quadratic work is slow every time.
template <class Build>
static void expect_quick(const char *name, const Outcome &first, Action::Kind expected, Build rebuild) {
  for (int tries = 1;; tries++) {
    const Outcome again = rebuild();
    EXPECT(again.pack == expected);
    if (again.seconds <= max_slowdown * first.seconds) return;
    std::fprintf(stderr, "%s: %.2f s, against %.2f s with no receipt\n", name, again.seconds, first.seconds);
    EXPECT(tries < 3 && again.seconds < 5 * max_slowdown * first.seconds);
  }
}

static void a_pack_gains_each_step_as_a_need() {
  const StepId count = 100'000;
  auto build_gaining_needs = [](const std::optional<Receipt> &receipt, std::optional<StepId> changed) {
    Dispatcher build({8, 0});
    for (StepId id = 0; id < count; id++) build.add({job(id)});
    build.add({pack_with(receipt)});
    return run(build, count, changed, [&](StepId id) { build.add_need(pack_id, id); });
  };
  const Outcome first = build_gaining_needs(std::nullopt, std::nullopt);
  EXPECT(first.pack == Action::launch);
  expect_quick("nothing changed", first, Action::skip,
               [&] { return build_gaining_needs(first.receipt, std::nullopt); });
  expect_quick("the last changed", first, Action::launch,
               [&] { return build_gaining_needs(first.receipt, count - 1); });
}

// Each way to make the dispatcher look at a waiting pack again, as each step is done.
enum Nudge { new_need, new_and_repeated_needs, longer_chain, nudge_count };

// How the receipt's inputs differ from those of the first build. The pack is current up to `other_output`.
enum Edit { same, reversed, shuffled, doubled, other_output, one_fewer, one_more, edit_count };

static Receipt edited(Receipt receipt, Edit edit, std::mt19937_64 &rng) {
  std::vector<Input> &inputs = receipt.inputs;
  const std::vector<Input> original = inputs;
  const StepId victim = inputs[rng() % inputs.size()].step;
  auto is_victim = [&](const Input &input) { return input.step == victim; };
  if (edit == reversed) std::reverse(inputs.begin(), inputs.end());
  if (edit == shuffled) std::shuffle(inputs.begin(), inputs.end(), rng);
  if (edit == doubled) inputs.insert(inputs.end(), original.begin(), original.end());
  if (edit == other_output) std::find_if(inputs.begin(), inputs.end(), is_victim)->output.high = 1;
  if (edit == one_fewer) inputs.erase(std::remove_if(inputs.begin(), inputs.end(), is_victim), inputs.end());
  if (edit == one_more) inputs.push_back({pack_id - 1, {}});
  return receipt;
}

// The pack starts with as many needs again, which are done. It waits for room, or behind other skips.
static Outcome build_while_nudging(const std::optional<Receipt> &receipt, Nudge nudge, bool are_skipped) {
  const StepId count = 10'000;
  Dispatcher build({8, 0});
  Step pack = pack_with(receipt);
  for (StepId id = count; id < 2 * count; id++) {
    build.add({job(id)});
    pack.needs.push_back(id);
  }
  run(build, 0, std::nullopt, [](StepId) {});

  for (StepId id = 0; id < count; id++) {
    Step step = job(id);
    step.output_on_disk = {0, id};
    if (are_skipped) step.last_run = Receipt{{}, {}, {0, id}};
    build.add({step});
  }
  build.add({pack});
  return run(build, count, std::nullopt, [&](StepId id) {
    if (nudge != longer_chain || id == count - 1) build.add_need(pack_id, id);
    if (nudge == new_and_repeated_needs) build.add_need(pack_id, id / 2);
    if (nudge == longer_chain) {
      Step later = job(2 * count + id, {pack_id});
      later.duration_ms = id;
      build.add({later});
    }
  });
}

static void any_receipt_is_cheap_however_the_pack_waits() {
  std::mt19937_64 rng(1);
  for (bool are_skipped : {false, true}) {
    for (int nudge = 0; nudge < nudge_count; nudge++) {
      const Outcome first = build_while_nudging(std::nullopt, Nudge(nudge), are_skipped);
      for (int edit = 0; edit < edit_count; edit++) {
        const Receipt receipt = edited(first.receipt, Edit(edit), rng);
        const std::string name = "nudge " + std::to_string(nudge) + ", edit " + std::to_string(edit);
        expect_quick(name.c_str(), first, edit < other_output ? Action::skip : Action::launch,
                     [&] { return build_while_nudging(receipt, Nudge(nudge), are_skipped); });
      }
    }
  }
}

int main() {
  any_receipt_is_cheap_however_the_pack_waits();
  a_pack_gains_each_step_as_a_need();
}
