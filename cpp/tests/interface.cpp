// Checks that each kind of value crosses between C++ and the library intact.
#include "helpers.hpp"

static bool is(Action action, Action::Kind kind, StepId step = 0) {
  return action.kind == kind && action.step == step;
}

static void runs_in_order_within_limits() {
  const std::uint64_t gib = 1 << 30;
  Dispatcher build({4, 8 * gib});
  build.add({});
  build.add({job(UINT64_MAX, {1, 2}), job(1, {}, {1, 5 * gib}), job(2, {}, {1, 5 * gib})});
  EXPECT(is(build.next(), Action::launch, 1));
  EXPECT(is(build.next(), Action::wait));
  EXPECT(build.state(1) == State::running && build.state(2) == State::pending);
  build.report_success(1, {});
  EXPECT(build.state(1) == State::succeeded);
  EXPECT(is(build.next(), Action::launch, 2));
  build.report_success(2, {});
  EXPECT(is(build.next(), Action::launch, UINT64_MAX));
  build.report_success(UINT64_MAX, {});
  EXPECT(is(build.next(), Action::built));
}

static void the_longest_goes_first() {
  Step slow = job(2);
  slow.duration_ms = UINT32_MAX;
  Dispatcher build({1, 0});
  build.add({job(1), slow});
  EXPECT(is(build.next(), Action::launch, 2));
}

static void a_failure_blocks_what_needs_it() {
  Dispatcher build({4, 100});
  build.add({job(1), job(2, {1})});
  EXPECT(is(build.next(), Action::launch, 1));
  build.report_failure(1);
  EXPECT(build.state(1) == State::failed && build.state(2) == State::blocked);
  EXPECT(is(build.next(), Action::failed));
}

// Runs step 1 to the given output, and returns what becomes of `second`, which needs it.
static Action after_first(Dispatcher &build, Fingerprint output, const Step &second) {
  build.add({job(1), second});
  EXPECT(is(build.next(), Action::launch, 1));
  build.report_success(1, output);
  return build.next();
}

static void a_receipt_lets_the_next_build_skip() {
  Step second = job(2, {1});
  second.sources = {3, 4};
  Dispatcher clean({1, 0}), same({1, 0}), changed({1, 0}), deleted({1, 0});
  EXPECT(is(after_first(clean, {1, 2}, second), Action::launch, 2));
  second.last_run = clean.report_success(2, {5, 6});
  EXPECT(is(after_first(deleted, {1, 2}, second), Action::launch, 2));

  second.output_on_disk = {5, 6};
  EXPECT(is(after_first(changed, {9, 2}, second), Action::launch, 2));
  EXPECT(is(after_first(same, {1, 2}, second), Action::skip, 2));
  EXPECT(same.state(2) == State::skipped);
}

static void a_discovered_step_is_waited_for() {
  Dispatcher build({4, 0});
  build.add({job(1), job(9, {1})});
  EXPECT(is(build.next(), Action::launch, 1));
  build.report_success(1, {});
  build.add({job(2)});
  build.add_need(9, 2);
  EXPECT(is(build.next(), Action::launch, 2));
  EXPECT(is(build.next(), Action::wait));
  EXPECT(is_refused(Refused::already_started, {1}, [&] { build.add_need(1, 2); }));
}

static void refusals_are_thrown() {
  Dispatcher build({4, 100});
  build.add({job(1)});
  EXPECT(is_refused(Refused::duplicate_step, {1}, [&] { build.add({job(1)}); }));
  EXPECT(is_refused(Refused::unknown_step, {9}, [&] { build.add({job(2, {9})}); }));
  EXPECT(is_refused(Refused::unknown_step, {9}, [&] { build.state(9); }));
  EXPECT(is_refused(Refused::exceeds_limits, {2}, [&] { build.add({job(2, {}, {5, 0})}); }));
  EXPECT(is_refused(Refused::cycle, {2, 3}, [&] { build.add({job(2, {3}), job(3, {2})}); }));
  EXPECT(is_refused(Refused::not_running, {1}, [&] { build.report_success(1, {}); }));
  EXPECT(is(build.next(), Action::launch, 1));
}

static void bad_times_are_thrown() {
  const std::int64_t latest = std::int64_t(1) << 62;
  Dispatcher build({4, 100});
  EXPECT(is_refused(RefusedTime::out_of_range, {}, [&] { build.tell_time(-1); }));
  EXPECT(is_refused(RefusedTime::out_of_range, {}, [&] { build.tell_time(latest + 1); }));
  build.tell_time(latest);
  EXPECT(is_refused(RefusedTime::earlier_than_last, {}, [&] { build.tell_time(latest - 1); }));
}

static void a_wait_names_the_holder() {
  const std::int64_t start = std::int64_t(1) << 40;
  Step first = job(1, {}, {2, 0}), large = job(UINT64_MAX, {}, {4, 0});
  first.duration_ms = 100;
  large.may_hold_room = true;
  Dispatcher build({4, 100});
  build.tell_time(start);
  build.add({first, large, job(2, {UINT64_MAX})});
  EXPECT(is(build.next(), Action::launch, 1));
  Action held = build.next();
  EXPECT(is(held, Action::wait) && held.holder);
  EXPECT(held.holder->step == UINT64_MAX && held.holder->due_ms == start + 100);
  build.report_success(1, {});
  EXPECT(is(build.next(), Action::launch, UINT64_MAX));
  Action unheld = build.next();
  EXPECT(is(unheld, Action::wait) && !unheld.holder);
}

static void the_limits_can_change() {
  const std::uint64_t gib = 1 << 30;
  Dispatcher build({1, 8 * gib});
  build.add({job(1, {}, {1, 5 * gib}), job(2, {}, {1, 5 * gib})});
  EXPECT(is(build.next(), Action::launch, 1));
  build.set_limits({2, 10 * gib - 1});
  EXPECT(is(build.next(), Action::wait));
  build.set_limits({2, 10 * gib});
  EXPECT(is(build.next(), Action::launch, 2));
}

static void bad_limits_are_thrown() {
  Dispatcher build({4, 100});
  build.add({job(UINT64_MAX, {}, {3, 0})});
  EXPECT(is_refused(RefusedLimits::below_pending, {UINT64_MAX}, [&] { build.set_limits({2, 100}); }));
  EXPECT(is(build.next(), Action::launch, UINT64_MAX));
  EXPECT(is_refused(RefusedLimits::below_running, {0}, [&] { build.set_limits({2, 100}); }));
  build.report_success(UINT64_MAX, {});
  build.set_limits({2, 100});
  EXPECT(is_refused(Refused::exceeds_limits, {1}, [&] { build.add({job(1, {}, {3, 0})}); }));
}

// What a caller could write before there were marks has to compile still, with no warning.
static void older_callers_still_work() {
  Dispatcher build({4, 100});
  build.add({Step{1, {}, {1, 0}, 5, {}, std::nullopt, std::nullopt}});
  auto [kind, step] = build.next();
  const auto &[next_kind, no_step] = build.next();
  EXPECT(is(Action{kind, step}, Action::launch, 1) && next_kind == Action::wait && no_step == 0);

  switch (Refused(Refused::cycle, "", {}).kind) {
    case Refused::cycle: break;
    case Refused::duplicate_step:
    case Refused::unknown_step:
    case Refused::exceeds_limits:
    case Refused::not_running:
    case Refused::already_started: EXPECT(false);
  }
}

int main() {
  runs_in_order_within_limits();
  the_longest_goes_first();
  a_failure_blocks_what_needs_it();
  a_receipt_lets_the_next_build_skip();
  a_discovered_step_is_waited_for();
  refusals_are_thrown();
  bad_times_are_thrown();
  a_wait_names_the_holder();
  the_limits_can_change();
  bad_limits_are_thrown();
  older_callers_still_work();
}
