// The dispatcher as a C++17 class, which owns its memory and throws when a call is refused.
// The generated dispatcher.h, which this wraps, documents each call.
#pragma once

#include <cstdint>
#include <memory>
#include <optional>
#include <stdexcept>
#include <string>
#include <tuple>
#include <utility>
#include <vector>

// The C types are hidden by default, and GCC would warn about every class that holds one.
#ifndef STET_HIDES_NOTHING
#define STET_HIDES_NOTHING
#endif
#include "dispatcher.h"

namespace dispatch {

using StepId = std::uint64_t;
using Resources = dispatcher_Resources;
using Fingerprint = dispatcher_Fingerprint;
using Input = dispatcher_Input;

// What a successful run read and wrote. Save it, and hand it back in the next build, unless a file
// that the step reads was written between your fingerprinting it and the step's end.
struct Receipt {
  Fingerprint sources = {};
  std::vector<Input> inputs;
  Fingerprint output = {};
};

struct Step {
  StepId id = 0;
  std::vector<StepId> needs;
  Resources resources = {1, 0};
  std::uint32_t duration_ms = 1;
  Fingerprint sources = {};  // Its command, tool and files, apart from its needs' outputs.
  std::optional<Receipt> last_run;
  std::optional<Fingerprint> output_on_disk;
  bool may_hold_room = false;  // Marks it as a step that may hold room for itself while it doesn't fit.
};

struct Action {
  enum Kind { launch, skip, wait, built, failed } kind;
  StepId step = 0;  // Only for launch and skip.

  using Holder = dispatcher_Holder;
  std::optional<Holder> holder = std::nullopt;  // Only for wait: the `step` that holds room, and its `due_ms`.

  // With the traits at the end of this file, these let `auto [kind, step] = build.next()` leave out `holder`.
  template <std::size_t i> auto &get() { return std::get<i>(std::tie(kind, step)); }
  template <std::size_t i> auto &get() const { return std::get<i>(std::tie(kind, step)); }
};

enum class State {
  pending = dispatcher_State_pending,
  running = dispatcher_State_running,
  succeeded = dispatcher_State_succeeded,
  skipped = dispatcher_State_skipped,
  failed = dispatcher_State_failed,
  blocked = dispatcher_State_blocked,
};

// A call was refused, and changed nothing.
struct Refused : std::runtime_error {
  enum Kind { duplicate_step, unknown_step, exceeds_limits, cycle, not_running, already_started } kind;
  std::vector<StepId> steps;  // The step at fault, or all the steps of a cycle.

  Refused(Kind why, const std::string &message, std::vector<StepId> ids)
      : runtime_error(with_ids(message, ids)), kind(why), steps(std::move(ids)) {}

 private:
  static std::string with_ids(std::string message, const std::vector<StepId> &ids) {
    message += ':';
    for (StepId id : ids) message += ' ' + std::to_string(id);
    return message;
  }
};

// A time was refused, and changed nothing. It isn't a kind of Refused, so that a caller's `switch`
// over those stays complete.
struct RefusedTime : std::runtime_error {
  enum Kind { out_of_range, earlier_than_last } kind;

  RefusedTime(Kind why, const std::string &message) : runtime_error(message), kind(why) {}
};

// New limits were refused, and the old ones stay. This isn't a kind of Refused, for the same reason.
struct RefusedLimits : std::runtime_error {
  enum Kind { below_pending, below_running } kind;
  StepId step;  // Only for below_pending: the step that could never run within them.

  RefusedLimits(Kind why, const std::string &message, StepId id = 0) : runtime_error(message), kind(why), step(id) {}
};

// One build. Only one thread at a time may use it.
class Dispatcher {
 public:
  explicit Dispatcher(Resources limits) { dispatcher_Dispatcher_new(&limits, &handle_); }
  ~Dispatcher() { dispatcher_drop_Dispatcher(&handle_); }
  Dispatcher(const Dispatcher &) = delete;
  Dispatcher &operator=(const Dispatcher &) = delete;

  void add(const std::vector<Step> &steps) {
    std::vector<dispatcher_Step> lent;
    lent.reserve(steps.size());
    for (const Step &step : steps) lent.push_back(lend(step));
    check(dispatcher_Dispatcher_add(&handle_, {lent.data(), lent.size()}));
  }

  void add_need(StepId id, StepId needed) { check(dispatcher_Dispatcher_add_need(&handle_, id, needed)); }

  void tell_time(std::int64_t now_ms) {
    dispatcher_NothingOrTimeProblem result = dispatcher_Dispatcher_tell_time(&handle_, now_ms);
    if (result.kind == dispatcher_NothingOrTimeProblem_ok) return;
    if (result.failed == dispatcher_TimeProblem_out_of_range) {
      throw RefusedTime(RefusedTime::out_of_range, "a time isn't from 0 to 2^62: " + std::to_string(now_ms));
    }
    throw RefusedTime(RefusedTime::earlier_than_last, "a time is earlier than the last: " + std::to_string(now_ms));
  }

  void set_limits(Resources limits) {
    dispatcher_NothingOrLimitsProblem result = dispatcher_Dispatcher_set_limits(&handle_, &limits);
    if (result.kind == dispatcher_NothingOrLimitsProblem_ok) return;
    if (result.failed.kind == dispatcher_LimitsProblem_below_running) {
      throw RefusedLimits(RefusedLimits::below_running, "the running steps take more than the new limits allow");
    }
    const StepId id = result.failed.below_pending;
    throw RefusedLimits(RefusedLimits::below_pending,
                        "a pending step needs more than the new limits allow: " + std::to_string(id), id);
  }

  Resources nearest_limits(Resources wanted) const { return dispatcher_Dispatcher_nearest_limits(&handle_, &wanted); }

  Action next() {
    dispatcher_Action action = dispatcher_Dispatcher_next(&handle_);
    switch (action.kind) {
      case dispatcher_Action_launch: return {Action::launch, action.launch};
      case dispatcher_Action_skip: return {Action::skip, action.skip};
      case dispatcher_Action_wait:
        if (action.wait.is_some) return {Action::wait, 0, action.wait.value};
        return {Action::wait};
      case dispatcher_Action_built: return {Action::built};
      case dispatcher_Action_failed: return {Action::failed};
    }
    throw std::logic_error("dispatcher.hpp doesn't know this action");
  }

  Receipt report_success(StepId id, Fingerprint output) {
    dispatcher_ReceiptOrProblem result = dispatcher_Dispatcher_report_success(&handle_, id, &output);
    if (result.kind == dispatcher_ReceiptOrProblem_failed) refuse(result.failed);
    Owner<dispatcher_Receipt> receipt(&result.ok, dispatcher_drop_Receipt);
    return {receipt->sources, copy_list<Input>(receipt->inputs), receipt->output};
  }

  void report_failure(StepId id) { check(dispatcher_Dispatcher_report_failure(&handle_, id)); }

  State state(StepId id) const {
    dispatcher_StateOrProblem result = dispatcher_Dispatcher_state(&handle_, id);
    if (result.kind == dispatcher_StateOrProblem_failed) refuse(result.failed);
    return static_cast<State>(result.ok.kind);
  }

 private:
  // Frees what the library returned, even if copying it throws.
  template <class Value>
  using Owner = std::unique_ptr<Value, void (*)(Value *)>;

  template <class Item, class List>
  static std::vector<Item> copy_list(const List &list) {
    return std::vector<Item>(list.data, list.data + list.size);
  }

  // A capacity of 0 tells the library that the items are ours, so it neither changes nor frees them.
  template <class List, class Item>
  static List lend_list(const std::vector<Item> &items) {
    return {const_cast<Item *>(items.data()), items.size(), 0};
  }

  static dispatcher_Step lend(const Step &step) {
    dispatcher_Step lent{};
    lent.id = step.id;
    lent.needs = lend_list<dispatcher_U64List>(step.needs);
    lent.resources = step.resources;
    lent.duration_ms = step.duration_ms;
    lent.sources = step.sources;
    if (const auto &last = step.last_run) {
      lent.last_run.is_some = true;
      lent.last_run.value.sources = last->sources;
      lent.last_run.value.inputs = lend_list<dispatcher_InputList>(last->inputs);
      lent.last_run.value.output = last->output;
    }
    if (step.output_on_disk) lent.output_on_disk = {true, *step.output_on_disk};
    lent.may_hold_room = step.may_hold_room;
    return lent;
  }

  static void check(dispatcher_NothingOrProblem result) {
    if (result.kind == dispatcher_NothingOrProblem_failed) refuse(result.failed);
  }

  [[noreturn]] static void refuse(dispatcher_Problem &problem) {
    Owner<dispatcher_Problem> owner(&problem, dispatcher_drop_Problem);
    switch (problem.kind) {
      case dispatcher_Problem_duplicate_step:
        throw Refused(Refused::duplicate_step, "a step was added twice", {problem.duplicate_step});
      case dispatcher_Problem_unknown_step:
        throw Refused(Refused::unknown_step, "there's no such step", {problem.unknown_step});
      case dispatcher_Problem_exceeds_limits:
        throw Refused(Refused::exceeds_limits, "a step needs more than the limits allow", {problem.exceeds_limits});
      case dispatcher_Problem_cycle:
        throw Refused(Refused::cycle, "steps need each other in a cycle", copy_list<StepId>(problem.cycle));
      case dispatcher_Problem_not_running:
        throw Refused(Refused::not_running, "the step isn't running", {problem.not_running});
      case dispatcher_Problem_already_started:
        throw Refused(Refused::already_started, "the step has already started", {problem.already_started});
    }
    throw std::logic_error("dispatcher.hpp doesn't know this problem");
  }

  dispatcher_Dispatcher handle_;
};

}  // namespace dispatch

template <>
struct std::tuple_size<dispatch::Action> : std::integral_constant<std::size_t, 2> {};
template <std::size_t i>
struct std::tuple_element<i, dispatch::Action>
    : std::tuple_element<i, std::tuple<dispatch::Action::Kind, dispatch::StepId>> {};
