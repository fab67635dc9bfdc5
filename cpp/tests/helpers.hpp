// What the C++ tests share.
#pragma once

#include <cstdio>
#include <cstdlib>
#include <ctime>
#include <variant>

#include "dispatcher.hpp"

using namespace dispatch;

#define EXPECT(...)                                                               \
  do {                                                                            \
    if (!(__VA_ARGS__)) {                                                         \
      std::fprintf(stderr, "%s:%d: failed: %s\n", __FILE__, __LINE__, #__VA_ARGS__); \
      std::exit(1);                                                               \
    }                                                                             \
  } while (false)

inline Step job(StepId id, std::vector<StepId> needs = {}, Resources resources = {1, 0}) {
  Step step;
  step.id = id;
  step.needs = std::move(needs);
  step.resources = resources;
  return step;
}

using Reason = std::variant<Refused::Kind, RefusedTime::Kind, RefusedLimits::Kind>;

// Whether the call is refused for this reason, naming these steps. A RefusedTime names none, and a
// RefusedLimits always has its one `step`, which is 0 for below_running.
template <class Call>
bool is_refused(Reason reason, const std::vector<StepId> &steps, Call call) {
  try {
    call();
  } catch (const Refused &refused) {
    return reason == Reason(refused.kind) && steps == refused.steps;
  } catch (const RefusedTime &refused) {
    return reason == Reason(refused.kind) && steps.empty();
  } catch (const RefusedLimits &refused) {
    return reason == Reason(refused.kind) && steps == std::vector{refused.step};
  }
  return false;
}

// Measures processor time, which doesn't count the time that other programs had the processor.
class Stopwatch {
 public:
  double seconds() const { return double(std::clock() - start_) / CLOCKS_PER_SEC; }

 private:
  std::clock_t start_ = std::clock();
};
