// What the demo keeps of a step from one build to the next, in a file for each step.
#pragma once

#include <fstream>
#include <optional>
#include <stdexcept>

#include "dispatcher.hpp"
#include "files.hpp"

struct History {
  std::uint32_t duration_ms;
  dispatch::Receipt receipt;

  void save(const fs::path &path) const {
    std::ofstream file(path);
    file << duration_ms << ' ' << receipt.sources << ' ' << receipt.output << ' ' << receipt.inputs.size();
    for (const dispatch::Input &input : receipt.inputs) file << ' ' << input.step << ' ' << input.output;
    if (!(file << std::endl)) throw std::runtime_error("can't write " + path.string());
  }

  // A file that's missing or cut short only means that the step runs again.
  static std::optional<History> load(const fs::path &path) {
    std::ifstream file(path);
    History past{};
    std::size_t count = 0;
    file >> past.duration_ms >> past.receipt.sources >> past.receipt.output >> count;
    for (dispatch::Input input; count > 0 && file >> input.step >> input.output; count--) {
      past.receipt.inputs.push_back(input);
    }
    if (!file) return std::nullopt;
    return past;
  }
};
