// How the demo examines a file: its fingerprint, and whether it has changed since that was taken.
#pragma once

#include <sys/stat.h>

#include <filesystem>
#include <fstream>
#include <iterator>
#include <optional>
#include <string>
#include <tuple>

#include "dispatcher.hpp"

namespace fs = std::filesystem;
using dispatch::Fingerprint;

// 128-bit FNV-1a. A real build would use something faster and stronger, such as XXH128 or BLAKE3.
inline Fingerprint fingerprint(const std::string &bytes) {
  using Wide = unsigned __int128;
  Wide hash = Wide(0x6c62272e07bb0142) << 64 | 0x62b821756295c58d;
  for (unsigned char byte : bytes) hash = (hash ^ byte) * (Wide(1) << 88 | 0x13b);
  return {std::uint64_t(hash >> 64), std::uint64_t(hash)};
}

inline std::ostream &operator<<(std::ostream &out, Fingerprint f) { return out << f.high << ' ' << f.low; }
inline std::istream &operator>>(std::istream &in, Fingerprint &f) { return in >> f.high >> f.low; }

inline std::optional<std::string> contents_of(const fs::path &path) {
  std::ifstream file(path, std::ios::binary);
  if (!file) return std::nullopt;
  return std::string(std::istreambuf_iterator<char>(file), {});
}

// A file that can tell whether it's still as it was when it was examined.
class File {
 public:
  fs::path path;

  File(fs::path where = {}) : path(std::move(where)) {}

  std::optional<Fingerprint> examine() {
    examined_ = stamp();  // First, so that a change during the read shows later.
    if (auto contents = contents_of(path)) return fingerprint(*contents);
    return std::nullopt;
  }

  bool is_untouched() const { return stamp() == examined_; }

 private:
  // Changes whenever the file is written or replaced, even if its contents are then put back.
  using Stamp = std::tuple<ino_t, off_t, time_t, long>;

  std::optional<Stamp> stamp() const {
    struct stat info;
    if (stat(path.c_str(), &info) != 0) return std::nullopt;
    return Stamp{info.st_ino, info.st_size, info.st_ctim.tv_sec, info.st_ctim.tv_nsec};
  }

  std::optional<Stamp> examined_;
};
