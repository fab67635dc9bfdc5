// The demo's output folder: what's in it, and how it's kept safe from other builds, kills and links.
// None of this calls the library.
#pragma once

#include <fcntl.h>
#include <sys/file.h>

#include <cerrno>
#include <iostream>
#include <set>
#include <stdexcept>
#include <string>
#include <vector>

#include "files.hpp"

// All that a build keeps in its output folder. OutputFolder only prepares what's in `files` and `folders`,
// so a step mustn't write anywhere else.
namespace layout {
inline const std::string names = "names";      // The scan's output, with an asset's name on each line.
inline const std::string pack = "game.pack";   // The cooked assets, joined.
inline const std::string cooked = "cooked";    // Has a file for each asset.
inline const std::string history = "history";  // Has a file for each step.

inline const std::string files[] = {names, pack};
inline const std::string folders[] = {cooked, history};
}  // namespace layout

// The names that the system follows to reach the sources. Replacing one would change a source.
class SourceRoutes {
 public:
  explicit SourceRoutes(const fs::path &assets) {
    const fs::path folder = follow({}, assets);
    std::error_code ignored;  // The scan fails if there's no such folder.
    for (const auto &entry : fs::directory_iterator(folder, ignored)) {
      if (entry.path().extension() == ".txt") follow(folder, entry.path().filename());
    }
  }

  bool has(const fs::path &name) const { return names_.count(name) > 0; }

 private:
  // Returns where the route ends.
  fs::path follow(fs::path from, const fs::path &route) {
    for (const fs::path &part : route) {
      const fs::path name = from / part;
      std::error_code ignored;  // A step fails if its source can't be reached.
      const bool is_link = fs::is_symlink(name, ignored);
      if (names_.insert(name).second && is_link) follow(from, fs::read_symlink(name));
      from = is_link ? fs::weakly_canonical(name, ignored) : name.lexically_normal();
    }
    return from;
  }

  std::set<fs::path> names_;
};

// The folder that a build writes to, which it has to itself.
class OutputFolder {
 public:
  OutputFolder(const fs::path &where, const fs::path &assets) : root_(lock(where)), sources_(assets) {
    remove(drafts);
    fs::create_directory(root_ / drafts);
    for (const fs::path name : layout::files) unshare(name);
    for (const fs::path folder : layout::folders) {
      if (fs::is_symlink(root_ / folder)) remove(folder);
      fs::create_directory(root_ / folder);
      fs::create_directory(draft(folder));
      for (const auto &entry : list(root_ / folder)) unshare(folder / entry.path().filename());
    }
  }

  ~OutputFolder() {
    std::error_code ignored;  // The next build removes what's left.
    fs::remove_all(root_ / drafts, ignored);
  }

  const fs::path &root() const { return root_; }

  // Where a new version of a file is written.
  fs::path draft(const fs::path &name) const { return root_ / drafts / name; }

  // Puts the draft in the file's place. The old file is never written, so nor is any that it's linked to.
  void publish(const fs::path &name) const {
    // A file that a source leads to mustn't be replaced. But if the draft came out the same, it needn't be,
    // and the build can go on.
    if (sources_.has(root_ / name) && contents_of(draft(name)) == contents_of(root_ / name)) return remove(draft(name));
    refuse_if_source(name);
    fs::rename(draft(name), root_ / name);
  }

 private:
  static constexpr const char *drafts = ".asset_build_drafts";

  static std::vector<fs::directory_entry> list(const fs::path &folder) { return {fs::directory_iterator(folder), {}}; }

  // Waits until no other build is using the folder, and keeps the others out until this one and all its
  // steps have ended. The lock is on the folder itself, since a lock file could be deleted or linked.
  // Returns the folder's real path.
  static fs::path lock(const fs::path &folder) {
    fs::create_directories(folder);
    // The steps inherit this handle, since they outlive us if we're killed. A shell may reuse 0 to 9.
    const int handle = fcntl(open(folder.c_str(), O_RDONLY | O_CLOEXEC), F_DUPFD, 10);
    if (flock(handle, LOCK_EX | LOCK_NB) != 0) {
      if (errno == EWOULDBLOCK) std::cerr << "waiting for another build in " << folder.string() << '\n';
      if (flock(handle, LOCK_EX) != 0) throw std::runtime_error("can't lock " + folder.string());
    }
    return fs::canonical(folder);
  }

  void refuse_if_source(const fs::path &name) const {
    const fs::path file = root_ / name;
    if (sources_.has(file)) throw std::runtime_error("can't replace " + file.string() + ", since a source leads to it");
  }

  void remove(const fs::path &name) const {
    refuse_if_source(name);
    fs::remove_all(root_ / name);
  }

  // Replaces a link with a copy, or removes it if there's no file to copy. This comes before anything is
  // examined, or one step's output could change another's contents, or the change time of a file it reads.
  void unshare(const fs::path &name) const {
    const fs::path file = root_ / name;
    if (!fs::is_symlink(file) && !(fs::is_regular_file(file) && fs::hard_link_count(file) > 1)) return;
    std::error_code error;
    fs::copy_file(file, draft(name), error);
    if (!error) return publish(name);
    remove(draft(name));
    remove(name);
  }

  fs::path root_;
  SourceRoutes sources_;
};
