// A small asset build that launches real processes. Usage: asset_build ASSETS OUTPUT
//
// `scan` reads ASSETS/manifest.txt, and so discovers a `cook` step for each asset that it names.
// `pack` joins what those write. Cooking drops comments, so editing one doesn't run `pack` again.
//
// A step writes a draft, which is renamed into place once the step has succeeded.
#include <fcntl.h>
#include <spawn.h>
#include <sys/file.h>
#include <sys/stat.h>
#include <sys/wait.h>
#include <unistd.h>

#include <cerrno>
#include <chrono>
#include <filesystem>
#include <fstream>
#include <iostream>
#include <map>
#include <set>
#include <sstream>
#include <tuple>

#include "dispatcher.hpp"

using namespace dispatch;
using Clock = std::chrono::steady_clock;
namespace fs = std::filesystem;

constexpr std::uint64_t mib = 1 << 20;

// Part of every step's sources. Raise it when the receipts of earlier versions can't be trusted.
constexpr int tool_version = 2;

// 128-bit FNV-1a. A real build would use something faster and stronger, such as XXH128 or BLAKE3.
static Fingerprint fingerprint(const std::string &bytes) {
  using Wide = unsigned __int128;
  Wide hash = Wide(0x6c62272e07bb0142) << 64 | 0x62b821756295c58d;
  for (unsigned char byte : bytes) hash = (hash ^ byte) * (Wide(1) << 88 | 0x13b);
  return {std::uint64_t(hash >> 64), std::uint64_t(hash)};
}

static StepId id_of(const std::string &name) { return fingerprint(name).low; }

static std::optional<std::string> contents_of(const fs::path &path) {
  std::ifstream file(path, std::ios::binary);
  if (!file) return std::nullopt;
  return std::string(std::istreambuf_iterator<char>(file), {});
}

// A file that can tell whether it's still as it was when it was examined.
class File {
 public:
  fs::path path;

  File(fs::path where = {}) : path(std::move(where)) {}

  std::optional<Fingerprint> examine() {
    examined_ = stamp();  // First, so that a change during the read shows later.
    if (auto contents = contents_of(path)) return fingerprint(*contents);
    return std::nullopt;
  }

  bool is_untouched() const { return stamp() == examined_; }

 private:
  // Changes whenever the file is written or replaced, even if its contents are then put back.
  using Stamp = std::tuple<ino_t, off_t, time_t, long>;

  std::optional<Stamp> stamp() const {
    struct stat info;
    if (stat(path.c_str(), &info) != 0) return std::nullopt;
    return Stamp{info.st_ino, info.st_size, info.st_ctim.tv_sec, info.st_ctim.tv_nsec};
  }

  std::optional<Stamp> examined_;
};

static std::ostream &operator<<(std::ostream &out, Fingerprint f) { return out << f.high << ' ' << f.low; }
static std::istream &operator>>(std::istream &in, Fingerprint &f) { return in >> f.high >> f.low; }

// What's kept from one build to the next, in a file for each step.
struct History {
  std::uint32_t duration_ms;
  Receipt receipt;

  void save(const fs::path &path) const {
    std::ofstream file(path);
    file << duration_ms << ' ' << receipt.sources << ' ' << receipt.output << ' ' << receipt.inputs.size();
    for (const Input &input : receipt.inputs) file << ' ' << input.step << ' ' << input.output;
    if (!(file << std::endl)) throw std::runtime_error("can't write " + path.string());
  }

  // A file that's missing or cut short only means that the step runs again.
  static std::optional<History> load(const fs::path &path) {
    std::ifstream file(path);
    History past{};
    std::size_t count = 0;
    file >> past.duration_ms >> past.receipt.sources >> past.receipt.output >> count;
    for (Input input; count > 0 && file >> input.step >> input.output; count--) past.receipt.inputs.push_back(input);
    if (!file) return std::nullopt;
    return past;
  }
};

// The names that the system follows to reach the sources. Replacing one would change a source.
class SourceRoutes {
 public:
  explicit SourceRoutes(const fs::path &assets) {
    const fs::path folder = follow({}, assets);
    std::error_code ignored;  // The scan fails if there's no such folder.
    for (const auto &entry : fs::directory_iterator(folder, ignored)) {
      if (entry.path().extension() == ".txt") follow(folder, entry.path().filename());
    }
  }

  bool has(const fs::path &name) const { return names_.count(name) > 0; }

 private:
  // Returns where the route ends.
  fs::path follow(fs::path from, const fs::path &route) {
    for (const fs::path &part : route) {
      const fs::path name = from / part;
      std::error_code ignored;  // A step fails if its source can't be reached.
      const bool is_link = fs::is_symlink(name, ignored);
      if (names_.insert(name).second && is_link) follow(from, fs::read_symlink(name));
      from = is_link ? fs::weakly_canonical(name, ignored) : name.lexically_normal();
    }
    return from;
  }

  std::set<fs::path> names_;
};

// The folder that a build writes to, which it has to itself.
class OutputFolder {
 public:
  OutputFolder(const fs::path &where, const fs::path &assets) : root_(lock(where)), sources_(assets) {
    remove(drafts);
    fs::create_directory(root_ / drafts);
    for (const char *name : {"names", "game.pack"}) unshare(name);
    for (const fs::path folder : {"cooked", "history"}) {
      if (fs::is_symlink(root_ / folder)) remove(folder);
      fs::create_directory(root_ / folder);
      fs::create_directory(draft(folder));
      for (const auto &entry : list(root_ / folder)) unshare(folder / entry.path().filename());
    }
  }

  ~OutputFolder() {
    std::error_code ignored;  // The next build removes what's left.
    fs::remove_all(root_ / drafts, ignored);
  }

  const fs::path &root() const { return root_; }

  // Where a new version of a file is written.
  fs::path draft(const fs::path &name) const { return root_ / drafts / name; }

  // Puts the draft in the file's place. The old file is never written, so nor is any that it's linked to.
  void publish(const fs::path &name) const {
    if (sources_.has(root_ / name) && contents_of(draft(name)) == contents_of(root_ / name)) return remove(draft(name));
    refuse_if_source(name);
    fs::rename(draft(name), root_ / name);
  }

 private:
  static constexpr const char *drafts = ".asset_build_drafts";

  static std::vector<fs::directory_entry> list(const fs::path &folder) { return {fs::directory_iterator(folder), {}}; }

  // Waits until no other build is using the folder, and keeps the others out until this one and all its
  // steps have ended. The lock is on the folder itself, since a lock file could be deleted or linked.
  // Returns the folder's real path.
  static fs::path lock(const fs::path &folder) {
    fs::create_directories(folder);
    // The steps inherit this handle, since they outlive us if we're killed. A shell may reuse 0 to 9.
    const int handle = fcntl(open(folder.c_str(), O_RDONLY | O_CLOEXEC), F_DUPFD, 10);
    if (flock(handle, LOCK_EX | LOCK_NB) != 0) {
      if (errno == EWOULDBLOCK) std::cerr << "waiting for another build in " << folder.string() << '\n';
      if (flock(handle, LOCK_EX) != 0) throw std::runtime_error("can't lock " + folder.string());
    }
    return fs::canonical(folder);
  }

  void refuse_if_source(const fs::path &name) const {
    const fs::path file = root_ / name;
    if (sources_.has(file)) throw std::runtime_error("can't replace " + file.string() + ", since a source leads to it");
  }

  void remove(const fs::path &name) const {
    refuse_if_source(name);
    fs::remove_all(root_ / name);
  }

  // Replaces a link with a copy, or removes it if there's no file to copy. This comes before anything is
  // examined, or one step's output could change another's contents, or the change time of a file it reads.
  void unshare(const fs::path &name) const {
    const fs::path file = root_ / name;
    if (!fs::is_symlink(file) && !(fs::is_regular_file(file) && fs::hard_link_count(file) > 1)) return;
    std::error_code error;
    fs::copy_file(file, draft(name), error);
    if (!error) return publish(name);
    remove(draft(name));
    remove(name);
  }

  fs::path root_;
  SourceRoutes sources_;
};

struct Job {
  std::string name;
  std::string script;  // For sh, with the source as $1, the output's draft as $2 and the output folder as $3.
  File source;         // Has no path if it only reads other steps' outputs.
  fs::path writes;     // In the output folder.
  Resources resources;
  File output = {};
};

class Build {
 public:
  Build(fs::path assets, fs::path out) : assets_(fs::absolute(assets)), out_(out, assets_) {
    add({"scan", R"(sed '/^#/d; /^$/d' "$1" > "$2" && sort -u -o "$2" "$2")", assets_ / "manifest.txt",
         "names", {1, 10 * mib}}, {});
    add({"pack", R"(while IFS= read -r name; do cat "$3/cooked/$name" || exit; done < "$3/names" > "$2")", {},
         "game.pack", {2, 800 * mib}}, {id_of("scan")});
  }

  bool run() {
    const Clock::time_point began = Clock::now();
    for (;;) {
      dispatcher_.tell_time(std::chrono::floor<std::chrono::milliseconds>(Clock::now() - began).count());
      Action action = dispatcher_.next();
      switch (action.kind) {
        case Action::launch: launch(action.step); break;
        case Action::skip: finished("skipped", action.step); break;
        case Action::wait: reap(); break;
        case Action::built: return true;
        case Action::failed: return false;
      }
    }
  }

 private:
  static fs::path history_name(StepId id) { return "history/" + std::to_string(id); }

  void add(Job job, std::vector<StepId> needs) {
    Step step;
    step.id = id_of(job.name);
    step.needs = std::move(needs);
    step.resources = job.resources;
    step.duration_ms = 100;  // A guess, until it has run once.
    std::ostringstream sources;
    sources << tool_version << '\n' << job.script << '\n';
    if (auto source = job.source.examine()) sources << *source;
    step.sources = fingerprint(sources.str());
    job.output = out_.root() / job.writes;
    step.output_on_disk = job.output.examine();
    if (auto past = History::load(out_.root() / history_name(step.id))) {
      step.duration_ms = past->duration_ms;
      step.last_run = past->receipt;
    }
    dispatcher_.add({step});
    jobs_[step.id] = std::move(job);
  }

  // The scan's discoveries are added before the next call of `next`, even if it was skipped.
  void finished(const char *how, StepId id) {
    std::cout << how << ' ' << jobs_.at(id).name << std::endl;
    if (id != id_of("scan")) return;

    std::ifstream names(out_.root() / "names");
    if (!names) throw std::runtime_error("can't read the scan's output");
    for (std::string name; std::getline(names, name);) {
      if (name.find('/') != std::string::npos) throw std::runtime_error("an asset's name has a slash: " + name);
      add({"cook " + name, R"(sed '/^#/d' "$1" > "$2")", assets_ / (name + ".txt"), "cooked/" + name,
           {1, 400 * mib}}, {});
      dispatcher_.add_need(id_of("pack"), id_of("cook " + name));
    }
  }

  void failed(StepId id) {
    std::cout << "failed " << jobs_.at(id).name << std::endl;
    dispatcher_.report_failure(id);
  }

  void launch(StepId id) {
    const Job &job = jobs_.at(id);
    const fs::path draft = out_.draft(job.writes);
    const char *args[] = {"sh", "-c", job.script.c_str(), "sh", job.source.path.c_str(), draft.c_str(),
                          out_.root().c_str(), nullptr};
    pid_t child;
    if (posix_spawnp(&child, "sh", nullptr, nullptr, const_cast<char **>(args), environ) != 0) return failed(id);
    running_[child] = {id, Clock::now()};
  }

  // A receipt names the files as they were when we examined them. If one has changed since, the step
  // may have read something else, and a later build could pass its output off as current.
  bool may_save(StepId id, const Receipt &receipt) const {
    for (const Input &input : receipt.inputs) {
      if (!jobs_.at(input.step).output.is_untouched()) return false;
    }
    return jobs_.at(id).source.is_untouched();
  }

  // Waits for any one process to end, and reports it.
  void reap() {
    int status;
    pid_t child = waitpid(-1, &status, 0);
    if (child < 0) throw std::runtime_error("can't wait for a step");
    auto [id, started] = running_.at(child);
    running_.erase(child);
    auto elapsed = std::chrono::ceil<std::chrono::milliseconds>(Clock::now() - started);

    if (status != 0) return failed(id);
    out_.publish(jobs_.at(id).writes);
    std::optional<Fingerprint> output = jobs_.at(id).output.examine();
    if (!output) return failed(id);
    Receipt receipt = dispatcher_.report_success(id, *output);
    if (may_save(id, receipt)) {
      History{std::uint32_t(elapsed.count()), receipt}.save(out_.draft(history_name(id)));
      out_.publish(history_name(id));
    }
    finished("ran", id);
  }

  fs::path assets_;
  OutputFolder out_;
  Dispatcher dispatcher_{{4, 1000 * mib}};
  std::map<StepId, Job> jobs_;
  std::map<pid_t, std::pair<StepId, Clock::time_point>> running_;
};

int main(int argc, char **argv) try {
  if (argc != 3) {
    std::cerr << "usage: asset_build ASSETS OUTPUT\n";
    return 2;
  }
  return Build(argv[1], argv[2]).run() ? 0 : 1;
} catch (const std::exception &error) {
  std::cerr << error.what() << '\n';
  return 1;
}
