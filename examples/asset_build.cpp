// A small asset build that launches real processes. Usage: asset_build ASSETS OUTPUT
//
// `scan` reads ASSETS/manifest.txt, and so discovers a `cook` step for each asset that it names.
// `pack` joins what those write. Cooking drops comments, so editing one doesn't run `pack` again.
#include <fcntl.h>
#include <spawn.h>
#include <sys/file.h>
#include <sys/stat.h>
#include <sys/wait.h>
#include <unistd.h>

#include <cerrno>
#include <chrono>
#include <filesystem>
#include <fstream>
#include <iostream>
#include <map>
#include <sstream>
#include <tuple>

#include "dispatcher.hpp"

using namespace dispatch;
using Clock = std::chrono::steady_clock;
namespace fs = std::filesystem;

constexpr std::uint64_t mib = 1 << 20;

// 128-bit FNV-1a. A real build would use something faster and stronger, such as XXH128 or BLAKE3.
static Fingerprint fingerprint(const std::string &bytes) {
  using Wide = unsigned __int128;
  Wide hash = Wide(0x6c62272e07bb0142) << 64 | 0x62b821756295c58d;
  for (unsigned char byte : bytes) hash = (hash ^ byte) * (Wide(1) << 88 | 0x13b);
  return {std::uint64_t(hash >> 64), std::uint64_t(hash)};
}

static StepId id_of(const std::string &name) { return fingerprint(name).low; }

// A file that can tell whether it's still as it was when it was examined.
class File {
 public:
  fs::path path;

  File(fs::path where = {}) : path(std::move(where)) {}

  std::optional<Fingerprint> examine() {
    examined_ = stamp();  // First, so that a change during the read shows later.
    std::ifstream file(path, std::ios::binary);
    if (!file) return std::nullopt;
    return fingerprint(std::string(std::istreambuf_iterator<char>(file), {}));
  }

  bool is_untouched() const { return stamp() == examined_; }

 private:
  // Changes whenever the file is written or replaced, even if its contents are then put back.
  using Stamp = std::tuple<ino_t, off_t, time_t, long>;

  std::optional<Stamp> stamp() const {
    struct stat info;
    if (stat(path.c_str(), &info) != 0) return std::nullopt;
    return Stamp{info.st_ino, info.st_size, info.st_ctim.tv_sec, info.st_ctim.tv_nsec};
  }

  std::optional<Stamp> examined_;
};

static std::ostream &operator<<(std::ostream &out, Fingerprint f) { return out << f.high << ' ' << f.low; }
static std::istream &operator>>(std::istream &in, Fingerprint &f) { return in >> f.high >> f.low; }

// What's kept from one build to the next, in a file for each step.
struct History {
  std::uint32_t duration_ms;
  Receipt receipt;

  void save(const fs::path &path) const {
    std::ofstream file(path);
    file << duration_ms << ' ' << receipt.sources << ' ' << receipt.output << ' ' << receipt.inputs.size();
    for (const Input &input : receipt.inputs) file << ' ' << input.step << ' ' << input.output;
    if (!(file << std::endl)) throw std::runtime_error("can't write " + path.string());
  }

  // A file that's missing or cut short only means that the step runs again.
  static std::optional<History> load(const fs::path &path) {
    std::ifstream file(path);
    History past{};
    std::size_t count = 0;
    file >> past.duration_ms >> past.receipt.sources >> past.receipt.output >> count;
    for (Input input; count > 0 && file >> input.step >> input.output; count--) past.receipt.inputs.push_back(input);
    if (!file) return std::nullopt;
    return past;
  }
};

// The folder that a build writes to, which it has to itself.
class OutputFolder {
 public:
  explicit OutputFolder(const fs::path &where) {
    fs::create_directories(where);
    root_ = fs::canonical(where);
    lock();
    fs::remove_all(root_ / drafts);
    fs::create_directory(root_ / drafts);
    for (const char *name : {"names", "game.pack"}) unshare(name);
    for (const fs::path folder : {"cooked", "history"}) {
      if (fs::is_symlink(root_ / folder)) fs::remove(root_ / folder);
      fs::create_directory(root_ / folder);
      fs::create_directory(draft(folder));
      for (const auto &entry : list(root_ / folder)) unshare(folder / entry.path().filename());
    }
  }

  ~OutputFolder() {
    std::error_code ignored;  // The next build removes what's left.
    fs::remove_all(root_ / drafts, ignored);
  }

  const fs::path &root() const { return root_; }

  // Where a new version of a file is written.
  fs::path draft(const fs::path &name) const { return root_ / drafts / name; }

  // Puts the draft in the file's place. The old file is never written, so nor is any that it's linked to.
  void publish(const fs::path &name) const { fs::rename(draft(name), root_ / name); }

 private:
  static constexpr const char *drafts = ".asset_build_drafts";

  static std::vector<fs::directory_entry> list(const fs::path &folder) { return {fs::directory_iterator(folder), {}}; }

  // Waits until no other build is using the folder, and keeps the others out until this one and all its
  // steps have ended. The lock is on the folder itself, since a lock file could be deleted or linked.
  void lock() const {
    // The steps inherit this handle, since they outlive us if we're killed. A shell may reuse 0 to 9.
    const int handle = fcntl(open(root_.c_str(), O_RDONLY | O_CLOEXEC), F_DUPFD, 10);
    if (flock(handle, LOCK_EX | LOCK_NB) == 0) return;
    if (errno == EWOULDBLOCK) {
      std::cerr << "waiting for another build in " << root_.string() << '\n';
      if (flock(handle, LOCK_EX) == 0) return;
    }
    throw std::runtime_error("can't lock " + root_.string());
  }

  // Replaces a link with a copy, or removes it if there's no file to copy. This comes before anything is
  // examined, or one step's output could change another's contents, or the change time of a file it reads.
  void unshare(const fs::path &name) const {
    const fs::path file = root_ / name;
    if (!fs::is_symlink(file) && !(fs::is_regular_file(file) && fs::hard_link_count(file) > 1)) return;
    std::error_code error;
    fs::copy_file(file, draft(name), error);
    if (!error) return publish(name);
    fs::remove(draft(name));
    fs::remove(file);
  }

  fs::path root_;
};

struct Job {
  std::string name;
  std::string script;  // For sh, with the source as $1, the output's draft as $2 and the output folder as $3.
  File source;         // Has no path if it only reads other steps' outputs.
  fs::path writes;     // In the output folder.
  Resources resources;
  File output = {};
};

class Build {
 public:
  Build(fs::path assets, fs::path out) : assets_(fs::absolute(assets)), out_(out) {
    add({"scan", R"(sed '/^#/d; /^$/d' "$1" > "$2" && sort -u -o "$2" "$2")", assets_ / "manifest.txt",
         "names", {1, 10 * mib}}, {});
    add({"pack", R"(while IFS= read -r name; do cat "$3/cooked/$name" || exit; done < "$3/names" > "$2")", {},
         "game.pack", {2, 800 * mib}}, {id_of("scan")});
  }

  bool run() {
    const Clock::time_point began = Clock::now();
    for (;;) {
      dispatcher_.tell_time(std::chrono::floor<std::chrono::milliseconds>(Clock::now() - began).count());
      Action action = dispatcher_.next();
      switch (action.kind) {
        case Action::launch: launch(action.step); break;
        case Action::skip: finished("skipped", action.step); break;
        case Action::wait: reap(); break;
        case Action::built: return true;
        case Action::failed: return false;
      }
    }
  }

 private:
  static fs::path history_name(StepId id) { return "history/" + std::to_string(id); }

  void add(Job job, std::vector<StepId> needs) {
    Step step;
    step.id = id_of(job.name);
    step.needs = std::move(needs);
    step.resources = job.resources;
    step.duration_ms = 100;  // A guess, until it has run once.
    std::ostringstream sources;
    sources << job.script << '\n';
    if (auto source = job.source.examine()) sources << *source;
    step.sources = fingerprint(sources.str());
    job.output = out_.root() / job.writes;
    step.output_on_disk = job.output.examine();
    if (auto past = History::load(out_.root() / history_name(step.id))) {
      step.duration_ms = past->duration_ms;
      step.last_run = past->receipt;
    }
    dispatcher_.add({step});
    jobs_[step.id] = std::move(job);
  }

  // The scan's discoveries are added before the next call of `next`, even if it was skipped.
  void finished(const char *how, StepId id) {
    std::cout << how << ' ' << jobs_.at(id).name << std::endl;
    if (id != id_of("scan")) return;

    std::ifstream names(out_.root() / "names");
    if (!names) throw std::runtime_error("can't read the scan's output");
    for (std::string name; std::getline(names, name);) {
      if (name.find('/') != std::string::npos) throw std::runtime_error("an asset's name has a slash: " + name);
      add({"cook " + name, R"(sed '/^#/d' "$1" > "$2")", assets_ / (name + ".txt"), "cooked/" + name,
           {1, 400 * mib}}, {});
      dispatcher_.add_need(id_of("pack"), id_of("cook " + name));
    }
  }

  void failed(StepId id) {
    std::cout << "failed " << jobs_.at(id).name << std::endl;
    dispatcher_.report_failure(id);
  }

  void launch(StepId id) {
    const Job &job = jobs_.at(id);
    const fs::path draft = out_.draft(job.writes);
    const char *args[] = {"sh", "-c", job.script.c_str(), "sh", job.source.path.c_str(), draft.c_str(),
                          out_.root().c_str(), nullptr};
    pid_t child;
    if (posix_spawnp(&child, "sh", nullptr, nullptr, const_cast<char **>(args), environ) != 0) return failed(id);
    running_[child] = {id, Clock::now()};
  }

  // A receipt names the files as they were when we examined them. If one has changed since, the step
  // may have read something else, and a later build could pass its output off as current.
  bool may_save(StepId id, const Receipt &receipt) const {
    for (const Input &input : receipt.inputs) {
      if (!jobs_.at(input.step).output.is_untouched()) return false;
    }
    return jobs_.at(id).source.is_untouched();
  }

  // Waits for any one process to end, and reports it.
  void reap() {
    int status;
    pid_t child = waitpid(-1, &status, 0);
    if (child < 0) throw std::runtime_error("can't wait for a step");
    auto [id, started] = running_.at(child);
    running_.erase(child);
    auto elapsed = std::chrono::ceil<std::chrono::milliseconds>(Clock::now() - started);

    if (status != 0) return failed(id);
    out_.publish(jobs_.at(id).writes);
    std::optional<Fingerprint> output = jobs_.at(id).output.examine();
    if (!output) return failed(id);
    Receipt receipt = dispatcher_.report_success(id, *output);
    if (may_save(id, receipt)) {
      History{std::uint32_t(elapsed.count()), receipt}.save(out_.draft(history_name(id)));
      out_.publish(history_name(id));
    }
    finished("ran", id);
  }

  fs::path assets_;
  OutputFolder out_;
  Dispatcher dispatcher_{{4, 1000 * mib}};
  std::map<StepId, Job> jobs_;
  std::map<pid_t, std::pair<StepId, Clock::time_point>> running_;
};

int main(int argc, char **argv) try {
  if (argc != 3) {
    std::cerr << "usage: asset_build ASSETS OUTPUT\n";
    return 2;
  }
  return Build(argv[1], argv[2]).run() ? 0 : 1;
} catch (const std::exception &error) {
  std::cerr << error.what() << '\n';
  return 1;
}
