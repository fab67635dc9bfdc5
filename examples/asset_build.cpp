// A small asset build that launches real processes. Usage: asset_build ASSETS OUTPUT
//
// `scan` reads ASSETS/manifest.txt, and so discovers a `cook` step for each asset that it names.
// `pack` joins what those write. Cooking drops comments, so editing one doesn't run `pack` again.
#include <fcntl.h>
#include <spawn.h>
#include <sys/file.h>
#include <sys/stat.h>
#include <sys/wait.h>
#include <unistd.h>

#include <cerrno>
#include <chrono>
#include <filesystem>
#include <fstream>
#include <iostream>
#include <map>
#include <sstream>
#include <tuple>

#include "dispatcher.hpp"

using namespace dispatch;
using Clock = std::chrono::steady_clock;
namespace fs = std::filesystem;

constexpr std::uint64_t mib = 1 << 20;

// 128-bit FNV-1a. A real build would use something faster and stronger, such as XXH128 or BLAKE3.
static Fingerprint fingerprint(const std::string &bytes) {
  using Wide = unsigned __int128;
  Wide hash = Wide(0x6c62272e07bb0142) << 64 | 0x62b821756295c58d;
  for (unsigned char byte : bytes) hash = (hash ^ byte) * (Wide(1) << 88 | 0x13b);
  return {std::uint64_t(hash >> 64), std::uint64_t(hash)};
}

static StepId id_of(const std::string &name) { return fingerprint(name).low; }

// A file that can tell whether it's still as it was when it was examined.
class File {
 public:
  fs::path path;

  File(fs::path where = {}) : path(std::move(where)) {}

  std::optional<Fingerprint> examine() {
    examined_ = stamp();  // First, so that a change during the read shows later.
    std::ifstream file(path, std::ios::binary);
    if (!file) return std::nullopt;
    return fingerprint(std::string(std::istreambuf_iterator<char>(file), {}));
  }

  bool is_untouched() const { return stamp() == examined_; }

 private:
  // Changes whenever the file is written or replaced, even if its contents are then put back.
  using Stamp = std::tuple<ino_t, off_t, time_t, long>;

  std::optional<Stamp> stamp() const {
    struct stat info;
    if (stat(path.c_str(), &info) != 0) return std::nullopt;
    return Stamp{info.st_ino, info.st_size, info.st_ctim.tv_sec, info.st_ctim.tv_nsec};
  }

  std::optional<Stamp> examined_;
};

static std::ostream &operator<<(std::ostream &out, Fingerprint f) { return out << f.high << ' ' << f.low; }
static std::istream &operator>>(std::istream &in, Fingerprint &f) { return in >> f.high >> f.low; }

// What's kept from one build to the next, in a file for each step.
struct History {
  std::uint32_t duration_ms;
  Receipt receipt;

  void save(const fs::path &path) const {
    std::ofstream file(path);
    file << duration_ms << ' ' << receipt.sources << ' ' << receipt.output << ' ' << receipt.inputs.size();
    for (const Input &input : receipt.inputs) file << ' ' << input.step << ' ' << input.output;
    if (!(file << std::endl)) throw std::runtime_error("can't write " + path.string());
  }

  // A file that's missing or cut short only means that the step runs again.
  static std::optional<History> load(const fs::path &path) {
    std::ifstream file(path);
    History past{};
    std::size_t count = 0;
    file >> past.duration_ms >> past.receipt.sources >> past.receipt.output >> count;
    for (Input input; count > 0 && file >> input.step >> input.output; count--) past.receipt.inputs.push_back(input);
    if (!file) return std::nullopt;
    return past;
  }
};

// Waits until no other build is using the folder, and keeps the others out until this one and all its
// steps have ended. The lock is on the folder itself, since a lock file could be deleted or linked.
static void lock(const fs::path &folder) {
  // The steps inherit this handle, since they outlive us if we're killed. A shell may reuse 0 to 9.
  const int handle = fcntl(open(folder.c_str(), O_RDONLY | O_CLOEXEC), F_DUPFD, 10);
  if (flock(handle, LOCK_EX | LOCK_NB) == 0) return;
  if (errno == EWOULDBLOCK) {
    std::cerr << "waiting for another build in " << folder.string() << '\n';
    if (flock(handle, LOCK_EX) == 0) return;
  }
  throw std::runtime_error("can't lock " + folder.string());
}

struct Job {
  std::string name;
  std::string script;  // For sh, with the source as $1, the output as $2 and the output folder as $3.
  File source;         // Has no path if it only reads other steps' outputs.
  File output;
  Resources resources;
};

class Build {
 public:
  Build(fs::path assets, fs::path out) : assets_(fs::absolute(assets)), out_(fs::absolute(out)) {
    fs::create_directories(out_);
    lock(out_);
    fs::create_directories(out_ / "cooked");
    fs::create_directories(out_ / "history");
    add({"scan", R"(sed '/^#/d; /^$/d' "$1" > "$2" && sort -u -o "$2" "$2")", assets_ / "manifest.txt",
         out_ / "names", {1, 10 * mib}}, {});
    add({"pack", R"(while IFS= read -r name; do cat "$3/cooked/$name" || exit; done < "$3/names" > "$2")", {},
         out_ / "game.pack", {2, 800 * mib}}, {id_of("scan")});
  }

  bool run() {
    const Clock::time_point began = Clock::now();
    for (;;) {
      dispatcher_.tell_time(std::chrono::floor<std::chrono::milliseconds>(Clock::now() - began).count());
      Action action = dispatcher_.next();
      switch (action.kind) {
        case Action::launch: launch(action.step); break;
        case Action::skip: finished("skipped", action.step); break;
        case Action::wait: reap(); break;
        case Action::built: return true;
        case Action::failed: return false;
      }
    }
  }

 private:
  fs::path history_path(StepId id) const { return out_ / "history" / std::to_string(id); }

  void add(Job job, std::vector<StepId> needs) {
    Step step;
    step.id = id_of(job.name);
    step.needs = std::move(needs);
    step.resources = job.resources;
    step.duration_ms = 100;  // A guess, until it has run once.
    std::ostringstream sources;
    sources << job.script << '\n';
    if (auto source = job.source.examine()) sources << *source;
    step.sources = fingerprint(sources.str());
    step.output_on_disk = job.output.examine();
    if (auto past = History::load(history_path(step.id))) {
      step.duration_ms = past->duration_ms;
      step.last_run = past->receipt;
    }
    dispatcher_.add({step});
    jobs_[step.id] = std::move(job);
  }

  // The scan's discoveries are added before the next call of `next`, even if it was skipped.
  void finished(const char *how, StepId id) {
    std::cout << how << ' ' << jobs_.at(id).name << std::endl;
    if (id != id_of("scan")) return;

    std::ifstream names(out_ / "names");
    if (!names) throw std::runtime_error("can't read the scan's output");
    for (std::string name; std::getline(names, name);) {
      if (name.find('/') != std::string::npos) throw std::runtime_error("an asset's name has a slash: " + name);
      add({"cook " + name, R"(sed '/^#/d' "$1" > "$2")", assets_ / (name + ".txt"), out_ / "cooked" / name,
           {1, 400 * mib}}, {});
      dispatcher_.add_need(id_of("pack"), id_of("cook " + name));
    }
  }

  void failed(StepId id) {
    std::cout << "failed " << jobs_.at(id).name << std::endl;
    dispatcher_.report_failure(id);
  }

  void launch(StepId id) {
    const Job &job = jobs_.at(id);
    const char *args[] = {"sh", "-c", job.script.c_str(), "sh", job.source.path.c_str(), job.output.path.c_str(),
                          out_.c_str(), nullptr};
    pid_t child;
    if (posix_spawnp(&child, "sh", nullptr, nullptr, const_cast<char **>(args), environ) != 0) return failed(id);
    running_[child] = {id, Clock::now()};
  }

  // A receipt names the files as they were when we examined them. If one has changed since, the step
  // may have read something else, and a later build could pass its output off as current.
  bool may_save(StepId id, const Receipt &receipt) const {
    for (const Input &input : receipt.inputs) {
      if (!jobs_.at(input.step).output.is_untouched()) return false;
    }
    return jobs_.at(id).source.is_untouched();
  }

  // Waits for any one process to end, and reports it.
  void reap() {
    int status;
    pid_t child = waitpid(-1, &status, 0);
    if (child < 0) throw std::runtime_error("can't wait for a step");
    auto [id, started] = running_.at(child);
    running_.erase(child);
    auto elapsed = std::chrono::ceil<std::chrono::milliseconds>(Clock::now() - started);

    std::optional<Fingerprint> output = status == 0 ? jobs_.at(id).output.examine() : std::nullopt;
    if (!output) return failed(id);
    Receipt receipt = dispatcher_.report_success(id, *output);
    if (may_save(id, receipt)) History{std::uint32_t(elapsed.count()), receipt}.save(history_path(id));
    finished("ran", id);
  }

  fs::path assets_, out_;
  Dispatcher dispatcher_{{4, 1000 * mib}};
  std::map<StepId, Job> jobs_;
  std::map<pid_t, std::pair<StepId, Clock::time_point>> running_;
};

int main(int argc, char **argv) try {
  if (argc != 3) {
    std::cerr << "usage: asset_build ASSETS OUTPUT\n";
    return 2;
  }
  return Build(argv[1], argv[2]).run() ? 0 : 1;
} catch (const std::exception &error) {
  std::cerr << error.what() << '\n';
  return 1;
}
