// A small asset build that launches real processes. Usage: asset_build ASSETS OUTPUT
//
// `scan` reads ASSETS/manifest.txt, and so discovers a `cook` step for each asset that it names.
// `pack` joins what those write. Cooking drops comments, so editing one doesn't run `pack` again.
//
// This file has all the calls of the library, and `Build::run` is the place to start. The headers
// beside it examine files, save each step's history and look after the output folder.
#include <spawn.h>
#include <sys/wait.h>
#include <unistd.h>

#include <chrono>
#include <fstream>
#include <iostream>
#include <map>
#include <sstream>

#include "dispatcher.hpp"
#include "files.hpp"
#include "history.hpp"
#include "output_folder.hpp"

using namespace dispatch;
using Clock = std::chrono::steady_clock;

constexpr std::uint64_t mib = 1 << 20;

// Part of every step's sources. Raise it when the receipts of earlier versions can't be trusted.
constexpr int tool_version = 2;

static StepId id_of(const std::string &name) { return fingerprint(name).low; }

// A step writes a draft, which is renamed into place once the step has succeeded.
struct Job {
  std::string name;
  std::string script;  // For sh, with the source as $1, the output's draft as $2 and the output folder as $3.
  File source;         // Has no path if it only reads other steps' outputs.
  fs::path writes;     // In the output folder, at a place that `layout` lists.
  Resources resources;
  File output = {};
};

class Build {
 public:
  Build(fs::path assets, fs::path out) : assets_(fs::absolute(assets)), out_(out, assets_) {
    const std::string scan = R"(sed '/^#/d; /^$/d' "$1" > "$2" && sort -u -o "$2" "$2")";
    const std::string pack = "while IFS= read -r name; do cat \"$3/" + layout::cooked + "/$name\" || exit; "
                             "done < \"$3/" + layout::names + "\" > \"$2\"";
    add({"scan", scan, assets_ / "manifest.txt", layout::names, {1, 10 * mib}}, {});
    add({"pack", pack, {}, layout::pack, {2, 800 * mib}}, {id_of("scan")});
  }

  bool run() {
    const Clock::time_point began = Clock::now();
    for (;;) {
      dispatcher_.tell_time(std::chrono::floor<std::chrono::milliseconds>(Clock::now() - began).count());
      Action action = dispatcher_.next();
      switch (action.kind) {
        case Action::launch: launch(action.step); break;
        case Action::skip: finished("skipped", action.step); break;
        case Action::wait: reap(); break;
        case Action::built: return true;
        case Action::failed: return false;
      }
    }
  }

 private:
  static fs::path history_name(StepId id) { return layout::history + '/' + std::to_string(id); }

  void add(Job job, std::vector<StepId> needs) {
    Step step;
    step.id = id_of(job.name);
    step.needs = std::move(needs);
    step.resources = job.resources;
    step.duration_ms = 100;  // A guess, until it has run once.
    std::ostringstream sources;
    sources << tool_version << '\n' << job.script << '\n';
    if (auto source = job.source.examine()) sources << *source;
    step.sources = fingerprint(sources.str());
    job.output = out_.root() / job.writes;
    step.output_on_disk = job.output.examine();
    if (auto past = History::load(out_.root() / history_name(step.id))) {
      step.duration_ms = past->duration_ms;
      step.last_run = past->receipt;
    }
    dispatcher_.add({step});
    jobs_[step.id] = std::move(job);
  }

  // The scan's discoveries are added before the next call of `next`, even if it was skipped.
  void finished(const char *how, StepId id) {
    std::cout << how << ' ' << jobs_.at(id).name << std::endl;
    if (id != id_of("scan")) return;

    std::ifstream names(out_.root() / layout::names);
    if (!names) throw std::runtime_error("can't read the scan's output");
    for (std::string name; std::getline(names, name);) {
      if (name.find('/') != std::string::npos) throw std::runtime_error("an asset's name has a slash: " + name);
      add({"cook " + name, R"(sed '/^#/d' "$1" > "$2")", assets_ / (name + ".txt"), layout::cooked + '/' + name,
           {1, 400 * mib}}, {});
      dispatcher_.add_need(id_of("pack"), id_of("cook " + name));
    }
  }

  void failed(StepId id) {
    std::cout << "failed " << jobs_.at(id).name << std::endl;
    dispatcher_.report_failure(id);
  }

  void launch(StepId id) {
    const Job &job = jobs_.at(id);
    const fs::path draft = out_.draft(job.writes);
    const char *args[] = {"sh", "-c", job.script.c_str(), "sh", job.source.path.c_str(), draft.c_str(),
                          out_.root().c_str(), nullptr};
    pid_t child;
    if (posix_spawnp(&child, "sh", nullptr, nullptr, const_cast<char **>(args), environ) != 0) return failed(id);
    running_[child] = {id, Clock::now()};
  }

  // A receipt names the files as they were when we examined them. If one has changed since, the step
  // may have read something else, and a later build could pass its output off as current.
  bool may_save(StepId id, const Receipt &receipt) const {
    for (const Input &input : receipt.inputs) {
      if (!jobs_.at(input.step).output.is_untouched()) return false;
    }
    return jobs_.at(id).source.is_untouched();
  }

  // Waits for any one process to end, and reports it.
  void reap() {
    int status;
    pid_t child = waitpid(-1, &status, 0);
    if (child < 0) throw std::runtime_error("can't wait for a step");
    auto [id, started] = running_.at(child);
    running_.erase(child);
    auto elapsed = std::chrono::ceil<std::chrono::milliseconds>(Clock::now() - started);

    if (status != 0) return failed(id);
    out_.publish(jobs_.at(id).writes);
    std::optional<Fingerprint> output = jobs_.at(id).output.examine();
    if (!output) return failed(id);
    Receipt receipt = dispatcher_.report_success(id, *output);
    if (may_save(id, receipt)) {
      History{std::uint32_t(elapsed.count()), receipt}.save(out_.draft(history_name(id)));
      out_.publish(history_name(id));
    }
    finished("ran", id);
  }

  fs::path assets_;
  OutputFolder out_;
  Dispatcher dispatcher_{{4, 1000 * mib}};
  std::map<StepId, Job> jobs_;
  std::map<pid_t, std::pair<StepId, Clock::time_point>> running_;
};

int main(int argc, char **argv) try {
  if (argc != 3) {
    std::cerr << "usage: asset_build ASSETS OUTPUT\n";
    return 2;
  }
  return Build(argv[1], argv[2]).run() ? 0 : 1;
} catch (const std::exception &error) {
  std::cerr << error.what() << '\n';
  return 1;
}
