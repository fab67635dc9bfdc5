# Reviews
Each describes the commit that it names. Of their bugs, these are still in the demo: 3 and 4 of the first review, and 3 to 6 of the second.

## 2027-01-06, at dacf796
I found no wrong answer from the library. The demo has four bugs. In the first three it passes a stale pack off as current, which rule 4 in NOTES.md rules out.

### Bugs, worst first
Each starts with `a` as a fresh copy of examples/assets, and no `o`.

1. **Killing the demo and starting it again leaves a corrupt pack that later builds keep.**
   ```sh
   for i in $(seq 300); do echo x$i > a/x$i.txt; echo x$i >> a/manifest.txt; done
   asset_build a o
   seq 100 > a/castle.txt
   asset_build a o & sleep 0.08; kill $!; wait   # Kill it while `pack` runs.
   echo c > a/castle.txt
   asset_build a o; sleep 1; asset_build a o
   ```
   It should leave the 1,462 bytes that a clean build does, or refuse to run. Both of the last builds succeed, and the last skips every step, but o/game.pack has 1,752 bytes, with 74 assets in it twice. That happened in 5 tries of 5, and in none of 5 without the kill.
2. **Two builds at once can leave an empty pack that later builds keep.**
   ```sh
   asset_build a o & asset_build a o; wait
   asset_build a o
   ```
   The third build runs alone, so it should leave the pack with all three assets. In 57 tries of 200, all exited with 0 and printed no error, and o/game.pack was empty. Later builds print just "skipped scan" and "skipped pack", even after hero.txt is edited. The README does say to let nothing else write a step's output, but here and in bug 1 the user runs nothing but the demo.
3. **A link that's switched and switched back during a step leaves a stale pack.** Make a/hero.txt a link to v1. Point it at v2 as `cook hero` starts, and back at v1 before that step ends. I timed that with a stand-in `sh`, as asset_build_test.sh does. The next build should cook the hero again, as it does when an edit is made and undone. It skips every step, and the pack has v2's hero. Swapping the folder `a` for another and back does the same.
4. **Minor: the demo stops if it inherits a child process.** `sh -c 'true & exec asset_build a o'` should build, as it might be started that way by a wrapper script. It prints "map::at" and exits with 1.

### For the owner to decide
These are all as documented, but could hurt a user.
- **One large pending step stops the limits from going down for the whole build** (NOTES.md, question 2). I ran the README's loop on 100,000 steps, with a final pack of 1 processor and 7,000 memory, and asked each second to go from {8, 8000} to {4, 6000}. All 1,627 calls were refused. The build ran on more than 4 processors for all 29 simulated minutes, though only the memory was at fault, so the artist got nothing back. A large last step is common, and this defeats the ticket's purpose.
- **A busy build can't just be told to take less** (question 1). The README's loop works, but a caller that makes the ticket's one call gets an exception, and `catch (Refused)` doesn't catch it.
- **`below_pending` names the first step that's too large, and not the largest.** So the README's "ask for at least its size" may be refused again. With 100,000 steps added in order of size, following that advice from the middle size took 49,999 refusals and 28 s.
- **The slow shapes can come from ordinary use.** With 100,000 steps, giving 300,000 nearby needs by `add_need` in random order took 4.4 s. So did 50,000 quick failures that each shortened one waiting tool's chain. A plain build takes 0.3 s.

### What else I tried, and found right
- A separate C++ model of NOTES.md, against the release: 60,000 random builds and 13 million calls. They had changing limits, marks, receipts, failures, discoveries, cycles and many ties, with sizes and times from 0 to the largest.
- Limits set once a simulated second on 100,000 steps, with and without marks: 0.4 to 0.8 s, or 1.9 s if every call is refused.
- Threads and fibers with 128 KiB of stack, one build handed between threads, and 1,200 builds on four threads, whose memory stayed level.
- The demo with odd and repeated names, an empty manifest, missing and swapped assets, receipts cut short, and its output in the assets' folder. A manifest with CRLF line ends, or an asset named `..`, fails with an error.
- The generated header lists the six `claim every method` rules as "not proved". The prover does hold the code to them: it refused a scratch copy in which I broke two.

## 2027-01-06, second review, at 16937eb
I looked where the review above didn't, and didn't try its bugs again. The code hasn't changed since. I found no wrong answer from the library either, but one kind of rebuild takes minutes. The demo has five more bugs, and one of them empties a source file.

### Bugs, worst first
The demo's start with `a` as a fresh copy of examples/assets, and no `o`.

1. **Demo: it empties a source file once duplicate files have been merged into hard links.** An asset with no comments is the same as its cooked copy, so a tool that saves disk space links the two.
   ```sh
   echo 'hero: 1' > a/hero.txt; asset_build a o
   hardlink -c a o                   # Or: ln -f a/hero.txt o/cooked/hero
   echo 'hero: shield' >> a/hero.txt; asset_build a o
   ```
   It should pack both lines, or refuse, since a build must never destroy its sources. It exits with 0, a/hero.txt has 0 bytes, and the pack has no hero. A symbolic link at o/cooked/hero empties the source too.

   Linking only within `o` gives a wrong pack. Copy a/hero.txt to a/dragon.txt, build, run `hardlink -c o`, and write `dragon: new` to a/dragon.txt. The next four builds exit with 0, and by turns pack two dragons and no hero, or two heroes and no dragon.
2. **Library: a rebuild takes minutes if a ready step with a receipt keeps gaining needs.** Use limits of {8, 0}. Add N default steps, and then a `pack` of 8 processors, which ranks last and waits for room until they're all done. Run the README's first loop, and after each step's success, call `add_need(pack, step)`. Then do it all again, giving `pack` its receipt and output from the first build.

   | N | First build | With the receipt |
   |-|-|-|
   | 10,000 | 0.02 s | 2.3 s |
   | 50,000 | 0.09 s | 88 s |
   | 100,000 | 0.18 s | 324 s |

   The decisions are right, but the second build should take about as long as the first. This isn't one of the README's slow shapes, which the owner accepted: each need is already done, so no chain or depth changes, and no step is marked.
3. **Demo: an edit through a memory map, later undone, leaves a stale pack.** Add 100 assets named a0 to a99, so that the hero is cooked late. Map a/hero.txt shared and writable, and change `100` to `200`. Start a build, and change it to `300` at the first "ran cook". After the build, put back `200`, and close the file. By rule 4, the next build should cook the hero again. It skips every step, and the pack says 300. That happened in 5 tries of 5, and in none of 5 with plain writes.
4. **Demo: a missing asset can be passed off as current.** Move a/hero.txt away, and build. Bring it back as `cook hero` starts, and move it away again before that step ends (timed with a stand-in `sh`). The next build should fail, as a clean one does. It skips every step and exits with 0, with the hero still in the pack.
5. **Demo, minor: one bad asset stops the good ones.** Replace a/dragon.txt with a folder. It should print "failed cook dragon" and cook the others, as it does for a missing file. It cooks nothing, and stops with "basic_filebuf::underflow error reading the file: Is a directory", which names no file.
6. **Demo, minor: it can't build if its parent ignores SIGCHLD,** as a daemon might. It should build as usual. It prints "can't wait for a step", and exits with 1.

### For the owner to decide
- **Lowering the limits can shut out a step that's discovered later.** Begin with {8, 8000}, a scan, and a pack that needs it. Set {4, 6000} while the scan runs. It then finds a step of 7,000 memory, which is refused, as the ticket asks, even if it's current. A caller that keeps it for later can't make the pack wait: `add_need` is refused, and `next` launches the pack without it. The README doesn't warn of that.
- **One step that overruns can idle the machine behind a holder.** I simulated 8 processors, 4,000 steps of 1 s, and a marked step of 8 processors and 2 s, telling the time throughout. One running step was given as 5 s, and took 600. The build took 1,099 s, against 602 s with no mark. That follows the rules, but a first build has only guesses for durations.
- **A receipt also makes the known slow failures much slower.** In a rebuild of 99,001 steps, a step with 33,000 needs waited for room while 33,000 failures blocked the steps that need it. That took 46 s with its receipt, and 6 s without.
- **`set_limits` can be slower than the README says.** It says that going below a step that's no longer pending only reads every step "for the first time". With 100,000 steps and one large one done, 2,000 `below_running` refusals in a row averaged 0.77 ms, against 0.002 ms without that step. That's harmless once a second, but the README's loop tries after each report.
- **The demo itself can take more memory than its limit.** With an asset of 1,100 MiB, the peak was 1,923 MiB, where its steps share 1,000.
- **The demo's pack runs two assets together** if the first has no final newline, as in `castle: 4dragon: 900 health`.

### What else I tried, and found right
- Builds of about 100,000 steps, each of which ended as built in 0.2 to 3.1 s: ids and fingerprints with regular bit patterns, a dense ladder, up to 1.5 million discovered needs, discoveries on either side of one hub, and marks among steps whose sizes and durations trade off.
- One need repeated 300,000 times, and a cycle of a million steps, which was refused with each step named once.
- The library in a static program, under C++23 with LTO, and in a plugin that was loaded and unloaded 1,500 times. Also before and after `main`, after `fork` in a threaded host, with no file descriptors left, and with a new thread for each step. Memory stayed level in the plugin and with those threads.
- The C++ interface tests and the demo from three earlier versions compile with no warning against today's library, and run.
- The demo with 20,000 assets, its standard streams closed, its output folder moved, receipts swapped between steps, and a failure that was then mended.
