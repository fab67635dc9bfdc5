# Reviews

## 2027-01-06, at dacf796
I found no wrong answer from the library. The demo has four bugs. In the first three it passes a stale pack off as current, which rule 4 in NOTES.md rules out.

### Bugs, worst first
Each starts with `a` as a fresh copy of examples/assets, and no `o`.

1. **Killing the demo and starting it again leaves a corrupt pack that later builds keep.**
   ```sh
   for i in $(seq 300); do echo x$i > a/x$i.txt; echo x$i >> a/manifest.txt; done
   asset_build a o
   seq 100 > a/castle.txt
   asset_build a o & sleep 0.08; kill $!; wait   # Kill it while `pack` runs.
   echo c > a/castle.txt
   asset_build a o; sleep 1; asset_build a o
   ```
   It should leave the 1,462 bytes that a clean build does, or refuse to run. Both of the last builds succeed, and the last skips every step, but o/game.pack has 1,752 bytes, with 74 assets in it twice. That happened in 5 tries of 5, and in none of 5 without the kill.
2. **Two builds at once can leave an empty pack that later builds keep.**
   ```sh
   asset_build a o & asset_build a o; wait
   asset_build a o
   ```
   The third build runs alone, so it should leave the pack with all three assets. In 57 tries of 200, all exited with 0 and printed no error, and o/game.pack was empty. Later builds print just "skipped scan" and "skipped pack", even after hero.txt is edited. The README does say to let nothing else write a step's output, but here and in bug 1 the user runs nothing but the demo.
3. **A link that's switched and switched back during a step leaves a stale pack.** Make a/hero.txt a link to v1. Point it at v2 as `cook hero` starts, and back at v1 before that step ends. I timed that with a stand-in `sh`, as asset_build_test.sh does. The next build should cook the hero again, as it does when an edit is made and undone. It skips every step, and the pack has v2's hero. Swapping the folder `a` for another and back does the same.
4. **Minor: the demo stops if it inherits a child process.** `sh -c 'true & exec asset_build a o'` should build, as it might be started that way by a wrapper script. It prints "map::at" and exits with 1.

### For the owner to decide
These are all as documented, but could hurt a user.
- **One large pending step stops the limits from going down for the whole build** (NOTES.md, question 2). I ran the README's loop on 100,000 steps, with a final pack of 1 processor and 7,000 memory, and asked each second to go from {8, 8000} to {4, 6000}. All 1,627 calls were refused. The build ran on more than 4 processors for all 29 simulated minutes, though only the memory was at fault, so the artist got nothing back. A large last step is common, and this defeats the ticket's purpose.
- **A busy build can't just be told to take less** (question 1). The README's loop works, but a caller that makes the ticket's one call gets an exception, and `catch (Refused)` doesn't catch it.
- **`below_pending` names the first step that's too large, and not the largest.** So the README's "ask for at least its size" may be refused again. With 100,000 steps added in order of size, following that advice from the middle size took 49,999 refusals and 28 s.
- **The slow shapes can come from ordinary use.** With 100,000 steps, giving 300,000 nearby needs by `add_need` in random order took 4.4 s. So did 50,000 quick failures that each shortened one waiting tool's chain. A plain build takes 0.3 s.

### What else I tried, and found right
- A separate C++ model of NOTES.md, against the release: 60,000 random builds and 13 million calls. They had changing limits, marks, receipts, failures, discoveries, cycles and many ties, with sizes and times from 0 to the largest.
- Limits set once a simulated second on 100,000 steps, with and without marks: 0.4 to 0.8 s, or 1.9 s if every call is refused.
- Threads and fibers with 128 KiB of stack, one build handed between threads, and 1,200 builds on four threads, whose memory stayed level.
- The demo with odd and repeated names, an empty manifest, missing and swapped assets, receipts cut short, and its output in the assets' folder. A manifest with CRLF line ends, or an asset named `..`, fails with an error.
- The generated header lists the six `claim every method` rules as "not proved". The prover does hold the code to them: it refused a scratch copy in which I broke two.
