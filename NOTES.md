# Notes
[README.md](README.md#the-words-used-here) explains the words that these rules use.

## The library

### Rules that must always hold
1. A step starts only after everything it needs has succeeded or been found current, and the steps never need each other in a cycle.
2. Running steps never exceed the declared memory or processor limit.
3. Among ready steps that fit and aren't held back, the one heading the longest remaining chain goes first.
4. A step is skipped exactly when its inputs and its output are what they were after its last successful run.
5. No step is launched twice or forgotten. The build is called built only when every step has succeeded or been skipped. It's called failed only when some step has failed, and no other can still run.
6. The caller is never told to wait while a ready step fits and isn't held back, or while nothing is running.
7. A call is only refused for a real fault, which the refusal names, and it then changes nothing.
8. A step is blocked exactly when something it needs has failed or is blocked.
9. Launching a step that ranks below the holder never makes the holder's due time later.
10. A build with no marked step holds nothing back, and gets the same decisions whatever times it tells.
11. Changing the limits never starts or ends a step, and setting them to what they already are changes no decision.

### Other rules
- In a chain, a step that may yet be skipped counts in full, and a blocked one doesn't count.
- A skip takes no room, and is never held back.
- A step may take no processors or no memory, and then that limit doesn't hold it back.
- Gaining or losing a need is a change of inputs. Repeating a need isn't, and nor is changing the limits.
- A batch is added whole or not at all. Its steps may need each other in any order, but not a step from a later batch.
- A step can't gain a need once it has been launched or skipped. A blocked step can, and stays blocked.
- A failed step isn't retried in the same build.
- Steps may be added and limits set even after `built` or `failed`, and the build then goes on.
- Every new or pending step has to be within the limits, even if it's marked, isn't ready or might be skipped. New limits that break this are refused as `below_pending`, naming the first such step that was added, even if the running steps take more too.
- Each decision finds the *holder* afresh, under the limits of the moment. A current step is never the holder. If the highest-ranking of the other marked steps that are ready does fit, there's no holder, whatever else is waiting.
- A running step's *expected end* is the time last told before its launch (0 if none) plus its duration, even once that has passed.
- Order the running steps by expected end, and in a tie, by launch. Take the fewest from the front whose ending would let the holder fit. The last one's expected end is the *due time*, which may have passed. The room that the holder won't need is the *spare room*: what's free, plus what those steps take, less what the holder takes.
- A step is *short* if the time last told plus its duration is strictly before the due time. A marked step is held back like any other.

## The demo

### Rules that must always hold
1. A stale file is never passed off as current, so the demo saves no receipt for a step whose inputs were written during the build after it examined them. README.md's [known limits](README.md#known-limits) give the changes that it misses.
2. However earlier builds were killed or overlapped, a build of unchanging assets that exits with 0 leaves the pack that a clean build would, and no earlier build spoils it afterward.
3. The demo never changes a source file's contents, or those of any file that one in its output folder is linked to.

### Other rules
- A build says so and waits while another is using its output folder, or a killed one's steps are still running. Builds into different folders don't wait for each other.
- A step that fails or is killed leaves its last output as it was.
- As it starts, a build replaces each of its own files that's a hard or symbolic link with a copy, so a link alone makes no step run. A link to anything but a readable file is removed, even in place of the folder cooked or history.
- A source may itself be a symbolic link to one of the demo's files, which then holds its only contents. If a build would change those, it says so and exits with 1. It looks for such links as it starts.
- The demo's version is one of each step's sources, so every step runs once more in a folder that another version made.
