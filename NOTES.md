# Notes

## Open questions about the spec
None.

## Rules that must always hold
1. A step starts only after everything it needs has succeeded or been found current.
2. Running steps never exceed the declared memory or processor limit.
3. Among ready steps that fit and aren't held back, the one heading the longest remaining chain goes first.
4. A step is skipped exactly when its inputs and its output are what they were after its last successful run. A stale file is never passed off as current, so the demo saves no receipt for a step whose inputs were written during the build after it examined them.
5. No step is launched twice or forgotten. The build is called built only when every step has succeeded or been skipped.
6. The caller is never told to wait while a ready step fits and isn't held back, or while nothing is running.
7. A call is only refused for a real fault, which the refusal names, and it then changes nothing.
8. The steps never need each other in a cycle.
9. A step is blocked exactly when something it needs has failed or is blocked. The build is called failed only when some step has failed, and no other can still run.
10. Launching a step that ranks below the holder never makes the holder's due time later.
11. A build with no marked step holds nothing back, and gets the same decisions whatever times it tells.
12. Changing the limits never starts or ends a step.
13. Setting the limits to what they already are changes no decision.
14. However earlier builds of the demo were killed or overlapped, a build of unchanging assets that exits with 0 leaves the pack that a clean build would, and no earlier build spoils it afterward.
15. The demo never changes a source file's contents, or those of any file that one in its output folder is linked to.

## Other rules
- A step's chain is its own duration plus the longest chain among the steps that need it. A step that may yet be skipped counts in full, and a blocked one doesn't count.
- In a tie, the step that was added first goes first.
- Skips take no room, and come before launches, in the order of adding.
- A step may take no processors or no memory, and then that limit doesn't hold it back.
- Gaining or losing a need is a change of inputs. Reordering or repeating needs isn't.
- A batch is added whole or not at all. Its steps may need each other in any order, but not a step from a later batch.
- If a call has several faults, the refusal names just one of them.
- A step can't gain a need once it has been launched or skipped. A blocked step can, and stays blocked.
- A failed step isn't retried in the same build. Steps that come to need it later are blocked too.
- Steps may be added after `built` or `failed`, and the build then goes on.
- A step is refused if it's larger than the limits at the time that it's added, even if it's marked or might have been skipped.
- The limits may be set at any point, even before the first step or after the build is over. Later decisions go by them, including the holder, its due time and the spare room. They aren't an input, and change no step's rank or expected end.
- New limits are refused if a pending step is larger than they are, even one that's marked, isn't ready or might be skipped. The refusal names the first such step that was added. A step that's done, failed or blocked doesn't count.
- Otherwise they're refused if the running steps together take more. Either refusal keeps both of the old limits.
- The *nearest limits* to those that are wanted are, for each separately, the larger of what's wanted and the most that any one pending step takes of it. Running steps don't raise them, and are waited for. Asking for them changes nothing.
- The order stays exact through any run of failures and discoveries, even where that's slow.
- A mark is given when a step is added. It isn't an input, so it never makes a step run again. An unmarked step holds nothing, and may be overtaken.
- The time may be told at any point, in milliseconds from 0 to 2^62. One that's outside that, or earlier than the last, is refused.
- A running step's *expected end* is the time last told before its launch (0 if none) plus its duration, even once that has passed.
- Each decision finds the *holder* afresh. It's the highest-ranking marked step that's ready and isn't current, if that doesn't fit now. If it does fit, there's no holder, whatever other marked steps are waiting.
- Order the running steps by expected end, and in a tie, by launch. Take the fewest from the front whose ending would let the holder fit. The last one's expected end is the *due time*. The *spare room* is what's free, plus what those steps take, less what the holder takes.
- A step that ranks below the holder, marked or not, is *held back* unless it fits in the spare room or is *short*: the time now plus its duration is strictly before the due time. Until a time has been told, no step is short.
- A step that ranks above the holder is never held back, even if that delays the holder. Nor is a skip.
- An answer of wait gives the holder and its due time, if there is one. That time may have passed.
- The demo says so and waits while another build is using its output folder, or a killed one's steps are still running. Builds into different folders don't wait for each other.
- As it starts, the demo replaces each of its own files that's a hard or symbolic link with a copy, so a link alone makes no step run. A link to anything but a readable file is removed, even in place of the folder cooked or history.
- A step of the demo that fails or is killed leaves its last output as it was.
- A source may itself be a symbolic link to one of the demo's files, which then holds its only contents. If a build would change those, the demo says so and exits with 1. It looks for such links as it starts.
- The demo's version is one of each step's sources. So in a folder from before it had a lock, every step runs once more.
