# Notes

## Open questions about the spec
- **Should a large step be able to hold room for itself?** The spec says that the best step *that fits* goes first. So small steps can keep overtaking a large one that heads a longer chain, until they run out. Two processors is large enough, since they come free one at a time. In a simulated build on eight, such a step waited behind a thousand small ones, and the build took 20 minutes where about 13 would do. We follow the spec, and hold nothing back.
- **Must the order stay exact through a long run of failures or discoveries?** We keep it exact, so each one re-ranks every ready step whose chain it changes. README.md has the times. Bringing the chains up to date only now and then would be fast, but would sometimes launch a shorter chain first.
- **What about a step that needs more than the whole limit?** It could never run, so it's refused when it's added, even if it might have been skipped. A caller who wants to try it anyway can declare it at the limit.
- **Does a failure stop the build?** The spec doesn't say. Only the steps that need the failed one are given up. A caller who wants to stop at once stops asking for steps.

## Rules that must always hold
1. A step starts only after everything it needs has succeeded or been found current.
2. Running steps never exceed the declared memory or processor limit.
3. Among ready steps that fit, the one heading the longest remaining chain goes first.
4. A step is skipped exactly when its inputs and its output are what they were after its last successful run. A stale file is never passed off as current, so the demo saves no receipt for a step whose inputs were written during the build after it examined them.
5. No step is launched twice or forgotten. The build is called built only when every step has succeeded or been skipped.
6. The caller is never told to wait while a ready step fits, or while nothing is running.
7. A call is only refused for a real fault, which the refusal names, and it then changes nothing.
8. The steps never need each other in a cycle.
9. A step is blocked exactly when something it needs has failed or is blocked. The build is called failed only when some step has failed, and no other can still run.

## Other rules
- A step's chain is its own duration plus the longest chain among the steps that need it. A step that may yet be skipped counts in full, and a blocked one doesn't count.
- In a tie, the step that was added first goes first.
- Skips take no room, and come before launches, in the order of adding.
- A step may take no processors or no memory, and then that limit doesn't hold it back.
- Gaining or losing a need is a change of inputs. Reordering or repeating needs isn't.
- A batch is added whole or not at all. Its steps may need each other in any order, but not a step from a later batch.
- If a call has several faults, the refusal names just one of them.
- A step can't gain a need once it has been launched or skipped. A blocked step can, and stays blocked.
- A failed step isn't retried in the same build. Steps that come to need it later are blocked too.
- Steps may be added after `built` or `failed`, and the build then goes on.
