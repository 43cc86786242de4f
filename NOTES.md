# Notes

## Open questions
SPEC.md is a brief, so these were decided without its owner.

- **Does "an earlier run" mean earlier in the list, or described earlier?** Described earlier. If it meant the list, a reorder would change builds.
- **May a run that has started be edited?** No. The run that it came from may be, if that hasn't started too.
- **What is a comparison pair?** A run and the nearest measurement of the build that it came from. Each run also has a drift pair: the measurements of the reference car on either side of it.
- **How often is the reference car repeated?** After a number of runs, and not of minutes, so that a slow change can't rewrite the list under the mechanics.
- **Who may do what?** Anyone who can reach the port may send any command. There's no sign-in.

## Rules that must always hold
1. Following the change list turns the car as it stands into exactly the next build, even if the list was reordered halfway through a change.
2. Reordering runs never changes what any of them tests.
3. A run that has started keeps its build, whatever is later edited in the run it came from.
4. No run on the list has parts that don't fit together, and a run only starts when the car is its build.
5. Every planned run has the reference car measured shortly before it, and again after it.
6. A run is only compared with the build that it came from.
7. A mirror ends up showing what the server has, and an edit that was confirmed is never lost.
