# Notes

## Open questions
SPEC.md is a brief, so these were decided without its owner.

- **Does "an earlier run" mean earlier in the list, or described earlier?** Described earlier. If it meant the list, a reorder would change builds.
- **May a run that has started be edited?** No. The run that it came from may be, if that hasn't started too.
- **What is a comparison pair?** A run and the nearest measurement of the build that it came from. Each run also has a drift pair: the measurements of the reference car on either side of it.
- **How often is the reference car repeated?** After a number of runs, and not of minutes, so that a slow change can't rewrite the list under the mechanics.
- **Does a new rule or mount apply to a run that has started?** No. It's accepted even if it rules out the car that's in the tunnel, so that the catalog can be corrected, and the sheet doesn't flag that row. The alternative is to flag it, or to refuse the rule until FINISH.
- **Can a run be aborted?** No. It has to be finished, and then counts as a measurement in other rows' pairs. The alternative is a command that marks it as void.
- **Who may do what?** Anyone who can reach the port may send any command. There's no sign-in.

## Rules that must always hold
1. Following the change list turns the car as it stands into exactly the next build, even if the list was reordered halfway through a change.
2. Reordering runs never changes what any of them tests, and never loses or shuffles the other runs.
3. A run that has started keeps its build, whatever is later edited in the run it came from, and is never waiting again.
4. No row that has yet to start has parts that don't fit together, and a run only starts when the car is its build.
5. Every planned run has the reference car measured shortly before it, and again after it.
6. A run is only compared with the build that it came from.
7. A mirror ends up showing what the server has, and an edit that was confirmed is never lost.
8. Every part in a build, a rule or the car is in the catalog, and each fitted one is in its own slot.
9. No command takes away the closing drift check of a run that has started, unless it ends with `UNCHECKED`.
10. `UNCHECKED` lets nothing else through.
11. The build shown for a repeat that has started never changes during its day.

## Other rules
- Until REFERENCE is sent, the reference is the day's first run, repeated after every 4 runs. It stays the reference if it's dropped. The interval carries over to a new day.
- Any run with the reference's build counts as a measurement of it, and saves a repeat.
- A check that was waived is owed again if the reference car goes back to that build during the day. Otherwise nothing holds it: if a waiting run happens to have the old car's build, it shows in the drift pair, but can be dropped or edited like any other.
- A run that comes from one that has started builds on that frozen build.
- Of two measurements that are equally near, a run is paired with the earlier. If its base's build isn't on the list, it has no pair, and none is inserted.
- A dropped run needn't fit until it's put back.
- Describing a slot or a part again replaces it. A part can't move to another slot, and a slot can't be removed.
- A part can't be scrapped while a started row has it in its own build, its base's or its reference car's.
- A mechanic may report any step that's physically possible, even one that's off the change list or makes parts clash. The car can't be changed during a run.
- The time left rounds the run in progress up to a minute. A run that overruns counts as 0, and a part change counts in full until it's reported.
- To do a spoiled run again, add one with the same base and changes. One that comes from the spoiled run would be compared with it.
- A blank line is ignored. A connection that isn't watching is closed after an hour of silence.
- Any connection, even a mirror, is closed if it stops for a minute in the middle of a line, reads nothing for a minute while the server waits to send, or closes its own sending side.
