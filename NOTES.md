# Notes

## Open questions
1. **Should a dropped reference give way on a day that an older server began?** Older data doesn't record whether REFERENCE was sent, and only the engineers may replace a reference that they chose. So that day's reference is taken as chosen, and the rule applies from the next NEWDAY. If the older data has no runs, it applies at once.

## Rules that must always hold
1. Following the change list turns the car as it stands into exactly the next build, even if the list was reordered halfway through a change.
2. Reordering runs never changes what any of them tests, and never loses one. MOVE and DROP never shuffle the other runs, which only ARRANGE may do.
3. A run that has started keeps its build, whatever is later edited in the run it came from, and is never waiting again.
4. No row that has yet to start has parts that don't fit together, and a run only starts when the car is its build.
5. Every planned run has the reference car measured shortly before it, and again after it.
6. A run is only compared with the build that it came from.
7. A mirror ends up showing what the server has, and an edit that was confirmed is never lost.
8. Every part in a build, a rule or the car is in the catalog, and each fitted one is in its own slot.
9. No command takes away the closing drift check of a run that has started, unless it ends with `UNCHECKED`.
10. `UNCHECKED` lets nothing else through.
11. The build shown for a repeat that has started never changes during its day.
12. ARRANGE changes nothing but the order of the waiting runs, and only to an allowed order. No run is lost, added or tests anything else. In an allowed order:
    - The first run stays first.
    - A pinned run keeps the same runs before it and after it.
    - A run that stands after one that it comes from, directly or through any others, stays after it.
    - Any run after the first 60 stays where it is.
13. ARRANGE never makes the day longer, and `saved` is just what it saved.
14. ARRANGE never changes what the mechanics are told to do next.
15. After a SWAP for another part, no row that has yet to start has the broken one, repeats included.
16. SWAP changes nothing in any build except that part for its spare.
17. After the day's first accepted START or REFERENCE, only REFERENCE makes another run the reference.
18. Clients that stop reading never keep an edit or a mechanic's report from being saved and answered, within README.md's limit.
19. A command that takes away a run's comparison says so in its reply.

## Other rules
- "An earlier run" means one that was described earlier, wherever it is on the list.
- A run that has started can't be edited. The run that it came from can, if that hasn't started too.
- A run's comparison pair is the nearest measurement of the build that it came from, and its drift pair is the measurements of the reference car on either side of it.
- Repeats go by a count of runs, and not by minutes.
- There's no sign-in, so anyone who can reach the port may send any command.
- A new rule or mount is accepted even if the run in progress breaks it, since that car is already built. The sheet doesn't flag that row.
- A run can't be aborted. A spoiled one has to be finished, and still counts as a measurement.
- The reference is repeated after every 4 runs until REFERENCE gives another interval, which carries over to a new day.
- A DROP of a run that's already dropped is accepted, and can pass the reference on like any other. MOVE and EDIT never do.
- Any run with the reference's build counts as a measurement of it, and saves a repeat.
- A check that was waived is owed again if the reference car goes back to that build during the day. Otherwise nothing holds it: if a waiting run happens to have the old car's build, it shows in the drift pair, but can be dropped or edited like any other.
- A run that comes from one that has started builds on that frozen build.
- Of two measurements that are equally near, a run is paired with the earlier. If its base's build isn't on the list, it has no pair, and none is inserted.
- `unpaired:` goes by the sheet after the command. It names a run that was itself edited to `from:-`, or to a base that isn't measured, and not one whose comparison only moved to another row.
- A dropped run needn't fit until it's put back.
- Describing a slot or a part again replaces it. A part can't move to another slot, and a slot can't be removed.
- A part can't be scrapped while a started row has it in its own build, its base's or its reference car's.
- A mechanic may report any step that's physically possible, even one that's off the change list or makes parts clash. The car can't be changed during a run.
- The time left rounds the run in progress up to a minute. A run that overruns counts as 0, and a part change counts in full until it's reported.
- To do a spoiled run again, add one with the same base and changes. One that comes from the spoiled run would be compared with it.
- No row is kept for the reference car. If another run takes the last of a day's 2,000, the closing repeat stays on the sheet but its START gets `ERR full`, and only `UNCHECKED` ends the day.
- For ARRANGE, what a run comes from goes by each `from:` as it is now, even through a run that has started, and not by builds that happen to match.
- A pin on the reference run doesn't mark or hold its repeats.
- `SHOW arranged` reserves nothing, and can't be watched. ARRANGE works from the day as it is when the command arrives.
- SWAP gives a run a new `slot=spare` only if it has the part straight from a run that has started.
- In `SWAP part UNCHECKED`, the last word is the spare's name.
- While a sheet mirror's update waits for memory, even its first, the client's commands are still answered. A SHOW that waits holds up the later requests on its own connection.
- A blank line is ignored. A connection that isn't watching is closed after an hour of silence.
- Any connection, even a mirror, is closed if it stops for a minute in the middle of a line, reads nothing for a minute while the server waits to send, or closes its own sending side.
