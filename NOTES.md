# Notes

## Open questions
There are none.

## Rules that must always hold
1. Following the change list turns the car as it stands into exactly the next build, even if the list was reordered halfway through a change.
2. Reordering runs never changes what any of them tests, and never loses one. MOVE and DROP never shuffle the other runs.
3. ARRANGE changes nothing but the order of the waiting runs, and only within README.md's four rules, so it never changes what the mechanics are told to do next. It never makes the day longer, and `saved` is just what it saved.
4. A row that has started, whether a run or a repeat, keeps its build for the rest of its day, whatever is later edited in the run it came from. It's never waiting again.
5. No row that has yet to start has parts that don't fit together, and a run only starts when the car is its build.
6. Every planned run has the reference car measured shortly before it, and again after it.
7. No command takes away the closing drift check of a run that has started, unless it ends with `UNCHECKED`, which lets nothing else through.
8. After the day's first accepted START or REFERENCE, only REFERENCE makes another run the reference.
9. A run is only compared with the build that it came from, and a command that takes away its comparison says so in its reply.
10. SWAP changes nothing in any build except that part for its spare. If the spare is another part, no row that has yet to start has the broken one afterward, repeats included.
11. Every part in a build, a rule or the car is in the catalog, and each fitted one is in its own slot.
12. A mirror ends up showing what the server has, and an edit that was confirmed is never lost.
13. Clients that stop reading never keep an edit or a mechanic's report from being saved and answered, within README.md's limit.

## Other rules
- "An earlier run" means one that was described earlier, wherever it is on the list.
- A run that has started can't be edited, and a run that comes from it builds on its frozen build. The run that it came from can be edited, if that hasn't started too.
- A run can't be aborted. A spoiled one has to be finished, and still counts as a measurement. To do it again, add one with the same base and changes, since one that came from it would be compared with it.
- A dropped run needn't fit until it's put back. It has a build to show, but no change list.
- A new rule or mount is accepted even if the run in progress breaks it, since that car is already built. The sheet doesn't flag that row.
- Describing a slot or a part again replaces it, rules and all. A part can't move to another slot, and a slot can't be removed.
- A part can't be scrapped while a started row has it in its own build, its base's or its reference car's.
- A mechanic may report any step that's physically possible, even one that's off the change list or makes parts clash. The car can't be changed during a run.
- The time left rounds the run in progress up to a minute. A run that overruns counts as 0, and a part change counts in full until it's reported.
- A DROP of a run that's already dropped is accepted, and can pass the reference on like any other.
- A check that was waived is owed again if the reference car goes back to that build during the day. Otherwise nothing holds it: if a waiting run happens to have the old car's build, it shows in the drift pair, but can be dropped or edited like any other.
- No row is kept for the reference car. If another run takes the last of a day's 2,000, the closing repeat stays on the sheet but its START gets `ERR full`, and only `UNCHECKED` ends the day.
- `unpaired:` names a run that was itself edited to `from:-`, or to a base that isn't measured.
- For ARRANGE, what a run comes from goes by each `from:` as it is now, even through a run that has started, and not by builds that happen to match.
- A pin on the reference run doesn't mark or hold its repeats.
- `SHOW arranged` reserves nothing. ARRANGE works from the day as it is when the command arrives.
- In `SWAP part UNCHECKED`, the last word is the spare's name.
- While a sheet mirror's update waits for memory, even its first, the client's commands are still answered. A SHOW that waits holds up the later requests on its own connection.
- A blank line is ignored, and a last line with no end isn't carried out.
- A connection that isn't watching is closed after an hour of silence. Any connection, even a mirror, is closed if it stops for a minute in the middle of a line, reads nothing for a minute while the server waits to send, or closes its own sending side.
