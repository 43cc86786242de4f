# Reviews

## 2027-01-07, after SWAP (a29eefd)
**No bug was found.** Everything below was tried on the built server, over TCP.

- About 470,000 random commands, with some 2,400 kills and restarts, against a separately written model. The replies, the sheet and both mirrors always agreed. ARRANGE was held to every order of up to 7 runs, and to every move of a stretch with up to 26.
- SWAP during a run, halfway through a change, with a check owed, under a started base or reference, with dropped runs, and with a part called `UNCHECKED`.
- Eight writers at once, killed while busy. No confirmed command was lost.
- A failing write, a second server on the same folder, a linked folder, and data saved before there were pins. With the log cut short, altered or missing, the server refuses to start.
- Half a line, CRLF, bad UTF-8, HTTP, lines at the size limit, and 3,000 commands sent at once.
- A day of 500 runs of 100 slots, run to 1,998 rows in 128 MiB. ARRANGE and `SHOW arranged` took at most 0.04 s, on days of 14, 60 and 500 runs.

### For the owner to decide
README.md or NOTES.md names each of these gaps, and each could hurt a user. The worst is first. The first four begin with these lines:

    SLOT floor
    SLOT wing
    PART floor-a floor 20
    PART floor-b floor 20
    PART wing-a wing 2
    PART spare wing 3
    RUN base 10 floor=floor-a wing=wing-a
    RUN fb 10 from:base floor=floor-b
    FITTED floor-a
    FITTED wing-a
    START base
    FINISH base

1. **After a SWAP, the mechanics can be told to fit the broken part.** `SWAP wing-a spare` gets `OK 13 fb`, with no warning. But `SHOW changes base#1` ends with `remove spare wing`, `remove floor-b floor`, `fit floor-a floor` and `fit wing-a wing`, and so will the garage. This will be the usual case when a part of the reference car cracks, since the reference is normally the day's first run. The ticket says that no waiting run is left with the broken part, and this repeat is `waiting` on the sheet. Should SWAP warn, refuse, or move the repeats to the spare? (NOTES.md, question 2.)
2. **After that SWAP, a pair measures two changes.** fb is still `against:base`, though it now differs by the spare as well as the floor. README.md's way to a new reference, `RUN mended 10 from:base wing=spare` and `REFERENCE mended EVERY 4`, doesn't alter that, and `EDIT fb from:mended` gets `ERR order`. So each such run has to be dropped and typed again under a new name, which is the work that SWAP was meant to save. Should it be paired with a measurement that has the spare?
3. **A new run gets the broken part without naming it.** After that SWAP, `RUN late 10 from:base floor=floor-b` is accepted, and its build has `wing=wing-a`, which its line on the sheet doesn't show. The ticket says only that a later RUN may *name* the part again.
4. **A spoiled run counts as a measurement.** A run can't be aborted, so if the wing cracked during base, the sheet still gives base as fb's comparison and as its opening drift check.
5. **A few stalled clients cut off the engineers' mirrors, if memory is short.** With 500 runs that each name 100 parts, in 128 MiB, 24 clients that stop reading `SHOW sheet` at different revisions are enough, where README.md speaks of 100. A `WATCH sheet` client that is keeping up then has its connection reset too. Edits and the garage go on, and the sheet is back a minute later. With no memory limit set, 100 such clients did no harm.
6. **A closing check can be planned but impossible.** If a run takes the last of the day's 2,000 rows, the closing repeat gets `ERR full`, and NEWDAY gets `ERR drift`. It took about 2,000 changes of reference to get there.
7. **There's no sign-in.** Anyone who can reach the port can SWAP or DROP runs, or report work on the car.
