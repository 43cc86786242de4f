# Reviews

## 2027-01-07, second review after SWAP (06cf689)
**One bug was found.** It loses no data, and was seen only on the largest days with a memory limit. This review looked where the one below didn't, on the built server, over TCP.

### Bug: stalled readers stop edits and the mechanics' reports
**Input.** Start a fresh server with `STET_MEMORY=134217728`, as test/largest_day.stet does. Pad the names of slots and parts to 32 characters with `_`.
1. Describe slots s0 to s99, each with 20 parts of 1 minute, p0-0 to p99-19. Give every part outside s0 the rule `needs:p0-0` 32 times. (32 different parts did the same.)
2. Add runs r0 to r499, of 10 minutes. Each names part 0 of all 100 slots, except that r1 to r499 have p99-1. Send `REFERENCE r0 EVERY 1`.
3. Do this 100 times, within a minute: send `EDIT r499 minutes:n` with a new n, and then open another connection that sends `SHOW sheet` and never reads.
4. Send `EDIT r499 minutes:7`, `MOVE r498 LAST` and `FITTED p0-0`, each on a new connection.

**The right answer** is `OK` for every command. README.md says that with 100 stalled clients on the largest day in 128 MiB, a new `SHOW sheet` is reset, "though edits and the garage still work". That's the limit that the owner accepted.

**What it did.** Once 21 clients had stalled, every EDIT had its connection reset, with no reply and no `ERR down`. So did all three commands of step 4, and none was saved. `SHOW garage` and `SHOW sheet` still answered, so the mechanics could see their work but not report it.

- With 900 of the day's rows run first, it took 20 clients, whether they sent `SHOW sheet` or `WATCH sheet`. Commands worked again a minute later, when those clients were closed.
- With 900 rows run, it didn't need the rules or the large catalog. With two parts a slot and no rules, EDIT and REMOVED were reset after 56 clients, though MOVE worked.
- On a like day, 30 clients that stalled on `SHOW parts` did it too, and ARRANGE was also reset.
- It didn't happen with `clashes:p0-19` for the rule and no row started, which is like the day in test/largest_day.stet, or with no memory limit set. Gap 5 below says that edits go on, which is true only of some days.

### What else was tried
- The real clock: a mirror counting down, a run that overruns, 70 seconds with the server down during a run, and the one-minute limit on half a line, on a busy mirror too.
- Up to 20,000 commands and then a half-close, a last line with no end, a bad line in the middle of a long paste, a byte order mark, tabs, NUL, odd numbers, and slots called `from` and `minutes`. A client that closes altogether without reading has only its first commands carried out, but none was confirmed.
- SIGTERM, SIGINT and SIGHUP with 20 clients sending, and 25 kills during edits to the largest day. No confirmed command was lost.
- 300 writers at once on the largest day in 128 MiB, and 2,000 garage mirrors on a small one.
- 365 days on one server, with ten parts described and scrapped each day. The data stayed under 6 MB.
- The data folder removed, moved or replaced while in use. Commands soon get `ERR down`. One was confirmed first, and it was saved in the folder that had been moved away.
- ARRANGE on 180 days of 14, 60 and 61 runs, with ties, parts of 0 minutes and many runs of the reference car. It always left what `SHOW arranged` had shown, which took at most 0.07 s.

### For the owner to decide
These are besides the seven below. NOTES.md names the first three, and the worst is first. Each begins with these lines:

    SLOT floor
    SLOT wing
    PART floor-a floor 20
    PART floor-b floor 20
    PART wing-a wing 2
    PART wing-b wing 2
    PART spare wing 3

1. **A mistyped first run is still built and measured after it's dropped.** Send `RUN bsae 10 floor=floor-b`, `DROP bsae` and `RUN base 10 floor=floor-a wing=wing-a`. The garage says `next bsae#1`, and the day's drift checks are of that wingless car until someone sends REFERENCE. Should a reference that nobody chose move on when it's dropped?
2. **A finished run can lose its comparison without warning.** Add `RUN base 10 floor=floor-a wing=wing-a`, `RUN fb 10 from:base floor=floor-b` and `RUN fbw 10 from:fb wing=wing-b`. Send `MOVE fbw BEFORE fb`, and run base and fbw. `SWAP wing-a spare` gets `OK 22 fb`, and the done row fbw goes from `against:fb` to `against:-`. The reply doesn't name it. Should a comparison be guarded as a closing drift check is?
3. **Correcting a part's minutes erases its rules.** After `PART floor-b floor 20 needs:wing-a`, a run with floor-b and wing-b gets `ERR misfit`. After `PART floor-b floor 25`, which gets a plain `OK`, the same run is accepted.
4. **`SHOW parts` looks like commands, but can't always be sent to a new server.** After `PART floor-b floor 20 needs:wing-a|spare`, as in the SWAP ticket, that line is listed before the parts that it names, and so gets `ERR missing`. README.md doesn't promise that it can be.

## 2027-01-07, after SWAP (a29eefd)
**No bug was found.** Everything below was tried on the built server, over TCP.

- About 470,000 random commands, with some 2,400 kills and restarts, against a separately written model. The replies, the sheet and both mirrors always agreed. ARRANGE was held to every order of up to 7 runs, and to every move of a stretch with up to 26.
- SWAP during a run, halfway through a change, with a check owed, under a started base or reference, with dropped runs, and with a part called `UNCHECKED`.
- Eight writers at once, killed while busy. No confirmed command was lost.
- A failing write, a second server on the same folder, a linked folder, and data saved before there were pins. With the log cut short, altered or missing, the server refuses to start.
- Half a line, CRLF, bad UTF-8, HTTP, lines at the size limit, and 3,000 commands sent at once.
- A day of 500 runs of 100 slots, run to 1,998 rows in 128 MiB. ARRANGE and `SHOW arranged` took at most 0.04 s, on days of 14, 60 and 500 runs.

### For the owner to decide
README.md or NOTES.md names each of these gaps, and each could hurt a user. The worst is first. The first four begin with these lines:

    SLOT floor
    SLOT wing
    PART floor-a floor 20
    PART floor-b floor 20
    PART wing-a wing 2
    PART spare wing 3
    RUN base 10 floor=floor-a wing=wing-a
    RUN fb 10 from:base floor=floor-b
    FITTED floor-a
    FITTED wing-a
    START base
    FINISH base

1. **After a SWAP, the mechanics can be told to fit the broken part.** `SWAP wing-a spare` gets `OK 13 fb`, with no warning. But `SHOW changes base#1` ends with `remove spare wing`, `remove floor-b floor`, `fit floor-a floor` and `fit wing-a wing`, and so will the garage. This will be the usual case when a part of the reference car cracks, since the reference is normally the day's first run. The ticket says that no waiting run is left with the broken part, and this repeat is `waiting` on the sheet. Should SWAP warn, refuse, or move the repeats to the spare? (NOTES.md, question 2.)
2. **After that SWAP, a pair measures two changes.** fb is still `against:base`, though it now differs by the spare as well as the floor. README.md's way to a new reference, `RUN mended 10 from:base wing=spare` and `REFERENCE mended EVERY 4`, doesn't alter that, and `EDIT fb from:mended` gets `ERR order`. So each such run has to be dropped and typed again under a new name, which is the work that SWAP was meant to save. Should it be paired with a measurement that has the spare?
3. **A new run gets the broken part without naming it.** After that SWAP, `RUN late 10 from:base floor=floor-b` is accepted, and its build has `wing=wing-a`, which its line on the sheet doesn't show. The ticket says only that a later RUN may *name* the part again.
4. **A spoiled run counts as a measurement.** A run can't be aborted, so if the wing cracked during base, the sheet still gives base as fb's comparison and as its opening drift check.
5. **A few stalled clients cut off the engineers' mirrors, if memory is short.** With 500 runs that each name 100 parts, in 128 MiB, 24 clients that stop reading `SHOW sheet` at different revisions are enough, where README.md speaks of 100. A `WATCH sheet` client that is keeping up then has its connection reset too. Edits and the garage go on, and the sheet is back a minute later. With no memory limit set, 100 such clients did no harm.
6. **A closing check can be planned but impossible.** If a run takes the last of the day's 2,000 rows, the closing repeat gets `ERR full`, and NEWDAY gets `ERR drift`. It took about 2,000 changes of reference to get there.
7. **There's no sign-in.** Anyone who can reach the port can SWAP or DROP runs, or report work on the car.
