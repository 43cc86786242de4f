# Wind Tunnel Run Sheet

A TCP server for a shared list of wind tunnel runs. Each run is an earlier run with a few parts changed. The server works out every full build, checks that its parts fit, and inserts repeats of the reference car. Whenever someone edits or reorders the list, it rewrites the mechanics' change list, the comparison pairs and the time left, and pushes them to everyone who is watching. It can also arrange the waiting runs to save tunnel time.

    stet build
    tmp/main --listen 127.0.0.1:7000 --data data

There's no sign-in, so listen only where everyone may edit the list.

## An example
Connect with `nc 127.0.0.1 7000`, or any line client. Describe the car and three runs. Each line gets `OK` and a revision number.

    SLOT wing
    SLOT flap ON wing
    PART wing-a wing 5
    PART wing-b wing 6
    PART flap-a flap 1
    PART flap-b flap 2 needs:wing-a
    RUN base 10 wing=wing-a flap=flap-a
    RUN big-flap 8 from:base flap=flap-b
    RUN new-wing 12 from:base wing=wing-b

The mechanics build the car and the first run starts. Meanwhile, someone changes their mind. Here `>` marks what's sent.

    > FITTED wing-a
    OK 10
    > FITTED flap-a
    OK 11
    > START base
    OK 12
    > WATCH garage
    OK 12
    UPDATE garage 12 4 4
    1 running base
    2 next big-flap change:3
    3 remove flap-a flap
    4 fit flap-b flap
    > MOVE new-wing FIRST
    OK 13
    UPDATE garage 13 6 4
    2 next new-wing change:13
    4 remove wing-a wing
    5 fit wing-b wing
    6 fit flap-a flap
    > EDIT big-flap wing=wing-b
    ERR misfit in big-flap, flap-b needs wing-a
    > SHOW sheet
    LINES 6
    left 70
    reference base every:4
    running base change:0 minutes:10 against:- drift:-,base#1 from:- wing=wing-a flap=flap-a
    waiting new-wing change:13 minutes:12 against:base drift:base,base#1 from:base wing=wing-b
    waiting big-flap change:14 minutes:8 against:base#1 drift:base,base#1 from:base flap=flap-b
    waiting base#1 change:3 minutes:10 against:- drift:base,-

## Saving tunnel time
On a fresh server, here's a day that was typed as it was thought of. It would take 366 minutes, mostly in floor changes.

    SLOT floor
    SLOT wing
    PART floor-a floor 20
    PART floor-b floor 20
    PART wing-a wing 2
    PART wing-b wing 2
    PART wing-c wing 3
    RUN base 10 floor=floor-a wing=wing-a
    RUN fb 10 from:base floor=floor-b
    RUN wb 10 from:base wing=wing-b
    RUN fb-wb 10 from:fb wing=wing-b
    RUN wc 10 from:base wing=wing-c
    RUN fb-wc 10 from:fb wing=wing-c

The result of fb-wb is urgent, so pin it, look at the order that the server finds, and take it.

    > PIN fb-wb
    OK 14
    > SHOW arranged
    LINES 10
    left 214
    reference base every:4
    waiting base change:22 minutes:10 against:- drift:-,base#1 from:- floor=floor-a wing=wing-a
    waiting wb change:4 minutes:10 against:base drift:base,base#1 from:base wing=wing-b
    waiting fb change:44 minutes:10 against:base drift:base,base#1 from:base floor=floor-b
    waiting fb-wb change:4 minutes:10 against:fb drift:base,base#1 from:fb wing=wing-b pinned
    waiting fb-wc change:5 minutes:10 against:fb drift:base,base#1 from:fb wing=wing-c
    waiting base#1 change:45 minutes:10 against:- drift:base,base#2
    waiting wc change:5 minutes:10 against:base#1 drift:base#1,base#2 from:base wing=wing-c
    waiting base#2 change:5 minutes:10 against:- drift:base#1,-
    > ARRANGE
    OK 15 saved:152

ARRANGE only chooses among orders that keep these rules. "Runs" are the waiting ones, without repeats.
1. The first run stays first, since the mechanics may be working toward it.
2. A pinned run keeps the same runs before it, and the same runs after it.
3. A run that now stands after one that it comes from, directly or through any others (dropped ones too), stays after it. If it now stands before that run, it may go on either side.
4. Only the first 60 runs are reordered. Any others stay where they are.

An order's time is the `left` that the sheet would show, repeats included, and the order changes only if that saves at least a minute. With up to 14 runs waiting, ARRANGE takes the quickest allowed order. Of two that are equally quick, it takes the one with the run that now stands earlier, at the first place where they differ.

**With more than 14 runs waiting, the order may not be the quickest.** It's one in which no allowed move of one run, or of one unbroken stretch of runs, would save anything. The same day always gives the same order.

Pins bind only ARRANGE. MOVE can still move a pinned run, which stays pinned, or take another past it. A run loses its pin when it starts or is dropped.

## The protocol
A request is one line of words. A name is up to 32 letters, digits, `.`, `_` or `-`, and doesn't begin with `-`.

| Command | What it does |
|-|-|
| `SLOT name [ON slot]` | Describes a place on the car, which may be mounted on the part in an earlier slot. |
| `PART name slot minutes [needs:a\|b]... [clashes:c]...` | Describes a part, which takes that long to fit or to remove. The car must have one part from each `needs`. |
| `SCRAP part` | Forgets a part that nothing refers to. |
| `RUN name minutes [from:run] [slot=part]...` | Adds a run to the end of the list. `slot=-` leaves a slot empty. With no `from`, it starts from a bare car. |
| `EDIT run [minutes:n] [from:run] [slot=part]... [UNCHECKED]` | Revises a run. `slot=^` goes back to what its base has, and `from:-` to a bare car. The reply names each run whose build is altered. |
| `SWAP part spare [UNCHECKED]` | Puts the spare in that part's place in every run that hasn't started, even a dropped one. The reply names each run whose build is altered. |
| `MOVE run FIRST\|LAST`, `MOVE run BEFORE\|AFTER run` | Reorders the list, or puts a dropped run back on it. |
| `DROP run` | Takes a run off the list. Other runs can still come from it. |
| `PIN run`, `UNPIN run` | Marks or unmarks a waiting run, which ARRANGE won't take another past. |
| `ARRANGE` | Reorders the waiting runs to save time, even during a run. The reply ends with `saved:n`, the minutes by which `left` fell. |
| `REFERENCE run EVERY n [UNCHECKED]` | Chooses the reference car, and how many runs may pass between its measurements. |
| `REMOVED part`, `FITTED part` | Reports what a mechanic has done. |
| `START row`, `FINISH row` | Starts the next row, once the car is its build, and ends it. A repeat has a name like `base#1`. |
| `NEWDAY [UNCHECKED]` | Forgets the runs, once none is waiting, running or owed a drift check. The parts and the car stay. |
| `SHOW sheet\|garage\|car\|parts` | Shows the list, the next change list, the car as it stands, or the catalog. |
| `SHOW arranged` | Shows the sheet that ARRANGE would leave now, and changes nothing. |
| `SHOW build run\|repeat` | Shows a run's full build, or that of a repeat on the sheet. A repeat that has started shows what it measured, and one that's waiting shows the reference car. |
| `SHOW changes row` | Shows the change list that leads to a row. |
| `WATCH sheet\|garage` | Mirrors that view on this connection, in place of any other. Commands still work. |

A command gets `OK revision` once it's on disk, and SHOW gets `LINES n` followed by n lines. A refusal is `ERR reason detail` and changes nothing ([the reasons](src/rejection.stet)). After `ERR down` or no reply, a command may have been saved, or may still be on its way to the disk, so look before you send it again. The server closes the connection after `ERR down`, a line that's too long, or one that isn't a command.

**The sheet** begins with the minutes left and the reference. Then each row is `done`, `running` or `waiting`, and dropped runs come last. `change` is the minutes of part changes still to do before the row. `against` is the nearest measurement of the build that it came from, and `drift` is the reference car's measurements on either side of it. `-` means that there's none. A pinned run's line ends with `pinned`.

**The reference** begins as the day's first run. Until the day's first accepted START or REFERENCE, the server looks at it again after each DROP and RUN. If it's dropped, and no waiting run comes from it, directly or through others, then the waiting run that was described earliest takes its place. With none waiting it stays, and the interval always does. So a mistyped first run can just be dropped.

**Lost comparisons.** A command that takes away a run's comparison is still accepted, but its reply ends with one more word, as in `OK 22 fb unpaired:fbs,fbw`. That lists, in the sheet's order, each run that's done, running or waiting both before and after the command, and whose `against` has become `-`. With no such run, the word is left out. Any command's reply may have it.

**Closing drift checks.** A row that's running or done is *owed a check* if it started under the present reference car, isn't that car itself, and no row with that car's build has started since. The reference car is a build, whichever run has it. While any row is owed a check, NEWDAY is refused, and so is a REFERENCE, an EDIT or a SWAP after which the reference car would be another build. The reply is `ERR drift` and the owed rows, in the order that they started. Any other refusal comes first.

To change the reference in the middle of a day without losing a check, wait until the next measurement of the old car has started. To have that sooner, put a run with its build first, as with `RUN check 10 from:base` and `MOVE check FIRST`, and change the reference once that has started. If the old car can't be built again, end the command with `UNCHECKED`, which waives this refusal and no other.

**A broken part.** `SWAP wing-a spare` is one change, and can be sent even during a run. The spare has to go in the same slot. A run that named the part now names the spare, and so does one that had it straight from a run that has started. The catalog, the car, the order and the pins stay as they are, and a later RUN or EDIT may name the part again.

A run that has started keeps its build. So **if the reference run has started with the broken part, choose a new reference first.** Until then the SWAP is refused, with or without `UNCHECKED`. That refusal comes after `missing` and `slot`, and before `misfit` and `drift`. Here base has run with wing-a, and fb comes from it:

    > SWAP wing-a spare
    ERR started base has started with wing-a, so choose a new reference first
    > RUN mended 10 from:base wing=spare
    OK 14
    > REFERENCE mended EVERY 4
    OK 15
    > SWAP wing-a spare
    OK 16 fb

That REFERENCE needs `UNCHECKED` if a check is owed. SWAP has two limits:
- A run that's swapped under a started base is still compared with that base. So fb now differs from base by the spare, as well as by its own changes.
- A later RUN from that base gets the broken part, unless it names the spare.

**A mirror** gets `UPDATE view revision size count`, followed by `count` lines of `number text`. Cut or extend your copy to `size` lines, and replace those lines, which count from 1. The first update has them all. An update never comes in the middle of a reply.

**Quotas:** 100 slots, 2,000 parts that each name up to 32 others, 500 runs and 2,000 started rows a day, 1,440 minutes for a run or a part, and 8,192 bytes in a line.

ARRANGE and `SHOW arranged` took about a tenth of a second on the largest days that were tried, and other requests wait meanwhile. Clients share one `SHOW arranged` for each change.

Data that was saved before there were pins opens with none. A day that was begun before a dropped reference could give way keeps its reference, as if that had been chosen. An older server can't be counted on to open data that this one has saved.

**Clients that stop reading.** With 100 of them in 128 MiB (`STET_MEMORY=128M`), on any day within the quotas, every command gets its usual reply, the garage answers at once, and a mirror that keeps up stays connected. A stalled client holds on to the version of the view that it was being sent, for up to a minute. Versions share the lines that are the same, so it's mostly edits that rewrite the whole sheet that use memory up. Memory counts as short when the data and those versions come within 40 MiB of 70% of the limit, and then:
- A client that has read nothing for two seconds loses its version, if there's a newer one. It gets no more of that reply or update, and its connection is reset. A link slower than about 200 KB a second can look like this too.
- A request or an update that needs a new version of the sheet, the arranged sheet or the catalog waits until there's room. That takes a few seconds for clients that have stopped, or as long as slow ones take to finish. A mirror then skips to the latest sheet, and may be sent every line.

## What's proved
- **Change lists.** Following the next change list turns the car as it stands into exactly the next build, and each later list does the same from the row before it. Each step is possible in its turn, and no part is touched unless it or something under it has to change. Between runs, a mechanic's report of any possible step is accepted and recorded. No other command changes the car.
- **Reordering.** MOVE puts a run just where it's told to, and DROP takes just that run off. The others stay in their order, and nothing but the order changes, except that DROP may pass the reference to another run. Any waiting run can be moved or dropped, and the only other commands that touch the order are RUN, START and ARRANGE. Wherever a waiting run stands, it keeps its minutes, and its build is its base's build with its own changes.
- **Arranging.** ARRANGE is never refused, and changes nothing but the order of the waiting runs. An allowed order never changes what the mechanics are told to do next. `saved` is just the fall in the minutes for the rows to come, as the server counts them. That the order is allowed and no slower is checked on every call, as below.
- **Pins.** PIN and UNPIN are accepted for exactly the waiting runs, and change only that run's pin. Otherwise no run gains a pin, and one loses it exactly when it stops waiting.
- **New runs.** RUN adds its run to the end of the list, with the name and the minutes that it was sent, and leaves the other runs as they were. After that, only an EDIT or a SWAP changes what it tests.
- **The reference.** After the day's first accepted START or REFERENCE, only REFERENCE and NEWDAY change which run is the reference, or the interval. Before that, if any run is waiting after a DROP or a RUN, then the reference is waiting or a waiting run comes from it. Which run it passes to, and that it stays when it should, are only tested.
- **Swapping.** After a SWAP for another part is accepted, no row that has yet to start has the broken one, repeats included. Each run that hasn't started, dropped or not, has the spare just where it had the part. It names the spare there unless it gets it from a base that's swapped too. Nothing else changes in any run, or in the catalog, the car, the order, the pins or the choice of reference.
- **Starting.** START is accepted exactly when it names the next row, the tunnel is idle, the car is that row's build and the day has room. It records that row, and unless it's a repeat, freezes that very run and takes it out of the order. Throughout a run, the car is exactly that row's build, and only a FINISH that names the row ends it.
- **Started runs.** A run that has started is never waiting again, and is recorded once, with its build. The sheet begins with the started rows, just as they were recorded. Only NEWDAY changes a started run or its record, and NEWDAY is refused while a row is in progress or a run other than a repeat is waiting.
- **Repeats.** The list ends with the reference car. Every row to come either measures that car, or has a measurement of it on each side. With `EVERY n`, the earlier one is at most n rows before it. Repeats don't disturb the order of the runs.
- **Closing drift checks.** After any command without `UNCHECKED`, a run that was owed a check is still on the sheet, with a measurement of its reference car after it. That measurement is only planned, and a broken part or a full day can still prevent it. A command that would otherwise be accepted gets `ERR drift` exactly when a row is owed a check and the reference car would be another build, or none. `UNCHECKED` lifts that refusal, and changes nothing else in what a command does or answers.
- **Started repeats.** Once a repeat has started, its name finds the same recorded build until NEWDAY. That no two repeats share a name, and that `SHOW build` prints that build, are only tested.
- **Pairs.** A run is paired with the nearest other row that has the build it came from, if there is one, and with the earlier on a tie. For a run that has started, that's the build that its base had at the time. A drift pair is the nearest measurement of the reference car on each side.
- **Lost comparisons.** For every command that's accepted, the runs that are picked out for `unpaired:` are exactly those that lost their comparison. Their order, and writing them in the reply, are only tested.
- **Parts.** Every part in a build, a rule or the car is in the catalog, and each fitted one is in its own slot. No two parts share a name, and each keeps its name and its slot until it's scrapped. So SCRAP never takes a part that's in use, and a later part can't take its place in a build.
- **Mirrors.** Every saved change raises the revision, and comparing two versions of a view finds exactly the lines that differ. That a mirror is sent those lines, and so ends up showing what the server has, is only tested.
- **Several commands at once.** A reply or an update that has been written to a client isn't held back while its next command is being saved. That each reply is written promptly is only tested.

**Checked on every command:** the parts of every waiting run and of the reference car fit together, or the command is refused. The check itself is proved to pass exactly the builds that fit, and to cover every row to come.

**Checked on every ARRANGE and `SHOW arranged`:** a new order has the same runs, keeps the four rules and saves at least a minute. Otherwise the request panics, which closes its connection and saves nothing. The check is proved to pass exactly the allowed orders, and it's proved that ARRANGE can't get around it. That the search always passes it is only tested.

**Where the proofs stop.** They're mostly about what a command does once it has been read, and not about reading it or wording the answer. They say nothing of a request that panics. Many rest on [facts about the whole state](src/soundness.stet), which are proved of a new server and kept by every change that's saved, but aren't checked again when the data is read from disk.

**Only tested:**
- Reading a command, including where `UNCHECKED` may stand.
- The text that's sent, including which runs are named in the reply to an EDIT or a SWAP, or in `ERR drift`.
- That RUN stores its base and its changes, and that EDIT, REFERENCE, SLOT and PART store what they were sent.
- That RUN, EDIT, REFERENCE, SLOT, PART, SWAP, SCRAP, FINISH and NEWDAY are accepted when they should be, and so is a MOVE that puts a dropped run back.
- The change minutes and the time left, which ARRANGE goes by too.
- That ARRANGE finds the quickest order of up to 14 runs and breaks ties as it should, and that with more runs, no move of a stretch would save time.
- That `SHOW arranged` is the sheet that ARRANGE leaves, and that both answer within two seconds.
- How repeats are numbered, and that there are no more than needed.
- That SHOW gives the latest view.
- That clients that stop reading hold nobody up for long, and that the memory they use stays in bounds.
- That no request panics, that a refusal changes nothing, and that confirmed commands survive a crash.

Random days send every command that writes to both the code and a plain model, and compare every view after each turn (`SHOW arranged` only after a turn that saves a change). The model arranges a short day by trying every order. Other tests cover races, disk faults, and a day with the most slots, parts and runs on the built server, where 100 clients ask for it at once in 128 MiB, and crowds of 100 stop reading while it's edited.

The scripts in slow/ stall more crowds, and do so after 900 rows have been run too. `stet test` leaves them out, to save time. To run one:

    stet build
    stet build slow/stalled_late_in_the_day.stet --dev -o tmp/slow
    (cd "$(mktemp -d)" && PROGRAM="$OLDPWD/tmp/main" PORT=7001 "$OLDPWD/tmp/slow")
