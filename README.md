# Wind Tunnel Run Sheet

This is a TCP server for a team that keeps revising the day's wind tunnel tests while the tunnel is running. Engineers describe each run as an earlier run with a few parts changed. The server works out every full build, checks that its parts fit, and inserts repeats of a reference car, so that drift in the measurements can be seen. Whenever someone edits or reorders the list, it rewrites the mechanics' change list, the comparison pairs and the time left, and sends them to everyone who is watching.

## Running a day
Build the server and start it. There's no sign-in, so listen only where everyone may edit the list.

```sh
stet build
tmp/main --listen 127.0.0.1:7000 --data data
```

Connect with `nc 127.0.0.1 7000`, or any line client. On a fresh server, describe the car and three runs. Each line gets `OK` and a revision number.

    SLOT wing
    SLOT flap ON wing
    PART wing-a wing 5
    PART wing-b wing 6
    PART flap-a flap 1
    PART flap-b flap 2 needs:wing-a
    RUN base 10 wing=wing-a flap=flap-a
    RUN big-flap 8 from:base flap=flap-b
    RUN new-wing 12 from:base wing=wing-b

The mechanics build the car and start the first run. Meanwhile an engineer tries an edit that doesn't fit, changes the order and looks at the sheet. Here `>` marks what's sent.

    > FITTED wing-a
    OK 10
    > FITTED flap-a
    OK 11
    > START base
    OK 12
    > EDIT big-flap wing=wing-b
    ERR misfit in big-flap, flap-b needs wing-a
    > MOVE new-wing FIRST
    OK 13
    > SHOW sheet
    LINES 6
    left 70
    reference base every:4
    running base change:0 minutes:10 against:- drift:-,base#1 from:- wing=wing-a flap=flap-a
    waiting new-wing change:13 minutes:12 against:base drift:base,base#1 from:base wing=wing-b
    waiting big-flap change:14 minutes:8 against:base#1 drift:base,base#1 from:base flap=flap-b
    waiting base#1 change:3 minutes:10 against:- drift:base,-

The first run became the reference, and `base#1` is the repeat of it that closes the day. The mechanics watch their change list, and are sent the lines that change when a run is dropped.

    > WATCH garage
    OK 13
    UPDATE garage 13 6 6
    1 running base
    2 next new-wing change:13
    3 remove flap-a flap
    4 remove wing-a wing
    5 fit wing-b wing
    6 fit flap-a flap
    > DROP new-wing
    OK 14
    UPDATE garage 14 4 2
    2 next big-flap change:3
    4 fit flap-b flap

They follow the list to its end, and then the runs are cleared for the next day.

    FINISH base
    REMOVED flap-a
    FITTED flap-b
    START big-flap
    FINISH big-flap
    REMOVED flap-b
    FITTED flap-a
    START base#1
    FINISH base#1
    NEWDAY

## What's proved, and what's only tested
The proofs are mostly about what a command does once it has been read, and they say nothing of a request that panics. Many rest on [facts about the whole state](src/soundness.stet). Those are proved of a new server and of every change, but aren't checked again when the data is read from disk.

### Proved
- **Change lists.** Following a change list turns the car, or the row before, into exactly the next build. Each step is possible in its turn, and no part is touched unless it or something under it has to change. Between runs, a report of any possible step is accepted and recorded, and nothing else changes the car.
- **Runs.** RUN adds its run to the end of the list, with its name and its minutes. A waiting run's build is its base's with its own changes, and only an EDIT or a SWAP changes what it tests.
- **Reordering.** Any waiting run can be moved or dropped. It goes just where it's told to, the others stay in their order, and no build changes. Only RUN, START and ARRANGE also touch the order.
- **Starting.** START is accepted exactly when it names the next row, the tunnel is idle, the car is that row's build and the day has room. The car stays that build until FINISH names the row.
- **Started rows.** A run that has started is recorded once and never waits again. A started run or repeat keeps its build until NEWDAY, which is refused while a run is waiting or a row is in progress.
- **The reference.** After the day's first accepted START or REFERENCE, only REFERENCE and NEWDAY change it or its interval. Before that, no DROP or RUN leaves runs waiting with a reference that none of them is or comes from.
- **Repeats.** The list ends with the reference car. Every row to come measures that car or has a measurement of it on each side, and the earlier one is within the interval.
- **Pairs.** Each comparison and drift pair is as [the sheet](#the-sheet) describes it. The runs that are picked out for `unpaired:` are exactly those that lost their comparison.
- **Closing drift checks.** After any command without `UNCHECKED`, a run that was owed a check still has one after it on the sheet, though a broken part or a full day can yet prevent that row. A command gets `ERR drift` exactly when [the rule](#closing-drift-checks) says so, and `UNCHECKED` changes nothing else.
- **Arranging.** ARRANGE is never refused, changes only the order, and never changes what the mechanics are told to do next. `saved` is just the fall in the minutes to come, as the server counts them.
- **Pins.** PIN and UNPIN are accepted for exactly the waiting runs, and change only that run's pin. No other command adds a pin, and a run loses its pin exactly when it stops waiting.
- **Swapping.** Each run that hasn't started gets the spare just where it had the part, and no other build changes. If the spare is another part, no row to come has the broken one, repeats included.
- **Parts.** Every part in a build, a rule or the car is in the catalog, and each fitted one is in its own slot. No two parts share a name, and each keeps its name and its slot until it's scrapped.
- **Mirrors.** Every saved change raises the revision, and comparing two versions of a view finds exactly the lines that differ. What has been written to a client isn't held back while its next command is saved.

### Checked on every call
Each of these checks is proved to pass exactly what it should, and no command can get around it.
- A command is refused unless the parts of every waiting run and of the reference car fit together.
- A new order from ARRANGE or `SHOW arranged` has to keep [the four rules](#arranging) and save at least a minute. Otherwise the request panics, which closes its connection and saves nothing.

### Only tested
- Commands are read correctly, including where `UNCHECKED` may stand.
- Replies and views have the right text. That includes which runs EDIT, SWAP and `ERR drift` name, the order of `unpaired:`, and the build that `SHOW build` prints.
- RUN stores its base and its changes, and EDIT, REFERENCE, SLOT and PART store what they were sent.
- RUN, EDIT, REFERENCE, SLOT, PART, SWAP, SCRAP, FINISH and NEWDAY are accepted when they should be, and so is a MOVE that puts a dropped run back.
- A dropped reference gives way to the right run, and stays when it should.
- Repeats are numbered in turn, no two share a name, and there are no more than needed.
- The change minutes and the time left, which ARRANGE goes by too, are right.
- ARRANGE's search always passes its check, and finds as quick an order as is promised below, ties included. `SHOW arranged` is the sheet that ARRANGE leaves, and both answer within two seconds.
- Replies are written promptly, SHOW gives the latest view, and a mirror ends up showing what the server has.
- Clients that stop reading hold nobody up for long, and the memory that they use stays in bounds.
- No request panics, a refusal changes nothing, and confirmed commands survive a crash.

## Commands
A request is one line of words. A name is up to 32 letters, digits, `.`, `_` or `-`, and doesn't begin with `-`. A *row* is a run on the list, or a repeat such as `base#1`.

| Command | What it does |
|-|-|
| `SLOT name [ON slot]` | Describes a place on the car, which may be mounted on the part in an earlier slot. |
| `PART name slot minutes [needs:a\|b]... [clashes:c]...` | Describes a part, which takes that long to fit or to remove. The car must have one part from each `needs`. |
| `SCRAP part` | Forgets a part that nothing refers to. |
| `RUN name minutes [from:run] [slot=part]...` | Adds a run to the end of the list. `slot=-` leaves a slot empty. With no `from`, it starts from a bare car. |
| `EDIT run [minutes:n] [from:run] [slot=part]... [UNCHECKED]` | Revises a run. `slot=^` goes back to what its base has, and `from:-` to a bare car. |
| `SWAP part spare [UNCHECKED]` | Puts a spare in the place of [a broken part](#a-broken-part). |
| `MOVE run FIRST\|LAST`, `MOVE run BEFORE\|AFTER run` | Reorders the list, or puts a dropped run back on it. |
| `DROP run` | Takes a run off the list. Other runs can still come from it. |
| `PIN run`, `UNPIN run` | Marks or unmarks a waiting run, which ARRANGE won't take another past. |
| `ARRANGE` | [Reorders the waiting runs](#arranging) to save time. |
| `REFERENCE run EVERY n [UNCHECKED]` | Chooses [the reference](#the-reference), and how many runs may pass between its measurements. |
| `REMOVED part`, `FITTED part` | Reports what a mechanic has done. |
| `START row`, `FINISH row` | Starts the next row, once the car is its build, and ends it. |
| `NEWDAY [UNCHECKED]` | Forgets the runs, once none is waiting or running. The parts, the car and the interval stay. |
| `SHOW sheet\|garage\|car\|parts` | Shows the list, the next change list, the car as it stands, or the catalog. |
| `SHOW arranged` | Shows the sheet that ARRANGE would leave now, and changes nothing. |
| `SHOW build run\|repeat` | Shows a full build. A repeat that has started shows what it measured, and one that's waiting shows the reference car. |
| `SHOW changes row` | Shows the change list that leads to a row. |
| `WATCH sheet\|garage` | Mirrors that view on this connection, in place of any other. Commands still work. |

### Replies
A command gets `OK revision` once it's on disk. EDIT and SWAP go on to name each run whose build was altered. SHOW gets `LINES n`, followed by n lines. A refusal is `ERR reason detail`, with one of [these reasons](src/rejection.stet), and changes nothing.

After `ERR down` or no reply, a command may have been saved, or may still be on its way to the disk, so look before you send it again. The server closes the connection after `ERR down`, a line that's too long, or one that isn't a command.

### Mirrors
A mirror gets `UPDATE view revision size count`, followed by `count` lines of `number text`. Cut or extend your copy to `size` lines, and replace those lines, which count from 1. The first update has them all, and a later one may have none. An update never comes in the middle of a reply.

## The sheet
The sheet begins with the minutes left and the reference. Then each row is `done`, `running` or `waiting`, and dropped runs come last. A pinned run's line ends with `pinned`, and `-` means that there's none.
- `change` is the minutes of part changes still to do before the row.
- `against` is the row's comparison. That's the nearest other row with the build that it came from, and the earlier on a tie. A run that has started goes by the build that its base had then. No row is inserted to give a run a comparison.
- `drift` is the nearest measurement of the reference car on each side.

A command that takes away a comparison is still accepted, but its reply ends with one more word, as in `OK 22 fb unpaired:fbs,fbw`. That lists, in the sheet's order, each run that's a row both before and after the command, and whose `against` has become `-`.

## The reference
The reference car is the reference run's build. It's repeated after every 4 runs, until REFERENCE gives another interval. Any run with that build counts as a measurement of it, and saves a repeat.

The reference begins as the day's first run. Until the day's first accepted START or REFERENCE, the server looks at it again after each DROP and RUN. If it's dropped, and no waiting run comes from it, directly or through others, then the waiting run that was described earliest takes its place, with the same interval. With none waiting, it stays. So a mistyped first run can just be dropped.

### Closing drift checks
A row that's running or done is *owed a check* if it started under the present reference car, isn't that car itself, and no row with that car's build has started since. While any row is owed a check, NEWDAY is refused, and so is a REFERENCE, an EDIT or a SWAP after which the reference car would be another build. The reply is `ERR drift` and the owed rows, in the order that they started. Any other refusal comes first.

So change the reference once the next measurement of the old car has started. To have that sooner, put a run with its build first, as with `RUN check 10 from:base` and `MOVE check FIRST`. If the old car can't be built again, end the command with `UNCHECKED`, which waives this refusal and no other.

## Arranging
On a fresh server, this day would take 366 minutes, mostly in floor changes.

    SLOT floor
    SLOT wing
    PART floor-a floor 20
    PART floor-b floor 20
    PART wing-a wing 2
    PART wing-b wing 2
    PART wing-c wing 3
    RUN base 10 floor=floor-a wing=wing-a
    RUN fb 10 from:base floor=floor-b
    RUN wb 10 from:base wing=wing-b
    RUN fb-wb 10 from:fb wing=wing-b
    RUN wc 10 from:base wing=wing-c
    RUN fb-wc 10 from:fb wing=wing-c

The result of fb-wb is urgent, so pin it before you arrange the day. The reply gives the minutes by which `left` fell.

    > PIN fb-wb
    OK 14
    > ARRANGE
    OK 15 saved:152

ARRANGE can be sent even during a run. It only chooses among orders of the waiting runs that keep four rules.
1. The first run stays first, since the mechanics may be working toward it.
2. A pinned run keeps the same runs before it, and the same runs after it.
3. A run that now stands after one that it comes from, directly or through any others (dropped ones too), stays after it. If it now stands before that run, it may go on either side.
4. Only the first 60 runs are reordered. Any others stay where they are.

An order's time is the `left` that the sheet would show, repeats included, and the order changes only if that saves at least a minute. With up to 14 runs waiting, ARRANGE takes the quickest allowed order. Of two that are equally quick, it takes the one with the run that now stands earlier, at the first place where they differ. With more runs, the order may not be the quickest, but no allowed move of one run, or of one unbroken stretch of runs, would save anything. The same day always gives the same order.

Pins bind only ARRANGE. MOVE can still move a pinned run, which stays pinned, or take another past it. A run loses its pin when it starts or is dropped.

## A broken part
SWAP puts a spare from the same slot in every run that has the part and hasn't started, even a dropped one, and can be sent during a run. A run that named the part now names the spare, and so does one that had it straight from a run that has started. The catalog, the car, the order and the pins stay as they are, and a later RUN or EDIT may name the part again.

**If the reference run has started with the broken part, choose a new reference first.** Until then the SWAP is refused, even with `UNCHECKED`. That refusal comes after `missing` and `slot`, and before `misfit` and `drift`. On a fresh server, run base with wing-a:

    SLOT floor
    SLOT wing
    PART floor-a floor 20
    PART floor-b floor 20
    PART wing-a wing 2
    PART spare wing 3
    RUN base 10 floor=floor-a wing=wing-a
    RUN fb 10 from:base floor=floor-b
    FITTED floor-a
    FITTED wing-a
    START base
    FINISH base

Then wing-a cracks. If a drift check were owed, this REFERENCE would need `UNCHECKED`.

    > SWAP wing-a spare
    ERR started base has started with wing-a, so choose a new reference first
    > RUN mended 10 from:base wing=spare
    OK 13
    > REFERENCE mended EVERY 4
    OK 14
    > SWAP wing-a spare
    OK 15 fb

Since base keeps its build, SWAP has two limits. First, fb is still compared with base, and now differs from it by the spare as well as by the floor. Second, a later RUN from base gets the broken part, unless it names the spare.

## Limits
There can be 100 slots, 2,000 parts that each name up to 32 others, and 500 runs and 2,000 started rows a day. A run or a part can take 1,440 minutes, and a line can have 8,192 bytes.

ARRANGE and `SHOW arranged` took about a tenth of a second on the largest days that were tried, and other requests wait meanwhile. Clients share one `SHOW arranged` for each change.

### Clients that stop reading
With 100 such clients in 128 MiB (`STET_MEMORY=128M`), on any day within the quotas, every command gets its usual reply, the garage answers at once, and a mirror that keeps up stays connected. A stalled client holds on to the version of the view that it was being sent, for up to a minute. Versions share the lines that are the same, so it's mostly edits that rewrite the whole sheet that use memory up. When the data and those versions come within 40 MiB of 70% of the limit, two things happen.
- A client that has read nothing for two seconds loses its version, if there's a newer one. It gets no more of that reply or update, and its connection is reset. A link slower than about 200 KB a second can look like this too.
- A request or an update that needs a new version of the sheet, the arranged sheet or the catalog waits until there's room. That takes a few seconds for clients that have stopped, or as long as slow ones take to finish. A mirror then skips to the latest sheet, and may be sent every line.

### Older data
Data that was saved before there were pins opens with none. A day that was begun before a dropped reference could give way keeps its reference, as if that had been chosen. An older server can't be counted on to open data that this one has saved.

## Running the checks
`stet prove --thorough` proves the claims, and `stet test --thorough --scripts` runs the tests. Those play random days against a plain model, race clients against each other, fail the disk, send this page's examples, and run the largest days through the built server.

The scripts in slow/ stall more crowds, and `stet test` leaves them out to save time. Run one like this:

```sh
stet build
stet build slow/stalled_late_in_the_day.stet --dev -o tmp/slow
(cd "$(mktemp -d)" && PROGRAM="$OLDPWD/tmp/main" PORT=7001 "$OLDPWD/tmp/slow")
```
