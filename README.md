# Dental mill tool changer

A simulated overnight milling machine. Designers' software sends it jobs over TCP. It swaps discs, budgets wear across duplicate cutters, checks them for breakage between operations, recuts doubtful work on spares and skips the jobs that it can't finish. It can plan the night beforehand, and rush a job that can't wait. In the morning it reports what to replace. Its state is on disk, so it carries on after a restart.

## Running it

    stet build
    tmp/main --listen 127.0.0.1:7000 --flawed 0

| Option | Default | |
|-|-|-|
| `--listen HOST:PORT` | | Where clients connect. There's no sign-in, so anyone who can connect can do everything. |
| `--data DIR` | `data` | Where the state is saved. |
| `--speed N` | 60 | How many times faster than a real mill it runs. |
| `--check-every POINTS` | 50000 | The wear after which a cutter is checked. Less costs more checks, and more costs more recuts. |
| `--flawed PERCENT` | 10 | How many new cutters will snap, each at a random point in its life. |

Here's a short night, for bash in another terminal. It takes 35 seconds. The first ball cutter snaps during the second crown, and the mill has no cutter for the bridge's last pass.

```bash
exec 3<> /dev/tcp/127.0.0.1/7000
cat >&3 <<END
DISC z1 zirconia
LOAD 1 flat-2.5 20000
LOAD 2 flat-2.5 400000
LOAD 3 ball-1.0 90000
LOAD 4 ball-1.0 300000
BREAK 3 15000
JOB molar rough:z1:flat-2.5:8000 finish:z1:ball-1.0:6000
JOB bridge rough:z1:flat-2.5:20000 finish:z1:ball-0.6:9000
JOB canine rough:z1:flat-2.5:7000 finish:z1:ball-1.0:5000
START
WAIT 300
REPORT
END
head -n 20 <&3 | tail -n 10
```
```
OK idle
OK 8
mill idle after 0:34:55
jobs queued 0 unchecked 0 done 2 skipped 1
doubted molar operations 1
skipped bridge short of ball-0.6
doubted canine operations 1
replace pocket 1 flat-2.5 worn_out
replace pocket 3 ball-1.0 broken
need ball-0.6 life 18000 longest finish 18000
```

Here's an evening on a fresh mill. The first plan shows that the bridge will be skipped, and that the canine will take 24 minutes. Rushing it halves that, and costs the molar 40 seconds.

```bash
exec 3<> /dev/tcp/127.0.0.1/7000
cat >&3 <<END
DISC z1 zirconia
LOAD 1 flat-2.5 400000
LOAD 2 ball-1.0 300000
JOB molar rough:z1:flat-2.5:8000 finish:z1:ball-1.0:6000
JOB bridge rough:z1:flat-2.5:20000 finish:z1:ball-0.6:9000
JOB canine rough:z1:flat-2.5:7000 finish:z1:ball-1.0:5000
PLAN
RUSH canine
PLAN
END
head -n 17 <&3 | tail -n 11
```
```
OK 4
skipped bridge short of ball-0.6
done molar in 0:24:20
done canine in 0:24:20
idle in 0:24:20
OK
OK 4
done canine in 0:12:10
skipped bridge short of ball-0.6
done molar in 0:25:00
idle in 0:25:00
```

## The protocol
A request is one line of words. The reply is `OK …` or `ERR word explanation` (src/rejection.stet lists the words), and a listing is `OK n` followed by n lines. A line that isn't a command closes the connection.

| Request | What it does |
|-|-|
| `DISC name material` | Puts a disc in the rack. |
| `EJECT name` | Takes a disc out, unless a job that isn't done needs it. |
| `RENEW name` | Says that a fresh blank of the same material has taken that disc's place. Its jobs stay in the queue. |
| `LOAD pocket type life` | Puts a new cutter in one of the pockets 1 to 24, and replies with its number. |
| `REMOVE pocket` | Scraps that pocket's cutter, after checking it if it has unchecked cuts. If the mill has scrapped it already, this takes the pocket off the report. |
| `BREAK pocket wear` | For experiments: makes that cutter snap, unnoticed, once it has taken more than that much further wear. |
| `JOB name operation…` | Queues a job, and replies `OK NUMBER`. An operation is `rough:DISC:TYPE:MM` or `finish:DISC:TYPE:MM`, and its disc has to be in the rack. |
| `DROP name` | Cancels a job, or clears away one that's done. |
| `RUSH name`, `UNRUSH name` | Marks a job that isn't done as rushed, or takes the mark off. Neither starts the mill. |
| `PLAN` | Lists what would happen after a `START` now, and changes nothing. |
| `START` | Starts the mill, and gives the skipped jobs another try. It stays on for jobs that come later. |
| `STOP` | Checks every cutter that has unchecked cuts, and stops the mill. |
| `WAIT seconds` | Waits up to that long for the mill to run out of work, and replies `idle`, `stopped` or `working`. At most 256 may be waiting at once. |
| `REPORT` | Lists the jobs that were skipped or doubted, and the cutters to replace. |
| `JOBS`, `DISCS`, `CUTTERS` | List those. A job is `queued`, `unchecked`, `done` or `skipped`, and its line ends with `rush` if it's rushed. |
| `SCRAP [after]`, `LOG [after]` | List the next 1,000 scrapped cutters or events after that number. Cutters are numbered as they're loaded, so follow `LOG` to see what's newly scrapped. |

A write is on disk before its `OK`. After `ERR unsaved` nothing changed, but after `ERR unsure` or no reply it may have. It's safe to send a `JOB` or a `DISC` again.

A `JOB` that's sent again queues nothing, and gets `OK NUMBER repeat STATUS`, such as `OK 1 repeat done`, with the status that `JOBS` gives it. **To order a remake,** send the job under a new name, or `DROP` the old one first.

**A pass** is booked whole as it begins, with its wear and its time on the mill's clock, and is under way until that time has passed.
- A `STOP` or a restart finishes it without the wait, and it counts as cut.
- It doesn't count if a cutter that it used is removed, or its disc is renewed, while it's under way. The job goes back to that operation after the `REMOVE`, or to its first one on that disc after the `RENEW`, and is cut or skipped in its turn. The wear and the time stay spent, and the pass isn't counted as `doubted`. The log gets `recut NAME from operation N`, which after a `REMOVE` comes before the cutter's check.
- Whenever its job loses it, its real time ends at once, and the mill goes on to its next step. Besides those two, that happens at a `DROP` of the job, and when a `RENEW` or a breakage that a `REMOVE` finds undoes the job's earlier work.

**Rushed jobs** are cut before all others, in the order they were rushed, and their cutters are checked as soon as they're all cut. Rushing one again keeps its place, and gives it another try if it was skipped. An unrushed job goes back to its place by arrival. A rush never shortens the pass under way, and a job that's overtaken keeps its cuts, but it's skipped if the rush uses up the life that it needed. The mark is saved, and lasts until an `UNRUSH` or a `DROP`.

**A fresh blank** isn't mounted, so after a `RENEW` its first pass costs a disc swap. The log gets `renew NAME`. It takes none of the mill's time, doesn't start or stop the mill, and doesn't retry a skipped job. Every job keeps its place and its rush mark, but a crown can't be begun in one blank and finished in another:
- A job that has been begun on that disc, and has more to cut there or a pass under way there, goes back to its first operation on the disc. `JOBS` shows it with fewer cuts, and what's in the old blank is waste.
- A job whose passes there are all over keeps its work, even if that's unchecked. If a breakage later costs it a cut in the old blank, all its work on that disc is cut again in the new one.

Right after `renew NAME`, the log gets `recut NAME from operation N` for each job that lost cuts, in order of arrival. N is the first operation that it lost. What a breakage costs is only logged as `doubt`.

Sending a `RENEW` again counts as another blank, so after `ERR unsure` or no reply, look in `LOG` first.

**A plan** has `done NAME in H:MM:SS` or `skipped NAME short of TYPE` for each job that isn't done, in the order that the log would settle them, and ends with `idle in H:MM:SS`. Its times are the mill's working time from now, whatever `--speed` is, and include what's left of the step under way. It assumes that no cutter breaks, and that every unchecked cut is good. A full queue of the largest jobs takes about a second to plan, whatever its names and rush marks, and the server carries on meanwhile.

When 256 `WAIT`s are waiting, another that would have to wait gets `ERR full` at once, and its connection stays open. One that's for 0 seconds, or finds the mill idle or stopped, is always answered. `WAIT`s also never get more than seven eighths of the server's connections, so that a `STOP` can get in. That only lowers the limit if the server has under 300 MB of memory, or far fewer than 1,024 open files.

A cutter's life is in points. Each millimeter costs 1 point in `wax` or `pmma`, 2 in `zirconia`, 5 in `titanium` and 8 in `cocr`.

In the report, `replace` is a pocket whose cutter broke or wore out, and `low` is a cutter with under a tenth of its life left. `need` is a type that would run out during the work that's left, in the order it would be cut, either as things stand or once the other needs are met. On a running mill, so is a type that would run out as things stand with the skipped jobs staying skipped. It comes with all of that work's wear, including the skipped jobs', and its longest finishing pass. Adding one cutter with that life is enough, if nothing breaks, but it may be more life than one cutter can have. Ask before `START` to see what will be short tonight.

The mill holds 1,000 jobs, 1,000 discs and its last 100,000 events, and takes a million cutters over its life. A job may have 32 operations, with at most 10 finishing passes for each cutter type. A name is up to 64 letters, digits, dots, dashes and underscores.

## What's proved
The numbers are those of the rules in NOTES.md. In all of them, a pass counts as cut from the moment that it begins, unless it's taken back. So a job can be reported done though a `STOP` or a restart ended one of its passes early.

1. **Life.** A finishing pass is given to one cutter that has the life for all of it. Any pass uses cutters of the type that it names, and they lose just its wear, at the rates above. No cutter ever gets life back.
2. **Doubt.** A cut is unchecked until each cutter that made it has passed a check, and a check is never wrong. When a cutter is found broken, every job with an unchecked cut by it loses the first such cut and all its later cuts. The job keeps its earlier ones, unless that would leave it with more to cut in an old blank. No cutter leaves the mill with its cuts unchecked, and one is scrapped as broken exactly if it had snapped.
3. **One place.** Every cutter that was ever loaded is either in the mill or on the scrap list, and not both, and none comes back from scrap. No cutter has two pockets, and the spindle's cutter has a pocket to go back to. An empty pocket takes a cutter until the mill has had its million.
4. **Done.** A job is cut one operation at a time, in order, and is done exactly when every operation is cut and checked. It's never done while it has a cut by a cutter that had snapped. A job that's done never changes, unless it's dropped. Every command but `STOP` either takes back the pass under way, or leaves its blank mounted and all its cutters in the mill. It's only tested that the server tells a `RENEW` or a `REMOVE` rightly which pass that is, and that a `REMOVE` takes back no more than it has to.
5. **Skipping.** When its turn comes, a job is skipped if there's no way at all for the mill's cutters to finish it, and otherwise gets its next cut. The choice of cutters always leaves a way to finish that job, though it may leave a later one short. A running mill only rests once every job is done or skipped. Until then each step is a cut, a skip or a check that's owed, and none can crash, unless a count overflows or the store refuses it. Stopping the mill leaves no cut unchecked.
6. **Accepted jobs.** A job that's accepted has just the operations that were asked for, on the materials of the discs in the rack. Sending it again succeeds and changes nothing, unless one of its discs now has another material. Its operations never change, and only its own `DROP` takes it away. It's only tested that every good `JOB` is accepted while there's room.
7. **Repeats.** An accepted `JOB` gets a plain `OK NUMBER` if it queued a new job. Otherwise nothing changed, and the reply goes on with `repeat` and that job's status.
8. **The pass under way.** Each step says rightly which operation of which job it cut, and that cut waits on just the cutters that it wore. It's only tested that the pass ends when the job loses that cut.

Of rules 10 to 14:
- **Rushing.** While any rushed job is queued, the mill only cuts or skips the first of them. While one is all cut and waits for a check, no job is cut or skipped. It's only tested that `RUSH` and `UNRUSH` put jobs in the right order, and that the marks last.
- **Planning.** Just one part is proved: making a copy of the cutters that hides every flaw and breakage. It's only tested that `PLAN` uses that copy and so gives nothing away, and that a plan comes true.
- **Renewing.** Any disc in the rack can be renewed, and is then unmounted. No renewal lets a job finish in the new blank what it began in the old one. Every job keeps its number, its operations, its rush mark and any skip, and only one with more to cut on that disc, or with a pass under way there, loses cuts. Jobs that are done or don't use the disc are left alone, as are the cutters, the rack, the clock and whether the mill is running. It's only tested that a renewal undoes no more of a job than it has to, and that `EJECT` refuses a disc that a job still needs.

**Where the proofs stop.** They're about the mill's state and the reply to a `JOB`, and not about the lines that are read or sent. They trust the store that saves the state. Most assume that the state was sound to begin with: a new mill's is, and each change keeps it so, but data that's read from the disk is only partly checked for that. They don't say:
- that the oldest of the ordinary jobs goes first, or that `START` retries the skipped ones
- that the most worn cutter is chosen, or that the right disc is mounted
- that `BREAK` or `--flawed` makes a cutter snap, or how soon an ordinary job's check comes
- that a stopped mill cuts nothing, or that a night ends.

**Checked on every change as well,** which isn't saved if it breaks one: every cutter is either in the mill or on the scrap list; no job keeps an unchecked cut by a cutter that's scrapped as broken; and a job that's done never changes. It's proved that no change to a valid state breaks these. The store checks that no two jobs have one name.

**The rest is only tested,** including the parser, that each other command makes the right call on the state, the other replies and the listings, the log, the report, the loop that keeps the mill stepping in real time, the limit on `WAIT`s, and what survives a power failure.
- In random nights, an auditor that knows when each cutter really snapped reads the log. It checks that no spoiled job is called done, that exactly the doubtful work is undone, that the log names every job that loses cuts, that no job is skipped which could be finished, that each cut leaves a way to finish its job, that jobs are cut in their turn as they're rushed and unrushed, that none is split between blanks as discs are renewed, that a pass is lost exactly when its blank or cutter comes out under it, and that following the report finishes every job. It also audits jobs whose cutters have no life to spare.
- At points in random nights, the plan has to match the log of the rest of the night, to the second, up to any breakage. It has to stay the same if every cutter is made to snap.
- On random queues that leave no life to spare, with and without rushes, no job is skipped for a cutter that the last report didn't ask for, whether the mill was stopped or running, and whether or not a `START` follows.
- Random requests are sent during a pass, which has to end at once if it no longer counts or the mill is stopped, and otherwise take its whole time.
- Simulations cover crashes, power failures, full disks and clients that act at once.
- test/full_night.py plans and runs a full queue of the largest jobs through the built server, and kills it partway. It then renews the disc under a full queue of unchecked jobs, and finds a breakage after a restart.
- test/quick_plans.py has the built server plan full queues, with short and long names and any number of rushes, each within ten seconds and again after a restart.
- test/crowded_waits.py crowds the built server with `WAIT`s whose clients hang up, reset or finish sending, under a limit of 1,024 open files, and then stops the mill.
- `slow/cutter_quota.py tmp/main` loads a million cutters into the built server, restarts it, and checks the refusal and the whole scrap list. It takes two minutes, so it's run by hand.

## The code
- main.stet reads the options, talk.stet serves a connection, and runner.stet drives the mill in the background. Nothing else waits.
- protocol.stet parses a request, and commands.stet, queries.stet and report.stet answer it.
- state.stet has the saved state and its rules, milling.stet has the mill's steps, and forecast.stet takes them on a copy for `PLAN`.
- safety.stet states the rules for the prover, and src/proofs/ has the lemmas. Neither is built into the program. `is_safe_change` is proved of every change to the saved state, including any that's added later. The other claims are on the functions that do the work, so rule 6 covers only `commands.run` and `State.step`, which make all of today's changes.
- magazine.stet has the cutters, budget.stet chooses among duplicates, jobs.stet tracks what's cut and what's in doubt, and journal.stet keeps the log and the clock.
