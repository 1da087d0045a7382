# Dental mill tool changer

A simulated overnight milling machine. Designers' software sends it jobs over TCP. It swaps discs, budgets wear across duplicate cutters, checks them for breakage between operations, recuts doubtful work on spares and skips the jobs that it can't finish. In the morning it reports what to replace. Its state is on disk, so it carries on after a restart.

## Running it

    stet build
    tmp/main --listen 127.0.0.1:7000 --flawed 0

| Option | Default | |
|-|-|-|
| `--listen HOST:PORT` | | Where clients connect. There's no sign-in, so anyone who can connect can do everything. |
| `--data DIR` | `data` | Where the state is saved. |
| `--speed N` | 60 | How many times faster than a real mill it runs. |
| `--check-every POINTS` | 50000 | The wear after which a cutter is checked. Less costs more checks, and more costs more recuts. |
| `--flawed PERCENT` | 10 | How many new cutters will snap, each at a random point in its life. |

Here's a short night, for bash in another terminal. It takes 35 seconds. The first ball cutter snaps during the second crown, and the mill has no cutter for the bridge's last pass.

```bash
exec 3<> /dev/tcp/127.0.0.1/7000
cat >&3 <<END
DISC z1 zirconia
LOAD 1 flat-2.5 20000
LOAD 2 flat-2.5 400000
LOAD 3 ball-1.0 90000
LOAD 4 ball-1.0 300000
BREAK 3 15000
JOB molar rough:z1:flat-2.5:8000 finish:z1:ball-1.0:6000
JOB bridge rough:z1:flat-2.5:20000 finish:z1:ball-0.6:9000
JOB canine rough:z1:flat-2.5:7000 finish:z1:ball-1.0:5000
START
WAIT 300
REPORT
END
head -n 20 <&3 | tail -n 10
```
```
OK idle
OK 8
mill idle after 0:34:55
jobs queued 0 unchecked 0 done 2 skipped 1
doubted molar operations 1
skipped bridge short of ball-0.6
doubted canine operations 1
replace pocket 1 flat-2.5 worn_out
replace pocket 3 ball-1.0 broken
need ball-0.6 life 18000 longest finish 18000
```

## The protocol
A request is one line of words. The reply is `OK …` or `ERR word explanation` (src/rejection.stet lists the words), and a listing is `OK n` followed by n lines. A line that isn't a command closes the connection.

| Request | What it does |
|-|-|
| `DISC name material` | Puts a disc in the rack. |
| `EJECT name` | Takes a disc out, unless a job that isn't done needs it. |
| `LOAD pocket type life` | Puts a new cutter in one of the pockets 1 to 24, and replies with its number. |
| `REMOVE pocket` | Scraps that pocket's cutter, after checking it if it has unchecked cuts. If the mill has scrapped it already, this takes the pocket off the report. |
| `BREAK pocket wear` | For experiments: makes that cutter snap, unnoticed, once it has taken more than that much further wear. |
| `JOB name operation…` | Queues a job, and replies with its number. An operation is `rough:DISC:TYPE:MM` or `finish:DISC:TYPE:MM`, and its disc has to be in the rack. |
| `DROP name` | Cancels a job, or clears away one that's done. |
| `START` | Starts the mill, and gives the skipped jobs another try. It stays on for jobs that come later. |
| `STOP` | Checks every cutter that has unchecked cuts, and stops the mill. |
| `WAIT seconds` | Waits up to that long for the mill to run out of work, and replies `idle`, `stopped` or `working`. |
| `REPORT` | Lists the jobs that were skipped or doubted, and the cutters to replace. |
| `JOBS`, `DISCS`, `CUTTERS` | List those. A job is `queued`, `unchecked`, `done` or `skipped`. |
| `SCRAP [after]`, `LOG [after]` | List the next 1,000 scrapped cutters or events after that number. |

A write is on disk before its `OK`. After `ERR unsaved` nothing changed, but after `ERR unsure` or no reply it may have. It's safe to send a `JOB` or a `DISC` again.

A cutter's life is in points. Each millimeter costs 1 point in `wax` or `pmma`, 2 in `zirconia`, 5 in `titanium` and 8 in `cocr`.

In the report, `replace` is a pocket whose cutter broke or wore out, and `low` is a cutter with under a tenth of its life left. `need` is a type that would run out during the work that's left, with all of that work's wear and its longest finishing pass. Adding one cutter with that life is enough, if nothing breaks. Ask before `START` to see what will be short tonight.

The mill holds 1,000 jobs, 1,000 discs and its last 100,000 events, and takes a million cutters over its life. A job may have 32 operations, with at most 10 finishing passes for each cutter type. A name is up to 64 letters, digits, dots, dashes and underscores.

## What's proved
These are about the functions in src/magazine.stet, src/budget.stet and src/jobs.stet. Other modules can't write a cutter's or a job's fields.
- Whenever a finishing pass is cut, it's by one cutter that had the life for all of it. Any pass is cut to its end by cutters of the type that it names, and each loses just the life that it used. Working out a pass's wear from its length is only tested, as is that a job which was budgeted can always be cut.
- When a job is told that a cutter broke, it loses that cutter's first unchecked cut and every cut after it, and keeps the earlier ones. A good check vouches for that cutter alone. A job is done exactly when every operation is cut and none has an unchecked cutter. Recording which cutters made each cut is only tested.
- No cutter has two pockets, and the spindle's cutter has a pocket to go back to. Loading or unloading one pocket leaves the others alone, and nothing else changes which cutter a pocket has.

**Checked on every change,** which isn't saved if it breaks one: every cutter that was ever loaded is either in the mill or on the scrap list, and not both; no job keeps a cut that's recorded as unchecked for a cutter that's scrapped as broken; and a job that's done never changes.

**The rest is only tested.** In random nights, an auditor that knows when each cutter really snapped reads the log, and checks that no spoiled job is called done, that exactly the doubtful work is undone, that no job is skipped which could be finished, and that following the report finishes every job. Simulations cover crashes, power failures, full disks and clients that act at once. test/full_night.py runs a full queue of the largest jobs through the built server, and kills it partway.

## The code
- main.stet reads the options, talk.stet serves a connection, and runner.stet drives the mill in the background. Nothing else waits.
- protocol.stet parses a request, and commands.stet, queries.stet and report.stet answer it.
- state.stet has the saved state and its rules, and milling.stet has the mill's steps.
- magazine.stet has the cutters, budget.stet chooses among duplicates, jobs.stet tracks what's cut and what's in doubt, and journal.stet keeps the log and the clock.
