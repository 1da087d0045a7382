# Reviews

## 2027-01-08, at 92d109f
One minor bug, and three questions for the owner. Each input below was run on the built server, with fresh data and `--flawed 0`.

### Bug: a running mill's report can miss a cutter that's about to run out
With `--speed 60`:

    DISC w wax
    LOAD 1 ball 6000
    LOAD 2 ball 8000
    LOAD 3 ball 16000
    LOAD 4 flat 90000
    JOB s finish:w:ball:1000 finish:w:fine:100
    JOB long rough:w:flat:30000
    JOB a finish:w:ball:6000
    JOB b finish:w:ball:11000
    JOB c finish:w:ball:2000
    JOB d finish:w:ball:5000
    JOB e finish:w:ball:5000
    START

A second later `s` has been skipped, and `REPORT` rightly has `need ball` and `need fine`. Now send `LOAD 5 fine 1000`, `REPORT`, `WAIT 60` and `REPORT`.

- **The right answer:** the report after the `LOAD` still has `need ball`. README.md says that a `need` is a type that would run out "in the order it would be cut, either as things stand or once the other needs are met". As things stand, `s` stays skipped until a `START` (NOTES.md), and the ball cutters can't finish `e`.
- **What it did:** that report had no `need` line at all. Nothing broke and nothing else was changed, yet the last report had `skipped e short of ball`. Another `START` finished `s`, but not `e`.
- **How likely:** rare. It takes a running mill, a skipped job that could now be cut, and cutters with almost no life to spare. I found the numbers by a search.

### For the owner to decide
These follow README.md and NOTES.md, so I don't count them as bugs, but each could hurt.

1. **Should a job whose pass was ended early be reported done?** Send `DISC c cocr`, `LOAD 1 ball 2000000`, `JOB bar finish:c:ball:120000` and `START` at `--speed 60`, and `RENEW c` 0.3 s later. The disc swap isn't even over, and the pass would take five hours. `JOBS` says `job bar done cut 1/1`, and `REPORT` gives no warning, though neither blank has a bar in it. This is the open question in NOTES.md, and the most harmful thing that I saw. I'd have the job recut. A `STOP`, a `REMOVE 1` or a kill and restart in place of the `RENEW` also reports it done.
2. **Should the mill sit out a pass that it has already thrown away?** Send `DISC c cocr`, `DISC w wax`, `LOAD 1 ball 9000000`, `JOB bar rough:w:ball:100 finish:c:ball:120000 finish:w:ball:100`, `JOB crown finish:w:ball:100` and `START` at `--speed 60`. Three seconds later, send `RENEW w` and `RUSH crown`. The bar is back at `cut 0/3`, but its pass on `c` goes on, and `PLAN` has `done crown in 4:55:14` for a two-second cut. The same happens when a `REMOVE` finds that the cutter of the job's earlier pass had broken. Rule 8 covers neither case.
3. **Should anyone be told when a `RENEW` undoes a job's work?** Send `DISC w wax`, `LOAD 1 flat 40000`, `LOAD 2 ball 9000`, `JOB a rough:w:flat:30000 finish:w:ball:100` and `START`, and `RENEW w` during the roughing. The reply is a plain `OK`. The job was planned as done, and ends as `skipped cut 0/2 short of flat`, since the wear stays spent. The skip is reported, but neither the log nor the report says that the renewal cost it a cut. Sending a `RENEW` twice by mistake can cost the same.

Wear is still budgeted one job at a time, and clients are still trusted. The owner has settled both, so I don't ask again.

### What I tried without finding a bug
- **150 random nights** against an auditor of my own, with renewals, breakages, removals, rushes, drops and stops, and kills in the middle of steps. It checked each cut, check, skip and time in the log, and `JOBS` and `CUTTERS` after every request. In the 91 with no breakage after the last plan, the plan came true to the second, and the report's needs were enough.
- **The limits:** 1,000 discs, and 1,000 jobs of 32 operations with 64-letter names, all skipped, all unchecked, all doubted after a renewal, and all rushed. Also tightly packed finishing passes on 24 duplicates. The slowest plan took 3.5 s, and the largest report 0.1 s. Forty of those reports at once held another client up for 3 s.
- **Odd input:** numbers at and past their limits, names such as `..` and `rush`, bad UTF-8, CRLF, an empty line, an overlong one, one cut short, and an HTTP request.
- **Callers:** twenty racing for the same job names and pockets, a `WAIT` longer than the idle limit, 20,000 requests behind a `WAIT`, and silent clients.
- **Saved data:** a second server on the folder, a linked folder, and files that were damaged, cut short, or replaced or deleted while in use. No loss was silent. A journal that's cut short after a kill is taken for a torn write, so the server only warns, and starts without the lost jobs.

## 2027-01-09, at 8a27c86
The code is the same as in the review above, so I looked where that didn't. Two minor bugs, and two questions for the owner. Neither bug loses data or calls a bad job done. Each input below was run on the built server, with fresh data and `--flawed 0`.

### Bug: a roughing pass doesn't take the most worn cutter, and a later job is skipped for it

    DISC w wax
    LOAD 1 ball 5000
    LOAD 2 ball 6000
    JOB a rough:w:ball:2000 finish:w:ball:3000 finish:w:ball:2000
    JOB b finish:w:ball:4000
    START

- **The right answer:** both jobs are done. NOTES.md says that "each pass takes the most worn cutters that leave enough for the rest of its job". So cutter 1 roughs `a` and makes its first finishing pass, and cutter 2 makes the second, which leaves it 4,000 for `b`.
- **What it did:** the log has `rough a operation 1 cutter 2 wear 2000`. The cutters were left with 3,000 and 1,000, and `b` was `skipped cut 0/1 short of ball`. `PLAN` and `REPORT` did warn of the skip.
- **How likely:** it takes a job that roughs and finishes with one type, and a worn duplicate that could do the finishing but not both. With lives of 9,000 and 90,000, `rough:w:ball:8000 finish:w:ball:9000` is roughed on the fresh cutter and finished on the worn one. It seldom costs a job.
- **It may be NOTES.md that's wrong.** A test in src/budget.tests expects the mill's choice. I modeled both ways on 300,000 small random queues, and the mill's finished more jobs in 6,980 and fewer in 246.

### Bug: a full queue of rushed jobs takes half a minute to plan, if its names are short
Send `DISC w wax` and `LOAD 1 ball 900000000`. Queue jobs `j0` to `j999`, each with `rough:w:ball:3000` 32 times, `RUSH` them all in that order, and send `PLAN`.

- **The right answer:** a reply in about four seconds, which is README.md's time for a full queue of the largest jobs, all rushed.
- **What it did:** the reply took 22 to 26 s. It isn't the machine: with 64-letter names for the disc and the type, the same queue took 2.0 s. Mixed roughing and finishing took 31 s with README.md's own names, 35 s with 12-letter ones, and 1.9 s with 16-letter ones. test/full_night.py and the review above both used the longest names, which are the fast case.
- **How likely:** rare. It took 7 s with 500 such jobs, and under a second with only 100 rushed, or with eight operations each. Other clients were answered meanwhile.

### For the owner to decide
1. **Should `CUTTERS` show a cutter in its pocket while it's still cutting?** Send `DISC c cocr`, `LOAD 1 flat 9000000`, `LOAD 2 ball 9000000`, `JOB bar rough:c:flat:10 finish:c:ball:120000` and `START` at `--speed 60`, and `REMOVE 1` two seconds later. Cutter 1 is checked in the middle of cutter 2's pass. `CUTTERS` then has cutter 2 `in pocket 2` and nothing in the spindle, though `PLAN` says that the pass has 4:59:53 to go. A technician who takes it for idle and sends `REMOVE 2` ends the pass, and gets `job bar done cut 2/2`. That's one more way into the first question of the review above.
2. **Should README.md give the least memory that the server needs?** With `STET_MEMORY=64M`, it took 1,000 jobs of 32 operations with 64-letter names, and cut them all. It then answered the morning's two-line `REPORT` with `ERR busy the server has too many connections`, on a new connection too, with one or two open. With 300M the same night was reported.

### What I tried without finding a bug
- **Upgrades:** data from the builds at 7b95ab6, 2df76db and a2ab857, each killed mid-night with a breakage not yet found. This build finished each night with the same log as the old one. Going back to the first two was refused, with the reason.
- **A long night with 69 restarts,** by SIGTERM and SIGKILL in turn: 32,000 passes with `--check-every 1`, and 129,001 events. The log had no gap and kept just its last 100,000, the wear added up, and the plan came true to the second.
- **Writes that fail for real,** under a file size limit that was later lifted. Just the jobs that got `OK` were there after a restart, and their wear was counted once.
- **Callers:** 300 slow `PLAN`s whose clients hung up, and a client that never reads. `STOP` was answered at once in both. Also a request sent a byte at a time, a `DROP` with no line end, and 5,000 writes behind a bad line.
- **`--flawed`** 10 and 50, twice each on 600 cutters. The right share snapped, and different ones each time.
