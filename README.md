# Dental mill tool changer

This program simulates a machine that mills dental crowns overnight, with nobody there to watch it. In the evening, designers' software sends it jobs over TCP. During the night it shares the wear among its cutters, checks them for breakage, cuts doubtful work again and skips the jobs that it can't finish. In the morning it tells the technician what to replace. It can also plan the night beforehand, and rush a job that can't wait. Its state is on disk, so it carries on after a restart.

## The words that it uses
- A **disc** is a named place in the mill's **rack**, which holds one material, such as wax or zirconia. The piece of material that's there now is its **blank**. A technician **renews** a disc by putting a fresh blank in its place. The mill **mounts** one disc at a time to cut it.
- A **cutter** is a cutting tool. It has a **type**, such as `ball-1.0`, and cutters of the same type are duplicates. Each is kept in one of 24 numbered **pockets**, and goes into the **spindle** to cut. One that's broken, worn out or removed goes on the **scrap list**.
- A cutter's **life** is how much more it can cut, counted in points. The points that cutting uses up are its **wear**.
- A **job** is one piece of work, such as a crown. It's a list of **operations**, each of which names a disc, a type of cutter and a length to cut. Cutting one operation is a **pass**.
- A **roughing** pass clears away the bulk of the material, so it may use up one cutter and go on with a duplicate. A **finishing** pass makes the final surface, and one cutter has to do all of it.
- A cutter can snap without the mill noticing. The mill only finds out by a **check** between operations, so a cut is **unchecked** until its cutters have passed one. If a cutter is found broken, all that it has cut since its last good check is **doubted**, and has to be cut again.

## Running a night
Build the server and start it. `mktemp -d` gives it an empty folder for its state, so this starts a fresh mill every time.

```bash
stet build
tmp/main --listen 127.0.0.1:7000 --flawed 0 --data "$(mktemp -d)"
```

It warns that the folder is new and has no backup, and then says that it's listening. Now paste this short night into bash in another terminal. It puts a disc in the rack, loads four cutters and sets one of them to snap. It then queues three jobs, starts the mill, waits for it and asks for the report.

```bash
exec 3<> /dev/tcp/127.0.0.1/7000
cat >&3 <<END
DISC z1 zirconia
LOAD 1 flat-2.5 20000
LOAD 2 flat-2.5 400000
LOAD 3 ball-1.0 90000
LOAD 4 ball-1.0 300000
BREAK 3 15000
JOB molar rough:z1:flat-2.5:8000 finish:z1:ball-1.0:6000
JOB bridge rough:z1:flat-2.5:20000 finish:z1:ball-0.6:9000
JOB canine rough:z1:flat-2.5:7000 finish:z1:ball-1.0:5000
START
WAIT 300
REPORT
END
head -n 20 <&3 | tail -n 10
```

After 35 seconds, it prints the replies to the last two requests:

```
OK idle
OK 8
mill idle after 0:34:55
jobs queued 0 unchecked 0 done 2 skipped 1
doubted molar operations 1
skipped bridge short of ball-0.6
doubted canine operations 1
replace pocket 1 flat-2.5 worn_out
replace pocket 3 ball-1.0 broken
need ball-0.6 life 18000 longest finish 18000
```

The cutter in pocket 3 snapped during the canine. The mill couldn't tell when, so it finished both the molar and the canine again with the spare. It skipped the bridge, since it has no `ball-0.6` cutter, and the last line asks for one.

### Planning and rushing
This example needs a fresh mill too. Stop the server with Ctrl-C, start it again with the same `tmp/main` line, and paste this into the other terminal.

```bash
exec 3<> /dev/tcp/127.0.0.1/7000
cat >&3 <<END
DISC z1 zirconia
LOAD 1 flat-2.5 400000
LOAD 2 ball-1.0 300000
JOB molar rough:z1:flat-2.5:8000 finish:z1:ball-1.0:6000
JOB bridge rough:z1:flat-2.5:20000 finish:z1:ball-0.6:9000
JOB canine rough:z1:flat-2.5:7000 finish:z1:ball-1.0:5000
PLAN
RUSH canine
PLAN
END
head -n 17 <&3 | tail -n 11
```
```
OK 4
skipped bridge short of ball-0.6
done molar in 0:24:20
done canine in 0:24:20
idle in 0:24:20
OK
OK 4
done canine in 0:12:10
skipped bridge short of ball-0.6
done molar in 0:25:00
idle in 0:25:00
```

The first plan shows that the bridge will be skipped, and that the canine will take 24 minutes. Rushing the canine halves that, and costs the molar 40 seconds.

### The options
| Option | Default | What it sets |
|-|-|-|
| `--listen HOST:PORT` | | This is where clients connect. There's no sign-in, so anyone who can connect can do everything. |
| `--data DIR` | `data` | The state is saved in this folder. Start the server on the same one to carry on, or on an empty one for a fresh mill. |
| `--speed N` | 60 | It runs this many times faster than a real mill. |
| `--check-every POINTS` | 50000 | A cutter is checked after this much wear. Less costs more checks, and more costs more recuts. |
| `--flawed PERCENT` | 10 | This share of new cutters will snap, each at a random point in its life. |

## The protocol
A request is one line of words. The reply is `OK …` or `ERR word explanation` (src/rejection.stet lists the words), and a listing is `OK n` followed by n lines. A line that isn't a command closes the connection.

| Request | What it does |
|-|-|
| `DISC name material` | Puts a disc in the rack. |
| `EJECT name` | Takes a disc out, unless a job that isn't done needs it. |
| `RENEW name` | Says that a fresh blank of the same material has taken that disc's place. Its jobs stay in the queue. |
| `LOAD pocket type life` | Puts a new cutter in one of the pockets 1 to 24, and replies with its number. |
| `REMOVE pocket` | Scraps that pocket's cutter, after checking it if it has unchecked cuts. If the mill has scrapped it already, this takes the pocket off the report. |
| `BREAK pocket wear` | For experiments: makes that cutter snap, unnoticed, once it has taken more than that much further wear. |
| `JOB name operation…` | Queues a job, and replies `OK NUMBER`. An operation is `rough:DISC:TYPE:MM` or `finish:DISC:TYPE:MM`, and its disc has to be in the rack. |
| `DROP name` | Cancels a job, or clears away one that's done. |
| `RUSH name`, `UNRUSH name` | Marks a job that isn't done as rushed, or takes the mark off. Neither starts the mill. |
| `PLAN` | Lists what would happen after a `START` now, and changes nothing. |
| `START` | Starts the mill, and gives the skipped jobs another try. It stays on for jobs that come later. |
| `STOP` | Checks every cutter that has unchecked cuts, and stops the mill. |
| `WAIT seconds` | Waits up to that long for the mill to run out of work, and replies `idle`, `stopped` or `working`. |
| `REPORT` | Lists the jobs that were skipped or doubted, and the cutters to replace. |
| `JOBS`, `DISCS`, `CUTTERS` | List the jobs, the discs in the rack and the cutters in the mill. |
| `SCRAP [after]`, `LOG [after]` | List the next 1,000 scrapped cutters or events after that number. Cutters are numbered as they're loaded, so follow `LOG` to see what's newly scrapped. |

The details below follow a night from evening to morning, and end with lost replies and the limits.

### Materials and wear
Each millimeter that a cutter cuts costs it 1 point of life in `wax` or `pmma`, 2 in `zirconia`, 5 in `titanium` and 8 in `cocr`, which is cobalt-chrome.

### Jobs
The mill cuts jobs in the order that they came, unless some are rushed. `JOBS` gives each job one of four statuses:
- It's `queued` while it has operations left to cut.
- It's `unchecked` when they're all cut, but a cutter that cut one hasn't been checked since.
- It's `done` when they're all cut and checked.
- It's `skipped` if its turn came, and the cutters hadn't the life for all the rest of it. It then waits for the next `START` or its own `RUSH`, even if a cutter is loaded meanwhile.

A job keeps its name until it's dropped, even once it's done. Sending it again unchanged queues nothing, and gets `OK NUMBER repeat STATUS`, such as `OK 1 repeat done`. That's so even if its disc has been ejected, and it doesn't retry a job that was skipped. But if the disc's name has gone to another material, it's a different job, and gets `ERR taken`. **To order a remake,** send the job under a new name, or `DROP` the old one first.

### Rushing a job
Rushed jobs are cut before all others, in the order they were rushed, and their cutters are checked as soon as they're all cut. Rushing one again keeps its place, and gives it another try if it was skipped. An unrushed job goes back to its place by arrival, and behind the other rushed jobs if it's rushed again. The mark is saved, lasts until an `UNRUSH` or a `DROP`, and shows as `rush` at the end of the job's line in `JOBS`.

A rush never shortens the pass under way. A job that's overtaken keeps its cuts, but it's skipped if the rush uses up the life that it needed.

### Planning
A plan has `done NAME in H:MM:SS` or `skipped NAME short of TYPE` for each job that isn't done, in the order that the log would settle them, and ends with `idle in H:MM:SS`. Its times are the mill's working time from now, whatever `--speed` is, and include what's left of the step under way. It assumes that no cutter breaks, and that every unchecked cut is good. A full queue of the largest jobs takes about a second to plan, and the server carries on meanwhile.

### The pass under way
The mill books a whole pass as it begins, with its wear and its time on the mill's clock. The pass is then under way until that time has passed.
- A `STOP` or a restart finishes it without the wait, and it counts as cut.
- It doesn't count if a cutter that it used is removed, or its disc is renewed, while it's under way. The job goes back to that operation after the `REMOVE`, or to its first one on that disc after the `RENEW`, and is cut or skipped in its turn. The wear and the time stay spent, and the pass isn't counted as `doubted`.
- Whenever its job loses it, its real time ends at once, and the mill goes on to its next step. That also happens at a `DROP` of the job, and when a `RENEW`, or a breakage that a `REMOVE` finds, undoes the job's earlier work.

### Renewing a disc
A `RENEW` takes none of the mill's time, and doesn't start or stop the mill. The fresh blank isn't mounted, so its first pass costs a disc swap. Every job keeps its place and its rush mark, and a skipped job stays skipped. But a crown can't be begun in one blank and finished in another:
- A job that has been begun on that disc, and has more to cut there or a pass under way there, goes back to its first operation on the disc. `JOBS` shows it with fewer cuts, and what's in the old blank is waste.
- A job whose passes there are all over keeps its work, even if that's unchecked. If a breakage later costs it a cut in the old blank, all its work on that disc is cut again in the new one.

### Lost cuts in the log
The log names every job that loses cuts, and N is the first operation that it lost.
- A `RENEW` is logged as `renew DISC`. Right after that comes `recut JOB from operation N` for each job that lost cuts, in order of arrival.
- A `REMOVE` that costs a job its pass logs the same `recut` line, before the cutter's check.
- What a breakage costs is only logged as `doubt JOB from operation N`.

### Waiting for the mill
At most 256 `WAIT`s may be waiting at once. Another that would have to wait gets `ERR full` at once, and its connection stays open. One that's for 0 seconds, or finds the mill idle or stopped, is always answered. `WAIT`s also never get more than seven eighths of the server's connections, so that a `STOP` can get in. That only lowers the limit if the server has under 300 MB of memory, or far fewer than 1,024 open files.

### The report
The report says how the mill and its jobs stand, and then has three kinds of line for the technician. Ask for it before `START` to see what will be short tonight.
- `replace` names a pocket whose cutter broke or wore out.
- `low` names a cutter with under a tenth of its life left.
- `need` names a type of cutter that would run out during the work that's left, in the order it would be cut.

A type is needed if it would run out in any of three cases: as things stand after a `START`, as things stand on a running mill whose skipped jobs stay skipped, or once the other needs are met. Its line gives the wear of all that type's remaining work, including the skipped jobs', and its longest finishing pass. Adding one cutter with that life is enough, if nothing breaks. But it may be more life than one cutter can have, or no pocket may be free. The technician then has to split it or make room, and ask again.

### When a reply is lost
A write is on disk before its `OK`. After `ERR unsaved` nothing changed, but after `ERR unsure` or no reply it may have. It's safe to send a `JOB` or a `DISC` again. Sending a `RENEW` again counts as another blank, so look in `LOG` first.

### Limits
- The mill holds 1,000 discs, its last 100,000 events and 1,000 jobs, counting those that are done until they're dropped.
- It takes a million cutters over its life, counting the scrapped ones. After that every `LOAD` gets `ERR full`, and it works on with the cutters that it has.
- A job may have 32 operations, with at most 10 finishing passes for each type of cutter. One that needs more has to be split, or have passes merged.
- A name has up to 64 letters, digits, dots, dashes and underscores.

## What's proved and what's only tested
NOTES.md gives fifteen rules that must always hold, and each has an entry here under the same number. What's **proved** holds for every input, within the bounds in "Where the proofs stop" below. What's **tested** has only been tried on some inputs. `stet prove --thorough` checks the proofs, and `stet test --thorough --scripts` runs the tests.

Many of the tests use *random nights*, in which random requests are mixed with the mill's steps. An *auditor* reads the log of each. It follows the rules in its own way, and knows when each cutter really snapped.

A pass counts as cut from the moment that it begins, unless it's taken back. So a job can be reported done though a `STOP` or a restart ended one of its passes early.

### Rule 1: a finishing pass has the life that it needs
- **Proved:** A finishing pass is given to one cutter that has the life for all of it. Any pass uses cutters of the type that it names, and they lose just its wear, at the rates above. No cutter ever gets life back.
- **Only tested:** The mill chooses the most worn cutter that will do, and mounts the right disc.

### Rule 2: a breakage puts unchecked work in doubt
- **Proved:** A cut is unchecked until each cutter that made it has passed a check, and a check is never wrong. When a cutter is found broken, every job with an unchecked cut by it loses the first such cut and all its later cuts. The job keeps its earlier ones, unless that would leave it with more to cut in an old blank. No cutter leaves the mill with its cuts unchecked, and one is scrapped as broken exactly if it had snapped. Stopping the mill leaves no cut unchecked.
- **Also checked at each save:** No job keeps an unchecked cut by a cutter that's scrapped as broken.
- **Only tested:** `BREAK` and `--flawed` make cutters snap, and an ordinary job's check comes when it should. The auditor sees that the log names every job that loses cuts.

### Rule 3: every cutter is in exactly one place
- **Proved:** Every cutter that was ever loaded is either in the mill or on the scrap list, and not both, and none comes back from scrap. No cutter has two pockets, and the spindle's cutter has a pocket to go back to. An empty pocket takes a cutter until the mill has had its million.
- **Also checked at each save:** Every cutter is either in the mill or on the scrap list.
- **Only tested:** `CUTTERS` and `SCRAP` list them rightly. `slow/cutter_quota.py tmp/main` loads a million cutters into the built server, restarts it, and checks the refusal and the whole scrap list. It takes two minutes, so it's run by hand.

### Rule 4: a job that's done was cut soundly
- **Proved:** A job is cut one operation at a time, in order, and is done exactly when every operation is cut and checked. It's never done while it has a cut by a cutter that had snapped. A job that's done never changes, unless it's dropped. Every command but `STOP` either takes back the pass under way, or leaves its blank mounted and all its cutters in the mill.
- **Also checked at each save:** A job that's done never changes.
- **Only tested:** The server tells a `RENEW` or a `REMOVE` rightly which pass is under way, and a `REMOVE` takes back no more than it has to. The auditor sees that a pass is lost exactly when its blank or cutter comes out under it.

### Rule 5: a job is only skipped if it can't be finished
- **Proved:** When its turn comes, a job is skipped if there's no way at all for the mill's cutters to finish it, and otherwise gets its next cut. The choice of cutters always leaves a way to finish that job, though it may leave a later one short. A running mill only rests once every job is done or skipped. Until then each step is a cut, a skip or a check that's owed, and none can crash, unless a count overflows or the store refuses it.
- **Only tested:** `START` retries the skipped jobs, a stopped mill cuts nothing, and a night comes to an end. The auditor also follows jobs whose cutters have no life to spare.

### Rule 6: an accepted job isn't lost or queued twice
- **Proved:** A job that's accepted has just the operations that were asked for, on the materials of the discs in the rack. Sending it again succeeds and changes nothing, unless one of its discs now has another material. Its operations never change, and only its own `DROP` takes it away.
- **Also checked at each save:** No two jobs have one name.
- **Only tested:** Every good `JOB` is accepted while there's room, and is kept whatever fails. Simulations try crashes, power failures, full disks and clients that act at once. test/full_night.py runs a full queue of the largest jobs through the built server, and kills it partway.

### Rule 7: the reply to a `JOB` says whether it's new
- **Proved:** An accepted `JOB` gets a plain `OK NUMBER` if it queued a new job. Otherwise nothing changed, and the reply goes on with `repeat` and that job's status.
- **Only tested:** After a failure, sending the job again settles whether it was queued.

### Rule 8: the mill doesn't wait for a pass that no longer counts
- **Proved:** Each step says rightly which operation of which job it cut, and that cut waits on just the cutters that it wore.
- **Only tested:** The pass ends when the job loses that cut. Random requests are sent during a pass, which has to end at once if it no longer counts or the mill is stopped, and otherwise take its whole time.

### Rule 9: `WAIT`s can't keep out a `STOP`
- **Only tested:** Simulations fill all 256 places, and see that each is given up. test/crowded_waits.py crowds the built server with `WAIT`s whose clients hang up, reset or finish sending, under a limit of 1,024 open files, and then stops the mill.

### Rule 10: rushed jobs go first
- **Proved:** While any rushed job is queued, the mill only cuts or skips the first of them. While one is all cut and waits for a check, no job is cut or skipped.
- **Only tested:** `RUSH` and `UNRUSH` put jobs in the right order, the marks last, and the oldest of the ordinary jobs goes first. The auditor sees that each job is cut in its turn.

### Rule 11: a plan comes true
- **Only tested:** At points in random nights, the plan has to match the log of the rest of the night, to the second, up to any breakage.

### Rule 12: a plan changes nothing and gives nothing away
- **Proved:** The mill can make a copy of its cutters that hides every flaw and breakage.
- **Only tested:** `PLAN` uses that copy, and changes nothing. In random nights, the plan has to stay the same if every cutter is made to snap.

### Rule 13: a job's work on a disc is all in one blank
- **Proved:** Any disc in the rack can be renewed, and is then unmounted. No renewal lets a job finish in the new blank what it began in the old one. Every job keeps its number, its operations, its rush mark and any skip, and only one with more to cut on that disc, or with a pass under way there, loses cuts. Jobs that are done or don't use the disc are left alone, as are the cutters, the rack, the clock and whether the mill is running.
- **Only tested:** A renewal undoes no more of a job than it has to, and `EJECT` refuses a disc that a job still needs. The auditor sees that no job is split between blanks. test/full_night.py renews the disc under a full queue of unchecked jobs, and finds a breakage after a restart.

### Rule 14: the report foresees every skip
- **Only tested:** On random queues that leave no life to spare, no job is skipped for a cutter that the last report didn't ask for. That's tried with and without rushes, on a stopped and a running mill, and whether or not a `START` follows. In random nights, following the report has to finish every job.

### Rule 15: a full queue is planned within ten seconds
- **Only tested:** test/quick_plans.py has the built server plan full queues, with short and long names and any number of rushes, and again after a restart. test/full_night.py sees that other clients don't have to wait for a plan.

### Where the proofs stop
The proofs are about the mill's state and the reply to a `JOB`, and not about the lines that are read or sent. They trust the store that saves the state. Most assume that the state was sound to begin with. A new mill's is, and each change keeps it so, but data that's read from the disk is only partly checked for that.

A change isn't saved if it fails one of the checks at each save. It's proved that no change to a sound state fails those of rules 2, 3 and 4. The one of rule 6 is the store's own.

Everything else is only tested. That includes the parser, that each other command makes the right call on the state, the other replies and the listings, the log, the report, and the loop that keeps the mill stepping in real time.

## The code
The program is in src/.
- main.stet reads the options, talk.stet serves a connection, and runner.stet drives the mill in the background. Nothing else waits.
- protocol.stet parses a request, and commands.stet, queries.stet and report.stet answer it.
- state.stet has the saved state. Its parts rack.stet, job_queue.stet and cutters.stet change the discs, the jobs and the cutters. milling.stet has the mill's steps, and forecast.stet takes them on a copy for `PLAN`. job_indexes.stet finds jobs, and save_rules.stet has the checks at each save.
- magazine.stet has the pockets and the spindle, budget.stet chooses among duplicates, jobs.stet tracks what a job has cut and what's in doubt, and journal.stet keeps the log and the clock. The code calls a cutter's type its `kind`.
- safety.stet states the rules for the prover, and proofs/ has the lemmas. Neither is built into the program. `is_safe_change` is proved of every change to the saved state, including any that's added later. The other claims are on the functions that do the work, so rule 6 covers only `commands.run` and `State.step`, which make all of today's changes.

The tests are of three kinds.
- The .tests files beside the code work on a plain state, with no server. night.tests has the random nights and their auditor.
- Those in src/scenes/ run the whole server on a simulated network, disk and clock, with a file for each topic. Their helpers are in src/main.tests.
- The Python scripts in test/ and slow/ run the built server, and share the client in test/mill.py.
