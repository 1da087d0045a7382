# Notes

## Rules that must always hold
README.md explains the words, and says how each of these is checked.

1. A finishing pass never starts on a cutter with too little life left to complete it.
2. After a breakage, everything cut since that tool's last good check is treated as doubtful. That means its own unchecked cuts, in any job, and the later operations of those jobs, whichever cutter cut them. Other cutters' work on other jobs stands.
3. Every cutter is always in exactly one pocket, the spindle or the scrap list.
4. A job that's reported done was cut whole and in order, by cutters that hadn't broken, and no pass's blank or cutter came out while it was under way.
5. A job is skipped only if the cutters in the mill can't finish it, and it doesn't hold up the others.
6. A job that the mill has accepted isn't lost or queued twice, even if the power fails.
7. The reply to a `JOB` always says whether it queued new work. Only `ERR unsure` can't, and sending the job again settles it.
8. The mill never keeps jobs waiting for a pass that no longer counts.
9. With 1,024 open files or more, `WAIT`s never keep anyone from stopping the mill.
10. No pass of an ordinary job begins while a rushed job is queued or unchecked.
11. If `START` follows a `PLAN`, and no cutter turns out broken and nothing else is changed, every job ends as planned, at the planned time.
12. `PLAN` changes nothing, and never gives away a flaw or a breakage that the mill hasn't found.
13. A job that's reported done had all its operations on one disc cut in the same blank, and after a `RENEW` the old blank is never cut again. A `RENEW` leaves alone every job that's done or doesn't use that disc. No job has to be sent again, and none loses its place in the order or its rush mark.
14. If nothing breaks or changes, no job is newly skipped for a type that the last report didn't ask for, whether or not a `START` follows at once.
15. A full queue is planned within ten seconds, whatever its names and rush marks, and after a restart too.

## Other rules
These are the rules that neither SPEC.md nor README.md gives.

### The queue
- A recut keeps its job's place. Jobs aren't regrouped to save disc swaps.
- `RUSH` and `UNRUSH` aren't logged.
- Morning has no hour. The mill works until its queue is empty or it's stopped, and never skips a job for lack of time.
- The mill never judges that a disc is full, so a recut needs only cutters and time.

### Choosing cutters
- Wear is budgeted one job at a time, and no life is held back for a later job. So a job may be skipped though the whole queue could have fit. Being skipped partway costs it none of its good cuts.
- A finishing pass takes the most worn cutter that leaves enough for the rest of its job, and the lowest pocket in a tie. Before a roughing pass, life is held for the job's later finishing passes in the same way, and the roughing takes what's spare, from the most worn cutter first. So it may pass over a worn cutter that's held for finishing. No cutter is run past its life.

### Checks
- Cutters only break while they cut. One is scrapped at once if a check finds it broken or with no life left.
- Besides `--check-every`, a cutter that has cut is checked when it wears out, when the queue is empty, and when a rushed job that's all cut waits on it, even one that was only rushed afterward. Of those that are due, the spindle's goes first, and then the lowest pocket's. If a rushed job's cutter is found broken, the recut comes next, and its other cutters are due again once that's cut.

### Lost cuts
- The disc swap and the tool changes that lead into a pass count as part of it. A roughing pass that's shared is lost with any of its cutters, even one whose share is over or hasn't begun.
- A job that goes back at a `RENEW` does so even if it's skipped, and loses its later cuts on other discs too. If that splits its work on another disc that was renewed, it goes back to the start of that. The wear stays spent.
- `doubted` counts all the cuts that a breakage costs a job, including those that go because they're in an old blank, and none that a `RENEW` costs it. If a cutter that's removed during its pass is then found broken, only its earlier cuts count.

### Time
- The mill's clock counts only working time. A disc swap takes 45 s, a tool change 15 s and a check 20 s. It cuts 3,000 mm a minute in wax, 2,000 in PMMA, 1,200 in zirconia, 600 in titanium and 400 in cobalt-chrome.
- Like a pass, a check is saved and shown as it begins, and a `STOP` or a restart cuts its time short. The checks that `STOP` and `REMOVE` make take no real time.

### What's listed
- `CUTTERS` shows the spindle as the log last left it, even during a pass. So once a `REMOVE` has checked another cutter, the one that's still cutting is shown in its pocket, and removing it costs its job the pass.
- The report's `need` lines come in the order that the mill would first use their types after a `START`.
- `PLAN` goes by the statuses that `JOBS` shows, so a job whose last check has begun is done, and has no line. During the night's last check it says `idle in 0:00:00`, so that it agrees with `WAIT` and `REPORT`. Once there's a job to plan, it counts the rest of that check.

### Connections
- A `WAIT` whose client has hung up keeps its place until its time is up or the mill rests, since that looks the same as a client that has only finished sending. A connection that's reset gives it up at once.
- A connection that's silent for ten minutes is closed. Once it has sent a request, it isn't closed sooner to make room. So silent clients can take every connection, and keep out a `STOP`.
