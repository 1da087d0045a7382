# Notes

## Rules that must always hold
1. A finishing pass never starts on a cutter with too little life left to complete it.
2. After a breakage, everything cut since that tool's last good check is treated as doubtful. That means its own unchecked cuts, in any job, and the later operations of those jobs, whichever cutter cut them. Other cutters' work on other jobs stands.
3. Every cutter is always in exactly one pocket, the spindle or the scrap list.
4. A job that's reported done was cut whole and in order, by cutters that hadn't broken. All its operations on one disc were cut in the same blank, and no pass's blank or cutter came out while it was under way.
5. A job is skipped only if the cutters in the mill can't finish it, and it doesn't hold up the others.
6. A job that the mill has accepted isn't lost or queued twice, even if the power fails.
7. The reply to a `JOB` always says whether it queued new work. Only `ERR unsure` can't, and sending the job again settles it.
8. The mill never keeps jobs waiting for a pass that no longer counts.
9. With 1,024 open files or more, `WAIT`s never keep anyone from stopping the mill.
10. No pass of an ordinary job begins while a rushed job is queued or unchecked.
11. If `START` follows a `PLAN`, and no cutter turns out broken and nothing else is changed, every job ends as planned, at the planned time.
12. `PLAN` changes nothing, and never gives away a flaw or a breakage that the mill hasn't found.
13. After a `RENEW`, the old blank is never cut again. No job has to be sent again, and none loses its place in the order or its rush mark.
14. `RENEW` leaves alone every job that's done, and every job that doesn't use that disc.
15. If nothing breaks or changes, no job is newly skipped for a type that the last report didn't ask for, whether or not a `START` follows at once.
16. A full queue is planned within ten seconds, whatever its names and rush marks, and after a restart too.

## Other rules
- Rushed jobs are cut first, in the order they were rushed, and then the others in the order they came. A recut keeps its job's place. Jobs aren't regrouped to save disc swaps.
- A job that's unrushed and then rushed again goes behind the other rushed jobs. `UNRUSH` doesn't retry a skipped job, and neither command is logged.
- Wear is budgeted one job at a time, and no life is held back for a later job. So a job may be skipped though the whole queue could have fit, and the report warns of it.
- A roughing pass may use up one cutter and go on with a duplicate. Neither is checked until the operation is over.
- Morning has no hour. The mill works until its queue is empty or it's stopped, and never skips a job for lack of time.
- A job may have ten finishing passes for each cutter type, so one that needs more has to be split or have passes merged.
- Everyone who can connect is trusted, and may drop a job, `BREAK` a cutter or use up the million cutters.
- A job isn't begun, or continued, unless the cutters have the life for all the rest of it. Being skipped partway costs it none of its good cuts.
- A skipped job waits for the next `START` or its own `RUSH`, even if a cutter is loaded meanwhile.
- A finishing pass takes the most worn cutter that leaves enough for the rest of its job, and the lowest pocket in a tie. Before a roughing pass, life is held for the job's later finishing passes in the same way, and the roughing takes what's spare, from the most worn cutter first. So it may pass over a worn cutter that's held for finishing. No cutter is run past its life.
- Besides `--check-every`, a cutter that has cut is checked when it wears out, when the queue is empty, and when a rushed job that's all cut waits on it. Of those that are due, the spindle's goes first, and then the lowest pocket's. A cutter is scrapped at once if it's broken or has no life left.
- Rushing a job that's already all cut makes its cutters due too. If one of them is found broken, the recut comes next, and the others are due again once that's cut.
- `CUTTERS` shows the spindle as the log last left it, even during a pass. So once a `REMOVE` has checked another cutter, the one that's still cutting is shown in its pocket, and removing it costs its job the pass.
- Cutters only break while they cut, and a check is never wrong.
- The mill never judges that a disc is full, so a recut needs only cutters and time.
- A job that was begun in a blank, and has more to cut on that disc or a pass under way there, goes back to its first operation on the disc at a `RENEW`, even if it's skipped. Its later cuts on other discs go too, and if that splits its work on another disc that was renewed, it goes back to the start of that. None of this is counted as `doubted`, and the wear stays spent.
- A job whose passes on a renewed disc are all over keeps its cuts, even unchecked ones. If a breakage then costs it one in the old blank, it goes back to its first operation on that disc, and all that it loses counts as `doubted`.
- Each step is saved and shown as it begins, and its time passes afterward. A `STOP` or a restart cuts that time short, but never leaves an operation half cut. The checks that `STOP` and `REMOVE` make take no real time.
- The disc swap and the tool changes that lead into a pass count as part of it. A roughing pass that's shared is lost with any of its cutters, even one whose share is over or hasn't begun.
- If a cutter that's removed during its pass is then found broken, only its earlier cuts count as `doubted`.
- The mill's clock counts only working time. A disc swap takes 45 s, a tool change 15 s and a check 20 s. It cuts 3,000 mm a minute in wax, 2,000 in PMMA, 1,200 in zirconia, 600 in titanium and 400 in cobalt-chrome.
- A job keeps its name and its place among the 1,000 until it's dropped, even once it's done. Sending it again unchanged is a repeat, even if its disc has been ejected, and doesn't retry it if it was skipped. If that disc's name has gone to another material, it's a different job, and gets `ERR taken`.
- The quota of a million cutters counts scrapped ones too. After it, every `LOAD` gets `ERR full`, and the mill works on with the cutters that it has.
- A `need` in the report may be for more life than one cutter can have, or come when no pocket is free. The technician then has to split it or make room, and ask again.
- The report's `need` lines come in the order that the mill would first use their types after a `START`.
- `PLAN` goes by the statuses that `JOBS` shows, so a job whose last check has begun is done, and has no line. Its times count from when it was asked.
- During the night's last check, `PLAN` says `idle in 0:00:00`, so that it agrees with `WAIT` and `REPORT`. Once there's a job to plan, it counts the rest of that check.
- A `WAIT` whose client has hung up keeps its place until its time is up or the mill rests, since that looks the same as a client that has only finished sending. A connection that's reset gives it up at once.
- A connection that's silent for ten minutes is closed. Once it has sent a request, it isn't closed sooner to make room, since everyone who can connect is trusted. So silent clients can take every connection, and keep out a `STOP`.
