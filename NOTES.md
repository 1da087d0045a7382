# Notes

## Open questions
- **Whose cuts does a breakage put in doubt?** SPEC.md says "everything cut since that tool's last good check". This is read as everything *that tool* cut, in any job, and every later operation of those jobs, whichever cutter cut it. Other cutters' work on other jobs stands. If it meant all work by all cutters, an idle spare could undo a whole night.
- **May a roughing pass change cutters partway?** SPEC.md only demands enough life for a finishing pass. Here a roughing pass may use up one cutter and go on with a duplicate. Neither is checked until the operation is over.
- **When is morning?** SPEC.md gives no hour. The mill works until its queue is empty or it's stopped, and never skips a job for lack of time.

## Rules that must always hold
1. A finishing pass never starts on a cutter with too little life left to complete it.
2. After a breakage, everything cut since that tool's last good check is treated as doubtful.
3. Every cutter is always in exactly one pocket, the spindle or the scrap list.
4. A job that's reported done was cut whole and in order, by cutters that hadn't broken.
5. A job is skipped only if the cutters in the mill can't finish it, and it doesn't hold up the others.
6. A job that the mill has accepted isn't lost or queued twice, even if the power fails.
