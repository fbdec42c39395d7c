# Notes

## Open questions
- The spec doesn't say how an exercise states its promise. Here the teacher writes a small text file.
- The spec doesn't say what to report when a failure won't reproduce. It can't be called a failure,
  and a pass would mislead, so there is a third verdict, UNSURE.

## Rules that must always hold
1. I'm told that my program failed only after that same schedule has failed again in a fresh folder.
2. My copy is never called deadlocked while it waits for a lock that a paused copy holds.
3. A pass says exactly how many schedules were tried, and none of them went wrong.
4. Copies are killed only at checkpoints, and no more often than the exercise allows.
5. The shortened schedule shows the same failure, and is never longer than the one that was found.
6. The examiner leaves no process and no scratch folder behind.
