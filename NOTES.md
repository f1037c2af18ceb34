# Notes

## Open questions about the spec
- **What does the simulator print, and how does it get its seed?** The spec doesn't say. It gets the seed in place of `{seed}` in its arguments, and prints a line `SEAT BAND VALUE` for each measurement. A simulator with another format needs a small script around it.
- **Is the confidence for each interval, or for all of them together?** For each. At 95%, expect about one mean in twenty to lie outside its interval, and slightly more because a study stops as soon as it looks precise. Someone who wants all of 100 intervals to hold at once can ask for 99.95%.
- **Should failed runs stop precision from being claimed?** They don't, since the spec only asks for a warning. The verdict itself says that runs failed, but the exit code is still 0.
- **Does "fresh seeds" mean random ones?** Here it means seeds that the study hasn't used: 1, 2, 3 and so on, so that any run can be repeated by hand. That relies on the simulator giving independent results for neighboring seeds.

## Rules that must always hold
1. No seed is counted twice, even after a restart.
2. A run that fails, or lacks any measurement, adds nothing to any mean and is listed as failed.
3. I'm never told that a study is precise before the minimum run count, or while any interval is too wide.
4. If any run failed, I'm warned that the answer may be biased.
5. An interruption never loses a run that was saved, and never turns an unfinished run into a failed one.
6. Quick runs don't crowd out slow ones: a run counts only once every earlier seed has finished.
7. No simulator process outlives its time limit or the program.
