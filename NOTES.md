# Notes

## Open questions about the spec
None.

## Rules that must always hold
1. A seed that has succeeded is never run again, and no seed is counted twice, however often I retry or interrupt.
2. A run that fails, or lacks any measurement, adds nothing to any mean, and its seed is listed as failed. A seed leaves that list only when a try of it has succeeded and been saved.
3. I'm never told that a study is precise before the minimum run count, or while any interval is too wide.
4. If any seed's latest saved try failed, I'm warned that the answer may be biased.
5. An interruption never loses a run that was saved, and never turns an unfinished run into a failed one.
6. Quick runs don't crowd out slow ones: a run counts only once every earlier seed has finished, even if by failing.
7. A run that passes its time limit is stopped, and no simulator process outlives the program.
8. Unless it's interrupted or something goes wrong, a study ends only when it's precise or its budget has ended.
9. A run that a shutdown cut short is neither counted nor failed, if the program gets the signal within 0.1 s.
10. No run is saved if a named input file differed, when the run ended, from what the study began with.
11. Unless it's interrupted, `--max-time` ends or something goes wrong, a command with `--retry` ends only once every chosen seed has been tried.
12. With `--csv`, a spreadsheet reads back just one row of seven cells for each measurement, with the same numbers as the ordinary table.
13. `--csv` never changes which runs are done, what's saved, or the exit code.
14. While its heading is whole, a second study in a journal is never counted, dropped or called damage.
15. A plan means the same whichever line ends it has.
16. `report` warns me whenever a named input file differs or can't be read.

## Other rules
- Fresh seeds are those that the study hasn't used, in order, so that any run can be repeated by hand. That relies on the simulator giving independent results for neighboring seeds.
- A simulator that takes its seed or prints its values in another way than README.md gives needs a small script around it.
- The confidence is for each interval by itself. To have all of 100 intervals hold at once at 95%, ask for 99.95%.
- A study stops as soon as it looks precise, so its intervals miss more often than the confidence says. In a model at 95%, 5 to 7% missed with normal values and 10 to 14% with skewed (exponential) ones, or up to 11% and 25% with `min-runs 2`.
- Failed runs don't keep a study from being precise. The verdict says that runs failed, but the exit code is 0, however many did.
- A plan line whose first word is a setting's name is never a measurement, and is refused with its number if it's malformed. A seat may have a longer name, such as `confidence2`.
- Input files go by their paths as the plan spells them, so `./a` isn't `a`. Each has to be a regular file, or a link to one. A folder, a pipe or a device counts as unreadable.
- The input files are read whole as soon as a run is seen to end, and once more when the study ends, unless a signal ended it. So an edit stops nothing until the next run ends, and one that's undone between a run's end and that reading is missed, despite rule 10. Runs that had passed their reading are still saved, and no table is printed.
- `report` reads every input file whole before it prints anything, and gives its warnings even if the table can't be written. It refuses a plan with another set of paths. A journal from before there were input files is a study that names none.
- A run also fails if it prints a requested measurement twice, or follows its seat and band with anything but one number of size at most 1e300. Lines of over 64 KiB are ignored, and so is one byte-order mark at the very start of the output.
- A list for `--retry` has only digits and single commas, so an empty one, a sign or a space is refused. If it names seeds that have no saved run, all of those are named, and a study that didn't exist isn't begun.
- Once every retry has started, spare jobs take fresh seeds if the study isn't precise. If it then becomes precise, those go on until the last retry is saved, since a retry may widen an interval again.
- The forecast leaves out the retries that are still to come, and the time of any try that a later one replaced. The exit code doesn't say whether `--max-time` left some untried. Those are named only with a report, so not after SIGKILL, trouble that exits with 2, or a signal that comes while the program is still opening the study.
- A recovered seed is listed as such even while it waits for an earlier seed.
- A run that's stopped gets SIGTERM, and SIGKILL two seconds later. One that leaves a process running for over a second after it exits fails, and that process is killed.
- Each run is watched by a process named stet-exec. If SIGKILL ends both that and the program, the processes that the run started are left running, despite rule 7.
- Time limits are checked after each run that's started or saved, and while the input files are being read, so a stop can be late by one such step. The time budget also waits for a reading that's under way. A run that has ended by then isn't failed for it.
- When the program is held up, as by Ctrl-Z, a stalled disk or a standard error that nobody reads, only the first half second counts toward a run's time limit. All of it counts toward `--max-time`. So during Ctrl-Z nothing stops a run, and one that goes over its limit then may count.
- Runs that are in progress when the study is precise with no retry left, the time budget ends or a signal arrives are stopped and not saved. Their seeds are used on resuming, though a failed one needs `--retry` again. Runs that had already ended are still saved, except after a signal.
- A shutdown may reach the simulator first, so a run is saved only if no signal follows within 0.1 s, whether it succeeded or failed. Its job is idle for that long. If the signal comes later, the run is taken as it ended, despite rule 5.
- With several jobs, a study may count some more runs than it needed, since all the runs that were waiting for a slow one count when it ends. So do any that ended at about the same time, and if those widen an interval again, the study goes on.
- Possible bias leaves out the runs after an unfinished seed, as the means do. So it's 0 if every failure is among those.
- After SIGINT, SIGTERM or SIGHUP the program prints the table so far, and then ends by that signal. One that comes while `run` is printing its report gives that a second to finish.
- A simulator that can't be started ends the program with 2, and uses up no seed. The runs in progress are stopped at once, and done again on resuming. Those that were waiting out their 0.1 s are still saved.
- A command with no `{seed}` is refused.
- Once two runs have counted, a warning names the first measurement that has never varied, by character order of `SEAT BAND`, and says how many more haven't. If none has varied, it says to check the seed instead. Neither changes the verdict or the exit code.
- Resuming replaces the journal with a fresh copy, so it needs room for one, and the right to write in its folder.
- Only one process runs a study at a time, and a second is refused at once.
- A torn last line of the journal is dropped, and its seed is run again. If that line, or one that's deleted by hand, was a retry, the seed is failed for its old reason, and is run again only with `--retry`. Any damage to the last line alone looks the same, and is treated the same, unless the line holds a whole heading. So does an end that was cut off or overwritten with zeros, however many runs it held. Other damage, two runs on one line or another run for a seed after its success is refused with the first such line's number, and the file isn't changed. That includes two broken lines at the end, even if a power cut made them from one run, and they then have to be deleted by hand. A file that isn't a journal, even an empty one, is left alone.
- A heading is whole if its checksum matches, whatever else is on its line. A second study is named only if no earlier line is faulty, and the plan fits the first study. If it's joined to the first study's own heading, it's named as line 1.
- A tolerance that would take over a trillion runs, such as a percentage of a mean of 0, is shown as out of reach. The study still goes on to its budget.
- With `--csv`, standard output is only the values, so all that follows the ordinary table goes to standard error, which keeps rules 2 and 4. If that can't be written, it's lost, and the exit code stays the same.
- Both forms of the table show a control character in a seat's or a band's name as U+FFFD, and leave out the invisible marks U+200E, U+200F and U+061C.
