# Notes

## Rules that must always hold
The limits in README.md say where rules 5, 9 and 11 stop short.

1. A seed that has succeeded is never run again, and no seed is counted twice, however often I retry or interrupt.
2. A run that fails, or lacks any measurement, adds nothing to any mean, and its seed is listed as failed. A seed leaves that list only when a try of it has succeeded and been saved.
3. I'm never told that a study is precise before the minimum run count, or while any interval is too wide.
4. If any seed's latest saved try failed, I'm warned that the answer may be biased.
5. An interruption never loses a run that was saved, and a run that it cuts short is neither counted nor failed, even if a shutdown reaches the simulator first.
6. Quick runs don't crowd out slow ones: a run counts only once every earlier seed has finished, even if by failing.
7. A run that passes its time limit is stopped, and no simulator process outlives the program.
8. Unless it's interrupted, `--max-time` ends or something goes wrong, `run` ends only once every seed that `--retry` chose has been tried, and the study is precise or has used up `--max-runs`.
9. No run is saved if a named input file differed, when the run ended, from what the study began with. `report` warns me whenever one differs or can't be read.
10. `--csv` never changes which runs are done, what's saved, or the exit code. A spreadsheet reads back just one row of seven cells for each measurement, with the same numbers as the ordinary table.
11. While its heading is whole, a second study in a journal is never counted, dropped or called damage.
12. A plan means the same whether its lines end with a line feed, a carriage return or the pair.

## Other rules

### The command and the plan
- A command with no `{seed}` is refused.
- A plan line whose first word is a setting's name is never a measurement, and is refused with its number if it's malformed. A seat may have a longer name, such as `confidence2`.
- Input files go by their paths as the plan spells them, so `./a` isn't `a`. Each has to be a regular file, or a link to one. A folder, a pipe or a device counts as unreadable.
- `report` refuses a plan that the study couldn't be resumed with.
- A list for `--retry` has only digits and single commas, so an empty one, a sign or a space is refused. If it names seeds that have no saved run, all of those are named, and a study that didn't exist isn't begun.

### Runs
- Fresh seeds are those that the study hasn't used, in order, so that any run can be repeated by hand.
- A run fails if it prints a requested measurement twice, or follows its seat and band with anything but one number of size at most 1e300. Lines of over 64 KiB are ignored, and so is one byte-order mark at the very start of the output.
- A run that's stopped gets SIGTERM, and SIGKILL two seconds later. One that leaves a process running for over a second after it exits fails, and that process is killed.
- Each run is watched by a process named stet-exec. If SIGKILL ends both that and the program, the processes that the run started are left running, despite rule 7.
- Time limits are checked after each run that's started or saved, and while the input files are being read, so a stop can be late by one such step. `--max-time` also waits for a reading that's under way. A run that has ended by then isn't failed for it.
- When the program is held up, as by Ctrl-Z, a stalled disk or a standard error that nobody reads, only the first half second counts toward a run's time limit. All of it counts toward `--max-time`. So during Ctrl-Z nothing stops a run, and one that goes over its limit then may count.
- Once every retry has started, spare jobs take fresh seeds if the study isn't precise. If it then becomes precise, those go on until the last retry is saved, since a retry may widen an interval again.

### Stopping
- All the runs that were waiting for a slow one count when it ends. So do any that ended at about the same time, and if those widen an interval again, the study goes on.
- When `run` ends, the runs in progress are stopped and not saved. Their seeds are used on resuming, though a failed one needs `--retry` again. Runs that had already ended and passed the check of the input files are still saved, except after a signal or trouble with the journal.
- A simulator that can't be started ends the program at once with 2, and uses up no seed.
- After SIGINT, SIGTERM or SIGHUP, `run` prints the report so far, and then ends by that signal. One that comes while it's printing gives the report a second to finish.

### The report
- The forecast leaves out the retries that are still to come, and the time of any try that a later one replaced.
- A tolerance that would take over a trillion runs, such as a percentage of a mean of 0, is shown as out of reach. The study still goes on to its budget.
- Possible bias leaves out the runs after an unfinished seed, as the means do. So it's 0 if every failure is among those.
- A recovered seed is listed as such even while it waits for an earlier seed.
- The exit code doesn't say whether chosen seeds were left untried. Those are named only with a report, so not after SIGKILL, trouble that exits with 2, or a signal that comes while the program is still opening the study.
- Once two runs have counted, a warning names the first measurement that has never varied, by character order of `SEAT BAND`, and says how many more haven't. If none has varied, it says to check the seed instead. Neither changes the verdict or the exit code.
- The warnings about input files and untried seeds are given even if the table can't be written. Whatever can't be written to standard error is lost, and doesn't affect the exit code.
- Both forms of the table show a control character in a seat's or a band's name as U+FFFD, and leave out the invisible marks U+200E, U+200F and U+061C.

### The journal
- Only one process runs a study at a time, and a second is refused at once.
- Resuming replaces the journal with a fresh copy, so it needs room for one, and the right to write in its folder.
- Any damage to the last line alone is taken for a tear, unless the line holds a whole heading. So is an end that was cut off. If a retry's line is torn or deleted, its seed is failed for its old reason.
- Other damage, two runs on one line or another run for a seed after its success is refused with the first such line's number, and the file isn't changed. That includes two broken lines at the end, even if a power cut made them from one run, and they then have to be deleted by hand. A file that isn't a journal, even an empty one, is left alone.
- A heading is whole if its checksum matches, whatever else is on its line. A second study is named only if no earlier line is faulty, and the plan fits the first study. If it's joined to the first study's own heading, it's named as line 1.
