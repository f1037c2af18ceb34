# Reviews

## 2027-01-08, at bdbf392

**No bug found.** Tried on the built program:
- 60 random studies of 8 sittings each, with failures, time limits, retries, up to 40 jobs, signals, kills and changed tolerances. The seeds that ran, both tables, the bias warning and the exit code matched a separate model in Python, at 50%, 95% and 99.9999% confidence.
- Journals that were cut, zeroed, damaged, joined or linked, or replaced, removed or opened by a second process while in use. Input files with odd paths, and a link that was pointed elsewhere during a study.
- Simulators that ignore SIGTERM, print without end, stop themselves, or signal their group or their watcher. Also nohup, suspension, closed and full streams, too few file descriptors, and piped plans and journals.
- Seats with commas, quotes, controls and other scripts, read back from CSV. Odd numbers, huge time limits, and arguments that look like options or aren't UTF-8.
- Size: 500,000 retried seeds resume in 0.5 s, and 1,000 runs of 16,000 measurements take 12 s. With 300,000 measurements, nearly all within tolerance, a run that also prints 200 MB slows from 1.5 s to 11 s.

### For the owner to decide
Each of these was seen, and could hurt a user. None breaks a rule as it's written.

1. **Should a CSV file show that its study isn't sound?** With 20 of 25 runs failed, its one row says `ok` and the exit code is 0. The warning is only on standard error, and is lost if that's full. With 2 runs under `min-runs 5` the row also says `ok`, though the exit code is 1.
2. **Should a second study inside a journal be named as such?** Take a study of `A 125` (seeds 1 to 5, echo 1 s), and `cat` onto its journal one of `B 500` (seeds 6 to 10, echo 2 s). The program says "line 7 is damaged. Delete it, and its seed will be run again". That line is the second study's heading. Once it's deleted, `A 125` is "Precise" at 1.505 ± 0.378 under a tolerance of 5, with no warning.
3. **Should a lost run always be run again, as the messages promise?** It isn't if the runs before it are precise. Deleting seed 7's damaged line from 100 runs gave "6 counted, 0 failed, 93 waiting for seed 7" and "Precise". A torn retry also gets "it will be run again", but needs `--retry`. Zeros over the last 4 KiB dropped 53 of 100 runs: `run` spoke only of "the last run", and `report` said nothing.
4. **Should names be guarded against the spreadsheet?** A seat `=1+1` is written as it is, as the ticket asks. No real spreadsheet was tried.
5. **Should a study be tied to its environment too?** A simulator took its hall from a variable, which changed between sittings. Three runs at 1 s and two at 2 s gave "Precise" at 1.403 ± 0.682 under a tolerance of 5. README.md warns only of files that the plan doesn't name.

The owner has already accepted these limits, and they're as described:
- An edit to an input file that was undone before any run ended got the wrong hall's value counted.
- A run that was cut short counted when the program's signal came 0.3 s later. At 0.02 s it didn't.
- SIGKILL to both the program and a run's watcher left the run's child going.
- A progress line such as `A 125 tracing...` fails a run that goes on to print `A 125 1`.

## 2027-01-08, second review, at 94172f5

**No bug found.** This one looked where the first didn't, mostly on the release build:
- A shell on a terminal: Ctrl-C once, twice and through `tee`, Ctrl-\\, Ctrl-S, Ctrl-Z and then `bg` or `kill`, closing the terminal, and simulators that use it.
- Suspending every process at once, as a batch system does. Nine kinds of signal, sent to the program or to all of its processes. Starting with signals ignored or blocked. Runs that end while the program is held past their time limit or the time budget.
- Simulators that print values on SIGTERM, close their output, print through a late helper, sit behind `timeout` or `setsid`, are rewritten during a study, or are themselves a study.
- 281 errors injected into the main thread's system calls, one for each resumed study, and a limit on file size. No saved run was lost. An error injected into the reading of a run's pipe failed that run, and a thread that couldn't start gave a clear message but exit code 102.
- Journals that are hard-linked, have a 255-byte name, get the report appended, or are a folder, a pipe or the plan.
- 3,000 error messages of odd bytes, and values from 5e-324 to 1e300. Each gave the same report once read back from the journal. Plans with odd line ends, spaces and encodings.
- Size: 1,000 jobs keep to their time limits and the time budget. With a 300 MB input file, 200 runs at once take 10 s. With 20,000 input files, 8 runs take 3 s.

### For the owner to decide
Each of these was seen, and could hurt a user. None breaks a rule as it's written. The first review's five are still open.

6. **Should the user be told that the simulator gets no standard input?** With `2` in the file `hall`, `run … sh -c 'read a; echo A 125 ${a:-1}.0$0' {seed} < hall` read nothing and used its default hall. It was "Precise" at 1.0200 ± 0.0248 with no warning, though that hall's mean is 2.02. Neither README.md nor NOTES.md says so. A hall that's passed as `/dev/fd/7` doesn't arrive either, but those runs fail.
7. **Should a bare carriage return in a plan end a line, or be refused?** It does end one in the simulator's output. The plan `A 125 5 # front\rB 125 0.1\rmin-runs 20\r` is read as one measurement and a long comment. With each value equal to its seed, it was "Precise" after 10 runs, with no row for B and exit code 0. With line feeds, B is too wide and the exit code is 1. Without the comment the plan is refused, and CRLF works.
8. **Should README.md or the verdict say that "95% confidence" is too hopeful?** Only NOTES.md does, and its figures are right. In 1,000 studies of exponential values with a mean of 1 and a tolerance of 0.4, 113 intervals missed the true mean, and 102 of those were too low. With `min-runs 2`, 227 missed.
9. **Should a run's time limit include waiting for this program to read its output?** It reads about 200 MB a second over all jobs. With `--jobs 32 --timeout 5s`, all 32 runs that each printed 75 MB "ran out of time". With one job all counted, and all 32 print that much into `cat` in 0.3 s.
10. **Should a command say that chosen seeds were left untried?** Seed 1 outlasted `--max-time`, and seed 2 would have succeeded at once. Three sittings of `--retry all --max-time 1s` each tried only seed 1, and exited with 0. Seed 2 kept its old "exit code 1", which reads as if it had failed again. Also, `--retry 1 --retry 2` tries only seed 2, without a word.
11. **Should `report` say that an input file has changed?** After the hall was edited, it gave the old hall's table, "Precise" and exit code 0. NOTES.md says that it reads no input file, but it's README.md's way to make the spreadsheet.

These limits are as README.md and NOTES.md describe them:
- A run of 2.6 s counted under a limit of 1.5 s, while Ctrl-S held the terminal.
- A seat named `#1` is a comment, so the study is "Precise" without it.
- A value that's 90 on every 20th seed and otherwise 1 was "Precise" after 3 runs, with the warning that nothing varied.
- Possible bias is 0 when the only failure follows an unfinished seed.
- A value on a line of 70,000 bytes is missing, and two seats that differ only in a control character get the same name in the table.
