# Reviews

## 2027-01-08, at bdbf392

**No bug found.** Tried on the built program:
- 60 random studies of 8 sittings each, with failures, time limits, retries, up to 40 jobs, signals, kills and changed tolerances. The seeds that ran, both tables, the bias warning and the exit code matched a separate model in Python, at 50%, 95% and 99.9999% confidence.
- Journals that were cut, zeroed, damaged, joined or linked, or replaced, removed or opened by a second process while in use. Input files with odd paths, and a link that was pointed elsewhere during a study.
- Simulators that ignore SIGTERM, print without end, stop themselves, or signal their group or their watcher. Also nohup, suspension, closed and full streams, too few file descriptors, and piped plans and journals.
- Seats with commas, quotes, controls and other scripts, read back from CSV. Odd numbers, huge time limits, and arguments that look like options or aren't UTF-8.
- Size: 500,000 retried seeds resume in 0.5 s, and 1,000 runs of 16,000 measurements take 12 s. With 300,000 measurements, nearly all within tolerance, a run that also prints 200 MB slows from 1.5 s to 11 s.

### For the owner to decide
Each of these was seen, and could hurt a user. None breaks a rule as it's written.

1. **Should a CSV file show that its study isn't sound?** With 20 of 25 runs failed, its one row says `ok` and the exit code is 0. The warning is only on standard error, and is lost if that's full. With 2 runs under `min-runs 5` the row also says `ok`, though the exit code is 1.
2. **Should a second study inside a journal be named as such?** Take a study of `A 125` (seeds 1 to 5, echo 1 s), and `cat` onto its journal one of `B 500` (seeds 6 to 10, echo 2 s). The program says "line 7 is damaged. Delete it, and its seed will be run again". That line is the second study's heading. Once it's deleted, `A 125` is "Precise" at 1.505 ± 0.378 under a tolerance of 5, with no warning.
3. **Should a lost run always be run again, as the messages promise?** It isn't if the runs before it are precise. Deleting seed 7's damaged line from 100 runs gave "6 counted, 0 failed, 93 waiting for seed 7" and "Precise". A torn retry also gets "it will be run again", but needs `--retry`. Zeros over the last 4 KiB dropped 53 of 100 runs: `run` spoke only of "the last run", and `report` said nothing.
4. **Should names be guarded against the spreadsheet?** A seat `=1+1` is written as it is, as the ticket asks. No real spreadsheet was tried.
5. **Should a study be tied to its environment too?** A simulator took its hall from a variable, which changed between sittings. Three runs at 1 s and two at 2 s gave "Precise" at 1.403 ± 0.682 under a tolerance of 5. README.md warns only of files that the plan doesn't name.

The owner has already accepted these limits, and they're as described:
- An edit to an input file that was undone before any run ended got the wrong hall's value counted.
- A run that was cut short counted when the program's signal came 0.3 s later. At 0.02 s it didn't.
- SIGKILL to both the program and a run's watcher left the run's child going.
- A progress line such as `A 125 tracing...` fails a run that goes on to print `A 125 1`.
