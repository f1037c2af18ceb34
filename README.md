# precise

Reruns a randomized simulation with fresh seeds until every requested measurement is precise enough, and warns when failed runs could bias the answer. It's for Linux.

## Try it

Build it with `stet release -o out/precise`. The toy hall in demo/ needs Python 3.

    out/precise run --plan demo/hall.plan --journal hall.runs --jobs 4 demo/hall.py {seed}

It shows a forecast as it goes, and ends with a table that has the hardest measurement first:

    Seat     Band      Mean      +/-  Tolerance  Runs needed  Interval  Possible bias
    balcony  125Hz   2.4309   0.0297       0.03           85  ok        0.00413
    balcony  4kHz    1.3991   0.0184         2%           39  ok        0.00363
    ...

    Failed runs:
      seed 31: exit code 1 (a ray escaped through the mesh)

    Warning: failed runs could bias the answer.
      ...

    Runs: 86 counted, 1 failed.
    Most work: balcony 125Hz.
    Precise: every interval is within its tolerance at 95% confidence, but failed runs may bias it.

Each finished run is saved in the journal. After Ctrl-C, a kill or a power cut, give the same command again to resume. To see the table without running anything, even while a study is going:

    out/precise report --plan demo/hall.plan --journal hall.runs

A journal holds one study, and begins with its heading. If another study is joined onto it, `run` and `report` name the line where that one starts, and leave the file alone. **A second heading that's damaged or has been deleted isn't recognized.** A damaged one is treated like any damaged line, and once it's gone, the other study's runs may count as this one's.

The exit code is 0 if the study is precise, 1 if it isn't yet, and 2 if something went wrong.

A shutdown may reach the simulator before this program, so a run is saved only if no signal follows within 0.1 s of its end. That adds 0.1 s to each run. **If the signal comes later than that,** a run that was cut short is counted or failed like any other.

## Your own study

**The simulator** and its arguments come last, with `{seed}` wherever the seed goes. It has to print a line `SEAT BAND VALUE` for each measurement, and exit with 0. Other lines are ignored.

**The plan** has a line `SEAT BAND TOLERANCE` for each measurement. The tolerance is how far the interval (Student's t) may reach on each side of the mean: an amount such as `0.03`, or a share of the mean such as `2%`. A word that starts with `#` begins a comment. A line may end with a line feed, a carriage return or the pair. These lines are optional:

| Line | Default | |
|-|-|-|
| `min-runs 20` | 10 | Runs that have to count before the study can be precise. At least 2 |
| `confidence 99%` | 95% | For each interval by itself, from 50% to 99.9999% |
| `first-seed 5000` | 1 | The seeds go up from here |
| `input-file main hall.txt` | none | A file that has to stay the same. Give a line for each. The path is the rest of the line, and is relative to the folder that you run in |

**The options** go before the simulator. One that takes a value is refused if it's given twice, in `report` too.

| Option | Default | |
|-|-|-|
| `--timeout 30s` | 10m | The time limit for each run |
| `--max-runs 200` | 1000 | The budget of seeds for the whole study, including failed ones. Retries use none of it |
| `--max-time 8h` | none | The budget of time, which starts again when you resume |
| `--jobs 4` | 1 | How many runs to do at once |
| `--retry timed-out` | none | Failed seeds to try again, as below |
| `--csv` | off | Print the table for a spreadsheet, as below. `report` takes it too |

When you resume, you may change the options, the tolerances, the confidence and the minimum. A change to the command, the list of measurements, the set of input files or the first seed is refused.

A study belongs to what its input files held when it began, whatever their dates. They're read when `run` starts, whenever a run ends, and at the end, so large ones slow a study down. If one differs or can't be read, that run isn't saved, the others are stopped, and the program names the file and exits with 2. Put the old contents back to resume with the same seeds. These go unnoticed:
- **An edit that's undone before any run ends,** even if a run read it.
- An edit that's undone between a run's end and the reading. That's usually a moment, but it's longer with large files or after Ctrl-Z.
- A change to a file that the plan doesn't name. So name the simulator too, if you may edit it.

`report` still prints the table of a study whose input files have changed, with the same exit code. It reads them too, so use it in the folder that you ran in. After the report, it warns on standard error of each one that differs or can't be read:

    Warning: hall.txt has changed since this study began, so this table is for its old contents.

In the table, *Runs needed* is how many runs that measurement's tolerance takes, going by how its values have varied. *Possible bias* is how far the mean would move if the failed runs had all given the most extreme value seen. It's a guide and not a bound. A measurement that gave the same value in every run shows +/- 0, and gets a warning, since a rare value may be still to come.

## The table for a spreadsheet

With `--csv`, standard output is only comma-separated values. `run` takes it too, and you can add it or drop it when you resume.

    out/precise report --plan demo/hall.plan --journal hall.runs --csv > hall.csv

There's a line for each measurement, in the ordinary table's order, and always these seven columns:

    seat,band,mean,margin,tolerance,runs_needed,interval
    balcony,125Hz,2.4309,0.0297,0.03,85,ok
    balcony,4kHz,1.3991,0.0184,2%,39,ok
    ...

Each cell has the ordinary table's text, and `margin` is its `+/-`. But `runs_needed` has no commas between thousands, a cell with no number yet is empty, and a cell with a comma or a double quote is put in quotes, with each of its own doubled. The file is UTF-8, with line feeds and no byte-order mark. Names aren't altered for the spreadsheet, which may take one such as `=A1` for a formula, or `1-2` for a date.

**The file doesn't say that runs failed, or that an input file has changed.** The failed seeds, the warnings and the verdict go to standard error, so they stay on your screen. *Possible bias* is only in the ordinary table.

## Trying failed seeds again

If the longest echoes ran out of time, the answer is too low, and the report warns of it. This time limit is too short for the toy hall:

    out/precise run --plan demo/hall.plan --journal slow.runs --timeout 50ms --max-runs 5 demo/hall.py {seed}

To rescue the study and keep its good runs, resume it with `--retry timed-out` and a longer limit:

    out/precise run --plan demo/hall.plan --journal slow.runs --retry timed-out --timeout 1m --jobs 4 demo/hall.py {seed}

The report then lists the seeds that succeeded after failing:

    Recovered: seeds 1, 2, 3, 4, 5.

`--retry` chooses among the seeds that are listed as failed when the command starts. Without it, none is tried again.

| WHICH | Takes |
|-|-|
| `all` | Every one, as after a licence server's outage |
| `timed-out` | Those whose latest try ran out of time |
| `5,6,31` | Those seeds, apart from any that have succeeded. If the study has no saved run for one, nothing is run, and the exit code is 2 |

Each is tried once, lowest first, even if the study is already precise or has used up `--max-runs`. Fresh seeds follow if it isn't precise. The whole report goes by each seed's latest saved try, so the warning about bias goes once no seed is left failed. A retry that's cut short, as by Ctrl-C or `--max-time`, leaves its seed failed for its old reason, and the same command resumes. After the report, standard error names each chosen seed for which `--max-time` or a signal left no try saved:

    Not retried: seeds 1, 2.

## What's proved, and what's tested

The proofs below rely on two things that are only tested: reading the input (the plan, the options, the simulator's output and the journal), and working out how wide an interval is.

Proved, and where each proof stops:
- **No seed is counted twice,** even after retries or resuming. A seed that has counted stays counted.
- **Each mean and interval comes from just the values that the counted runs gave for that measurement,** each taken once.
- **A run succeeds only if it exited with 0 and its output was complete.** It also needs every measurement. That check is proved, but spotting that one is missing from the output is only tested.
- **A run that's recorded as failed adds nothing to any mean.** Its seed stays listed as failed, with its latest reason, until it succeeds, and only then is it listed as recovered. Printing the two lists is only tested.
- **`--retry` chooses just the failed seeds that you asked for,** each once and lowest first. It refuses a list exactly when one of its seeds has no saved run.
- **A successful run counts as soon as every earlier seed has succeeded or failed, and no sooner.** A run that times out has failed, so a time limit can still leave the slow runs out of the answer.
- **The verdict is "Precise" exactly when the minimum number of runs has counted and every interval is within its tolerance.** Otherwise it's "Not precise". It's the report's last line.
- **The exit code is 0 exactly when the verdict is "Precise",** unless a signal ends the program or the report can't be written. Only a report or `--help` exits with 0 or goes to standard output.
- **The table has one row for each measurement, which says "ok" exactly when its interval is within its tolerance.** Once there's an interval, the row's mean and margin are that measurement's own. Rounding, the other columns, the order of the rows and the layout are only tested.
- **With `--csv`, the same holds, and each row has seven cells.** That all seven match the ordinary table's, and that they read back from the file, are only tested. So is that `--csv` changes no run and nothing that's saved.
- **You're warned of bias whenever a seed is listed as failed.** With `--csv`, the warning and the verdict go to standard error. That the warning stops once no seed is left failed is only tested.
- **A run is written to the journal and synced to the disk before it counts.** One that can't be saved changes nothing in the study. What survives a crash is only tested.

Partly proved: **no run is saved if an input file differed when it ended.** What's proved is that the latest check of the files has passed whenever a finished run is kept for saving. That this check comes after the run's end, covers every file in the plan, and compares each with what the study began with is only tested.

Partly proved: **`report` warns whenever an input file differs or can't be read.** What's proved is that its comparison passes a file only if it was read and has the expected checksum, and that no table is printed without a warning prepared for each of the others. That it's given the plan's files and the study's own checksums, and the wording and printing of the warnings, are only tested.

Checked on every call: a run that's about to be saved has a seed that's unused or listed as failed, and either a failure or the right number of values. So does each run that's read back, whose checksum also has to match.

Only tested:
- The loop around the proved parts: that each run that ends is recorded, that a study goes on until it's precise or its budget ends, and that a shutdown neither counts nor fails a run that it cut short.
- Retries: that just the chosen seeds are tried again, that all are tried before a command ends or else are named, that no seed is run again after its success, and that the report is as if each latest try were the only one. That includes several jobs, signals, kills, power cuts and full disks.
- The statistics, against published t tables and the textbook's formulas, and a study of 16,000 measurements against Python's results. The forecast, the progress lines, the possible bias and the warning about values that never varied are tested too.
- Resuming after simulated kills, power cuts and full disks, several copies starting at once, and a report while a run is being saved.
- Damaged journals: a last line that's cut anywhere, a wrong byte anywhere in the runs, several damaged lines at the end, and a second study that's joined on at any byte.
- Plans with any mix of line ends, and options that are given twice.
- Input files that are edited, emptied, removed or put back, between sittings and at any moment around the ends of several runs. That `report` warns of just those, and of a folder, a pipe, a device or a broken link.
- Time limits and the time budget, including while other runs are failing.
- With real processes: time limits while the program is kept busy or reads a large input file, signals, suspension, crashes, and that nothing is left running.
