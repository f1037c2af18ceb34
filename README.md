# precise

Concert hall designers use simulators to estimate the echo time at each seat, in each range of pitch. Those estimates vary with the simulator's random seed, so one run isn't enough. `precise` runs your simulator again and again with fresh seeds, until the mean of every measurement is as precise as you asked for. It warns you when failed runs could bias the answer. It's a program for Linux.

A *measurement* is the value for one seat in one *band*, or range of pitch. A *study* is all the runs that go into one answer. You say what it should measure in a file called the *plan*, and the program saves each run in a file called the *journal*.

## Try it

Build the program with `stet release -o out/precise`. Then run a study of the toy hall in demo/, which needs Python 3 and takes about 20 seconds:

    out/precise run --plan demo/hall.plan --journal hall.runs demo/hall.py {seed}

It shows a forecast as it goes, and ends with a report that has the hardest measurement first:

    Seat     Band      Mean      +/-  Tolerance  Runs needed  Interval  Possible bias
    balcony  125Hz   2.4309   0.0297       0.03           85  ok        0.00413
    balcony  4kHz    1.3991   0.0184         2%           39  ok        0.00363
    ...

    Failed runs:
      seed 31: exit code 1 (a ray escaped through the mesh)

    Warning: failed runs could bias the answer.
      ...

    Runs: 86 counted, 1 failed.
    Most work: balcony 125Hz.
    Precise: every interval is within its tolerance at 95% confidence, but failed runs may bias it.

The column *+/-* is how far the confidence interval (Student's t) reaches on each side of the mean, and *Tolerance* is how far the plan lets it reach. *Runs needed* is how many runs that tolerance takes, going by how the values have varied. *Possible bias* is how far the mean would move if the failed runs had all given the most extreme value seen. The last line is the verdict.

If a study is interrupted by Ctrl-C, a kill or a power cut, give the same command again to resume it. You can also see the report without running anything, even while the study is going:

    out/precise report --plan demo/hall.plan --journal hall.runs

Both commands exit with 0 if the study is precise, 1 if it isn't yet, and 2 if something went wrong.

## Your own study

**The simulator** and its arguments come last in the command, with `{seed}` wherever the seed goes. It has to print a line `SEAT BAND VALUE` for each measurement, and exit with 0. Other lines are ignored. A simulator that works in another way needs a small script around it.

**The plan** has a line `SEAT BAND TOLERANCE` for each measurement. The tolerance is an amount such as `0.03`, or a share of the mean such as `2%`. A word that starts with `#` begins a comment. These lines are optional:

| Line | Default | Meaning |
|-|-|-|
| `min-runs 20` | 10 | This many runs have to count before the study can be precise. It's at least 2. |
| `confidence 99%` | 95% | Each interval has this confidence, from 50% to 99.9999%. |
| `first-seed 5000` | 1 | The seeds go up from here. |
| `input-file main hall.txt` | none | This file has to stay the same, as described below. |

**The options** go before the simulator. One that takes a value is refused if it's given twice.

| Option | Default | Meaning |
|-|-|-|
| `--timeout 30s` | 10m | A run that takes longer is stopped, and has failed. |
| `--max-runs 200` | 1000 | The whole study may use this many seeds, including failed ones. Retries use none. |
| `--max-time 8h` | none | The command stops after this long. The time starts again when you resume. |
| `--jobs 4` | 1 | This many runs are done at once. |
| `--retry timed-out` | none | These failed seeds are tried again, as described below. |
| `--csv` | off | The table is printed for a spreadsheet, as described below. |

When you resume, you may change the options, the tolerances, the confidence and the minimum. A change to the simulator's command, the list of measurements, the set of input files or the first seed is refused.

### Input files

Give the plan an `input-file` line for each file that the simulator reads, so that runs of different halls aren't mixed. The path is the rest of the line. It's relative to the folder that you run in, so use `report` in that folder too.

A study belongs to what those files held when it began, whatever their dates. `run` reads them when it starts, whenever a run ends, and once more at the end, unless a signal ended it. If one differs or can't be read, the run that just ended isn't saved and those in progress are stopped. The program then names the file and exits with 2, without a table. Put the old contents back to resume with the same seeds.

`report` still prints such a study's table, with its usual exit code. It then warns on standard error of each file that differs or can't be read.

### Trying failed seeds again

If the longest echoes ran out of time, the answer is too low, and the report warns of it. This time limit is too short for the toy hall:

    out/precise run --plan demo/hall.plan --journal slow.runs --timeout 50ms --max-runs 5 demo/hall.py {seed}

To rescue the study and keep its good runs, resume it with `--retry timed-out` and a longer limit:

    out/precise run --plan demo/hall.plan --journal slow.runs --retry timed-out --timeout 1m --jobs 4 demo/hall.py {seed}

The report then lists the seeds that succeeded after failing:

    ...
    Recovered: seeds 1, 2, 3, 4, 5.
    ...

`--retry` chooses among the seeds that are listed as failed when the command starts. Without it, none is tried again.
- `--retry all` takes every one, as you'd want after a licence server's outage.
- `--retry timed-out` takes those whose latest try ran out of time.
- `--retry 5,6,31` takes those seeds, apart from any that have succeeded. If the study has no saved run for one, nothing is run, and the exit code is 2.

Each is tried once, lowest first, even if the study is already precise or has used up `--max-runs`. Fresh seeds follow if it isn't precise. The whole report goes by each seed's latest saved try, so the warning about bias goes once no seed is left failed.

A retry that's cut short leaves its seed failed for its old reason, and the same command resumes. If `--max-time` or a signal leaves chosen seeds with no new try saved, a line such as `Not retried: seeds 1, 2.` follows the report on standard error.

### The table for a spreadsheet

With `--csv`, either command prints the table as comma-separated values:

    out/precise report --plan demo/hall.plan --journal hall.runs --csv > hall.csv

The rest of the report, with the failed seeds, the warnings and the verdict, goes to standard error, so it stays on your screen. The file has a line for each measurement, in the ordinary table's order, and always these seven columns:

    seat,band,mean,margin,tolerance,runs_needed,interval
    balcony,125Hz,2.4309,0.0297,0.03,85,ok
    balcony,4kHz,1.3991,0.0184,2%,39,ok
    ...

Each cell has the ordinary table's text, and `margin` is its `+/-`. But `runs_needed` has no commas between thousands, a cell with no number yet is empty, and a cell with a comma or a double quote is put in quotes, with each of its own doubled. The file is UTF-8, with line feeds and no byte-order mark.

## Limits

**The statistics**
- Intervals miss the true mean more often than the confidence says, above all with skewed values or a low `min-runs`, since a study stops as soon as it looks precise. In a model at 95%, 5 to 7% missed with normal values, and 10 to 14% with skewed (exponential) ones. With `min-runs 2`, up to 11% and 25% missed.
- The confidence is for each interval by itself. To have all of 100 intervals hold at once at 95%, ask for 99.95%.
- Failed runs don't keep a study from being precise or from exiting with 0, however many there are. *Possible bias* is a guide and not a bound.
- A measurement that gave the same value in every run shows +/- 0, though a rare value may be still to come. The report warns of it.
- With several jobs, a study may count a few more runs than it needed, so the same command can give slightly different figures.

**The simulator**
- It has to give independent results for neighboring seeds.
- It gets no standard input, and a study isn't tied to its environment variables.
- A run's time limit includes waiting for its output to be read, which matters when many jobs print a lot.
- A shutdown may reach the simulator before this program, so a run is saved only if no signal follows within 0.1 s of its end. Its job is idle for that long. If the signal comes later, a run that was cut short is counted or failed like any other.

**Input files**
- Large ones slow a study down, and `report` too.
- An edit goes unnoticed if it's undone before the next reading, even if a run used it. A reading usually follows a run's end in a moment, but it's later with large files or after Ctrl-Z.
- A change to a file that the plan doesn't name goes unnoticed. So name the simulator too, if you may edit it.

**The journal**
- A torn last line is dropped, and so is an end that was overwritten with zeros, which can lose many runs at once. A run that's lost from the journal is run again only if the study still needs it, and a lost retry needs `--retry`.
- A journal holds one study, and begins with a line called its heading. If another study is joined onto it, both commands refuse it, and name the line where that one starts. But a second heading that's damaged is treated like any damaged line, and once it's deleted, the other study's runs may count as this one's.

**The spreadsheet**
- The file doesn't show that runs failed, that too few have counted, or that an input file has changed. *Possible bias* is only in the ordinary table.
- Names aren't altered for the spreadsheet, which may take one such as `=A1` for a formula, or `1-2` for a date.

## What's proved

The program is written in Stet, whose compiler proves claims about the code for every input. These rules are proved, given that the parts in the next section do their jobs.

**Which runs count**
- No seed is counted twice, even after retries or resuming, and a seed that has counted stays counted.
- A run succeeds only if it exited with 0, its output was complete, and a value was read for every measurement.
- A successful run counts as soon as every earlier seed has succeeded or failed, and no sooner.
- A failed run adds nothing to any mean. Its seed stays failed, with its latest reason, until it succeeds, and only then is it recovered.
- Each mean and interval comes from just the values that the counted runs gave for that measurement, each taken once.

**What's saved, and what's tried again**
- A run is written to the journal and synced to the disk before it counts. One that can't be saved changes nothing in the study.
- A finished run is kept for saving only if the latest check of the input files found them unchanged.
- `--retry` chooses just the failed seeds that you asked for, each once and lowest first. It refuses a list exactly when one of its seeds has no saved run.

**What you're told**
- The verdict is "Precise" exactly when the minimum number of runs has counted and every interval is within its tolerance. Otherwise it's "Not precise".
- A command that prints its report, and isn't ended by a signal, exits with 0 exactly when the verdict is "Precise". Only a report or `--help` exits with 0 or goes to standard output.
- In either form, the table has one row for each measurement, which says "ok" exactly when its interval is within its tolerance. Once there's an interval, the row's mean and margin are that measurement's own. With `--csv`, each row has seven cells.
- The report warns of bias whenever a seed is left failed.
- Before it prints a table, `report` has a warning ready for each input file that it was given to compare and that differs or can't be read.

One more rule is checked on every call: a run that's saved or read back has an unused or failed seed, and either a failure or the right number of values.

## What's only tested

- **Reading** the options, the plan, the simulator's output and the journal is tested, including missing measurements, and journals that are torn, damaged or joined.
- **The statistics** are tested against published t tables, the textbook's formulas, and Python's results for a study of 16,000 measurements. They decide how wide each interval is. The forecast and the possible bias have tests too.
- **The loop that runs a study** is tested to record each run that ends, to keep the time limits, and to go on until the study is precise or its budget ends.
- **Retries** are tested to run just the chosen seeds, to name any that were left untried, and never to run a seed again after its success.
- **The input files** are tested to be checked after each run's end and by `report`, each of them against what the study began with.
- **Interruptions** are tested with simulated kills, shutdowns, power cuts and full disks, and with several copies that start at once. Tests with real processes cover signals, suspension and crashes, and that nothing is left running.
- **The rest of what's printed** is tested: the rounding, the other columns, the order of the rows, the lists of seeds, the progress lines and the warnings. So is that the comma-separated values match the ordinary table, and that `--csv` changes no run.

To check it all, run `stet prove --thorough` and then `stet test --thorough --scripts`. Each module's tests are beside it in src/, and those of the whole command are in src/scenarios/, with a file for each subject. The scripts in test/ try the built program, and one of them runs the examples on this page.
