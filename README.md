# outrun

Multiplies an integer matrix on simulated workers, and finishes without the slowest.

The matrix's rows are split into blocks. Each worker gets one *piece*: a block, or a weighted sum of
all the blocks. As replies cross a faulty network, the coordinator solves for the blocks that are
missing, and gives the pieces of workers that have left to others. The program prints each product,
and compares the wait with a run in which the extra workers hold plain copies of blocks. Under
either scheme a piece is *settled* once it or a copy has been answered, and workers then skip it.

## Running it
Build it with `stet build`, which writes tmp/main. A matrix is a text file with a line for each row,
and spaces between whole numbers of any size. The first file is multiplied by each of the others, in
a *round* of its own. This prints two products, and then the comparison:

    tmp/main examples/matrix.txt examples/first.txt examples/second.txt

Here workers 1 and 7 leave as round 2 begins. Under duplication, they had the only copies of a block.

    $ tmp/main examples/matrix.txt examples/first.txt --rounds 4 --leave 1=2 --leave 7=2 --summary
    12 workers, 6 blocks

                                 Combined  Duplicated
    Round 1                      109.2 ms    122.0 ms
    Round 2                      115.5 ms    618.7 ms
    Round 3                      122.2 ms    175.8 ms
    Round 4                      126.1 ms   1024.0 ms
    Total wait                   473.0 ms   1940.4 ms

    New answers                        24          24
    Repeated answers                    7           7
    Redundant answers                   0          16
    Answers from earlier rounds         8           2
    Departures suspected                0           2
    Replacements placed                 0           2

    Duplication waited 4.10 times as long.

`--timeline` lists each answer, departure and replacement. `--help` has the options for the workers
and the network. The exit code is 1 if the coordinator gave up, 2 for a bad file or option, and 3
if output was lost.

**One remaining worker is enough, if its replies get through.** The coordinator gives up after 1,000
polls in a row with no reply from anyone, since it can't tell that from everyone having left. A poll
and its reply both have to survive the network. With one worker and one round, all of seeds 1 to 50
finish at `--loss 90`, but 11 give up at `--loss 97`.

**The waits are simulated.** A piece takes about 100 ms whatever its size, a message's size doesn't
slow it, and the coordinator's own work is free, which flatters combined pieces. In real time, on
four cores, two 1000 × 1000 matrices take about 2 seconds and 170 MB. Solving grows quickly with the
number of extra pieces: that matrix times a vector takes half a second on 200 workers, and about a
minute on 1,000. Two such matrices take about a minute on 400.

**Use `--summary` for many rounds.** It recovers each product, but keeps only the record of what
happened: 2,000 rounds at 200 × 200 take 14 MB and about 45 s. Without it, every product stays in
memory until it's printed at the end, which at 1000 × 1000 is about 30 MB a round.

## What's proved, and what's only tested
The proofs are about runs that return, and hold for any weights and any order of messages. They
assume the claims of the standard library and its big integers.

| Rule | Proved | Only tested |
|-|-|-|
| The product is exact | Every product that a run recovers, through the workers, the network and the coordinator, is the ordinary product of the matrix and that round's input, whether or not it's kept for printing | Reading the files, and printing |
| It finishes as soon as it can | A reply ends a round exactly when it's a piece's first answer in that round, and the answers then leave one possibility. The end is logged at the time given with that reply, and a wait is the gap between two ends | That the simulation hands over each reply at the time that it's due. Adding up the waits, and printing them |
| Nothing counts twice | An answer is new only if it rules out something that was still possible. A repeated or redundant one, or one from another round, brings the end no closer. The coordinator logs each answer once, with its true verdict, and a finished run has logged one new answer for each block in each round | Making the table and the timeline from the log |
| Departures are made up for | A worker is taken to have left at the first poll that finds it silent for over 10 poll intervals, and any reply brings it back. At each poll, every unsettled piece or a copy of it is asked of a worker that's believed to be there, if there is one. A worker has or is sent the rows of each piece that it's asked for, and queues or answers it unless it's in a later round or has been told that it's settled. No round begins with one piece at two workers that are believed to be there | Which worker stands in, and which keeps the piece. That polls come on time, and that a run finishes while one worker remains and its replies get through |
| Needless work is skipped | A poll asks nobody for a settled piece, asks a worker only for its first copy of a piece, and tells it just which of its pieces are settled. Within a round, a worker takes on only what it's asked for, never begins a piece that it has been told is settled or has multiplied, and drops only one that it has been told is settled and hasn't begun | That over a whole run, these keep a worker from beginning a copy of a piece that it has multiplied |
| It doesn't give up early | A run only stops short if the coordinator finds every worker silent for over 1,000 poll intervals | That it's given the right time. How much loss a run survives |
| The comparison is fair | Both schemes run with the same numbers of workers and blocks, and take speeds and departures from the same conditions | That each worker then gets its own speed and departure. On a perfect network, both schemes' waits are exactly a plain model's, with departures, at each size up to 12 workers |
| A summary stays small | A run returns no product if it's asked to keep none, and otherwise all that it recovered | That `--summary` asks for that, and changes nothing else that's printed. How much memory it takes |

Two things are checked at run time, and would stop the program: that no division rounds, and that a
redundant answer agrees with the others.

## Where things are
- The nodes' rules are in src/coordinator.stet and src/worker.stet, and use no clock or network of
  their own. The coordinator keeps a `Round` of answers and a `Roster` of workers.
- src/scheme.stet and src/job.stet make the pieces, and src/decoder.stet solves for the blocks.
- src/simulation.stet runs the nodes, under the faults in src/network.stet and src/conditions.stet.
- src/timing_model.tests is the plain model of the waits, so a change to the rules for polls,
  stand-ins or skipping has to be made there too.
- slow/long_summary.py checks the memory of 2,000 rounds. `stet test --scripts` doesn't run it.
