# outrun

Multiplies an integer matrix on simulated workers, and finishes without the slowest.

The matrix's rows are split into blocks. Each worker gets one *piece*: a block, or a weighted sum of
all the blocks. As replies cross a faulty network, the coordinator solves for the blocks that are
missing, and gives the pieces of workers that have left to others. The program prints each product,
and compares the wait with a run in which the extra workers hold plain copies of blocks.

## Running it
Build it with `stet build`, which writes tmp/main. A matrix is a text file with a line for each row,
and spaces between whole numbers of any size. The first file is multiplied by each of the others, in
a *round* of its own. This prints two products, and then the comparison:

    tmp/main examples/matrix.txt examples/first.txt examples/second.txt

Here workers 1 and 7 leave as round 2 begins. Under duplication, they had the only copies of a block.

    $ tmp/main examples/matrix.txt examples/first.txt --rounds 4 --leave 1=2 --leave 7=2 --summary
    12 workers, 6 blocks

                                 Combined  Duplicated
    Round 1                      109.2 ms    120.4 ms
    Round 2                      115.5 ms    622.5 ms
    Round 3                      122.2 ms    177.9 ms
    Round 4                      126.1 ms   1023.6 ms
    Total wait                   473.0 ms   1944.4 ms

    New answers                        24          24
    Repeated answers                    7          11
    Redundant answers                   0          15
    Answers from earlier rounds         8           3
    Departures suspected                0           2
    Replacements placed                 0           2

    Duplication waited 4.11 times as long.

`--timeline` lists each answer, departure and replacement. `--help` has the options for the workers
and the network. The exit code is 1 if the coordinator gave up, 2 for a bad file or option, and 3
if output was lost.

**One remaining worker is enough, if its replies get through.** The coordinator gives up after 1,000
polls in a row with no reply from anyone, since it can't tell that from everyone having left. A poll
and its reply both have to survive the network. With one worker and one round, all of seeds 1 to 50
finish at `--loss 90`, but 11 give up at `--loss 97`.

**The waits are simulated.** A piece takes about 100 ms whatever its size, a message's size doesn't
slow it, and the coordinator's own work is free, which flatters combined pieces. In real time, on
four cores, two 1000 × 1000 matrices take under 2 seconds and 170 MB. Solving grows quickly with the
number of extra pieces: that matrix times a vector takes 0.3 s on 200 workers, and 50 s on 1,000.
Every product stays in memory until the end, even with `--summary`, which at 1000 × 1000 is about
32 MB a round.

## What's proved, and what's only tested
The proofs are about runs that return, and hold for any weights and any order of messages. They
assume the claims of the standard library and its big integers.

| Rule | Proved | Only tested |
|-|-|-|
| The product is exact | Every product that a run recovers, through the workers, the network and the coordinator, is the ordinary product of the matrix and that round's input | Reading the files, and printing |
| It finishes as soon as it can | A reply ends a round exactly when it's a piece's first answer in that round, and the answers then leave one possibility. The end is logged at the time given with that reply, and a wait is the gap between two ends | That the simulation hands over each reply at the time that it's due. Adding up the waits, and printing them |
| Nothing counts twice | An answer is new only if it rules out something that was still possible. A repeated or redundant one, or one from another round, brings the end no closer. The coordinator logs each answer once, with its true verdict, and a finished run has logged one new answer for each block in each round | Making the table and the timeline from the log |
| Departures are made up for | A worker is taken to have left at the first poll that finds it silent for over 10 poll intervals, and any reply brings it back. At each poll, every unanswered piece is asked of a worker that's believed to be there, if there is one. A worker has or is sent the rows of each piece that it's asked for, and queues or answers it unless it's in a later round. No round begins with one piece at two workers that are believed to be there | Which worker stands in, and which keeps the piece. That polls come on time, and that a run finishes while one worker remains and its replies get through |
| It doesn't give up early | A run only stops short if the coordinator finds every worker silent for over 1,000 poll intervals | That it's given the right time. How much loss a run survives |
| The comparison is fair | Both schemes run with the same numbers of workers and blocks, and take speeds and departures from the same conditions | That each worker then gets its own speed and departure. On a perfect network, both schemes' waits are exactly a plain model's, with departures, at each size up to 12 workers |

Two things are checked at run time, and would stop the program: that no division rounds, and that a
redundant answer agrees with the others.

## Where things are
- The nodes' rules are in src/coordinator.stet and src/worker.stet, and use no clock or network of
  their own. The coordinator keeps a `Round` of answers and a `Roster` of workers.
- src/scheme.stet and src/job.stet make the pieces, and src/decoder.stet solves for the blocks.
- src/simulation.stet runs the nodes, under the faults in src/network.stet and src/conditions.stet.
- src/timing_model.tests is the plain model of the waits, so a change to the rules for polls or
  stand-ins has to be made there too.
