# outrun

Multiplies an integer matrix on simulated workers, and finishes without the slowest.

The matrix's rows are split into blocks. Each worker gets one *piece*: a block, or a weighted sum of
all the blocks. As replies cross a faulty network, the coordinator solves for the blocks that are
missing, and gives the pieces of workers that have left to others. The program prints each product,
and compares the wait with a run in which the extra workers hold plain copies of blocks.

## Running it
Build it with `stet build`, which writes tmp/main. A matrix is a text file with a line for each row,
and spaces between whole numbers of any size. The first file is multiplied by each of the others, in
a *round* of its own. This prints two products, and then the comparison:

    tmp/main examples/matrix.txt examples/first.txt examples/second.txt

Here workers 1 and 7 leave as round 2 begins. Under duplication, they had the only copies of a block.

    $ tmp/main examples/matrix.txt examples/first.txt --rounds 4 --leave 1=2 --leave 7=2 --summary
    12 workers, 6 blocks

                                 Combined  Duplicated
    Round 1                      109.2 ms    120.4 ms
    Round 2                      115.5 ms    622.5 ms
    Round 3                      122.2 ms    177.9 ms
    Round 4                      126.1 ms   1023.6 ms
    Total wait                   473.0 ms   1944.4 ms

    New answers                        24          24
    Repeated answers                    7          11
    Redundant answers                   0          15
    Answers from earlier rounds         8           3
    Departures suspected                0           2
    Replacements placed                 0           2

    Duplication waited 4.11 times as long.

`--timeline` lists each answer, departure and replacement. `--help` has the options for the workers
and the network. The exit code is 1 if the coordinator gave up, 2 for a bad file or option, and 3
if output was lost.

**One remaining worker is enough, if its replies get through.** The coordinator gives up after 1,000
polls in a row with no reply from anyone, since it can't tell that from everyone having left. A poll
and its reply both have to survive the network. With one worker and one round, all of seeds 1 to 50
finish at `--loss 90`, but 11 give up at `--loss 97`.

**The waits are simulated.** A piece takes about 100 ms whatever its size, a message's size doesn't
slow it, and the coordinator's own work is free, which flatters combined pieces. In real time, on
four cores, two 1000 × 1000 matrices take under 2 seconds and 170 MB. Solving grows quickly with the
number of extra pieces: that matrix times a vector takes 0.3 s on 200 workers, and 50 s on 1,000.

## What's proved, and what's only tested
The proofs are about runs that return, and hold for any weights and any order of messages. They
assume the claims of the standard library and its big integers.

| Rule | Proved | Only tested |
|-|-|-|
| The product is exact | Every product that a run recovers, through the workers, the network and the coordinator, is the ordinary product of the matrix and that round's input | Reading the files, and printing |
| It finishes as soon as it can | A round has a product exactly when its answers leave one possibility. The coordinator takes in each answer at once, and never waits in such a round | That the printed wait is the time of that answer |
| Nothing counts twice | An answer is new only if it rules out something that was still possible. A repeated or redundant one, or one from another round, brings the end no closer | The counts in the table |
| Departures are made up for | At each poll, every unanswered piece is asked of a worker that's believed to be there, if there is one | Noticing who has left, and that a run finishes while one worker remains |
| The comparison is fair | | On a perfect network, both schemes' waits are just what one set of worker speeds gives |

Two things are checked at run time, and would stop the program: that no division rounds, and that a
redundant answer agrees with the others.

## Where things are
- The nodes' rules are in src/coordinator.stet and src/worker.stet, and use no clock or network of
  their own. The coordinator keeps a `Round` of answers and a `Roster` of workers.
- src/scheme.stet and src/job.stet make the pieces, and src/decoder.stet solves for the blocks.
- src/simulation.stet runs the nodes, under the faults in src/network.stet and src/conditions.stet.
