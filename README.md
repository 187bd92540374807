# outrun

If you spread a large matrix product over several machines, you wait for whichever is slowest. This
program shows how much of that wait you can avoid. It multiplies integer matrices on simulated
workers, over a faulty simulated network, and finishes before every worker has replied.

It cuts the matrix's rows into *blocks*, and gives each worker one *piece*, which is either a block or
a weighted sum of all the blocks. As soon as the replies determine the answer, a coordinator solves
for the blocks that are missing. The program prints the exact product, and compares the wait with
plain duplication, in which the extra workers hold copies of blocks.

## Multiplying two matrices
Run `stet build`, which writes the program to tmp/main. A matrix is a text file with a line for each
row, and spaces between whole numbers of any size. Name the matrix, and then an input to multiply it
by:

    $ cat examples/matrix.txt
    2 -1 0 3
    1 4 -2 0
    0 5 1 -1
    7 0 3 2
    -3 2 6 1
    4 4 -5 8
    $ cat examples/first.txt
    1 0
    2 -1
    3 5
    4 2
    $ tmp/main examples/matrix.txt examples/first.txt
    Product 1
    12 7
    3 -14
    9 -2
    24 19
    23 30
    29 -13

    12 workers, 6 blocks

                                 Combined  Duplicated
    Round 1                      109.2 ms    122.0 ms
    Total wait                   109.2 ms    122.0 ms

    New answers                         6           6
    Repeated answers                    1           2
    Redundant answers                   0           4
    Answers from earlier rounds         0           0
    Departures suspected                0           0
    Replacements placed                 0           0

    Duplication waited 1.12 times as long.

The table compares the two schemes. With weighted sums ("Combined"), any 6 of the 12 pieces are enough.
With copies ("Duplicated"), all 6 blocks have to be answered, and a second copy of one is redundant.

The waits are simulated, and the same `--seed` gives the same run. By default a piece takes about
100 ms whatever its size, or ten times that on a worker that happens to be slow. A message's size
doesn't slow it, and the coordinator's own work is free, which flatters combined pieces.

If you name more inputs, such as examples/second.txt, each is multiplied in a *round* of its own, and
`--rounds` goes round them again. `--summary` leaves out the products, and `--timeline` lists each
answer, departure and replacement. `--help` has the options for the workers and the network.

## What's proved, and what's only tested
A *poll* is the coordinator's regular request to each worker. A worker is *present* unless it's taken
to have left, when a *stand-in* may get its piece. A piece is *settled* once it or a copy is answered.

**These are proved,** for any weights and any order of messages:
- Every product that a run recovers is exactly the ordinary product.
- A round ends on the very reply that leaves only one possible product.
- An answer counts as new only if it rules out something that was still possible. One that's repeated,
  redundant or from another round brings the end no closer.
- A poll takes a worker to have left just when it has been silent for over 10 poll intervals. A run
  gives up only if it finds every worker silent for over 1,000.
- While anyone is present, each poll asks a present worker for every unsettled piece or a copy. That
  worker has the rows, or is sent them.
- No poll asks for a settled piece. Within a round, a worker never begins a piece that it has
  multiplied or been told is settled.
- When one round gives way to the next, no two present workers share a piece.
- While a worker that isn't [exempt](#exempting-a-machine) is present, no exempt one is chosen as a
  stand-in, or begins a round as one.
- Both schemes are given the same workers, blocks, speeds, departures, exemptions and network settings.
- With [measured speeds](#using-measured-speeds), a piece's time is worked out as a measured figure,
  times a block's rows, times the input's columns, or as `--slowdown` times that.
- Each row of a [sweep](#choosing-the-number-of-blocks) sums up the waits of a single run, with only
  the block count changed. A scheme's best is its finished run with the least total wait.

The proofs assume that the standard library is right, and don't show that a run ends or can't crash.

**These are checked as the program runs.** It would stop if a division rounded, or if a redundant
answer disagreed with the others. With many extra pieces it finds the blocks in a quicker way, which
is only tested. So it checks them against each new answer, and uses the proved way if they don't fit.

**These are only tested,** and several of the proved rules depend on them:
- Files and options are read rightly, and what's printed and the exit code match what happened.
- The simulation keeps to its clock, its network settings, and each worker's own speed and departure
  in each round. So no proof says that a wait is the right length. On a perfect network, the waits
  match a plain model at each size up to 12 workers.
- Extra pieces are sums under "Combined" and copies under "Duplicated", and any 6 of the default 12
  combined pieces are enough.
- You get your product while one worker remains and its replies get through.
- The right worker stands in, and the right one keeps the piece afterward.
- A worker never begins a *copy* of a piece that it has multiplied in that round.
- `--exempt` changes nothing that's printed if nobody is taken to have left.
- `--summary` only leaves out the products, and a sweep tries the right block counts.
- Large runs stay within bounds on their real time and memory.

## Letting workers leave
`--leave WORKER=ROUND` has a worker leave as that round begins. Both count from 1. Here workers 1 and
7 leave, and under duplication they had the only copies of a block:

    $ tmp/main examples/matrix.txt examples/first.txt --rounds 4 --leave 1=2 --leave 7=2 --summary
    12 workers, 6 blocks

                                 Combined  Duplicated
    Round 1                      109.2 ms    122.0 ms
    Round 2                      115.5 ms    618.7 ms
    Round 3                      122.2 ms    175.8 ms
    Round 4                      126.1 ms   1024.0 ms
    Total wait                   473.0 ms   1940.4 ms

    New answers                        24          24
    Repeated answers                    7           7
    Redundant answers                   0          16
    Answers from earlier rounds         8           2
    Departures suspected                0           2
    Replacements placed                 0           2

    Duplication waited 4.10 times as long.

One remaining worker is enough, if its replies get through. The coordinator gives up after 1,000 polls
in a row with no reply from anyone, since it can't tell that from everyone having left. With one worker
and one round, all of seeds 1 to 50 finish at `--loss 90`, but 11 give up at `--loss 97`.

## Using measured speeds
`--speeds FILE` makes a piece's time depend on its size and its machine. The file is written like a
matrix, with a column for each worker and a line for each round. Each figure is the microseconds taken
to multiply one row by one column. The file sets the number of workers and the default number of
rounds, and `--slow` then defaults to 0.

### Choosing the number of blocks
Add `--sweep` to try every block count, up to the number of workers or the matrix's height, whichever
is less. To try just some counts, repeat `--blocks`, as in `--sweep --blocks 2 --blocks 4`.

    $ tmp/main examples/matrix.txt examples/first.txt --speeds examples/speeds.txt --sweep
    6 workers, 22 rounds

    Blocks  Scheme      Total wait    Median      95th     Worst
         1  Combined     2540.8 ms  109.8 ms  134.7 ms  146.7 ms
         1  Duplicated   2540.8 ms  109.8 ms  134.7 ms  146.7 ms
         2  Combined     1519.5 ms   67.9 ms   77.7 ms   78.3 ms
         2  Duplicated   1625.9 ms   69.5 ms  108.5 ms  118.4 ms
         3  Combined     1165.1 ms   52.8 ms   60.9 ms   62.4 ms
         3  Duplicated   1920.2 ms   54.8 ms  153.0 ms  227.8 ms
         4  Combined     1510.9 ms   58.5 ms  117.0 ms  141.5 ms
         4  Duplicated   2745.7 ms   64.1 ms  301.4 ms  324.9 ms
         5  Combined     2590.4 ms  117.6 ms  180.3 ms  226.3 ms
         5  Duplicated   3369.6 ms  122.2 ms  290.5 ms  322.5 ms
         6  Combined     3690.2 ms  128.5 ms  445.8 ms  574.4 ms
         6  Duplicated   3690.2 ms  128.5 ms  445.8 ms  574.4 ms

    Best combined: 3 blocks
    Best duplicated: 2 blocks
    With each at its best, duplication waited 1.40 times as long.

## Exempting a machine
A stand-in is chosen with no regard to speed. To have an old or shared machine passed over, name it
with `--exempt WORKER`, which may be repeated. This keeps worker 4's piece off the slow worker 1, and
the later rounds take about half as long as they otherwise would:

    $ cat examples/five_speeds.txt
    90000 20000 25000 30000 22000
    $ tmp/main examples/matrix.txt examples/first.txt --speeds examples/five_speeds.txt \
        --blocks 5 --rounds 4 --leave 4=1 --exempt 1 --summary
    5 workers, 5 blocks

                                  Combined  Duplicated
    Round 1                       641.9 ms    641.9 ms
    Round 2                       369.3 ms    369.3 ms
    Round 3                       420.0 ms    420.0 ms
    Round 4                       370.3 ms    370.3 ms
    Total wait                   1801.5 ms   1801.5 ms

    New answers                         20          20
    Repeated answers                     4           4
    Redundant answers                    0           0
    Answers from earlier rounds          1           1
    Departures suspected                 1           1
    Replacements placed                  1           1

    Duplication waited 1.00 times as long.

An exempt worker still has its own piece. It does stand in if only exempt workers are present, since
you might otherwise get no product, and lost or late messages can bring that about. It gives up the
piece when a round begins with one of the others present.

## Limits and exit codes
`--workers` goes up to 100,000, and `--rounds` up to 1,000,000. Counts that come from a file of speeds
have no limit, and its figures go from 1 to 1,000,000. A smaller run may still not fit in memory.

| Exit code | Meaning |
|-:|-|
| 0 | The combined run finished. In a sweep, at least one did. |
| 1 | The coordinator gave up. In a sweep, it did so in every combined run. |
| 2 | A file or an option was refused. |
| 3 | Some of the output was lost. |
| 102 | Memory ran out. |
| 141 | The reader of the output went away, as `head` does. |

## Measured costs
These are real times, on four cores. Two 1000 × 1000 matrices take about 4 s and 170 MB.

**Memory grows with three things.**
- It grows with the workers times the blocks, and 10,000 of each take 3.3 GB. By default there are half
  as many blocks as workers, so give `--blocks` if there are many.
- It grows with the workers times a piece's size, which is the matrix's size divided by the blocks.
- It grows with the rounds, since every answer is recorded, and every product is kept until the end. A
  product of 1000 × 1000 takes about 30 MB, so use `--summary`, which keeps none. With it, 2,000 rounds
  at 200 × 200 take 14 MB and about 45 s, and a million rounds at 2 × 2 take 780 MB.

**Solving is slowest when the slow machines are listed first,** since those get the plain blocks, and
each extra piece that's answered in their place leaves a block to solve for. Its time then grows with
the cube of the blocks, and with the size of the product.

| Matrix × input | Workers | Listed first | Time |
|-|-:|-|-:|
| 1000 × 1, by one number | 1,000 | quickest | 0.1 s |
| 1000 × 1, by one number | 1,000 | slowest | 0.2 s |
| 2000 × 1, by one number | 2,000 | slowest | 1.2 s |
| 4000 × 1, by one number | 4,000 | slowest | 7 s |
| 1000 × 1 with 10,000 digits each, by one number | 1,000 | slowest | 9 s |
| 1000 × 1000, by another | 1,000 | slowest | 10 s |

**Long rounds take real time,** because every poll is simulated. With 12 workers and the default
network, a simulated hour takes about 0.6 s, so a round of 46 hours takes about 30 s. A longer
`--delay` spaces out the polls. Under heavy loss, a long round has more chances to give up, and logs
more suspected departures, which add 80 MB to that round at `--loss 50`. The time is roughly in
proportion to the workers, as for this round of six simulated seconds with `--blocks 1`:

| Workers | Time | Memory |
|-:|-:|-:|
| 3,000 | 0.3 s | under 20 MB |
| 10,000 | 1.1 s | 20 MB |
| 30,000 | 4 s | 60 MB |
| 100,000 | 14 s | 180 MB |

**A sweep takes as long as all its runs,** since each recovers every product, and it prints nothing
until the end. So with a large matrix and many workers, name a few counts. Its memory is about what its
largest run takes with `--summary`, which for a large matrix is the run with one block. These sweeps
have one round each:

| Matrix × input | Workers | Time | Memory |
|-|-:|-:|-:|
| 1000 × 1000, by another | 12 | 30 s | 310 MB |
| 1000 × 1000, by a vector | 12 | 1.2 s | 210 MB |
| 1000 × 1000, by a vector | 100 | 22 s | 1.6 GB |
| 1000 × 1, by one number | 200 | 1.2 s | 17 MB |
| 1000 × 1, by one number | 300 | 3.4 s | 17 MB |

## Where things are
- The nodes' rules are in src/coordinator.stet and src/worker.stet, and use no clock or network of
  their own. The coordinator keeps a `Round` of answers and a `Roster` of workers.
- src/scheme.stet and src/job.stet make the pieces, and src/decoder.stet solves for the blocks. It
  uses src/elimination.stet, or with many extra pieces, src/basis.stet and src/lifting.stet.
- src/simulation.stet runs the nodes, under the faults in src/network.stet and src/conditions.stet.
  src/comparison.stet runs both schemes, and src/sweep.stet does that at each block count.
- The tests of the whole command are in src/command/, with their helpers in src/main.tests. One of them
  runs every example on this page. Other tests share the helpers in src/samples.tests.
- src/timing_model.tests is the plain model of the waits, so a change to the rules for polls,
  stand-ins or skipping has to be made there too.
- The scripts in test/ try the built program. slow/long_summary.py checks the memory of 2,000 rounds,
  and `stet test --scripts` doesn't run it.
- NOTES.md has the rules that must always hold, and the finer ones that this page leaves out.
