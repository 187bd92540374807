# outrun

Multiplies an integer matrix on simulated workers, and finishes without the slowest.

The matrix's rows are split into blocks. Each worker gets one *piece*: a block, or a weighted sum of
all the blocks. As replies cross a faulty network, the coordinator solves for the blocks that are
missing, and gives the pieces of workers that have left to others. The program prints each product,
and compares the wait with a run in which the extra workers hold plain copies of blocks. Under
either scheme a piece is *settled* once it or a copy has been answered, and workers then skip it.

## Running it
Build it with `stet build`, which writes tmp/main. A matrix is a text file with a line for each row,
and spaces between whole numbers of any size. The first file is multiplied by each of the others, in
a *round* of its own. This prints two products, and then the comparison:

    tmp/main examples/matrix.txt examples/first.txt examples/second.txt

Here workers 1 and 7 leave as round 2 begins. Under duplication, they had the only copies of a block.

    $ tmp/main examples/matrix.txt examples/first.txt --rounds 4 --leave 1=2 --leave 7=2 --summary
    12 workers, 6 blocks

                                 Combined  Duplicated
    Round 1                      109.2 ms    122.0 ms
    Round 2                      115.5 ms    618.7 ms
    Round 3                      122.2 ms    175.8 ms
    Round 4                      126.1 ms   1024.0 ms
    Total wait                   473.0 ms   1940.4 ms

    New answers                        24          24
    Repeated answers                    7           7
    Redundant answers                   0          16
    Answers from earlier rounds         8           2
    Departures suspected                0           2
    Replacements placed                 0           2

    Duplication waited 4.10 times as long.

`--timeline` lists each answer, departure and replacement. `--help` has the options for the workers
and the network. The exit code is 1 if the coordinator gave up, 2 for a bad file or option, 3 if
output was lost, and 102 if memory ran out.

**`--workers` goes up to 100,000, and `--rounds` up to 1,000,000.** Counts that come from a file of
speeds have no limit. A smaller run may still not fit in memory, which grows with:
- **The workers times the blocks,** since each piece has a weight for every block. 10,000 of each
  take 3.3 GB. By default there are half as many blocks as workers, so with many, give `--blocks`.
- **The workers times a piece's size,** which is the matrix's size divided by the blocks.
- **The rounds times the answers in each,** since every answer is recorded. A million rounds at 2 × 2
  take 780 MB with `--summary`. Without it, every product is kept too.

**One remaining worker is enough, if its replies get through.** The coordinator gives up after 1,000
polls in a row with no reply from anyone, since it can't tell that from everyone having left. A poll
and its reply both have to survive the network. With one worker and one round, all of seeds 1 to 50
finish at `--loss 90`, but 11 give up at `--loss 97`.

**The waits are simulated.** Without `--speeds`, a piece takes about 100 ms whatever its size. A
message's size doesn't slow it, and the coordinator's own work is free, which flatters combined
pieces. In real time, on four cores, two 1000 × 1000 matrices take about 4 seconds and 170 MB.

**Solving is slowest when the extra pieces are answered first,** since each leaves a block to solve
for. The workers listed first get the plain blocks, so the worst order has the slow machines first.
Multiplying 1,000 numbers by 1 on 1,000 machines takes 0.2 s in that order, and 0.1 s with the quickest
first. In the worst order, the time grows with the cube of the blocks: 1.2 s on 2,000 machines, and 7 s
on 4,000. It also grows with the product. On those 1,000 machines, two 1000 × 1000 matrices take 10 s,
and 1,000 numbers of 10,000 digits take 9 s.

**Use `--summary` for many rounds.** It recovers each product, but keeps only the record of what
happened: 2,000 rounds at 200 × 200 take 14 MB and about 45 s. Without it, every product stays in
memory until it's printed at the end, which at 1000 × 1000 is about 30 MB a round.

## Choosing the number of blocks
`--speeds FILE` makes a piece's time depend on its size and its machine. The file is written like a
matrix, with a column for each worker and a line for each round. Each figure is the microseconds taken
to multiply one row by one column, from 1 to 1,000,000. A piece takes that, times its rows, times the
input's columns. The file sets the number of workers and the default number of rounds, and `--slow`
then defaults to 0.

Add `--sweep` to try every block count, up to the number of workers or the matrix's height:

    $ tmp/main examples/matrix.txt examples/first.txt --speeds examples/speeds.txt --sweep
    6 workers, 22 rounds

    Blocks  Scheme      Total wait    Median      95th     Worst
         1  Combined     2540.8 ms  109.8 ms  134.7 ms  146.7 ms
         1  Duplicated   2540.8 ms  109.8 ms  134.7 ms  146.7 ms
         2  Combined     1519.5 ms   67.9 ms   77.7 ms   78.3 ms
         2  Duplicated   1625.9 ms   69.5 ms  108.5 ms  118.4 ms
         3  Combined     1165.1 ms   52.8 ms   60.9 ms   62.4 ms
         3  Duplicated   1920.2 ms   54.8 ms  153.0 ms  227.8 ms
         4  Combined     1510.9 ms   58.5 ms  117.0 ms  141.5 ms
         4  Duplicated   2745.7 ms   64.1 ms  301.4 ms  324.9 ms
         5  Combined     2590.4 ms  117.6 ms  180.3 ms  226.3 ms
         5  Duplicated   3369.6 ms  122.2 ms  290.5 ms  322.5 ms
         6  Combined     3690.2 ms  128.5 ms  445.8 ms  574.4 ms
         6  Duplicated   3690.2 ms  128.5 ms  445.8 ms  574.4 ms

    Best combined: 3 blocks
    Best duplicated: 2 blocks
    With each at its best, duplication waited 1.40 times as long.

A scheme's best has the least total wait, and a tie goes to more blocks. A run that gives up can't be
best, and the exit code is 1 only if no combined run finishes. To try just some counts, repeat
`--blocks`, as in `--sweep --blocks 2 --blocks 4`.

**A sweep takes as long as all its runs,** since each recovers every product, and it prints nothing
until the end. These are for one round, on four cores, and more rounds take longer:

| Matrix × input | Workers | Real time | Memory |
|-|-:|-:|-:|
| 1000 × 1000, by another | 12 | 30 s | 310 MB |
| 1000 × 1000, by a vector | 12 | 1.2 s | 210 MB |
| 1000 × 1000, by a vector | 100 | 22 s | 1.6 GB |
| 1000 × 1, by one number | 200 | 1.2 s | 17 MB |
| 1000 × 1, by one number | 300 | 3.4 s | 17 MB |

So with a large matrix and many workers, name a few counts. The memory is about what the largest run
takes with `--summary`. For a large matrix that's the run with one block, where every worker has all
of it.

**Long pieces cost real time too,** because every poll is simulated. With 12 workers and the default
network, a simulated hour takes about 0.6 s, so a round of 46 hours takes about 30 s. That shrinks
with a longer `--delay`, which spaces out the polls. Under heavy loss, a long round also has more
chances to give up, and logs more suspected departures: 80 MB more for that round at `--loss 50`.

That time is roughly in proportion to the workers, though each costs a little more once they outgrow
the processor's cache. This is a round of six simulated seconds, with `--blocks 1`:

| Workers | Real time | Memory |
|-:|-:|-:|
| 3,000 | 0.3 s | under 20 MB |
| 10,000 | 1.1 s | 20 MB |
| 30,000 | 4 s | 60 MB |
| 100,000 | 14 s | 180 MB |

## Exempting a machine from standing in
When a worker leaves, its piece goes to a *stand-in*, which is chosen with no regard to speed. To have
an old or shared machine passed over, name it with `--exempt WORKER`. Workers count from 1, and the
option may be repeated. If five.txt has the speeds `90000 20000 25000 30000 22000`, this keeps worker
4's piece off the slow worker 1, and the later rounds take about half as long:

    tmp/main examples/matrix.txt examples/first.txt --speeds five.txt --blocks 5 --rounds 4 \
      --leave 4=1 --exempt 1 --summary

The piece goes to one of the others, even if they all have more pieces or a copy of it. In every other
way an exempt worker is an ordinary one, with a piece of its own. The option also works without
`--speeds`, and applies to both schemes and to every block count of a sweep.

**An exempt worker does stand in if only exempt workers seem to remain,** since you might otherwise
get no product. Lost or late messages can bring that about while the others are still there. It keeps
the piece for the rest of that round, and gives it up as soon as a round begins with a worker that
isn't exempt believed to be there.

## What's proved, and what's only tested
The proofs hold for any weights and any order of messages, and assume that the standard library and
its big integers are right. They don't show that a run ends, or that it can't crash. Below, a *poll* is
the coordinator's regular request to each worker, and a worker is *present* unless it's taken to have
left.

These are only tested, and several rules depend on them:
- **Reading and printing.** The files and options become the right matrices, speeds, departures and
  exempt workers, and bad ones are refused. What's printed, and the exit code, match what happened.
- **The simulated clock.** Polls, messages and finished work come when they're due. So no proof says
  that a wait is the right length. On a perfect network, the waits are tested against a plain model,
  with departures, at each size up to 12 workers.
- **Which scheme is which.** Extra pieces are weighted sums under "Combined" and copies under
  "Duplicated", and any 6 of the default 12 combined pieces are enough.
- **Real time.** Solving on 1,000 workers takes seconds at most, in any order, and a round's cost
  grows about as the workers do.

| Rule | Proved | Also only tested |
|-|-|-|
| The product is exact | Every product that a run recovers, printed or not, is the ordinary product of the matrix and that round's input | |
| It finishes as soon as it can | A round ends on the very reply that leaves only one possible product. Its wait runs from the end of the round before, and the total is the sum of the waits | |
| Nothing counts twice | An answer is new only if it rules out something that was still possible. One that's repeated, redundant or from another round brings the end no closer. Each is recorded once, as what it is, and a finished round has one new answer for each block | |
| Departures are made up for | A poll takes a worker to have left just when it has been silent for over 10 poll intervals, and any reply brings it back. While anyone is present, each poll asks a present worker for every unsettled piece or a copy. That worker has or is sent the rows, and takes the piece on unless it has heard that it's no longer needed. When one round gives way to the next, no two present workers share a piece | That you get your product while one worker remains and its replies get through. Which worker stands in, and which keeps the piece |
| Exempt workers are spared | An exempt worker is never chosen as a stand-in while one that isn't exempt is present, and no round then begins with it holding any piece but its own. No piece is taken from a worker within a round. The same workers are exempt throughout, under both schemes and at every block count. No stand-in is chosen while everyone is present | That `--exempt` changes nothing that's printed if nobody is taken to have left |
| Needless work is skipped | A poll asks nobody for a settled piece, asks a worker only for its first copy of a piece, and tells it which of its pieces are settled. Within a round, a worker takes on only what it's asked for, and never begins a piece that it has multiplied or been told is settled. It drops only settled pieces that it hasn't begun | That a worker never begins a *copy* of a piece that it has multiplied in that round |
| It doesn't give up early | A run stops short only if the coordinator finds every worker silent for over 1,000 poll intervals | How much loss a run survives |
| The comparison is fair | Both schemes are given the same workers, blocks, speeds, departures and network settings. For the same `--slow`, who is slow in a round depends on neither the pieces' size nor `--speeds` | That each worker then keeps to its own speed and departure, and the network to its settings |
| Measured speeds are followed | The time worked out for a piece is a measured figure, times a block's rows (rounded up), times the input's columns. It's `--slowdown` times that for a slow worker | That the figure and the input are those of the right round, that the figure is that of the worker doing the work, and that the work then takes that long |
| A sweep's rows are single runs | Each row comes from the comparison that a single run makes, with only the block count changed. Its median, 95th and worst are those of that run's waits | That the options mean the same with `--sweep` as without. Which counts are tried. How much memory it takes |
| The best is the best | A scheme has a best if any of its runs finished. It's the finished run with the least total wait, and a tie goes to more blocks | |
| A summary stays small | A run that's asked to keep no products returns none. Otherwise it returns all that it recovered | That `--summary` asks for that, and changes nothing else that's printed. How much memory it takes |

Two things are checked at run time, and would stop the program: that no division rounds, and that a
redundant answer agrees with the others.

With many extra pieces, the coordinator works modulo a prime, for speed, and the rules above are
proved for that too. An answer that's new modulo the prime is proved to be new, and any other is judged
in whole numbers. The quick way to find the blocks is only tested, so they're checked against each new
answer, and found by the slower, proved way if they don't fit.

## Where things are
- The nodes' rules are in src/coordinator.stet and src/worker.stet, and use no clock or network of
  their own. The coordinator keeps a `Round` of answers and a `Roster` of workers.
- src/scheme.stet and src/job.stet make the pieces, and src/decoder.stet solves for the blocks. It
  uses src/elimination.stet, or with many extra pieces, src/basis.stet and src/lifting.stet.
- src/simulation.stet runs the nodes, under the faults in src/network.stet and src/conditions.stet.
  Its events wait in src/agenda.stet.
- src/speeds.stet holds the measured speeds. src/comparison.stet runs both schemes, and
  src/sweep.stet does that at each block count.
- src/timing_model.tests is the plain model of the waits, so a change to the rules for polls,
  stand-ins or skipping has to be made there too.
- slow/long_summary.py checks the memory of 2,000 rounds. `stet test --scripts` doesn't run it.
