# Reviews

## 2027-01-08, at 094c180: no bug found

### What I tried
- 4,000 drawn command lines, with up to 9 workers, departures, exempt workers and numbers at the
  edges of 64 bits. Every product matched Python's, and every verdict and round's end in the timeline
  was right. No exempt worker stood in while another was believed to be there. Repeating or reordering
  `--exempt` changed nothing, nor did exempting everyone, or using it when nobody was suspected. With
  `--speeds`, the sweep's rows for that block count matched the single run.
- Half of those ran on a perfect network, where both schemes' waits matched a separate model in Python.
  The rest had up to 90% loss, with every message late or repeated, and delays from 0 to a minute.
- Odd files: signs, leading zeros, a byte order mark, Unicode digits and spaces, mixed line ends and
  bytes that aren't text. Each was read rightly or refused. So were bad values of `--exempt`, `--leave`,
  `--blocks` and `--delay`. Links and pipes work as files, and a full or closed output gives exit code 3.
- Large runs: a million digits, a million rows, a million columns, 1000 × 1000, 100,000 rounds,
  100,000 workers, and a sweep of 20,000 rounds. Each took under 10 s.
- README.md's examples, and its counts of seeds that give up, are as it says.

### Known gaps, for the owner to decide
1. **A brief silence can leave a piece on an exempt worker for the whole run.** NOTES.md asks about
   this. It and README.md blame heavy loss, but late messages are enough. With `90000 20000 25000` in
   three.txt:

       tmp/main examples/matrix.txt examples/first.txt --speeds three.txt --blocks 3 --rounds 20 \
         --leave 3=1 --exempt 1 --late 100 --seed 6 --summary --timeline

   At 550 ms worker 2 is wrongly taken to have left, so piece 3 goes to the exempt worker 1. Worker 2
   is back 10 ms later, but worker 1 keeps the piece for all 20 rounds. The total is 20.7 s, against
   14.9 and 13.7 s for seeds 1 and 2, where worker 2 gets it. Only the timeline shows why. Of seeds 1
   to 200, that happened in 7, and in 3 with `--loss 50` in place of `--late 100`. It never did on the
   default network. Should the piece move on when the next round begins?
2. **With thousands of workers, long rounds cost much more real time than README.md suggests.** It says
   only that the cost grows with the workers, but it grows faster than their number. A round of one
   simulated minute (60 rows, `--blocks 1`, every speed 1000000) took 1.3 s on 1,000 workers, 5 s on
   3,000 and 43 s on 10,000. `--exempt` can make such a round: with 3,000 workers and blocks, and half
   leaving, exempting all but 10 of the rest took the run from 2 s to about 50 s. Do such sizes matter?

## 2027-01-08, at d90cc31: one bug, of speed

I looked where the review above didn't, and found no wrong product, verdict or wait.

### Bug: nine minutes to multiply 1,000 numbers by 1, if the slow machines are listed first

    seq 1000 > column.txt
    echo 1 > one.txt
    seq 19990 -10 10000 | paste -s > falling.txt
    tmp/main column.txt one.txt --speeds falling.txt --timeline

That's one round on 1,000 machines, none twice as slow as another, with the default blocks and network.

- **What's right:** the product, in seconds. The same speeds in the other order (`seq 10000 10 19990`)
  take 5 s. And the answers needn't be so costly to solve: plain Python solved a system of the same
  size, with weights from 1 to 1,000 and an answer as small, in 14 s, modulo one prime.
- **What it did:** it printed nothing for 9 min 13 s, and then the right product. With 600 machines
  (`seq 15990 -10 10000`) it takes 58 s, which is a quicker case to work with.
- README.md warns that solving is slow, but says "about a minute" on 1,000 workers, and nothing of
  their order. Here 407 of the 500 new answers were for extra pieces, against 90 in the other order.
  Without `--speeds`, a product of this shape took 85 s on 1,000 workers.

### What I tried
- Both schemes on faulty networks, where the last review saw only the combined run's timeline. A
  scratch copy printed each message's delays and each piece's time, and a Python model of the nodes
  replayed them. For 2,000 drawn command lines, with up to 40 workers, 95% loss, departures and exempt
  workers, the committed program's waits, counts, products and exit codes were the model's. No worker
  began a copy of what it had multiplied, and each kept to its own speed under both schemes.
- Combinations that really are redundant. With 2 blocks, 12 pairs of the first 2,000 workers have
  proportional or equal weights, the first being 78 and 220. I made each pair answer first, and then
  be the only workers to stay. The second answer was always redundant, and the product exact.
- Over 50,000 rounds, `--slow`, `--loss`, `--late` and `--delay` gave the rates that they ask for.
- A pipe that stalls for two minutes, on the way in or out, loses nothing. The program's own output,
  a pipe named twice, a row cut short, and look-alikes such as `1,000`, `1e3` and `0x10` are refused.
- README.md's costs for large matrices, for 2,000 rounds and for sweeps of up to 200 workers. Memory
  was as it says, and the times were within a factor of two.
- A million rounds, 100,000 lines of speeds, 20,000 inputs, rounds of 2 microseconds with late
  messages, and one worker left of 1,000. Each took under 35 s.

### Known gaps, for the owner to decide
The two above are still open. This one is smaller:

3. **Some counts that `--help` allows don't fit in memory.** `--workers 4294967295` or `--rounds
   4294967295` stops at once with "The program ran out of memory", a stack trace and exit code 102,
   which README.md doesn't list. Nearer to real use, 10,000 workers with as many blocks took 3.4 GB for
   a matrix of 100,000 × 10, and a million rounds at 2 × 2 took 780 MB with `--summary`. Should there
   be lower limits, with a plain refusal?
