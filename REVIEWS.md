# Reviews

## 2027-01-08, at 094c180: no bug found

### What I tried
- 4,000 drawn command lines, with up to 9 workers, departures, exempt workers and numbers at the
  edges of 64 bits. Every product matched Python's, and every verdict and round's end in the timeline
  was right. No exempt worker stood in while another was believed to be there. Repeating or reordering
  `--exempt` changed nothing, nor did exempting everyone, or using it when nobody was suspected. With
  `--speeds`, the sweep's rows for that block count matched the single run.
- Half of those ran on a perfect network, where both schemes' waits matched a separate model in Python.
  The rest had up to 90% loss, with every message late or repeated, and delays from 0 to a minute.
- Odd files: signs, leading zeros, a byte order mark, Unicode digits and spaces, mixed line ends and
  bytes that aren't text. Each was read rightly or refused. So were bad values of `--exempt`, `--leave`,
  `--blocks` and `--delay`. Links and pipes work as files, and a full or closed output gives exit code 3.
- Large runs: a million digits, a million rows, a million columns, 1000 × 1000, 100,000 rounds,
  100,000 workers, and a sweep of 20,000 rounds. Each took under 10 s.
- README.md's examples, and its counts of seeds that give up, are as it says.

### Known gaps, for the owner to decide
1. **A brief silence can leave a piece on an exempt worker for the whole run.** NOTES.md asks about
   this. It and README.md blame heavy loss, but late messages are enough. With `90000 20000 25000` in
   three.txt:

       tmp/main examples/matrix.txt examples/first.txt --speeds three.txt --blocks 3 --rounds 20 \
         --leave 3=1 --exempt 1 --late 100 --seed 6 --summary --timeline

   At 550 ms worker 2 is wrongly taken to have left, so piece 3 goes to the exempt worker 1. Worker 2
   is back 10 ms later, but worker 1 keeps the piece for all 20 rounds. The total is 20.7 s, against
   14.9 and 13.7 s for seeds 1 and 2, where worker 2 gets it. Only the timeline shows why. Of seeds 1
   to 200, that happened in 7, and in 3 with `--loss 50` in place of `--late 100`. It never did on the
   default network. Should the piece move on when the next round begins?
2. **With thousands of workers, long rounds cost much more real time than README.md suggests.** It says
   only that the cost grows with the workers, but it grows faster than their number. A round of one
   simulated minute (60 rows, `--blocks 1`, every speed 1000000) took 1.3 s on 1,000 workers, 5 s on
   3,000 and 43 s on 10,000. `--exempt` can make such a round: with 3,000 workers and blocks, and half
   leaving, exempting all but 10 of the rest took the run from 2 s to about 50 s. Do such sizes matter?
