# Notes

## Rules that must always hold
1. The product that I get is exactly the ordinary product, however large its numbers are.
2. A round ends on the very reply that determines the answer, and never before it.
3. A repeated reply, a redundant combination or a reply from an earlier round never counts as new
   information.
4. Neither a departure nor skipping costs me a product. At each poll, while any worker is believed to
   be there, every unsettled piece or a copy of it is asked of such a worker. So I get my product as
   long as one worker remains, even an exempt one, unless 1,000 polls in a row bring no reply from
   anyone. Heavy loss can do that even if nobody has left.
5. The comparison is fair: both schemes, at every block count, meet the same measured speeds, slow
   workers and departures, and have the same exempt workers.
6. Within a round, no worker begins a piece that it has been told is settled, or a copy of one that
   it has multiplied.
7. Each row of a sweep has just the waits that I get by running that block count alone, with the same
   other options, on any network.
8. What a sweep calls best finished, and no finished run of its scheme has a smaller total.
9. While a worker that isn't exempt is believed to be there, no exempt worker is chosen as a stand-in,
   and no round begins with one standing in.
10. In a run where nobody is taken to have left, `--exempt` changes nothing that's printed.

## Other rules
### Files and pieces
- A matrix file's lines end with LF, CR LF or CR, and only spaces and tabs separate numbers. Blank
  lines are skipped. A file with no numbers is refused.
- Rows are dealt to the blocks in turn, and there are never more blocks than rows or workers. The
  default of half the workers is rounded up.
- Without `--sweep`, the last `--blocks` wins, and the earlier ones needn't be valid.
- An extra piece's weights are from 1 to 1,000, and don't depend on `--seed`. At sizes other than the
  default, a combination may happen to be redundant, and the round then waits for another answer.
- Under either scheme, pieces are *copies* when they have the same weights. Under duplication with
  fewer than two workers to a block, some blocks have no copy.

### Rounds and polls
- Replies determine the answer when their weights and values alone leave only one possibility. The
  coordinator takes no shortcut from the matrices themselves, such as noticing a block of zeros.
- A round begins as the one before ends, with nothing settled. Workers keep their pieces between
  rounds, multiply one at a time, and drop a round's work when they hear of the next.
- A poll comes as each round begins, and then every 35 ms plus three times `--delay`. A worker with
  several copies of a piece is asked only for the one that it got first.
- Each poll tells a worker which of its pieces are settled, and it drops those that it hasn't begun.
  It finishes one that it has begun, and that answer is judged like any other. A late, repeated or
  overtaken poll never makes it drop an unsettled piece.
- The network loses, repeats, delays and reorders messages, and never alters them. Workers don't lie,
  and the coordinator doesn't fail. The two schemes get the same rates of faults, but not the same
  faults, since they send different messages.

### Departures
- Silence is measured in poll intervals, so rounds that are shorter than one bring a suspected
  departure or giving up no sooner. A slow worker still replies to polls, so it isn't replaced.
- The pieces of a worker that's taken to have left go, with the same weights, to the workers with the
  fewest, avoiding any that has a copy. Any reply shows that it's there after all. Its answers then
  count, and the stand-in stops when the next round begins. That goes for a stand-in's stand-in too.
- If the coordinator gives up, the products so far are still printed, and there's no total to compare.

### With `--exempt`
- A stand-in is chosen in the usual way among the workers that aren't exempt, even if they all have
  more pieces or a copy. If none of them is believed to be there, it's chosen in the usual way among
  the exempt ones, and no piece is taken from it within a round.
- When exempt workers give up their extra pieces as a round begins, so does one that seems to have
  left, and coming back doesn't restore them. Of the others that have such a piece, the earliest that's
  believed to be there keeps it. If there's none, the round's first poll chooses a stand-in, which is
  listed and counted like any other.
- The order of the uses doesn't matter, nor does naming a worker twice. Exempting every worker is
  allowed, and is the same as exempting none. One value that isn't a worker refuses the whole command.

### With `--speeds`
- A bad figure is refused even on a line that no round uses. After the last line, rounds start again
  at the first.
- A piece's time has no random spread, and its rows count as the matrix's height divided by the
  blocks, rounded up. A stand-in works at its own speed.
- A `--workers` that isn't the file's number of columns is refused. `--rounds` defaults to the file's
  lines or the number of inputs, whichever is more. It may be fewer than the lines, but not than the
  inputs.
- The limits on `--workers` and `--rounds` apply whenever the option is given, even if it only repeats
  the file's count. To run more, leave the option out.
- For a given `--slow`, the same workers are slow in the same rounds as without the file.

### With `--sweep`
- The counts given by `--blocks` are each run once, in rising order. One bad count refuses the whole
  sweep.
- With a run's n waits in rising order, the median is at place n/2 and the 95th at place 95n/100, each
  rounded up, counting from 1.
- Total waits are compared before rounding, and a tie for the best goes to more blocks.
- A run that gives up shows "gave up" in all four columns, and the sweep goes on. If none of a scheme's
  runs finishes, its best is "none", and the last line is left out.
- A sweep is refused without `--speeds`, or with `--timeline`. It prints no products, so `--summary`
  changes nothing.
