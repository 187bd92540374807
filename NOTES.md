# Notes

## Rules that must always hold
1. The product that I get is exactly the ordinary product, however large its numbers are.
2. A round ends on the very reply that determines the answer, and never before it.
3. A repeated reply, a redundant combination or a reply from an earlier round never counts as new
   information.
4. Neither a departure nor skipping costs me a product. At each poll, while any worker is believed to
   be there, every unsettled piece or a copy of it is asked of such a worker. So I get my product as
   long as one worker remains, even an exempt one, unless 1,000 polls in a row bring no reply from
   anyone. Heavy loss can do that even if nobody has left.
5. The comparison is fair: both schemes, at every block count, meet the same measured speeds, slow
   workers and departures, and have the same exempt workers.
6. Within a round, no worker begins a piece that it has been told is settled, or a copy of one that
   it has multiplied.
7. Each row of a sweep has just the waits that I get by running that block count alone, with the same
   other options, on any network.
8. What a sweep calls best finished, and no finished run of its scheme has a smaller total.
9. While a worker that isn't exempt is believed to be there, no exempt worker is chosen as a stand-in,
   and no round begins with one standing in.
10. In a run where nobody is taken to have left, `--exempt` changes nothing that's printed.

## Other rules
- Replies determine the answer when their weights and values alone leave only one possibility. The
  coordinator takes no shortcut from the matrices themselves, such as noticing a block of zeros.
- Plain duplication has the same workers and the same blocks, with a copy of a block in place of each
  extra piece. With fewer than two workers to a block, some blocks have no copy.
- The network loses, repeats, delays and reorders messages, and never alters them. Workers don't lie,
  and the coordinator doesn't fail.
- Rows are dealt to the blocks in turn, and there are never more blocks than rows. By default there
  are half as many blocks as workers, rounded up.
- An extra piece's weights are from 1 to 1,000, and don't depend on `--seed`. Any 6 of the default 12
  pieces are enough. At other sizes a combination may happen to be redundant, and the round then
  waits for another answer.
- Workers keep their pieces between rounds, multiply one at a time, and drop a round's work when they
  hear of the next. A round begins as the one before ends.
- Under either scheme, pieces are *copies* when they have the same weights. A piece is *settled* once
  the coordinator has that round's answer for it or for a copy. Each round starts with nothing settled.
- The coordinator asks again for what's unsettled at each poll, which is every 35 ms plus three
  times `--delay`. A worker with several copies of a piece is asked only for the one that it got
  first. A slow worker still replies to polls, so it isn't replaced.
- Each poll tells a worker which of its pieces are settled, and it drops those that it hasn't begun.
  It finishes one that it has begun, and that answer is judged like any other. A late, repeated or
  overtaken poll never makes it drop an unsettled piece.
- A worker that's silent for 10 polls is taken to have left. Its pieces go, with the same weights, to
  the workers with the fewest, avoiding any that has a copy. If it turns out to be there, its answers
  count, and the stand-in stops when the next round begins. That goes for a stand-in's stand-in too.
- After 1,000 polls with no reply from anyone, the coordinator gives up, and there's no option for
  that. The products so far are still printed, and there's no total to compare. Only the combined run
  decides the exit code.
- The two schemes get the same rates of network faults, but not the same faults, since they send
  different messages.
- A matrix file's lines end with LF, CR LF or CR, and only spaces and tabs separate numbers. Blank
  lines are skipped. A file with no numbers is refused.

### With `--exempt`
- A stand-in is chosen in the usual way among the workers that aren't exempt, even if they all have
  more pieces or a copy. If none of them is believed to be there, it's chosen in the usual way among
  the exempt ones, and no piece is taken from it within a round.
- As a round begins, if a worker that isn't exempt is believed to be there, every exempt worker gives
  up all pieces but its own. That includes one that seems to have left, and coming back doesn't restore
  them. Of the others that have such a piece, the earliest that's believed to be there keeps it. If
  there's none, the round's first poll chooses a stand-in, which is listed and counted like any other.
- The order of the uses doesn't matter, nor does naming a worker twice. Exempting every worker is
  allowed, and is the same as exempting none. One value that isn't a worker refuses the whole command.

### With `--speeds`
- The file is written like a matrix, with a column for each worker and a line for each round. A figure
  is the microseconds for one row times one column, from 1 to 1,000,000. A bad one is refused even on
  a line that no round uses. After the last line, rounds start again at the first.
- A piece takes its worker's figure, times its rows, times the columns of that round's input, with no
  random spread. Every piece counts as the matrix's height divided by the blocks, rounded up. A
  stand-in works at its own speed.
- `--workers` defaults to the file's columns, and any other number is refused. `--rounds` defaults to
  the file's lines or the number of inputs, whichever is more. It may be fewer than the lines, but not
  than the inputs.
- The limits on `--workers` and `--rounds` apply whenever the option is given, even if it only repeats
  the file's count. To run more, leave the option out.
- `--slow` defaults to 0. If it's given, the same workers are slow in the same rounds as without the
  file, and take `--slowdown` times as long.
- Silence is measured in poll intervals. So rounds that are shorter than one, each of which begins
  with a poll, bring a suspected departure or giving up no sooner.

### With `--sweep`
- It runs both schemes at each block count from 1 to the workers or the matrix's height, whichever is
  less, or else at those given by `--blocks`, each once, in rising order. One bad count refuses the
  whole sweep. Without `--sweep`, only the last `--blocks` is looked at.
- With a run's n waits in rising order, the median is at place n/2 and the 95th at place 95n/100, each
  rounded up, counting from 1.
- A scheme's best has the least total wait, before rounding. A tie goes to more blocks.
- A run that gives up shows "gave up" in all four columns, and the sweep goes on. If none of a scheme's
  runs finishes, its best is "none", and the last line is left out. The exit code is 1 only if no
  combined run finishes.
- It's refused without `--speeds`, or with `--timeline`. `--summary` changes nothing.
- Every run recovers each exact product, and prints none. A sweep takes about as much memory as its
  largest run does with `--summary`.
