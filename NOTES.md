# Notes

## Open questions about the spec
- **When do replies "determine the answer"?** Here, when they leave only one possibility for a
  coordinator that knows each piece's weights and the values in the replies. It takes no shortcut
  from the matrices themselves, such as noticing a block of zeros.
- **What is "plain duplication"?** Here, the same workers and the same blocks, with each extra piece
  swapped for a copy of a block. With fewer than two workers to a block, some blocks have no copy.
- **Which faults does the network have?** Here it loses, repeats, delays and reorders messages. It
  doesn't alter them, workers don't lie, and the coordinator doesn't fail.

## Rules that must always hold
1. The product that I get is exactly the ordinary product, however large its numbers are.
2. A round ends on the very reply that determines the answer, and never before it.
3. A repeated reply or a redundant combination never counts as new information.
4. A reply from an earlier round never counts toward this one.
5. When a worker leaves, its pieces go to workers that are still there, so I get my product as long
   as one worker can be reached.
6. The comparison is fair: both schemes get the same slow workers and the same departures.
