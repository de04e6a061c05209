# Notes

## Rules that must always hold
1. Nobody is refunded twice, or for the wrong amount.
2. An item is shelved or held at most once, never both, and never if it's damaged, however late a
   request arrives.
3. A return that has been undone never pays out, however late a request arrives.
4. Once a refund may have been submitted, nothing is retried or reversed until the payment node
   has said how it ended. Silence settles nothing.
5. A return ends all done or all undone: the shopper has the money or the item, and never both. A
   refunded fit item is on the shelf or in the back room, and an undone one is in neither.
6. Every return settles once the faults stop.
7. The same seed and options give the same run.
8. A full shelf never decides whether a shopper is refunded.

## Other rules
- A damaged item is refunded in full. It's neither shelved nor held, whatever `shelf_full` says.
- If there's no room when the stock node first looks, it holds a fit item in the back room, and the
  refund goes ahead with the same ticks and messages as for a shelved one. The item isn't shelved
  later, though the shelf gains room. Staff move it, outside this program.
- A refunded return whose item is held ends "refunded: item held". It counts under "returns
  refunded", and again in the total below that. An undone one counts in neither, held or not.
- An item isn't sold before its refund is paid, so it's always there to take out again. It may wait
  for as long as the faults last.
- Three declines are the only definite failure. The item is then taken off the shelf or out of the
  back room, and only after that sent back. A silent node never undoes a return.
- A refund has no compensation. It's the last step, so no later one can fail.
- A node's action and its saving are one write, and there's no separate bank.
- A voided attempt doesn't count as a decline, and is retried without limit.
- An undone return stays undone, even if the shelf or the card recovers.
- A message takes 1 to 10 ticks, or up to 600 if it's delayed. The coordinator times out after 50,
  and a crashed node is down for up to 300.
- Returns come in at random during the first half of the faults. One that finds the coordinator
  down is offered again every 50 ticks.
- About half of the crashes wait until the node is about to send. The totals count one as "between
  saving and sending" only if the node had just saved something new. A crash that's aimed at a node
  that's down adds nothing. One that's aimed at a node that's waiting to crash takes the waiting
  one's place, and one that's still waiting when the faults stop is called off.
- A refund counts as "asked about" and "paid", once, if a question about the attempt that paid
  reaches the payment node, even after the return has settled. One about an earlier attempt doesn't.
- In a file, every column is needed, names are unique and printable, and an amount is more than 0,
  in whole cents. One bad row refuses the whole file. With a file, `--returns` is ignored.
- Two names are the same if they differ only in the spacing around their words, in invisible
  characters, or in how an accent was typed. A name with nothing visible is blank. Case matters, so
  "Lamp" and "lamp" are two returns.
- A run breaks rule 6 if a return isn't settled 500 ticks after the faults stop, or is open again at
  the end. It breaks rule 4 if a return settles while its refund is uncertain, too. The audit's
  "restocked" means shelved or held.
- `--runs` above 1 prints only the totals and any broken rules, each with the seed that repeats it.
  The seed after 4294967295 is 0.
- A run keeps every message in memory, at about 20 bytes each, and no size is refused. One that's
  too large for the machine runs out of memory.
