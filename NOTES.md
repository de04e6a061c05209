# Notes

## Open questions
- **Is a damaged item refunded?** The spec makes only the restocking depend on the item's
  condition, so a damaged item is refunded in full and kept off the shelf.
- **Should a full shelf cost a shopper the refund?** It does now, so when the shelf is full a fit
  item is sent back unpaid while a damaged one is refunded. The store could instead wait for room,
  or refund and hold the item.
- **Can a shelved item be sold before its refund is paid?** We assume not, so it's always there to
  take off again. It may sit there for as long as the faults last. A store that would sell it needs
  the stock node to hold it back until the refund is paid.
- **Which failures are definite?** Two: the stock node has no room, or the card has declined the
  refund three times. Either one undoes the return. A silent node never does, however long it's
  silent. The spec gives no number of tries, so three is our choice.
- **What undoes a refund?** Nothing. It's the last step, so no later step can fail, and it's the
  one step that saves no compensation.
- **Can a node crash between acting and saving?** No. Each node is the system of record for its own
  action, so paying, shelving or recording a finding is the same write that saves it. A payment
  node in front of a separate bank would need the same protocol again between the two, since
  a payment that's made and not saved would be made again.
- **Are "Lamp" and "lamp" one return?** No, since ids often differ only in case, so both are
  refunded. Ignoring case would refuse such a file.

## Rules that must always hold
1. Nobody is refunded twice, or for the wrong amount.
2. No item is restocked twice, or after inspection finds it damaged.
3. A return that has been undone never pays out, however late a request arrives.
4. Once a refund may have been submitted, nothing is retried or reversed until the payment node
   has said how it ended. Silence settles nothing.
5. A return ends all done or all undone: the shopper has the money or the item, and never both.
6. Every return settles once the faults stop.
7. The same seed and options give the same run.

## Other rules
- A voided attempt doesn't count as a decline, and is retried without limit.
- An undone return stays undone, even if the shelf or the card recovers.
- A message takes 1 to 10 ticks, or up to 600 if it's delayed. The coordinator times out after 50,
  and a crashed node is down for up to 300.
- Returns come in at random during the first half of the faults. One that finds the coordinator
  down is offered again every 50 ticks.
- About half of the crashes wait until the node is about to send. The totals count one as "between
  saving and sending" only if the node had just saved something new. A crash that's aimed at a node
  that's down adds nothing. One that's aimed at a node that's waiting to crash takes the waiting
  one's place, and one that's still waiting when the faults stop is called off.
- A refund counts as "asked about" and "paid", once, if a question about the attempt that paid
  reaches the payment node, even after the return has settled. One about an earlier attempt doesn't.
- In a file, every column is needed, names are unique and printable, and an amount is more than 0,
  in whole cents. One bad row refuses the whole file. With a file, `--returns` is ignored.
- Two names are the same if they differ only in the spacing around their words, in invisible
  characters, or in how an accent was typed. A name with nothing visible is blank.
- A run breaks rule 6 if a return isn't settled 500 ticks after the faults stop, or is open again at
  the end. It breaks rule 4 if a return settles while its refund is uncertain, too.
- `--runs` above 1 prints only the totals and any broken rules, each with the seed that repeats it.
  The seed after 4294967295 is 0.
- A run keeps every message in memory, at about 20 bytes each, and no size is refused. One that's
  too large for the machine runs out of memory.
