# Notes

## Open questions
None.

## Rules that must always hold
1. A refunded shopper gets exactly the amount, once, in card money and credit together. The gift
   part never goes to the card, and the rest becomes credit only by consent, after three declines.
2. An item is shelved or held at most once, never both, and never if it's damaged, however late a
   request arrives.
3. A return that has been undone never pays out or gets credit, and no settled return has any credit
   reserved, however late a request arrives.
4. Once a refund may have been submitted, nothing is retried or reversed until the payment node
   has said how it ended, and no credit is reserved, issued or freed. Silence settles nothing.
5. A return ends all done or all undone: the shopper has the money or the item, and never both. A
   refunded fit item is on the shelf or in the back room, and an undone one is in neither.
6. Every return settles once the faults stop.
7. The same seed and options give the same run.
8. A full shelf never decides whether a shopper is refunded.
9. Credit is reserved before it's issued, is never issued over the limit, and is never taken back.
10. A return ends cancelled only if its shopper cancelled it, and the shopper then has the item back.
11. A crash never makes the coordinator forget a cancellation that it has heard.
12. A run in which nobody cancels prints just what it would without the `cancel_after` column.
13. A known column is never ignored because of its heading's case, spacing or punctuation.
14. A file that's accepted has one return for each line after its headings that isn't a blank row.
15. `--follow` and the check for a return listed twice always agree on whether two names are the
    same.

## Other rules
- A damaged item is refunded in full. It's neither shelved nor held, whatever `shelf_full` says.
- If there's no room when the stock node first looks, it holds a fit item in the back room, and the
  refund goes ahead with the same ticks and messages as for a shelved one. The item isn't shelved
  later, though the shelf gains room. Staff move it, outside this program.
- A refunded return whose item is held ends "refunded: item held", or "refunded: 20.00 as credit,
  item held". It counts under "returns refunded", and again in the total below that. An undone one
  counts in neither, held or not.
- An item isn't sold before its refund is paid, so it's always there to take out again. It may wait
  for as long as the faults last.
- A gift part is reserved as credit before the card is tried, and issued once the card has paid the
  rest. If it's the whole amount, the card isn't tried. It needs no consent.
- After three declines, a shopper who takes credit has the whole amount reserved, in place of any
  gift part, and then issued.
- There are two definite failures: credit that's refused, and three declines for a shopper who
  doesn't take credit. Any reservation is then freed, the item is taken off the shelf or out of the
  back room, and only after that it's sent back. A silent node never undoes a return.
- A refusal undoes the whole return, even if the gift part alone would fit or the card would pay the
  rest. It ends "undone: credit refused", even if the card had declined first.
- Credit of exactly `credit_limit` is allowed. Each return has a limit of its own, since a file
  doesn't say which returns are one shopper's.
- A late "reserve" never lowers a reservation, and does nothing after a refusal, an issue or an
  "unreserve". A refusal doesn't free an earlier reservation.
- A card refund and issued credit have no compensation. Nothing that follows them can fail.
- A cancellation during inspection, restocking or reserving undoes that step at once, without
  waiting for its answer, and then the earlier ones. The return ends "undone: cancelled", even if a
  refusal of credit was on its way, and counts under "returns undone".
- A cancellation while the card's refund is uncertain is saved, and sends nothing. If that attempt
  paid, any gift part is issued and the return ends refunded. If it was voided or declined, even for
  the third time, the return ends "undone: cancelled", with no retry and no offer of credit.
- A cancellation changes nothing once the coordinator has decided to issue credit, even if "issue"
  is lost, or is undoing the return. The trace still says "shopper cancels". Once the return has
  settled, the shopper doesn't try.
- A shopper's first try at cancelling comes before the return's messages and timeouts at that tick.
  One who finds the coordinator down tries every 50 ticks, and the return may go on, or settle,
  between its restart and the next try. Made-up returns aren't cancelled.
- A node's action and its saving are one write, and there's no separate bank.
- A voided attempt doesn't count as a decline, and is retried without limit.
- An undone return stays undone, even if the shelf or the card recovers.
- A message takes 1 to 10 ticks, or up to 600 if it's delayed. The coordinator times out after 50,
  and a crashed node is down for up to 300.
- Returns come in at random during the first half of the faults. One that finds the coordinator
  down is offered again every 50 ticks.
- The credit node crashes only in a run where some return has a gift part or takes credit.
- About half of the crashes wait until the node is about to send. The totals count one as "between
  saving and sending" only if the node had just saved something new. A crash that's aimed at a node
  that's down adds nothing. One that's aimed at a node that's waiting to crash takes the waiting
  one's place, and one that's still waiting when the faults stop is called off.
- A refund counts as "asked about" and "paid", once, if a question about the attempt that paid
  reaches the payment node, even after the return has settled. One about an earlier attempt doesn't.
- "attempts" counts only the card's. "paid to cards" and "issued as store credit" are exact sums
  over all runs, and are printed even if they're 0.00.
- In a file, names are unique and printable, and an amount is more than 0, in whole cents. One bad
  row refuses the whole file. With a file, `--returns` is ignored.
- A blank row is an empty line, or has an empty cell for each heading. It's skipped.
- A file has all of `gift`, `takes_credit` and `credit_limit`, with no empty cell, or has none, and
  then nobody gets credit. It may have `cancel_after`, whose cells are empty or from 1 to
  4294967295. Every other column is needed. A whole number may also be written as " 5", "+5" or
  "5.0".
- In a heading, the letters and digits of any script count, so `gift備考` is ignored and `gift (€)`
  refuses the file. The error is about the first heading that's nearly right.
- Two names are the same if they differ only in the spacing around their words, in invisible
  characters, or in how an accent was typed. A blank Braille cell, U+2800, counts as a space. A name
  with nothing visible is blank. Case matters, so "Lamp" and "lamp" are two returns.
- The direction marks U+200E, U+200F and U+061C are invisible characters like any other. A name with
  one of U+202A to U+202E or U+2066 to U+2069 isn't printable.
- `--follow` takes any spelling of a name that a file could have, for a made-up return too. One that
  isn't printable, as with a tab in it, finds nothing. A name is printed as the file has it.
- A run breaks rule 6 if a return isn't settled 500 ticks after the faults stop, or is open again at
  the end. One that has a gift part or takes credit has 560, for three more round trips.
- A run breaks rule 4 if a return settles while its refund is uncertain, too, or goes on before the
  credit node has answered, except to follow "reserve" with "unreserve" after a cancellation. The
  audit's "restocked" means shelved or held, and its "refunded" and "paid" cover credit.
- `--runs` above 1 prints only the totals and any broken rules, each with the seed that repeats it.
  The seed after 4294967295 is 0.
- A run keeps every message in memory, at about 20 bytes each, and no size is refused. One that's
  too large for the machine runs out of memory.
