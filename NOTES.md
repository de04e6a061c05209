# Notes

## Open questions
None.

## Rules that must always hold
1. A refunded shopper gets exactly the amount, once, in card money and credit together. The gift
   part never goes to the card, and the rest becomes credit only by consent, after three declines.
2. An item is shelved or held at most once, never both, and never if it's damaged, however late a
   request arrives.
3. A return that has been undone stays undone, and never pays out or gets credit. No settled return
   has any credit reserved, however late a request arrives.
4. Once a refund may have been submitted, nothing is retried or reversed until the payment node
   has said how it ended, and no credit is reserved, issued or freed. Silence settles nothing.
5. A return ends all done or all undone: the shopper has the money or the item, and never both. A
   refunded fit item is on the shelf or in the back room, and an undone one is in neither.
6. Every return settles once the faults stop.
7. The same seed and options give the same run.
8. A full shelf never decides whether a shopper is refunded.
9. Credit is reserved before it's issued, is never issued over the limit, and is never taken back.
10. A return ends cancelled only if its shopper cancelled it, and the shopper then has the item back.
11. A crash never makes the coordinator forget a cancellation that it has heard.
12. A known column is never ignored because of its heading's case, spacing or punctuation.
13. A file that's accepted has one return for each line after its headings that isn't a blank row.
    A blank row is an empty line, or has an empty cell for each heading.
14. `--follow` and the check for a return listed twice always agree on whether two names are the
    same.

## Other rules

### The item and the money
- An item that's held for a full shelf isn't shelved later, though the shelf gains room. Staff move
  it, outside this program. On the shelf or not, an item isn't sold before its refund is paid, so
  it's always there to take out again, for as long as the faults last.
- A gift part needs no consent. If it's the whole amount, the card isn't tried. When a shopper
  takes credit for a dead card, the whole amount is reserved in place of the gift part.
- A refusal of credit undoes the whole return, even if the gift part alone would fit or the card
  would pay the rest. It ends "undone: credit refused", even if the card had declined first. The
  refusal doesn't free an earlier reservation, which the undoing does.
- A voided attempt is retried without limit.

### Cancelling
- A return that's undone after a cancellation in time ends "undone: cancelled", even if a refusal of
  credit was on its way, or the card then declined for the third time. No credit is offered.
- If the card's attempt pays after a cancellation, any gift part is issued too.
- The trace says "shopper cancels" even when it's too late. Once the return has settled, the shopper
  doesn't try.
- A shopper's first try comes before the return's messages and timeouts at that tick.
- Made-up returns aren't cancelled.

### The simulation
- A message takes 1 to 10 ticks, or up to 600 if it's delayed.
- There's no bank apart from the payment node.
- Returns come in at random during the first half of the faults.
- A shopper who finds the coordinator down, to open a return or to cancel it, tries every 50 ticks.
- The credit node crashes only in a run where some return has a gift part or takes credit.
- About half of the crashes wait until the node is about to send. A crash that's aimed at a node
  that's down adds nothing. One that's aimed at a node that's waiting to crash takes the waiting
  one's place, and one that's still waiting when the faults stop is called off.
- A run keeps every message in memory, at about 20 bytes each, and no size is refused.

### The file and names
- With a file, `--returns` is ignored.
- A whole number may also be written as " 5", "+5" or "5.0".
- In a heading, the letters and digits of any script count, so `gift備考` is ignored and `gift (€)`
  refuses the file. The error is about the first heading that's nearly right.
- Two names are the same if they differ only in the spacing around their words, in invisible
  characters, or in how an accent was typed, but "Lamp" and "lamp" are two. A blank Braille cell,
  U+2800, counts as a space, and the direction marks U+200E, U+200F and U+061C are invisible. A name
  is refused if nothing in it is visible, or if it isn't printable, as with a tab or one of U+202A
  to U+202E or U+2066 to U+2069. `--follow` finds nothing by such a name, and takes any other
  spelling, for a made-up return too. A name is printed as the file has it.

### What's printed
- `--runs` above 1 prints only the totals and any broken rules, each with the seed that repeats it.
  The totals, money included, are over all the runs. The seed after 4294967295 is 0.
- A refunded return whose item is held and that has no credit ends "refunded: item held".
- A crash counts as "between saving and sending" only if the node had just saved something new.
- A refund counts as "asked about" and "paid", once, if a question about the attempt that paid
  reaches the payment node, even after the return has settled. One about an earlier attempt doesn't.
- The two totals of money are printed even if they're 0.00.
- In the audit's messages, "restocked" means shelved or held, and "refunded" and "paid" cover
  credit. A return that's open again at the end of its run "didn't settle in time".
