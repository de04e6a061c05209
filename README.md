# Returned goods refund saga

This program is a simulation of how a store can refund returned goods safely on computers that fail.
It moves no real money. You give it a list of returns, and it runs them through five simulated nodes
that crash and restart, on a network that loses, delays and repeats their messages. It then prints
how each return ended, and whether any rule was broken, such as that nobody is refunded twice.

One node, the coordinator, has each item inspected, restocked if it's fit to sell, and refunded. If
the refund definitely fails, or the shopper cancels in time, it undoes the earlier steps and the
shopper gets the item back. A series of steps that can be undone in this way is called a saga.

## Running it

The file examples/all_columns.csv lists seven returns:

    name,amount,condition,shelf_full,declines,gift,takes_credit,credit_limit,cancel_after
    lamp,25.00,fit,false,0,0.00,false,0.00,
    teapot,18.50,damaged,false,0,0.00,false,0.00,
    boots,89.99,fit,false,2,20.00,false,100.00,
    sofa,640.00,fit,true,3,0.00,true,1000.00,
    radio,45.00,fit,false,3,0.00,false,0.00,
    scarf,30.00,fit,false,0,30.00,false,10.00,
    kettle,32.00,fit,false,0,0.00,false,0.00,15

Build the program, and run it on that file:

    stet build
    tmp/main examples/all_columns.csv

Every fault comes from a seed, which is 1 unless you give `--seed`, so the run prints just this:

    return  amount  item     attempts  settled  ending
    lamp     25.00  fit             1      632  refunded
    teapot   18.50  damaged         1     1511  refunded
    boots    89.99  fit             3     1809  refunded: 20.00 as credit
    sofa    640.00  fit             4      622  refunded: 640.00 as credit, item held
    radio    45.00  fit             5     1683  undone: card declined
    scarf    30.00  fit             0     1683  undone: credit refused
    kettle   32.00  fit             0      129  undone: cancelled

         4  returns refunded
         1  of those, with the item held in the back room
         3  returns undone
    113.49  paid to cards
    660.00  issued as store credit
       169  messages sent
        37  messages lost
        28  messages repeated
        32  messages delayed
         9  crashes
         3  crashes between saving and sending
         1  refunds asked about that had been paid
         3  attempts asked about that hadn't arrived, and were voided
         4  late or repeated refund requests refused
         1  of those, refused after the return was undone

    Every return settled, and no rule was broken.

The table has a row for each return. `attempts` counts the attempts at a refund to the card, and
`settled` is the time at which the return ended, in ticks of the simulated clock.

- The lamp and the damaged teapot are refunded in full to their cards.
- The boots were partly paid for by gift card, so 20.00 goes back as store credit. The card pays the
  rest at the third attempt.
- The sofa's card declines three times, and its shopper takes it all as credit. The shelf is full,
  so the sofa is held in the back room.
- The radio's card declines three times too, but its shopper doesn't take credit, so the return is
  undone. Its other two attempts didn't arrive in time and were voided, which isn't a decline.
- The scarf's gift part is over its shopper's credit limit, so that return is undone as well.
- The kettle's shopper cancels 15 ticks after the return is opened, before any money is asked for.

The totals show what was paid, and which faults and hard cases the run met. The last line is the
verdict of an audit that watches every run.

There are other ways to run it, and `--help` lists all the options.

    tmp/main                                    # eight made-up returns
    tmp/main --runs 10000                       # many seeds, and the hard cases that they met
    tmp/main --loss 60 --crashes 40 --trace     # every event of a worse storm
    tmp/main examples/returns.csv --seed 207 --follow radio

The last one tells how a delayed refund arrives after its return was undone, when the card would
take it. These are some of its lines:

     30  radio     coordinator sends "refund #1 of 45.00" (delayed until 509)
     89  radio     payment gets "how did #1 end?" and voids the attempt
    207  radio     payment gets "refund #4 of 45.00" and the card declines
    223  radio     stock gets "unstock" and takes the item off the shelf
    356  radio     SETTLED, undone: card declined
    509  radio     payment gets "refund #1 of 45.00" and REFUSES it: that attempt is closed

The exit code is 0 if every rule held, 1 if one was broken, 2 for a mistake in the options or the
file, 3 if output was lost, and 102 if memory ran out. A closed pipe, as after `| head`, ends it
quietly with 141.

## The file of returns

The file is CSV, with a row of headings and then a row for each return. Its columns may come in any
order.

| Column | Needed | What it holds |
|-|-|-|
| `name` | always | A printable name that no other return in the file has. |
| `amount` | always | What the shopper paid, which is more than 0, in whole cents. |
| `condition` | always | What the inspector will find, which is `fit` or `damaged`. |
| `shelf_full` | always | `true` if there's no room on the shelf at first, or else `false`. |
| `declines` | always | How many refunds the card turns down before it works. |
| `gift` | for credit | The part of `amount` that was paid by gift card. |
| `takes_credit` | for credit | `true` if the shopper accepts credit after three declines, or else `false`. |
| `credit_limit` | for credit | The most credit that the shopper's account can take for this return. |
| `cancel_after` | no | How many ticks after the return is opened its shopper cancels, from 1 to 4294967295. It's empty if they don't. |

A file has all three of the columns for credit, with no empty cell, or it has none, and then nobody
gets credit. It may have `cancel_after` with or without them. One bad row refuses the whole file.

The nine headings have to be spelled exactly. One that differs only in case, or in anything but
its letters and digits, such as `Cancel After`, refuses the file, even beside the exact one. The
error gives the right spelling. Any other heading is ignored with its column, and without a warning:
`gift_note`, but also the misspelled `cancel_afer`, under which nobody cancels.

Each row has to be on one line. A line feed or a carriage return in any cell or heading refuses the
file, even in an ignored column, and the error gives the line on which that row begins. That keeps
two ditto marks (`"`) from swallowing a return, but a real note of two lines is refused too. Quoted
commas and quotes work, and so do rows that end in CRLF.

The last row needs no line ending. Beware that a file that was cut inside its last cell may
therefore be read as whole: a `credit_limit` of 100.00 that's cut after `10` is read as 10.00.

## How a return ends

A refund goes ahead whether the item is fit or damaged. If the shelf is full, a fit item is held in
the back room. What was paid by gift card goes back as store credit, and so does the rest if the
card declines three times and the shopper takes credit. The return is undone if the shopper doesn't
take it, if any credit is refused for being over the limit, or if the shopper cancels in time.

## How it works

The coordinator asks the other four nodes for these steps, in order. A step's compensation is the
action that undoes it, and a return is undone by running those from the latest to the first.

| Node | Step | Compensation | What it saves |
|-|-|-|-|
| inspection | find the item fit or damaged | send it back to the shopper | its first finding, or that the item has gone back |
| stock | shelve a fit item, or hold it if there's no room | take it off the shelf or out of the back room | shelved, held or withdrawn |
| credit | reserve the gift part, or the whole amount for a dead card | free the reservation | reserved, refused, issued or freed |
| payment | pay the rest, by a numbered attempt | none, as nothing can fail once it has paid | its latest attempt, and how that ended |
| credit | issue what's reserved | none, as it's last | as above |
| coordinator | | | the amount, the gift part, the consent, the stage, the compensations, the attempt, the declines, any refusal and any cancellation |

Each node saves before it sends, and a request is answered with what's saved, so a repeat does no
harm. The coordinator sends each attempt at a refund once. After a timeout or a restart it only
asks how that attempt ended. If the payment node hasn't seen the attempt, it voids it before it
answers, so "not paid" stays true when the request turns up. Only that answer, or a decline, lets
the coordinator go on to a new attempt, to credit or to undoing the return.

A cancellation undoes the step that's under way too, without waiting for its answer. If the
compensation gets there first, the node saves it and does nothing about the step. Money is the
exception. An uncertain card refund has to be answered first, and the return is undone only if it
didn't pay. Once the coordinator has begun to issue credit, it's too late to cancel.

The nodes' rules are in src/coordinator.stet, inspection.stet, stock.stet, payment.stet and
credit.stet. src/cluster.stet joins them and states the claims, and src/simulation.stet drives it.

## What's proved

Everything in this section is proved by `stet prove`. What's only tested is in the next one.

These hold for each return, in the code that the simulation runs, for any order, loss or repetition
of its messages, any timeouts, a cancellation at any moment, and any answers from the inspector, the
shelf, the card and the shopper's account. What a node records is the answer that it was given.

The proofs take a node's action and its saving to be one write, and so too hearing a cancellation
and saving it. A crash is then a lost message, and a restart a timeout.

### Money

- The card is paid at most once, and credit is issued at most once. Together they never come to more
  than the amount that the return was opened with, and to exactly that if it ends refunded.
- The card is only ever paid the amount less the gift part. The card's share is reserved or issued
  as credit only if the shopper takes credit and the card has really declined three times.
- While a card refund is uncertain, the coordinator only asks about it, and only the payment node's
  answer about that attempt moves it on. No credit is reserved, issued or freed meanwhile, even by
  a late request. No retry or compensation is sent until every earlier attempt is closed and unpaid.
- Credit is reserved only within the limit, and refused only over it. It's issued only as it was
  reserved, only when that completes the refund, and is never freed afterward. The limit is for one
  return, so a shopper with several can get more in all.
- A late "reserve" never lowers a reservation, and does nothing once credit has been refused, issued
  or freed. The card isn't tried after a refusal.
- No credit is left reserved once the return has settled, or its item has begun to go back.

### The item

- An item is shelved or held at most once, never both, and never if the inspector found it damaged.
  It's shelved only if there was room, and held only if there was none.
- It's only taken from where it was put, and only sent back once it's in neither place. The stock
  node's record says "held" just while the item is in the back room.
- If a return ends refunded, the store kept the item, on the shelf or in the back room if it's fit.
  If it ends undone, the item is in neither, and is back with the shopper.
- A full shelf never decides a refund. The coordinator does the same for a held item as for a
  shelved one.

### Cancelling

- A cancellation that the coordinator hears is saved, unless it's too late, and then it changes
  nothing. It's too late once the coordinator has decided to issue credit, even if that request is
  lost, and once the return is being undone or has ended.
- Nothing else marks a return as cancelled, and no message, timeout or restart erases the mark.
- Once a cancellation is saved, the coordinator starts no new attempt on the card. One that's under
  way may still pay. Unless it does, the return ends undone.

### Endings

- A return is undone only when the shopper has cancelled, credit has really been refused, or the
  card has really declined three times and the shopper doesn't take credit.
- A return that's being undone can only end undone. It hasn't paid out or been given credit, and
  never will.
- Once a return has ended, no message changes its ending, or makes a node do anything but answer.
- Once the network is healthy and every node is up, an open return settles within 190 ticks: one
  timeout and seven round trips. With a gift part or a shopper who takes credit, it's 250 ticks and
  ten trips. That's from any state that faults can leave it in, even if late or repeated messages
  are still arriving. Healthy means that each new message arrives within 10 ticks, and that the
  coordinator times out just when it has waited 50. Those conditions are written out in
  src/proofs/recovery.stet.

### The command

- Once it has run its seeds, it exits with 0 only if each was audited, for as many returns as were
  asked for, and no audit found a broken rule. Each seed that's audited is one that `--seed`
  accepts.
- The time that the audit allows for settling is enough for the longest that a node may be down,
  and then the 190 or 250 ticks above.
- At a chance of 0, the network never plans a loss, a repeat or a delay. At 100 it always does,
  though a lost message isn't also repeated or delayed.
- The limits in package.stet keep the clock and unseeded random numbers out of the program.

## What's only tested

Nothing in this section is proved. `stet test --scripts` runs the tests.

### The simulator

- It gives the nodes each return as the file lists it, with its gift part, consent and limit. It
  keeps what they've saved through a crash, and keeps returns apart.
- It delivers each copy of a message at its planned tick, and no other. Its timers, crashes and
  restarts keep to NOTES.md, and the credit node crashes only in a run that may need it.
- Once the faults stop, it meets the conditions under which settling is proved. The tests replay its
  runs to see that.
- Each option reaches it, and causes its own fault and no other. That includes the network's chances
  between 0 and 100.
- A shopper cancels only as the file says, is heard once and at the right tick, and tries again
  while the coordinator is down. Such a shopper may be refunded before their next try.
- A seed repeats its run, and made-up returns meet every path.

### Whole runs

- Faults change no ending if the shopper doesn't cancel: tests compare each one with what a clerk
  would do by hand. They can decide whether a cancellation comes in time.
- A run in which nobody cancels prints the same without the `cancel_after` column.
- A full shelf changes no tick or message of a whole run, apart from the words for holding an item.
- A run's time grows about in step with its events.

### The file and the output

- Reading the file is only tested, and so is all that's printed, including each return's ending.
- A file that's accepted has a return for each line after its headings that isn't a blank row, and
  no known column is ignored for its heading's case, spacing or punctuation.
- A return that's listed twice refuses the file, and `--follow` finds a return by just the spellings
  that would count as listing it twice.
- The totals about refunds count just the hard cases that the payment node met, and a return is
  printed and counted as "item held" just if it was refunded with its item in the back room.
- The two totals of money are exact, even for the largest amounts.

### The audit

Every run is audited for rules 1 to 6, 10 and 11 of NOTES.md and for credit over the limit, and
that's what "no rule was broken" means. The audit itself, and that it's shown the run's true events,
are only tested: it catches each harm in forged runs, and the command then names the seed and exits
with 1.

- It compares each payment, issue of credit, shelving and hold with the return as it was given.
- It follows the messages, to see that nothing is retried, reversed or settled while a refund is
  uncertain or a credit request is unanswered, though a cancellation may free a reservation at once.
- It sees that no step but an issue of credit is started after a cancellation, and that no credit is
  reserved when a return settles or when the run ends.
- It allows a return 500 ticks to settle after the faults stop, or 560 if it has a gift part or its
  shopper takes credit. That includes the 300 that a node may take to restart.
- It doesn't run a seed twice to check rule 7.
