# Reviews

## 2027-01-06, at bb94164
No bug was found.

### What was tried
- 10,000 traced runs of random files (115,478 returns), from no faults to the worst, with gift parts
  and limits at their edges and cancellations at every stage. A separate checker read each printed
  trace for the money, the item, the order of undoing, the timeouts, the shopper's tries and the
  time to settle, and worked out each ending and total again. All agreed.
- About 100 odd cells and 20 odd files: empty, cut short, doubled, with a byte-order mark or a
  repeated column. Also a link, a pipe, the program's own output, and odd options.
- The 23 given cases and README.md's example match. `--runs 100` across the last seed totals what
  its seeds do alone. A `cancel_after` column that's empty or too late changed none of 200 traces.
- 200,000 cancelling returns took 8 s, 10,000,000 tries at a crash 12 s, and 100,000 seeds 5 s.

### For the owner to decide
None of these is counted as a bug, but each could hurt a user. In their rows, the first five columns
are `name,amount,condition,shelf_full,declines`.

1. **Should a heading that's nearly right refuse the file?** It's ignored without a warning. With
   the columns `Gift,Takes_Credit,Credit_Limit`, the row `lamp,25.00,fit,false,0,20.00,true,100.00`
   pays all 25.00 to the card, gift part included. With a space before the heading `cancel_after`, a
   shopper who cancels after 1 tick is refunded. Both runs say "no rule was broken".
2. **Should a shopper who cancelled while the coordinator was down be heard when it restarts?** With
   `cancel_after`, the row `lamp,25.00,fit,false,0,5` and `--seed 484 --trace`, the shopper tries at
   tick 649, before the item is inspected. The coordinator is back at 651, and the card is paid at
   684, before the next try. Nothing shows that the shopper tried. The ticket asks for this timing.
3. **Should a cancellation stop money that hasn't moved yet?** This is NOTES.md's open question.
   With `cancel_after`, the row `lamp,25.00,fit,false,0,25` and `--faults-stop 0 --trace`, the
   shopper cancels at 25 and the card is paid at 31. With the credit columns too, the row
   `lamp,25.00,fit,false,0,25.00,false,100.00,50` and `--seed 7 --crashes 0 --trace`, "issue" is
   lost at 764, the shopper cancels at 776, and the coordinator sends it again at 814. Both end
   refunded, and only the trace shows the cancellation.
4. **Should one shopper's returns share a credit limit?** Two rows that each have a gift part of
   80.00 and a limit of 100.00 are issued 160.00. A file can't say that they're one shopper's.
5. **Should a blank Braille cell (U+2800) count as invisible in a name?** It's taken as a symbol, so
   `lamp` with and without one are two returns that look alike, and both are refunded. It's unlikely
   to get into a file by accident.

The owner has already accepted three gaps: the conditions of the 190-tick claim are only tested, the
audit doesn't run a seed twice, and memory has no limit. Running out of memory wasn't tried.
