# Reviews

## 2027-01-06, at bb94164
No bug was found.

### What was tried
- 10,000 traced runs of random files (115,478 returns), from no faults to the worst, with gift parts
  and limits at their edges and cancellations at every stage. A separate checker read each printed
  trace for the money, the item, the order of undoing, the timeouts, the shopper's tries and the
  time to settle, and worked out each ending and total again. All agreed.
- About 100 odd cells and 20 odd files: empty, cut short, doubled, with a byte-order mark or a
  repeated column. Also a link, a pipe, the program's own output, and odd options.
- The 23 given cases and README.md's example match. `--runs 100` across the last seed totals what
  its seeds do alone. A `cancel_after` column that's empty or too late changed none of 200 traces.
- 200,000 cancelling returns took 8 s, 10,000,000 tries at a crash 12 s, and 100,000 seeds 5 s.

### For the owner to decide
None of these is counted as a bug, but each could hurt a user. In their rows, the first five columns
are `name,amount,condition,shelf_full,declines`.

1. **Should a heading that's nearly right refuse the file?** It's ignored without a warning. With
   the columns `Gift,Takes_Credit,Credit_Limit`, the row `lamp,25.00,fit,false,0,20.00,true,100.00`
   pays all 25.00 to the card, gift part included. With a space before the heading `cancel_after`, a
   shopper who cancels after 1 tick is refunded. Both runs say "no rule was broken".
2. **Should a shopper who cancelled while the coordinator was down be heard when it restarts?** With
   `cancel_after`, the row `lamp,25.00,fit,false,0,5` and `--seed 484 --trace`, the shopper tries at
   tick 649, before the item is inspected. The coordinator is back at 651, and the card is paid at
   684, before the next try. Nothing shows that the shopper tried. The ticket asks for this timing.
3. **Should a cancellation stop money that hasn't moved yet?** This is NOTES.md's open question.
   With `cancel_after`, the row `lamp,25.00,fit,false,0,25` and `--faults-stop 0 --trace`, the
   shopper cancels at 25 and the card is paid at 31. With the credit columns too, the row
   `lamp,25.00,fit,false,0,25.00,false,100.00,50` and `--seed 7 --crashes 0 --trace`, "issue" is
   lost at 764, the shopper cancels at 776, and the coordinator sends it again at 814. Both end
   refunded, and only the trace shows the cancellation.
4. **Should one shopper's returns share a credit limit?** Two rows that each have a gift part of
   80.00 and a limit of 100.00 are issued 160.00. A file can't say that they're one shopper's.
5. **Should a blank Braille cell (U+2800) count as invisible in a name?** It's taken as a symbol, so
   `lamp` with and without one are two returns that look alike, and both are refunded. It's unlikely
   to get into a file by accident.

The owner has already accepted three gaps: the conditions of the 190-tick claim are only tested, the
audit doesn't run a seed twice, and memory has no limit. Running out of memory wasn't tried.

## 2027-01-06, at 96bbf39
One minor bug was found, in `--follow`. None was found in the money, the item or the endings.

### Bug: `--follow` denies a return that the file has
- **Input:** this file, which has a space after `lamp`, with `--follow lamp`.

      name,amount,condition,shelf_full,declines
      lamp ,25.00,fit,false,0

- **The right answer:** that return's events, and exit code 0. NOTES.md says that two names are the
  same if they differ only in spacing, in invisible characters or in how an accent was typed. The
  program agrees when a row named `lamp` is added, and says "two returns are named lamp".
- **What it did:** it printed `refund-saga: --follow: there's no return named lamp (see --help)` and
  exited with 2. Without `--follow`, the table lists the return, and the space can't be seen there.
- It also refuses `--follow "desk lamp"` if the file's name has a no-break space or two spaces,
  `--follow café` if the file has `e` and U+0301, and `--follow lamp` if it has U+200B in the name.

### What was tried
This review looked where the one above didn't.
- 1,500 random files, each run again with one thing changed: the columns shuffled and quoted, no
  trace, `--follow`, every shelf full, or the money scaled to near its limit. Nothing else changed.
- 600,000 returns on the longest paths, in short storms with many crashes. The slowest settled 444
  ticks after the faults stopped, of the 500 allowed, or 488 of 560 with credit.
- Six slips planted in a scratch copy: a blind retry, paying a closed attempt, a late restock, a late
  reservation, shelving a damaged item and dropping a cancellation. The audit caught each within 100
  seeds, the last with a file of cancellations.
- Loss, repeats and delays at chances of 1, 50 and 99 came at those rates while the faults lasted.
- About 70 files and names, many as spreadsheets save them: other encodings and separators, blank
  rows, local ways to write numbers, other scripts, and one file in another's cell. Also a file
  replaced during a run, and output that's closed or full.
- 1,000,000 returns took 48 s and 1.4 GB. 16,000 extra columns, or a million blank rows, took under
  a second.

### For the owner to decide
These aren't counted as bugs. The five questions above are still open.

6. **Should a cell that runs over several lines refuse the file?** Ditto marks in an ignored column
   swallow a row. This file is valid CSV for two returns, so `vase` is never opened or mentioned,
   55.00 is paid, and the run says "Every return settled".

       name,amount,condition,shelf_full,declines,note
       lamp,25,fit,false,0,wrong size
       rug,30,fit,false,0,"
       vase,40,fit,false,0,"

7. **Should a last row with no line ending get a warning?** A file that's cut inside its last cell
   can be read as whole. With the credit columns, `lamp,25.00,fit,false,0,20.00,false,100.00` is
   refunded. Cut after `10`, it ends "undone: credit refused", and "no rule was broken".
8. **Should a refused gift part cost the shopper the card's part too?** NOTES.md says that it does.
   With the credit columns, `sofa,640.00,fit,false,0,0.01,false,0` ends "undone: credit refused"
   over one cent, and the working card isn't tried for the other 639.99.
9. **Should a name be allowed the invisible marks U+200E and U+200F?** They come with pasted Hebrew
   or Arabic text. One refuses the whole file with "name: has to be printable, and can't be blank",
   on a line that looks right. Other invisible characters, such as U+200B, are accepted.

The accepted gap about memory was tried too. Under a limit of 1 GB, `--returns 3000000` stops with
"The program ran out of memory" and exit code 102, which README.md doesn't list.
