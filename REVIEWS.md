# Reviews

## 2027-01-07, of 488f521
**No bug found,** beyond the gaps that NOTES.md and README.md already name. The first of those below departs from the ticket for `drop`, and needs the owner's answer.

### What was tried
- The 16 given cases, which all match.
- 8,000 random scripts, in which three servers and three stations change, cancel, cook, bin, drop, serve and return one dish, under loss, repeats, delays, splits, crashes while saving, and clocks that are wrong by up to 2^31. A checker written apart from the project's model read every device's ticket after each move. It found no panic, wrong dish shown as ready, lost plate or change, unqueued remake, wrong tally of waste or final disagreement. A drop was only ever undone as in 1 below.
- 300 shifts with `--finish`. Each left every ticket served or cancelled, and its script, piped into `run`, gave the same report.
- By hand: a serving that crosses a drop, a bin, a change, a cancellation or another serving, two returns of one plate, and a cancellation after a dropped remake.
- Chinese, Persian and emoji in names, CR LF, a byte-order mark, an empty script, a link, a pipe, a folder, and a full disk for the output.
- Size: 10,000 orders (26 s, 644 MB, as README.md says), 1,000 with `--loss 99 --finish` (20 s), 500 orders on 40 devices (7 s), and 2,000 remakes or 500 steps of one dish (under a second).

### For the owner to decide
Each of these is documented, but could hurt a user. Worst first.

1. **A dropped plate that's served before the news arrives is no longer dropped.** This is NOTES.md's open question. It needs no fault in the wireless:

       servers ann
       stations grill oven
       ann: order soup at grill size=cup
       sync
       grill: start ann-1
       grill: finish ann-1
       sync
       grill: drop ann-1
       ann: serve ann-1
       sync

   It prints `grill: dropped ann-1`, but ends with `served 1`, empty queues, `Served wrong: none` and `Wasted dishes: 0`. Not even `tickets` shows the drop, so nothing prompts a server to return the plate. If one does, it's counted as a change, and the remake is "since ann returned it". The ticket says that the plate is wasted for good and its guest is back in a queue, and NOTES.md's rules 1, 5 and 9 have no exception for this. It isn't listed as a bug only because the ticket also calls a drop cooking news, which rule 7 says can't take a plate from a served order. Which rule should give way? If it isn't rule 7, should a report warn of the drop?
2. **A `#` inside a word silently cuts an order short.** `ann: order salad at grill dressing=no#2 nuts=none` orders just `dressing=no`, and no change can add the lost step. Should `#` begin a comment only at the start of a word?
3. **An order that wasn't confirmed may still be cooked.** After `crash ann saving 1`, an order prints "not confirmed". If Ann restarts and enters it again, both are queued, with no warning. Should the message say that it may have been saved?
4. **A long delay takes gigabytes, even in a small shift.** `simulate --delay 10000 --finish` has just 40 orders, and took 2.4 GB. `simulate --orders 1000 --delay 1000` took 2.7 GB. Should `--delay` have a limit?

The owner has already decided these, and they behave as NOTES.md says:
- A dish that the oven took on before it went down is in no running station's queue.
- Of two changes that cross, the later loses if its handheld's clock is slow.
- After one fast clock, a plate that was finished second can fill the order.
