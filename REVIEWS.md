# Reviews

## 2027-01-07, of 488f521
**No bug found,** beyond the gaps that NOTES.md and README.md already name. The first of those below departs from the ticket for `drop`, and needs the owner's answer.

### What was tried
- The 16 given cases, which all match.
- 8,000 random scripts, in which three servers and three stations change, cancel, cook, bin, drop, serve and return one dish, under loss, repeats, delays, splits, crashes while saving, and clocks that are wrong by up to 2^31. A checker written apart from the project's model read every device's ticket after each move. It found no panic, wrong dish shown as ready, lost plate or change, unqueued remake, wrong tally of waste or final disagreement. A drop was only ever undone as in 1 below.
- 300 shifts with `--finish`. Each left every ticket served or cancelled, and its script, piped into `run`, gave the same report.
- By hand: a serving that crosses a drop, a bin, a change, a cancellation or another serving, two returns of one plate, and a cancellation after a dropped remake.
- Chinese, Persian and emoji in names, CR LF, a byte-order mark, an empty script, a link, a pipe, a folder, and a full disk for the output.
- Size: 10,000 orders (26 s, 644 MB, as README.md says), 1,000 with `--loss 99 --finish` (20 s), 500 orders on 40 devices (7 s), and 2,000 remakes or 500 steps of one dish (under a second).

### For the owner to decide
Each of these is documented, but could hurt a user. Worst first.

1. **A dropped plate that's served before the news arrives is no longer dropped.** This is NOTES.md's open question. It needs no fault in the wireless:

       servers ann
       stations grill oven
       ann: order soup at grill size=cup
       sync
       grill: start ann-1
       grill: finish ann-1
       sync
       grill: drop ann-1
       ann: serve ann-1
       sync

   It prints `grill: dropped ann-1`, but ends with `served 1`, empty queues, `Served wrong: none` and `Wasted dishes: 0`. Not even `tickets` shows the drop, so nothing prompts a server to return the plate. If one does, it's counted as a change, and the remake is "since ann returned it". The ticket says that the plate is wasted for good and its guest is back in a queue, and NOTES.md's rules 1, 5 and 9 have no exception for this. It isn't listed as a bug only because the ticket also calls a drop cooking news, which rule 7 says can't take a plate from a served order. Which rule should give way? If it isn't rule 7, should a report warn of the drop?
2. **A `#` inside a word silently cuts an order short.** `ann: order salad at grill dressing=no#2 nuts=none` orders just `dressing=no`, and no change can add the lost step. Should `#` begin a comment only at the start of a word?
3. **An order that wasn't confirmed may still be cooked.** After `crash ann saving 1`, an order prints "not confirmed". If Ann restarts and enters it again, both are queued, with no warning. Should the message say that it may have been saved?
4. **A long delay takes gigabytes, even in a small shift.** `simulate --delay 10000 --finish` has just 40 orders, and took 2.4 GB. `simulate --orders 1000 --delay 1000` took 2.7 GB. Should `--delay` have a limit?

The owner has already decided these, and they behave as NOTES.md says:
- A dish that the oven took on before it went down is in no running station's queue.
- Of two changes that cross, the later loses if its handheld's clock is slow.
- After one fast clock, a plate that was finished second can fill the order.

## 2027-01-07, second review, of da53e50
**No bug found.** This review looked where the first didn't: at verdicts, several tickets at once, and mistakes that a script's reader lets through. The first review's four questions are still open.

### What was tried
- 10,000 random scripts with two tickets of two steps each, some with crossing news and splits. On the first ticket, no more changes were blamed than plates were wasted, spoiled food was always blamed on some change, no more remakes were counted than were made or required, and a change named in "Remakes required" was always judged a remake.
- The same scripts, with one thing altered that shouldn't matter: a restart after every line, other names for the devices, every clock 5,000 ahead, or no action on the other ticket. The answers stayed the same.
- In 3,937 of them, the dropped plates could be erased from the script without changing another action's outcome. No verdict changed, as the ticket for `drop` asks.
- The 8 cases of the earlier ticket for serving, from the history, which all still match.
- Names that resemble commands or tickets (`show`, `at`, `saving`, `ann-1`, `:`), two scripts joined, the output piped back in, closed input and output, and options at and past their limits.
- Size: 10,000 changes, 3,000 drops or 1,000 returns of one dish, 1,000 `show`s, and `wait 86400` (each under a second). 4,000 orders took 5 s, and 1,000 with `--loss 0 --repeat 100 --delay 100 --finish` took 16 s. 1,000 changes to one dish, with the clock set further back before each, took 800 MB, but no real kitchen would do that.

### For the owner to decide
Nothing in SPEC.md, README.md or NOTES.md rules these out, but each could hurt a user. Worst first.

1. **Two choices that aren't parted by a plain space or a tab are read as one, and the second is lost.**

       servers ann
       stations grill
       ann: order salad at grill dressing=oil nuts=yes
       ann: change ann-1 dressing=none,nuts=none
       sync
       grill: start ann-1
       grill: start ann-1
       grill: finish ann-1

   The change is confirmed, with the dressing `none,nuts=none`. The cook is told `nuts=yes`, and the salad is ready to serve. The same happens with a no-break space (U+00A0) in place of the comma, as in pasted text, and then the confirmation looks just like the right one. One at the end of `size=cup` makes it a different choice, and spoils a good plate. This isn't listed as a bug because a choice may fairly be any word. Should a second `=` in a word, or a Unicode space, be a mistake in the script?
2. **A wrong plate can't be taken back by itself once its remake is served.**

       servers ann bo
       stations grill oven
       ann: order salad at grill nuts=yes
       sync
       grill: start ann-1
       grill: finish ann-1
       sync
       bo: change ann-1 nuts=none
       ann: serve ann-1
       sync
       grill: start ann-1
       grill: finish ann-1
       sync
       bo: serve ann-1
       sync

   The guest still has the salad with nuts, but the report says `Served wrong: none`. `ann: return ann-1` then wastes the good salad too, and queues a third. Both follow the ticket for serving. Should a server be able to take back just the wrong plate?
3. **A device is there from the script's first line, wherever it's declared.**

       servers ann
       stations grill
       disconnect grill
       ann: order soup at grill size=cup
       sync
       crash ann
       connect grill
       sync
       grill: start ann-1
       stations oven

   The grill starts the soup, because the oven passed the order on before it was declared. Without the last line, the start is refused. So a script that's meant to add a screen in mid-shift tests something else, with no warning. README.md says "for the whole script" only of `seed`. Should a late declaration be refused, or documented?
4. **A script whose lines end in CR alone is skipped if it begins with a comment.** `tr '\n' '\r' < examples/toppings.txt | tmp/main run` prints nothing and exits with 0. Should a control character in a comment be a mistake, as it is elsewhere?

One more case bears on the first review's question 1. The grill drops a ready soup, and Ann, who is disconnected, serves it. The grill remakes it, and Bo serves the remake. Once Ann reconnects, the dropped plate "fills the order", and the one that the guest really got is "spare".
