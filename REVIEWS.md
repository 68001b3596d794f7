# Reviews

## 2027-01-08, at 2b5ef47
I found two small bugs, and no lost data or panic. All of this was tried on the built program, in a
terminal:
- 1,000 random products, at four horizons, against a separate model of NOTES.md. The stock, the
  demand and the whole advice all agreed, including safety days and added waste.
- Odd text and fields, a byte-order mark, CRLF, time zones, and 1,500 random keys with resizing.
- Files that were cut short, replaced or linked, and four buyers who saved 200 acknowledgements at
  once.
- A million orders with `--days 3660`, a million for one product, and a million bad lines. Each
  started within 2 seconds.

Cases use `--today 2027-01-07` unless they say otherwise. "The usual feed" is this one, which gives
"Short of 200 units from 17 Jan to 5 Feb":

    {"date":"2027-01-04","type":"product","product":"A","name":"Amox","min_shelf_days":30,"lead_days":5,"life_days":400}
    {"date":"2027-01-04","type":"receipt","product":"A","batch":"B1","units":120,"expires":"2028-02-11"}
    {"date":"2027-01-05","type":"order","product":"A","units":10}
    {"date":"2027-01-06","type":"order","product":"A","units":10}
    {"date":"2027-01-06","type":"purchase","product":"A","id":"P1","units":2000,"due":"2027-02-06","expires":"2028-05-21"}

### Bug 1: a shortage and its order day jump overnight, though nothing has changed
**Input.** This product is out of stock, sells 0.1 a day, and has a delivery to come:

    {"date":"2026-12-26","type":"product","product":"A","name":"Slow","min_shelf_days":0,"lead_days":30,"life_days":400}
    {"date":"2026-12-26","type":"receipt","product":"A","batch":"B1","units":2,"expires":"2027-01-05"}
    {"date":"2027-01-05","type":"order","product":"A","units":1}
    {"date":"2027-01-06","type":"purchase","product":"A","id":"P1","units":2,"due":"2027-01-27","expires":"2028-02-11"}

Acknowledge both of its shortages on 7 Jan, and open the same folder on later days.

**Right answer.** The second shortage keeps its first day, its order day and its `✓` (rule 9). The
stock, the estimate and the delivery are the same on each day, and unfilled demand doesn't wait for
a delivery. So P1 lasts equally long, whichever day the buyer looks.

**What it did.** A buyer who was told that they had ten days to order is told the next morning that
it's the last day.

| Today | The second shortage | The advice starts |
|-|-|-|
| 7 Jan | ✓ Short of 5 units from 16 Feb onward | Buy 3 units by 17 Jan, due 16 Feb. |
| 8 Jan | ! Short of 6 units from 7 Feb onward | Buy 3 units by 8 Jan, due 7 Feb. |
| 17 Jan | ✓ Short of 6 units from 16 Feb onward | Buy 3 units by 17 Jan, due 16 Feb. |
| 18 Jan | ! Short of 7 units from 7 Feb onward | Buy 3 units by 18 Jan, due 17 Feb. |

The jump is under one unit's worth of demand, so it matters most for slow sellers. But at 2.5 a day
(26 received, 25 ordered and 47 to come), the shortage still moves from 15 to 14 Feb, and reopens.

### Bug 2: an acknowledged shortage is open on a board with a shorter horizon
**Input.** With the usual feed, acknowledge the shortage, and open the same folder with `--days 30`.

**Right answer.** It has its `✓` (rule 9). It has the same 200 units on the same days, and several
buyers can share the acknowledgements.

**What it did.** It shows "! Short of 200 units from 17 Jan onward".

### For the owner to decide
I saw each of these. They follow the written rules or the tests, but could hurt a buyer.
1. **A delivery that arrives short-dated doesn't reopen its shortage.** With the usual feed,
   acknowledge the shortage, and close it with a purchase of 200 units. Receive those with an expiry
   of 27 Jan. The whole shortage is back with its `✓`, and only the waste is open. A recalled or late
   delivery would reopen it.
2. **An acknowledgement can cover a shortage that nobody saw.** In the usual feed, make P1 30 units,
   due on 21 Jan. With `--days 14`, acknowledge "Short of 40 units from 17 Jan onward". At 90 days,
   the separate "Short of 730 units from 24 Jan onward" has a `✓` too.
3. **Safety days can be dropped without a word,** as NOTES.md asks. In the usual feed, with
   `life_days` 40, `safety_days` 3 and B1 expiring on 15 Feb 2027, the purchase is still due on
   17 Jan. They can also bring stock that's off sale before its shortage starts: with only
   `life_days` 32 and `safety_days` 5 changed, it's due on 12 Jan, and must be sold by 14 Jan.
4. **A trial counts a late delivery that the buyer only stepped past.** Add a purchase of 500 units
   that was due on 6 Jan to the usual feed. Reaching P1 takes `t` twice, which leaves the late one
   arriving today. The page says "Trial: P1 on 6 Feb (due 6 Feb)" and "First shortage 17 Jan → none".
   A trial's new purchase can also be moved inside `lead_days`, with no notice.
5. **A receipt with a mistyped purchase id gets no warning.** Receive P1's 2,000 units under "P-1",
   and they're both in stock and still expected.
6. **A recall can leave no sign.** Receive 100 each of B1 and B2 with the same expiry, order 100, and
   recall B1 the next day. The board guesses that B1 was sold, so it shows 100 available, and no
   recall or warning. The rest of a part-received purchase that names no batch also still counts when
   the received batch is recalled.
7. **Lines that vanish or change raise no alarm.** Cut the feed off just before a recall's line while
   the board runs, and the batch is available again. Cancel a purchase by editing its only line, and
   the shortage returns with its old `✓`, as README.md says.
8. **A recall's date can be guessed wrong,** as README.md says. With three older orders below it, the
   stock was 70 instead of 100, with no warning. Dated ahead with no order above it, demand was 1.3 a
   day from one day's orders of 10, with a warning.
9. **One old order can set demand for ever.** A product that was never stocked, with one order of 500
   units 300 days ago, gets "Buy 15,000 units".
10. **At 80 columns, large figures squeeze out the lots' names,** so every delivery reads "deliv…".

## 2027-01-08, at 39905e8
I looked where the review above didn't, and found one small bug, with no lost data or panic. Bugs 1
and 2 are still open, since no code has changed. The numbers below go on from that review's, and the
date and the usual feed are the same. All of this was tried on the built program, in a terminal:
- Trials on 150 random products, against the same dates and purchases written in the feed. Every
  strip agreed. Four pages had other figures for their lots, which is bug 3.
- Acknowledgements as sales start, slow down and stop, and feeds that are repeated or corrected.
- Pasted and fast keys, the warnings dialog, small screens, a list that's reordered while it's
  scrolled, midnight during a trial, signals and a closed terminal.
- The whole folder removed, replaced, or reached by a link that's then moved. A save keeps the
  file's permissions. I didn't try buyers who are different users of the machine.
- Three million orders started in 3 seconds, and keys took under 0.2 while the feed grew. 10,000
  products with 52 deliveries each started in 1.3 seconds, or 15 with `--days 3660`. With 20,000
  acknowledgements in a file of 113 MB, a save took a second, even for two buyers at once.

### Bug 3: a trial puts waste on the wrong delivery
**Input.** Replace the usual feed's purchase with these two, which have the same expiry date. On the
product's page, press `t` and `>`, which moves P1 to 24 Jan.

    {"date":"2027-01-06","type":"purchase","product":"A","id":"P1","units":200,"due":"2027-01-17","expires":"2027-03-17"}
    {"date":"2027-01-06","type":"purchase","product":"A","id":"P2","units":200,"due":"2027-01-18","expires":"2027-03-17"}

**Right answer.** "110 units of delivery P1 can't be sold in time", with P2 sold out. A trial is
there to show what a date would do, and that's what the page says once the feed has P1 due on 24 Jan.

**What it did.** "110 units of delivery P2 can't be sold in time", with P1 sold out. The totals and
the strip are right, so the harm is only that a buyer may call the wrong supplier.

### For the owner to decide
I saw each of these. They follow the written rules, but could hurt a buyer. The first four matter most.

11. **Acknowledging a new product's false waste hides its real waste.** Receive 1,000 units that
    expire on 5 Feb, with `min_shelf_days` 0, on 4 Jan. With no orders yet, all of them are waste.
    Acknowledge that, and order 200, so that the waste is gone. Ten quiet days later, "467 units of
    batch B1 can't be sold in time" appears with a `✓`. No later waste of those units can reopen it.
12. **Demand climbs during a long shortage, though the orders don't.** Receive 281 units 150 days
    ago, and order 70 every week from 147 days ago, which is 10 a day. Two months after the stock runs
    out, demand is 24.6 a day. After four it's 32.7, with "Buy 980 units" for 30 days.
13. **A product that's ordered monthly loses its shortage just before each order.** Receive 1,000
    units, and order 300 of them 89, 59 and 29 days ago. Yesterday's page had a shortage from 15 Jan,
    and "Buy 317 units by 10 Jan". Today's has no demand, shortage or advice, and calls the last 100
    units waste.
14. **A recall can fail with little or no sign.** Put a bad line at the top of the usual feed, and
    then recall B1 with the date "07/01/2027". The batch stays available, and the screen only goes
    from 1 warning to 2, still quoting the old one. A recall of "BI" that's entered today, with the
    date of a notice from 8 days ago, never gets a warning.
15. **A receipt that's already past its expiry date vanishes.** Acknowledge the usual shortage, close
    it with a purchase, and receive that with 2018 typed for 2028. There's no lot, waste or warning,
    and the shortage is back with its `✓`.
16. **Some corrections to a purchase go wrong with no warning.** Cancel P1 with a line that's dated
    5 Jan, a day before its first, and it's still expected. Receive 1,200 of it, and write it again
    with the remaining 800 and a later date, and nothing more is expected.
17. **Lines in the wrong order, or sent twice, invent stock.** An order of 100 above that day's
    receipt of 100 leaves all 100 on the board. The usual feed written twice has 200 in stock, and
    "Buy 400 units". Neither gets a warning.
18. **A repeated `a` acknowledges problems that nobody read.** After `o`, three at once acknowledged a
    shortage, a recall and the next product's shortage. The 0.7 seconds to read a new problem don't
    apply after a buyer's own key.
19. **Two lines of NOTES.md disagree about a split shortage.** Without P1, acknowledge "from 17 Jan
    onward", and add 100 units due on 20 Jan. The part from 30 Jan is open, since it starts over a
    week later. But NOTES.md also says that both parts stay acknowledged.
20. **Tens of thousands of receipts on one shelf freeze the board,** as a feed with a line for each
    pack might have. With 40,000 receipts and 40,000 orders of one product, and one recall, it starts
    in about 20 seconds. Each new order of it then holds up the keys for as long. With 10,000 of each,
    it starts in 1.3.
21. **At 80 by 24, some things can't be seen.** "Levothyroxine sodium 25 mcg" and "Levothyroxine
    sodium 100 mcg" read the same on the board, where `a` works and no code is shown. A trial with six
    problems, a warning and a line dated after today has no room for any of its lots.
