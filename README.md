# Medicine Stock Horizon

This is a live stock board for a pharmacy wholesaler's buyers, which runs in a terminal. It follows
orders, receipts and recalls, estimates each product's daily demand, and plays that forward against
its batches in expiry order. It shows what will run out, what will expire before it can be sold, and
what to buy by when.

## Try it
Build the program, and open the sample of nine products:

    stet build
    tmp/main sample --today 2027-01-07

```text
  Product               Stock  A day  Waste   Short  ▏7 Jan    ▏11 Feb
! Salbutamol inhaler        0   40.0      -     now  ░░░░░░░░░░░░░░░░░░░░░░░░░░
! Valsartan 80 mg         220   26.3      -   in 8d  ▆▆░░░░░▆▆▆▆▆▆▆▆▆▆▆▆▆▆▆▆▆▆▆
! Amoxicillin 500 mg      800   35.8      -  in 22d  ▆▆▆▆▆▆░░░▆▆▆▆▆▆▆▆▆▆▆▆▆▆▆▆▆
! Insulin glargine pen    941   11.4    658  in 25d  ▆▆▆▆▆▆▆▽░░░░░░░░▆▆▆▆▆▆▆▆▆▆
! Adrenaline injector     189    3.0     60  in 64d  ▆▆▆▆▆▆▆▆▆▆▆▆▆▆▆▆▆▆░░░░░░░░
! Influenza vaccine     1,158   10.2    327  in 82d  ▆▆▆▆▆▆▆▼▆▆▆▆▆▆▆▆▆▆▆▆▆▆▆▽░░
  Atorvastatin 20 mg    1,559   31.5      -       -  ▆▆▆▆▆▆▆▆▆▆▲▆▆▆▆▆▆▆▆▆▆▆▆▆▆▆
! Dantrolene 20 mg vi…     24    0.0     24       -  ▆▆▆▆▆▆▆▆▆▆▆▆▆▆▆▆▆▆▆▼······
  Metformin 850 mg      5,833   54.8      -       -  ▆▆▆▆▆▆▆▆▆▆▆▆▆▆▆▆▆▆▆▆▆▆▆▆▆▆
```

Each strip shows the days ahead. Green `▆` is covered, red `░` is a gap, yellow `▼` is waste, and
`▽` is both of those. `▲` is a delivery, and `·` has neither stock nor demand. `!` marks an open
problem.

1. Press ↓ to select Valsartan, which is "Short of 330 units from 15 Jan to 27 Jan".
2. Press `t` to try another date for its delivery, and `<` twice to bring it two weeks forward. The
   page says "First shortage 15 Jan → none". A trial changes nothing real. Press Esc to end it, and
   again to go back to the board.
3. Press `b` to read what to buy, and ↓ for Valsartan's advice, which is "Buy 336 units by 10 Jan,
   due 15 Jan." Press Esc to go back.
4. Press `a` to acknowledge the shortage, which tells every buyer that it's dealt with. The next
   problem is "2,033 units of batch VS7730 recalled". Press `a` again, and Valsartan gets a `✓`.
5. Press `q` to quit. To start afresh, delete `sample/acknowledged.json`.

For your own stock, name your folder and leave out `--today`. The board looks 90 days ahead from the
local date, and `--days N` changes that horizon. These are the other keys:

| Key | What it does |
|-|-|
| Enter | Opens a product's page, where Tab moves between its problems and its lots |
| `u` | Reopens the problem that's selected on a page |
| `n` | Tries a new purchase on a page: the suggestion, or else one pack. `+` and `-` change it by a pack |
| ← →, `<` `>` | Moves a trial's delivery by a day or a week. `t` picks the next delivery |
| `s` | Sorts by first shortage, most waste or name |
| `o`, `/` | Lists only products with open problems, or finds one by name or code |
| `w` | Lists the warnings about the feed |

## The folder
The board reads `feed.jsonl` in the folder, and looks for changes twice a second. It writes only
`acknowledged.json` there, which several buyers can share. The feed has an event on each line:

```json
{"date":"2027-01-04","type":"product","product":"AMX","name":"Amoxicillin","min_shelf_days":90,"lead_days":5,"life_days":400}
{"date":"2027-01-04","type":"purchase","product":"AMX","id":"P1","units":900,"due":"2027-01-20","expires":"2028-06-30"}
{"date":"2027-01-05","type":"receipt","product":"AMX","batch":"B1","units":300,"expires":"2028-01-31","purchase":"P1"}
{"date":"2027-01-06","type":"order","product":"AMX","units":40}
{"date":"2027-01-07","type":"recall","product":"AMX","batch":"B1"}
```

An order is a customer's, and a purchase is an order to a supplier. A batch can be sold while its
expiry date is at least `min_shelf_days` away. A purchase may name its `batch`, and a receipt
needn't name a `purchase`.

To change a product or a purchase, add another line for it. **A purchase's `units` are its total,**
and not what's still to come. Give it 0 units to cancel it. If a delivery is recalled, its
replacement needs another batch or a new purchase id.

A product line may also give these terms. A product gets suggestions once it has the first two, and
a later line that leaves a term out keeps its value.

| Term | What it is | Range |
|-|-|-|
| `lead_days` | The days from ordering to arrival | 0 to 365 |
| `life_days` | The days from new stock's arrival to its expiry | 0 to 3,660 |
| `pack_units` | The units in a pack | 1 to 1,000,000, at first 1 |
| `cover_days` | The days that a purchase should cover | 1 to 365, at first 30 |
| `safety_days` | The days before a shortage that a purchase should arrive | 0 to 365, at first 0 |

## How it decides
**Demand** is the average of the orders on the last 28 days that had stock from start to end. Orders
on days without stock can raise it, but never lower it.

**A suggested purchase** is for the first short day that an order can still reach. It's the fewest
packs that leave no day short for `cover_days` from then, or for as long as new stock can be sold if
that's less. It's due up to `safety_days` sooner, so long as it still covers those days.

**An acknowledged problem comes back** if it becomes clearly worse. A shortage also comes back if a
purchase is cut, put off, late or shorter-lived than promised, or a lot is recalled. Waste also comes
back if demand more than doubles.

NOTES.md has the exact rules.

## Known limits
**Demand looks wrong.**
- It's taken to be steady, so distant waste is a rough guide, and a new product's stock is all
  waste.
- It reads high for a product that's seldom ordered, and in a shortage. If a product was never
  stocked, one old order can set it for ever.
- A monthly product can lose it if its orders empty the shelf, or a small one comes between them.
  With 300 units ordered 29 days ago and 1 since, it's 0.1.
- An old order holds back a rise in a long shortage. A week of 100 a day reads as 2.4 if 1 unit was
  ordered 300 days ago.

**Stock or deliveries look wrong, with no warning.**
- Repeated lines count twice, and an order that's written above the same day's receipt isn't taken
  from it.
- A receipt with a mistyped purchase id is both in stock and still expected. One that's already past
  its expiry date vanishes.
- A correction that's dated before a purchase's latest line changes neither its units nor its dates.
- Lines that vanish or change raise no alarm, so losing a recall's line puts its batch back on sale.

**A recall has an odd effect.**
- It leaves no sign if the board guesses that the batch has sold out. The rest of a purchase that
  names no batch still counts.
- The day that its sales stopped is guessed from the orders above it, and a wrong guess skews stock
  and demand. Date the recall on the day that they stopped, and put it below that day's orders.

**A `✓` comes or goes unexpectedly.**
- A shortage and its order day can jump overnight, most of all for a slow seller, which may reopen
  it.
- A shorter horizon reopens a shortage whose end is then out of sight. One that's acknowledged there
  can also cover a later one that nobody saw.
- Editing or deleting a purchase's line, in place of adding one, can bring back an old `✓`.
- Pressing `a` repeatedly acknowledges problems before you've read them.
- Buyers who share a folder should upgrade together, since an older board drops the details that it
  doesn't know when it saves.

**Advice or a trial misleads.**
- A short-lived product can get less than its safety days, and the advice doesn't say so. **A
  smaller `cover_days` can give it its safety days.** Safety days can also bring stock that's off
  sale before the shortage starts.
- A trial counts a late delivery that you only stepped past, and lets a new purchase come sooner
  than `lead_days`. If two deliveries expire together, it can put the waste on the wrong one.

**The screen is cramped or slow.**
- At 80 by 24, long names can read alike, large figures squeeze out the lots' names, and a busy
  trial has no room for its lots.
- Tens of thousands of receipts on one product's shelf can freeze the board for many seconds.
  Otherwise, 10,000 products and a million orders take about 2 seconds to open, and 300 MB.

## What's proved, and what's only tested
The proofs start from the events that were read, and end before the screens. They cover the calls
that return, since overflow and some indexes are checked as the program runs. These are proved:

- **Stock.** A recalled or short-dated lot never counts as available, and no recall that was read is
  missed. Every unit that's received or projected is sold, expired or left over exactly once. The
  first lot to expire is sold first, and a day is short only if every lot that it could use sells
  out. Each purchase is expected as its latest line has it, less its receipts. That no order is
  missed is only tested.
- **Demand.** A day without stock doesn't lower the estimate, which is the one that NOTES.md
  describes for the days that were recorded. That's proved a step at a time. A whole feed's estimate
  is only tested, as are dividing the days without stock into runs, adding up today's orders, and
  finding the latest order above a recall.
- **Problems.** Every short day is in exactly one shortage, and the shortages add up to all the
  unmet demand. Every recalled lot, late delivery and wasted unit is in a problem, and waste doesn't
  depend on the horizon. A cell of a strip shows a gap or waste just when one of its days has one.
  Each shortage's share of the units, and each cell's share of the days, are only tested.
- **Buying.** Each term has its latest value. A suggestion leaves none of the days that it covers
  short, and one pack fewer would leave one short. It's due on the earliest day that does so within
  its safety days and its lead time. A product with a shortage gets a suggestion, or the reason that
  it has none. The waste that a suggestion adds, that it does the same once it's in the feed, and
  that safety days change nothing else, are only tested.
- **Acknowledgements.** A problem counts as dealt with just when it has an acknowledgement, and
  NOTES.md's rules don't bring it back. Acknowledging removes no acknowledgement, and reopening
  removes only those that the problem looks no worse than. What backdated and removed lines do is
  only tested.
- **The board.** Each row is the same as if it were worked out afresh. Trials and the buying list
  change neither the board nor the acknowledgements. Each look at the folder raises an alarm just if
  its check of a file fails. That a row joins up the right figures, and that an unreadable file
  fails its check, are only tested.

The rest is only tested: noticing and reading the feed's lines, the warnings, the alarm for a feed
that has stopped, the lists, the screens and their keys. So is saving, which is tried with two
buyers at once, a failing disk and power cuts.

To check it all, run `stet prove --thorough` and `stet test --thorough --scripts`.
