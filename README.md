# Medicine Stock Horizon

A pharmacy wholesaler's live stock board, for the terminal. It follows orders, receipts and recalls,
estimates each product's daily demand, and plays that forward against its batches in expiry order,
to show what will run out, what will expire before it can be sold, and what to buy by when.

    stet build
    tmp/main sample --today 2027-01-07

```text
  Product               Stock  A day  Waste   Short  ▏7 Jan    ▏11 Feb
! Salbutamol inhaler        0   40.0      -     now  ░░░░░░░░░░░░░░░░░░░░░░░░░░
! Valsartan 80 mg         220   26.3      -   in 8d  ▆▆░░░░░▆▆▆▆▆▆▆▆▆▆▆▆▆▆▆▆▆▆▆
! Amoxicillin 500 mg      800   35.8      -  in 22d  ▆▆▆▆▆▆░░░▆▆▆▆▆▆▆▆▆▆▆▆▆▆▆▆▆
! Insulin glargine pen    941   11.4    658  in 25d  ▆▆▆▆▆▆▆▽░░░░░░░░▆▆▆▆▆▆▆▆▆▆
```

Green `▆` is covered, red `░` a gap, yellow `▼` waste, `▽` both, and `▲` a delivery. `!` marks an
open problem, and `✓` a product whose problems are all acknowledged. The board looks 90 days ahead
from the local date, unless you pass `--days N` or `--today DATE`.

| Key | What it does |
|-|-|
| ↑ ↓ | Selects a product, or a row on its page |
| Enter, Esc | Opens a product's page, with its problems and lots, and goes back. Tab moves between the two lists |
| `s` | Sorts by first shortage, most waste or name |
| `t` | Tries another delivery date. ← → move it a day, `<` `>` a week, `t` picks the next delivery and Esc ends the trial |
| `b` | Lists what to buy, by order day. Enter opens a product's page, and Esc goes back a step |
| `n` | On a product's page, tries a new purchase: the suggestion, or else one pack. `+` and `-` change it by a pack, and it's picked and moved like any delivery |
| `a`, `u` | Acknowledges the problem that's shown, and reopens it on the product's page |
| `o`, `/` | Lists only products with open problems, and finds one by name or code |
| `w`, `q` | Lists what was wrong in the feed, and quits |

## The folder
The board reads `feed.jsonl` in the folder that you name, and looks for changes twice a second. It
writes only `acknowledged.json` there, which several buyers can share. The feed has an event on
each line:

```json
{"date":"2027-01-04","type":"product","product":"AMX","name":"Amoxicillin","min_shelf_days":90,"lead_days":5,"life_days":400}
{"date":"2027-01-04","type":"purchase","product":"AMX","id":"P1","units":900,"due":"2027-01-20","expires":"2028-06-30"}
{"date":"2027-01-05","type":"receipt","product":"AMX","batch":"B1","units":300,"expires":"2028-01-31","purchase":"P1"}
{"date":"2027-01-06","type":"order","product":"AMX","units":40}
{"date":"2027-01-07","type":"recall","product":"AMX","batch":"B1"}
```

An order is a customer's, and a purchase is an order to a supplier. A purchase may name its `batch`,
and a receipt needn't name a `purchase`. Write a product or a purchase again to change it, and give
a purchase 0 units to cancel it. NOTES.md has the finer rules.

A purchase keeps the batch that it last named until a later line names another, even through a
cancellation. So if a delivery is recalled, a replacement whose batch isn't known yet needs a new
purchase id.

When the latest order up to today, of any product, is more than 3 days old, the board and each
product's page have an alarm that the feed may have stopped. It changes no figure. A feed with no
orders up to today gets none.

## Demand
Demand is the average of the orders on the last 28 days with stock, which are days that had some
from start to end.

If none of those had units ordered, the board takes the latest day with stock that had. Demand is at
least that day's units, divided by the number of days with stock from then on, that day included.
This lapses when that number passes 182. It's a guess, and **reads high for a product that's ordered
only every few months:** 300 units a quarter is 3.3 a day, but reads as 10.0 a month after an order.

The other days, and today so far, join the average by unbroken runs. A run joins from its first day
with units ordered up to any one of its days, quiet days included, or not at all. The board takes
whichever choices give the highest estimate, even for a product that has never had stock. That's a
guess too, and **reads somewhat high in a shortage:** 70 units every week read as 12.1 a day. But
it's slow to follow a rise late in a long shortage, which joins only with all the days before it.

## What to buy
A product line may give these terms. A later line that leaves one out keeps it, and a line with a bad
value is skipped. A product gets suggestions once it has the first two.

| Term | What it is | Range |
|-|-|-|
| `lead_days` | The days from ordering to arrival | 0 to 365 |
| `life_days` | The days from new stock's arrival to its expiry | 0 to 3,660 |
| `pack_units` | The units in a pack | 1 to 1,000,000, at first 1 |
| `cover_days` | The days that a purchase should cover | 1 to 365, at first 30 |
| `safety_days` | The days before a shortage that a purchase should arrive | 0 to 365, at first 0 |

The product's page and the buying list then have advice such as this:

> Buy 144 units by 7 Jan, due 22 Jan. 50 units short before then. Adds 44 units of waste.

The purchase is for the first short day that an order can still reach. It's the fewest packs that
leave no day short for `cover_days` days from then, or for as long as new stock can be sold if that's
less. It doesn't count on a late delivery, and the advice says if there is one. A product with a
shortage and no suggestion gets the reason instead.

It's due on that day, or up to `safety_days` before it, with the same size. Only its order day has to
be within the horizon, and that's never before today. Stock that comes sooner also expires sooner, so
**a short-lived product may get less than its whole margin:** the purchase takes the earliest day
that still leaves none of the same days short. It may then add more waste, which the advice counts.

## Waste
Waste doesn't depend on the horizon. Each lot is followed until it's sold or expires, for 3,660 days
at most. **This assumes steady demand,** at today's estimate, so distant waste is only a rough guide
for a seasonal product, and all that expires is waste for one with no demand yet.

Acknowledged waste comes back if it grows by over a tenth, and while demand is more than twice what it
was when acknowledged. So if there was none, any demand reopens it. It can be acknowledged again. An
acknowledgement that was saved with no record of demand goes only by the units.

Strips, shortages and the table of lots stop at the horizon, so later waste is under "Left" there.

## Recalls
A recalled batch is held back at once, whatever the recall's date. But the feed can't say when its
sales stopped, which decides the orders that it filled and the days that had stock. So the board
takes the latest date among the orders above the recall in the file, of any product. If the recall
is dated more than a day after that, it counts as if it had that date. Otherwise, or with no order
above it, it keeps its own.

That can guess wrong in both directions:
- **Too early,** if the batch really was on sale until the recall's date, as when a Monday's recall
  follows Friday's orders, or older orders are written below it. The quiet days between may then be
  left out, so demand can be too high. The orders between come out of other batches, so the stock
  is too low. Move the recall below an order that's dated its own day or the day before.
- **Too late,** if a recall that's dated ahead keeps its date, or gets one that's still ahead. That
  happens when it's dated the day after the latest order, when no order is above it, or when an
  order above it is dated ahead too, as in a feed that's sorted by date. Demand can then wear away,
  and the other batches can be overstated. Add a recall that's dated the day that sales stopped.

A recall may be mistyped, so it gets a warning if no receipt or purchase line of its product,
whatever its date, names its batch. That lasts until 7 days after its own date, or after the latest
date among the orders above it if that's later, the seventh day included. The recall still holds back
that batch if it ever arrives.

A line that can't be read holds nothing back. If it contains "recall", in any case, its warning says
that it may be one. Those warnings come first, latest line first, then those for recalls that match
nothing, and then the rest. The screen quotes the first, and `w` lists them all in full.

## When a shortage comes back
A setback is a purchase line with fewer units, a later due date or an earlier expiry date than that
purchase's line before it. So is a receipt of at least one unit that expires earlier than its
purchase's last line before it said. From its day, a setback reopens all of the product's
acknowledged shortages, for every buyer, until they're acknowledged again.

Setbacks are found in the feed as it stands, so change a purchase by adding a line. An edit that
leaves no trace of a setback reopens nothing, and can bring back an earlier `✓`. That happens if you
change a purchase's only line in place, delete a setback or the line that it was worse than, or
delete a setback and write the very same one again.

Removing old days from the feed doesn't make the remaining setbacks new. But the board can't tell a
setback from a new one if you edit its id, units or dates, or add or remove a copy of its line above
it, and it then shows the shortages as open.

A shortage is also open while its product has a recalled lot or a late delivery that wasn't on the
buyer's board when they acknowledged it. A delivery that misses a new date is a new one.
Acknowledging the recall or the late delivery doesn't deal with the shortage, which can itself be
acknowledged again.

## Known limits
- A product that's ordered monthly can lose its demand between orders, if they empty the shelf or a
  small one comes between them. With 300 units ordered 29 days ago and 1 since, demand is 0.1.
- An old order holds back a rise in a long shortage. For a product that was never stocked, a week
  of 100 a day reads as 2.4 if 1 unit was ordered 300 days ago.

## What's proved
The proofs start from the events that were read, and end before the screens. They cover the calls
that return: overflow and indexes that aren't proved safe are checked at run time.

**Stock**
- A lot that's recalled or has too little shelf life adds nothing to a product's stock figure, and
  never covers a day. Every recall among a product's events is applied, whatever its date, and no
  other batch is taken to be recalled. The shelf life is that of the product line in force.
- Just the recalled, short-dated and late lots are held out of the projection, each for its true
  reason. Every other unit on hand or on order is sold, expired or left over exactly once.
- Each unit that was received is sold, expired or on hand, exactly once, and no more is sold than
  was ordered. An order is filled as far as the stock goes. That no order is missed is only
  tested.
- Each purchase that has units to come is expected once, as its latest line has it, less its
  receipts. It's of the batch that it last named.
- Lots are lined up by expiry, in the past and in the projection, and a sale never skips an
  available one. A day is short only if every projected lot that it could have used sells out.

**Demand**
- A day counts as without stock just if there was nothing to sell at its start or after one of its
  events. Such a day doesn't lower the estimate or push another out of the last 28, and today so far
  doesn't lower it either. The estimate is at least the average of the recent days that had stock.
  This is proved one event and one day at a time. Skipping a long run of quiet days, and the estimate
  of a whole feed, are only tested.
- The estimate is the highest average that any choice of the recorded runs gives, rounded up. If the
  last 28 days with stock were quiet, it's raised to the minimum that's described under "Demand".
  Counting the quiet days, with or without stock, and finding where each run begins, are only tested.
- For the estimate, a recalled batch was on sale until its recall counts (see "Recalls"). From then
  on, it fills no order and gives no day stock. Choosing that day is only tested.
- The estimate is spread over the days ahead in whole units, less today's orders. Adding up today's
  orders is only tested. It isn't proved that a shortage keeps its dates from one day to the next,
  and a slow seller's can jump (REVIEWS.md, bug 1).

**Problems**
- Every short day is in exactly one shortage, and no other day is in any. A gap isn't split, and
  the shortages add up to all the demand that goes unmet. Each one's share of those units is only
  tested.
- Every unit that's short-dated, or expires in a day-by-day projection of 3,660 days, is counted
  once, in a waste problem that names its lot. A product's waste is the same whatever the horizon.
  A day is marked with waste just when units are written off at its end.
- Every recalled lot and late delivery is in a problem too, with its units or its date. A recalled
  delivery's problem records its batch.
- A cell of a strip shows a gap or waste exactly when one of its days has one. Dividing the days
  among the cells is only tested.

**Buying**
- Each term has the last value that was given up to today. A product's first line counts even if
  it's dated later.
- A suggestion is for the first short day that an order can reach, and has the same size whatever the
  safety days. It's due on the earliest day, up to that many before, that leaves none of its days
  short. That's never sooner than `lead_days` from today.
- It's made just when the product has terms, new stock wouldn't be short-dated, and that order day is
  within the horizon. A product that would get one with no safety days gets one with them. A product
  with a shortage and no suggestion gets the first reason that applies.
- Projected with the other lots, a suggestion leaves none of the days that it covers short, and one
  pack fewer leaves one short. It's in whole packs, and has the right count of units short before
  it.
- Three things are only tested: the waste that a suggestion adds, that writing it in the feed gives
  the same projection, and that safety days change no stock figure, strip, problem or
  acknowledgement.

**Acknowledgements**
- A problem counts as acknowledged just when its product has an acknowledgement of the same kind, and
  of the same lot if it has one, and it hasn't become worse by the rules in NOTES.md. Shortages are
  compared as the board shows them. So one whose end is no longer in sight counts as worse, even if
  only the horizon has changed (REVIEWS.md, bug 2).
- A shortage is also open while its product has a setback, recalled lot or late delivery that the
  acknowledgement didn't record. It records all that the product had then, and no others.
- Every setback up to today is found, and no other line is taken for one. A setback that's added
  after an acknowledgement is always new to it, even if it repeats an earlier line. Backdated lines
  and removed ones are only tested.
- All waste records its product's demand. An acknowledgement that recorded one doesn't deal with waste
  while demand is more than twice that.
- Acknowledging a problem removes no acknowledgement. Reopening one removes only those that cover it,
  or would but for a setback, a recalled lot, a late delivery or, for waste, the demand. Keeping them
  in the file is only tested.

**The board**
- No product's row goes stale: it's the same as if it were worked out afresh, however the feed grew or
  the date moved. That a row joins up the right stock, problems and advice is only tested.
- Each look at the folder checks both files, and raises an alarm just if a check fails. That an
  unreadable file fails its check is only tested.
- A trial changes only the dates of deliveries, to those that are being tried, and adds at most one
  purchase, whose size and dates are only tested. Starting or changing a trial, or opening the
  buying list, leaves the real board, its advice and the acknowledgements as they were, and asks for
  nothing to be saved.

## What's only tested
Noticing that the feed has changed, and reading its lines; the warnings and their order, and the
alarm for a feed that has stopped; the parts named above; what's in the two lists, and their order;
the advice's words; the screens and their keys, including that a key doesn't land on a problem that
has just changed; and saving acknowledgements, which is tested with two buyers at once, a failing
disk and power cuts.
The replay and the projection are each compared with a model that follows every unit, the open
problems with one that follows each purchase line, receipt and recall, and a live board with a new
one.

With 10,000 products and a million orders, it starts in about 2 seconds and takes about 300 MB. The
buying list then opens at once.
