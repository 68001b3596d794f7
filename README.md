# Medicine Stock Horizon

A pharmacy wholesaler's live stock board, for the terminal. It follows orders, receipts and recalls,
estimates each product's daily demand, and plays that forward against its batches in expiry order,
to show what will run out and what will expire before it can be sold.

    stet build
    tmp/main sample --today 2027-01-07

```text
  Product               Stock  A day  Waste   Short  ▏7 Jan    ▏11 Feb
! Salbutamol inhaler        0   40.7      -     now  ░░░░░░░░░░░░░░░░░░░░░░░░░░
! Valsartan 80 mg         220   26.3      -   in 8d  ▆▆░░░░░▆▆▆▆▆▆▆▆▆▆▆▆▆▆▆▆▆▆▆
! Amoxicillin 500 mg      800   35.8      -  in 22d  ▆▆▆▆▆▆░░░▆▆▆▆▆▆▆▆▆▆▆▆▆▆▆▆▆
! Insulin glargine pen    941   11.4    658  in 25d  ▆▆▆▆▆▆▆▽░░░░░░░░▆▆▆▆▆▆▆▆▆▆
```

Green `▆` is covered, red `░` a gap, yellow `▼` waste, `▽` both, and `▲` a delivery. `!` marks an
open problem, and `✓` a product whose problems are all acknowledged. The board looks 90 days ahead
from the local date, unless you pass `--days N` or `--today DATE`.

| Key | What it does |
|-|-|
| ↑ ↓ | Selects a product, or a row on its page |
| Enter, Esc | Opens a product's page, with its problems and lots, and goes back. Tab moves between the two lists |
| `s` | Sorts by first shortage, most waste or name |
| `t` | Tries another delivery date. ← → move it a day, `<` `>` a week, `t` picks the next delivery and Esc ends the trial |
| `a`, `u` | Acknowledges the problem that's shown, and reopens it on the product's page |
| `o`, `/` | Lists only products with open problems, and finds one by name or code |
| `w`, `q` | Lists what was wrong in the feed, and quits |

## The folder
The board reads `feed.jsonl` in the folder that you name, and looks for changes twice a second. It
writes only `acknowledged.json` there, which several buyers can share. The feed has an event on
each line:

```json
{"date":"2027-01-04","type":"product","product":"AMX","name":"Amoxicillin","min_shelf_days":90}
{"date":"2027-01-04","type":"purchase","product":"AMX","id":"P1","units":900,"due":"2027-01-20","expires":"2028-06-30"}
{"date":"2027-01-05","type":"receipt","product":"AMX","batch":"B1","units":300,"expires":"2028-01-31","purchase":"P1"}
{"date":"2027-01-06","type":"order","product":"AMX","units":40}
{"date":"2027-01-07","type":"recall","product":"AMX","batch":"B1"}
```

An order is a customer's, and a purchase is an order to a supplier. A purchase may name its `batch`,
and a receipt needn't name a `purchase`. Write a product or a purchase again to change it, and give
a purchase 0 units to cancel it. NOTES.md has the finer rules.

## Setbacks
A setback is a purchase line with fewer units, a later due date or an earlier expiry date than that
purchase's line before it. From its day, it reopens all of the product's acknowledged shortages, for
every buyer, until they're acknowledged again.

Setbacks are found in the feed as it stands, so change a purchase by adding a line. An edit that
leaves no trace of a setback reopens nothing, and can bring back an earlier `✓`. That happens if you
change a purchase's only line in place, delete a setback or the line that it was worse than, or
delete a setback and write the very same one again.

Removing old days from the feed doesn't make the remaining setbacks new. But the board can't tell a
setback from a new one if you edit its id, units or dates, or add or remove a copy of its line above
it, and it then shows the shortages as open.

## What's proved
- A lot that's recalled or has too little shelf life adds nothing to a product's stock figure, and
  never covers a day. Every recall among a product's events is applied, whatever its date.
- Every unit on hand or on order is either held out of the projection, or is sold, expired or left
  over exactly once.
- Adding a day without stock never lowers the estimate of demand, and the estimate is at least the
  average of the recent days that had stock.
- Lots are lined up by expiry, and a sale never skips an available one. Demand goes unmet on a day
  only if every projected lot that it could have used sells out.
- A trial changes only the dates of deliveries, and moving one leaves the real board as it was.
- An acknowledgement doesn't answer for another kind of problem, another lot, or a problem that has
  become worse by the rules in NOTES.md.
- A shortage counts as acknowledged only if one acknowledgement of it recorded every setback that
  was found for its product. One that hasn't changed stays acknowledged until another is found.
- A cell of a strip shows a gap or waste exactly when one of its days has one.

## What's only tested
Reading and following the feed; replaying it to find what's on hand, what's expected, which days
had stock and which lines are setbacks; turning the projection into problems; the screens and their
keys; and saving acknowledgements, which is tested with two buyers at once, a failing disk and power
cuts. The projection is also compared with a model that follows each unit, the open problems with
one that follows each purchase line, and a live board with a new one.

With 10,000 products and a million orders, it starts in about 2 seconds and takes about 300 MB.
