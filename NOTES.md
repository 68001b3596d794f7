# Notes

## Rules that must always hold
1. A recalled batch, or one with too little shelf life, never counts as available.
2. Every projected unit is sold, expired or left over, exactly once.
3. Days without stock never lower the estimate of demand: it doesn't fall as one passes, and is never
   below what the days with stock give alone. For this, a recalled batch is stock until its recall
   counts.
4. The batch that expires first is sold first, and no demand goes unmet while there's stock to sell.
5. Suggesting a purchase, or trying one or a delivery date, changes nothing real.
6. An acknowledgement isn't lost, and never hides a new problem or one that has become clearly worse.
7. The board shows what the feed says now, or tells me that it can't.
8. A shortage never shows as dealt with on an acknowledgement made before its product's latest
   setback.
9. An unchanged shortage stays acknowledged unless its product has a new setback, recalled lot or
   late delivery, and is then always open.
10. A delivery of a recalled batch never counts as available until its purchase names another batch.
11. Once a recall counts, its batch fills no order and gives no day stock.
12. A suggestion, added to the feed as a purchase, leaves none of the days that it covers short. One
    pack fewer would leave one short.
13. A product's waste doesn't depend on the horizon.
14. Safety days change no stock figure, strip, problem or acknowledgement.
15. A suggestion is never due sooner than `lead_days` from today.
16. While a skipped or unmatched recall has a warning, the warning that the screen quotes is one of
    those.

## Other rules
### Stock
- A lot can be sold on a day if its expiry date is at least its product's `min_shelf_days` away.
  What's left after its last such day is waste.
- The feed doesn't say which batch filled an order, so it's taken to be the available one that
  expires first. A batch leaves the board after its expiry date.
- Recalled lots, short-dated lots in the warehouse and late deliveries are held out of the
  projection, and each is a problem. Short-dated units count as waste, and recalled ones don't.
- A delivery counts from the start of the day that it's due, and is late from the next. Only a
  receipt that names its purchase reduces what's still expected.
- The batch that a purchase last named goes by the order in which events count. A receipt doesn't
  change the batch of what's still expected.
- For waste, every projected lot is followed at today's demand for 3,660 days, today included. It's
  the same problem once it enters the horizon. Strips, shortages and the lot table stop there.

### Demand
- The estimate is the average over the last 28 days that had stock from start to end, rounded up to
  a thousandth of a unit. So is the least that it can be when they're all quiet, which README.md
  describes. The page then still says that it's from 28 full days with stock.
- The other days join by runs, as README.md describes. A run is forgotten once 28 days with stock
  have followed it. Today so far is part of a run that reaches yesterday, even if it has stock.
- An order that couldn't be filled counts as demand, and doesn't wait for the next delivery.
- What has been ordered today is taken off today's projected demand.
- A day with an empty shelf is a gap for any product that has demand, however slowly it sells.

### Buying
- A product line may give `lead_days` (0 to 365), `life_days` (0 to 3,660), `pack_units` (1 to
  1,000,000, at first 1), `cover_days` (1 to 365, at first 30) and `safety_days` (0 to 365, at first
  0). One that's left out or `null` keeps its value, by the order in which events count. A product
  has terms once it has the first two.
- A suggestion is for the first short day that's at least `lead_days` away, if new stock wouldn't
  arrive short-dated. It covers `cover_days` days from then, or up to the last day of sale of stock
  that arrives then, if that's sooner. It's the fewest packs that leave none of those days short.
- It's due up to `safety_days` before that day, and covers the same days with the same packs. It
  takes the earliest day that an order can reach and that leaves none of them short, even if other
  lots then fill its last days. That order day has to be within the horizon, and the waste that it
  adds is that of the earlier purchase. The advice doesn't say when it gets less than its margin.
- "A delivery is late." follows only a suggestion.
- A product with no suggestion has advice only if it has a shortage within the horizon, whether or
  not that's acknowledged.
- A suggestion can be larger than a line of the feed allows, and then takes several purchases.
- The buying list has every product with advice, by order day, and then those with no suggestion.
  Ties go by name, ignoring case, and then by code. Its selection stays with its product, and
  nothing can be acknowledged from it.
- A trial has at most one new purchase, which is shown as "delivery (new)". `+` and `-` change it
  whichever delivery is picked. The advice stays that of the real board.
- A trial moves a delivery no further than the day after the horizon, or its due day if that's later.
- If the terms change during a trial, its purchase is rounded up to whole packs of the new size, and
  gets the new life. It's left out while the product has no terms.

### Acknowledgements
- A shortage comes back if it starts earlier, ends later, or demand has risen by over a tenth. One
  that had no end in sight comes back when its start is over a week later, so weekly while it lasts.
- A shortage that had an end when it was acknowledged also comes back when its units exceed the
  acknowledged ones both by over a tenth and by more than one unit.
- All of a product's shortages also come back after a setback, as README.md describes. A line that's
  worse in one way is a setback even if it's better in another, or its purchase has been received.
  A new purchase, a repeated purchase line, a trial and a receipt with no line of its purchase before
  it aren't setbacks.
- A purchase's "line before" goes by the order in which events count. A setback is new unless it
  already counted on the buyer's board when they acknowledged, so a backdated one is new too.
- An acknowledgement that was saved with no record of setbacks answers for a shortage only while its
  product has none. The same goes for recalled lots and late deliveries. One that was saved before
  receipts could be setbacks has no record of those, so even an older such receipt reopens it.
- A recalled lot in the warehouse is known by its batch and the day that it was received, a recalled
  delivery by its purchase and batch, and a late one by its purchase and due date. A change of units
  makes none of them new. A recalled delivery doesn't also count as late.
- Another receipt of a recalled batch is a new recalled lot, and so is a recalled delivery once it's
  received.
- A recalled delivery's own problem comes back when it's of another batch. An acknowledgement of one
  that recorded no batch doesn't cover it.
- Waste comes back if it grows by over a tenth, a recall if it grows at all, and a late delivery if
  it misses a new date.
- Waste that's already short-dated also comes back with demand, as README.md describes. Demand is
  compared in thousandths of a unit. Reopening waste also removes the acknowledgements that only
  demand had set aside, so their `✓` doesn't return when it falls.
- The board that saves an acknowledgement shows it only once it's safely saved. If the file is
  damaged, every problem shows as open, and the file is left alone.
- If a delivery splits an acknowledged shortage, both parts stay acknowledged, and reopening either
  reopens both. Each part's units are compared with those of the whole. But if it had no end, a part
  that starts over a week later is open.
- If the feed, the date or another buyer replaces the selected problem, or makes it clearly worse,
  the board holds still for 0.7 seconds, and refuses `a` and `u` with a notice.
- Acknowledging doesn't change a strip or the order of the list, and can't be done in a trial.

### The feed
- Events count in the order of their dates, and in the file's order within a day. One that's dated
  after today waits for its day, except that a recall holds its batch back at once.
- A recall can count from an earlier date than its own, as README.md describes. Every order above it
  that isn't skipped is looked at, even one of 0 units or dated after today, and the same orders
  decide an unmatched recall's 7 days. The warning that it's dated ahead, the heading's last event
  and a page's count of lines dated after today go by the date on its line.
- A batch whose recalls are all dated after today gets a warning, which asks for one that's dated
  the day that its sales stopped.
- A last line that has no line break and can't be read is called "unfinished or wrong". But if it
  contains "recall", it gets the warning of a skipped recall.
- A product's first line also covers the days before it. A product with no such line isn't shown,
  and gets a warning.
- Codes of products, batches and purchases ignore ASCII case, and any kind of space or invisible
  mark around them.
- A line that can't be read is skipped, with a warning that stays on the screen. Unknown fields are
  ignored, and a line that's repeated counts twice.
- A line has at most 4,294,967,295 units, and a product's lines at most a trillion in all.
- The file may be edited or replaced while the board runs. If it can't be read, the board keeps its
  last figures and says that they're out of date. At the start, that's an error.
- For the alarm about a stopped feed, an order counts even if it's of 0 units or its product isn't
  shown.
- A change is noticed by the file's size, times and identity, and the file is read once more 2
  seconds later. An edit that keeps the size and puts the time back is missed only on a disk that
  keeps no separate time of change, such as FAT. A named pipe counts as a file that can't be read.
