# Notes

## Open questions about the spec
- **Is another receipt of a batch that's already recalled a new recalled lot?** Here it is, as it
  has its own row among the lots, and it may be the delivery that had closed the shortage. So is a
  recalled delivery once it's received. The alternative is to reopen a shortage once for each batch.
- **Should a recalled delivery's own problem come back when its next batch is recalled too?** Here
  "300 units of delivery P2 recalled" keeps its `✓`, which bends rule 6, though the product's
  shortages reopen. The alternative is to know that problem by its batch as well.
- **Should waste beyond the horizon be a problem?** Here it isn't, so 5,000 units that sell 10 a day
  and expire in 120 days show as "No problems", unless you pass a larger `--days`.

## Rules that must always hold
1. A recalled batch, or one with too little shelf life, never counts as available.
2. Every projected unit is sold, expired or left over, exactly once.
3. Days without stock don't lower the estimate of demand. For this, a recalled batch is stock until
   its recall counts.
4. The batch that expires first is sold first, and no demand goes unmet while there's stock to sell.
5. Trying a delivery date changes nothing real.
6. An acknowledgement isn't lost, and never hides a new problem or one that has become clearly worse.
7. The board shows what the feed says now, or tells me that it can't.
8. A shortage never shows as dealt with on an acknowledgement made before its product's latest
   setback.
9. An unchanged shortage stays acknowledged unless its product has a new setback, recalled lot or
   late delivery, and is then always open.
10. A delivery of a recalled batch never counts as available until its purchase names another batch.
11. Once a recall counts, its batch fills no order and gives no day stock.

## Other rules
### Stock
- A lot can be sold on a day if its expiry date is at least its product's `min_shelf_days` away.
  What's left after its last such day is waste.
- The feed doesn't say which batch filled an order, so it's taken to be the available one that
  expires first. A batch leaves the board after its expiry date.
- Recalled lots, short-dated lots in the warehouse and late deliveries are held out of the
  projection, and each is a problem. Short-dated units count as waste, and recalled ones don't.
- A delivery counts from the start of the day that it's due, and is late from the next. Only a
  receipt that names its purchase reduces what's still expected.
- The batch that a purchase last named goes by the order in which events count. A receipt doesn't
  change the batch of what's still expected.

### Demand
- The estimate is the average over the last 28 days that had stock from start to end, rounded up to
  a thousandth of a unit.
- Any other day, and today so far, joins the average only if it raises it, and is forgotten once 28
  days with stock have followed it. So a product that has never had stock for a whole day goes by
  its busiest day.
- An order that couldn't be filled counts as demand, and doesn't wait for the next delivery.
- What has been ordered today is taken off today's projected demand.
- A day with an empty shelf is a gap for any product that has demand, however slowly it sells.

### Acknowledgements
- A shortage comes back if it starts earlier, ends later, or demand has risen by over a tenth. One
  that had no end in sight comes back when its start is over a week later, so weekly while it lasts.
- A shortage that had an end when it was acknowledged also comes back when its units exceed the
  acknowledged ones both by over a tenth and by more than one unit.
- All of a product's shortages also come back after a setback, as README.md describes. A line that's
  worse in one way is a setback even if it's better in another, or its purchase has been received.
  A new purchase, a repeated line and a trial aren't setbacks.
- A purchase's "line before" goes by the order in which events count. A setback is new unless it
  already counted on the buyer's board when they acknowledged, so a backdated one is new too.
- An acknowledgement that was saved with no record of setbacks answers for a shortage only while its
  product has none. The same goes for recalled lots and late deliveries.
- A recalled lot in the warehouse is known by its batch and the day that it was received, a recalled
  delivery by its purchase and batch, and a late one by its purchase and due date. A change of units
  makes none of them new. A recalled delivery doesn't also count as late.
- Waste comes back if it grows by over a tenth, a recall if it grows at all, and a late delivery if
  it misses a new date.
- The board that saves an acknowledgement shows it only once it's safely saved. If the file is
  damaged, every problem shows as open, and the file is left alone.
- If a delivery splits an acknowledged shortage, both parts stay acknowledged, and reopening either
  reopens both. Each part's units are compared with those of the whole.
- If the feed, the date or another buyer replaces the selected problem, or makes it clearly worse,
  the board holds still for 0.7 seconds, and refuses `a` and `u` with a notice.
- Acknowledging doesn't change a strip or the order of the list, and can't be done in a trial.

### The feed
- Events count in the order of their dates, and in the file's order within a day. One that's dated
  after today waits for its day, except that a recall holds its batch back at once.
- A recall can count from an earlier date than its own, as README.md describes. Every order above it
  that isn't skipped is looked at, even one of 0 units or dated after today. The warnings, the
  heading's last event and a page's count of lines dated after today go by the date on its line.
- A batch whose recalls are all dated after today gets a warning, which asks for one that's dated
  the day that its sales stopped.
- The warnings for recalls that match nothing are listed after all the others.
- A product's first line also covers the days before it. A product with no such line isn't shown,
  and gets a warning.
- Codes of products, batches and purchases ignore ASCII case, and any kind of space or invisible
  mark around them.
- A line that can't be read is skipped, with a warning that stays on the screen. Unknown fields are
  ignored, and a line that's repeated counts twice.
- A line has at most 4,294,967,295 units, and a product's lines at most a trillion in all.
- The file may be edited or replaced while the board runs. If it can't be read, the board keeps its
  last figures and says that they're out of date. At the start, that's an error.
- For the alarm about a stopped feed, an order counts even if it's of 0 units or its product isn't
  shown.
- A change is noticed by the file's size, times and identity, and the file is read once more 2
  seconds later. An edit that keeps the size and puts the time back is missed only on a disk that
  keeps no separate time of change, such as FAT. A named pipe counts as a file that can't be read.
