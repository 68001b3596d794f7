# Notes

## Rules that must always hold
1. A recalled batch, on hand or on order, never counts as available, and nor does one with too
   little shelf life. In the past, a recalled batch is stock until its recall counts, and then fills
   no order.
2. Every projected unit is sold, expired or left over, exactly once.
3. Days without stock never lower the estimate of demand: it doesn't fall as one passes, and is
   never below what the days with stock give alone.
4. The batch that expires first is sold first, and no demand goes unmet while there's stock to sell.
5. A product's waste doesn't depend on the horizon.
6. Suggestions, safety days and trials change no real stock figure, strip, problem or
   acknowledgement.
7. A suggestion is never due sooner than `lead_days` from today. Added to the feed as a purchase, it
   leaves none of the days that it covers short, and one pack fewer would leave one short.
8. An acknowledgement isn't lost, and never hides a new problem or one that has become clearly
   worse.
9. An acknowledged shortage is always open if its product has a new setback, recalled lot or late
   delivery. Otherwise it stays acknowledged while it's unchanged.
10. The board shows what the feed says now, or says that it can't.
11. While a skipped or unmatched recall has a warning, the screen quotes one of those.

## Other rules
### Stock and waste
- What's left of a lot after its last day of sale is waste. It leaves the board after its expiry
  date.
- Recalled lots, short-dated lots in the warehouse and late deliveries are held out of the
  projection, and each is a problem. Short-dated units count as waste, and recalled ones don't.
- A delivery counts from the start of the day that it's due, and is late from the next. Only a
  receipt that names its purchase reduces what's still expected.
- A delivery is of the batch that its purchase's lines last named, even through a cancellation.
- For waste, every projected lot is followed at today's demand for 3,660 days, today included.
  Strips, shortages and the table of lots stop at the horizon, so later waste is under "Left" there.

### Demand
- Days without stock join the average by unbroken runs. A run joins from its first day with units
  ordered up to any one of its days, or not at all, whichever gives the highest estimate. It's
  forgotten once 28 days with stock have followed it.
- Today so far is treated as a day without stock. Its orders are taken off its projected demand.
- If none of the last 28 days with stock had units ordered, the board takes the latest day with
  stock that had. Demand is at least that day's units, divided by the number of days with stock from
  then on, that day included. This lapses when that number passes 182.
- The estimate is rounded up to a thousandth of a unit, and is compared in thousandths.
- An order that couldn't be filled counts as demand, and doesn't wait for the next delivery.
- A day with an empty shelf is a gap for any product that has demand, however slowly it sells.

### Buying and trials
- A suggestion's size and the days that it covers are those that it would have with no safety days.
  It takes the earliest day that they allow and that leaves none of those days short, even if other
  lots then fill the last of them. Only its order day has to be within the horizon.
- A suggestion also says how many units are short before it's due, how much waste it adds, and
  whether a delivery is late. It can be larger than a line of the feed allows.
- A product with no suggestion has advice only if it has a shortage within the horizon, acknowledged
  or not. That gives the first reason that applies: it has no terms, new stock would be short-dated,
  or it's too late to buy.
- The buying list has every product with advice, by order day, and then those with no suggestion.
- In both lists, ties go by name, ignoring case, and then by code. The selection stays with its
  product.
- A trial has at most one new purchase, which is shown as "delivery (new)". `+` and `-` change it
  whichever delivery is picked. A page's advice is always that of the real board.
- A trial moves a delivery no further than the day after the horizon, or its due day if that's
  later.
- If the terms change during a trial, its purchase is rounded up to whole packs of the new size, and
  gets the new life. It's left out while the product has no terms.

### When a problem looks worse than it was acknowledged
- A shortage does if it starts earlier, ends later, or demand has risen by over a tenth. One that
  had an end also does if its units have grown both by over a tenth and by more than one. One that
  had none does when its start is over a week later, so weekly while it lasts.
- If a delivery splits a shortage, each part is compared with the whole.
- Waste does if it grows by over a tenth, and a late delivery if it misses a new date. A recall does
  if it grows at all, or if its delivery is now of another batch.
- Reopening a problem removes every acknowledgement that it looks no worse than, whatever the
  circumstances. So both parts of a split shortage reopen, and an old `✓` can't return as demand
  falls.

### When new circumstances bring a problem back
- A setback is a purchase line with fewer units, a later due date or an earlier expiry date than
  that purchase's line before it, even if it's better in another way or the purchase has been
  received. So is a receipt of at least one unit that expires earlier than its purchase's line
  before it said.
- A setback, recalled lot or late delivery is new unless it counted on the buyer's board when they
  acknowledged the shortage, so a backdated one is new too. Acknowledging the recall or the late
  delivery doesn't deal with the shortage, which can itself be acknowledged again.
- Setbacks are found in the feed as it stands. One is known by its purchase, units and dates, and by
  how many copies of its line come before it. So removing old days doesn't make the rest new.
- A recalled lot in the warehouse is known by its batch and the day that it was received, a recalled
  delivery by its purchase and batch, and a late one by its purchase and due date. A recalled
  delivery doesn't also count as late. Each receipt of a recalled batch is a new recalled lot.
- Waste, even if it's already short-dated, is open while demand is more than twice what it was when
  acknowledged. So if there was none, any demand reopens it.

### Acknowledging
- Nothing can be acknowledged in a trial or from the buying list. Acknowledging changes neither a
  strip nor the order of the list.
- If the feed, the date or another buyer replaces the selected problem, or makes it clearly worse,
  the board holds still for 0.7 seconds, and refuses `a` and `u` with a notice.
- The board that saves an acknowledgement shows it only once it's safely saved. If the file is
  damaged, every problem shows as open, and the file is left alone.
- An older board's acknowledgements lack some records. Any setback, recalled lot or late delivery
  that one didn't record is new to it. One with no batch covers no recalled delivery, and one of
  waste with no demand goes only by the units.

### The feed
- Events count in the order of their dates, and in the file's order within a day. "Before", "last"
  and "latest" go by that order, and "above" by the file's.
- An event that's dated after today waits for its day, but a recall holds its batch back at once.
- A recall that's dated more than a day after the latest order above it counts from that order's
  day. The screen always gives the date on its line.
- "The latest order" is of any product, shown or not, and may be of 0 units. Above a recall, it may
  also be dated after today.
- A product's first line also covers the days before it. A term that's `null` is as if left out.
- Codes of products, batches and purchases ignore ASCII case, and any kind of space or invisible
  mark around them. Unknown fields are ignored.
- A line has at most 4,294,967,295 units, and a product's lines at most a trillion in all.
- The file may be edited or replaced while the board runs. If it can't be read, or is a named pipe,
  the board keeps its last figures and says that they're out of date. At the start, that's an error.
- A change is noticed by the file's size, times and identity, and the file is read once more 2
  seconds later. An edit that keeps the size and puts the time back is missed only on a disk that
  keeps no separate time of change, such as FAT.

### Warnings
- A line that can't be read, or has a bad value, is skipped with a warning. If it's the last, and
  has no line break, it's called "unfinished or wrong". Either way, if it contains "recall", in any
  case, the warning says instead that it may be one.
- A recall gets a warning if no receipt or purchase line of its product, whatever its date, names
  its batch. That lasts through the seventh day after its own date, or after the latest order above
  it if that's later. The recall still holds back that batch if it ever arrives.
- A batch whose recalls are all dated after today gets a warning, which asks for one that's dated
  the day that its sales stopped.
- A product with no product line isn't shown, and gets a warning.
- Lines that may be recalls come first, from the end of the file, then unmatched recalls, and then
  the rest. The screen quotes the first.
- If the latest order up to today is more than 3 days old, an alarm says that the feed may have
  stopped. It changes no figure, and a feed with no such order gets none.
