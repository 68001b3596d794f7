# Notes

## Open questions about the spec
- **Where do orders, receipts and recalls come from?** The spec names no format. The board follows a
  file with one JSON object on each line, which the wholesaler's own systems add to.
- **Are "orders" the customers' or the wholesaler's?** The board follows both, and calls the second
  kind purchases. A purchase is what has a delivery date to try.
- **How little shelf life is too little?** Each product says so itself, in days.
- **Does an order that couldn't be filled wait for the next delivery?** Here it doesn't. It counts
  as demand, and is then lost.

## Rules that must always hold
1. A recalled batch, or one with too little shelf life, never counts as available.
2. Every projected unit is sold, expired or left over, exactly once.
3. Days without stock don't lower the estimate of demand.
4. The batch that expires first is sold first, and no demand goes unmet while there's stock to sell.
5. Trying a delivery date changes nothing real.
6. An acknowledgement isn't lost, and never hides a new problem or one that has become clearly worse.
7. The board shows what the feed says now, or tells me that it can't.
