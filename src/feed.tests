import ./lines { date, order, product, recall }

fn read(contents: Str) -> Feed {
  var feed = Feed.new()
  _ = feed.catch_up(contents)
  feed
}

fn Feed.event_count(self) -> Size { @ledgers.values().sum(ledger => ledger.events.size) }

test "new lines change only their own products" {
  start = product() + product(code: "B")
  var feed = read(start)
  expect feed.catch_up(start + order(0, 1, "B")) == :added_to(Set.of(["B"]))
  expect feed.event_count() == 3
}

test "a file that was edited or cut is read again" {
  var feed = read(order(0, 1) + order(0, 2))
  expect feed.catch_up(order(0, 7) + order(0, 2) + order(0, 3)) == :restarted
  expect feed.ledgers.get("A")?.total_units == 12
  expect feed.catch_up("") == :restarted and feed.ledgers.is_empty()
}

test "a bad line is skipped and reported, and the rest still count" {
  feed = read(product() + "\r\n" + "oops\n" + recall(0, "B1"))
  expect feed.skipped.map(skipped => skipped.line) == [3] and feed.event_count() == 2
}

test "a last line counts as soon as it's whole, with or without its line break" {
  line = recall(0, "B1")
  var feed = read(line[..20])
  expect feed.unfinished?.line == 1 and feed.skipped.is_empty()
  _ = feed.catch_up(line.trim())
  expect feed.unfinished is none and feed.event_count() == 1
  expect feed.catch_up(line) == :added_to(Set()) and feed.event_count() == 1
}

test "a product can't pass a trillion units" {
  feed = read(order(0, 4_000_000_000).repeat(251))
  expect feed.event_count() == 250 and feed.skipped[0].reason.contains("trillion")
}

test "an order that was skipped or has been removed doesn't decide a recall's date" {
  full = order(0, 4_000_000_000).repeat(250)
  var feed = read(order(8, 1))
  _ = feed.catch_up(full + order(8, 1) + recall(9, "B1"))
  expect feed.ledgers.get("A")?.events.last()?.counts_from() == date(0)
}

test "a line can't give itself another date to count from" {
  line = recall(9, "B1").replace(`"batch"`, `"latest_order_above":"2020-01-01","batch"`)
  expect event.parse(line).counts_from() == date(9)
  expect event.parse(line) == event.parse(recall(9, "B1"))
}

type Piece = line | unended_line | line_break | carriage_return | space | junk

test "reading a file as it grows gives the same as reading it whole" (
  pieces: List<Piece>,
  steps: List<u8>,
) {
  var contents = ""
  for at, piece in pieces {
    contents.add(match piece {
      :line => order(0, at)
      :unended_line => order(0, at).trim()
      :line_break => "\n"
      :carriage_return => "\r"
      :space => " "
      :junk => "x"
    })
  }

  var feed = Feed.new(), size = 0
  for step in steps {
    size = min(size + step, contents.size)
    _ = feed.catch_up(contents[..size])
    expect feed == read(contents[..size])
  }
}
