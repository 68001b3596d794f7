// The events in the feed's file, by product. When the file grows, only its new lines are parsed.
import time { Date }
import xxh
import ./event { Event }

// The most units that one product's lines may add up to. It's far beyond any real trade, and keeps
// every sum and every rate over the longest horizon within an Int.
const max_total_units = 1_000_000_000_000

pub data Ledger { events: List<Event> = [], total_units: Size = 0 }

pub data Skipped { line: Size, reason: Text, may_be_recall: Bool }

pub type Feed {
  pub readonly ledgers: Map<Text, Ledger> = Map(),
  pub readonly skipped: List<Skipped> = [],
  // A last line that has no line break and can't be read. Its writer may not have finished it.
  pub readonly unfinished: Skipped? = none,
  // These describe the part of the file that has been read.
  size: Size = 0,
  checksum: u64 = xxh.xxh64([]),
  line_breaks: Size = 0,
  latest_order: Date? = none,
}

// After `restarted`, any product may have changed or gone.
pub type Update = restarted | added_to(products: Set<Text>)

type Refusal { reason: Text }

pub fn Feed.new() -> Feed { Feed {} }

// Takes all that the file now holds.
pub fn Feed.catch_up(edit self, contents: [u8]) -> Update {
  // The update leaves out no product whose events have changed.
  claim if result is :added_to(products) {
    every code: Text {
      products.has(code) or identical(@ledgers.get(code), (old @ledgers).get(code))
    }
  }

  is_continued = @is_continued_by(contents)
  if not is_continued { self = Feed {} }

  var changed = Set<Text>()
  @unfinished = none
  while @size < contents.size {
    (line, rest) = contents[@size..].cut('\n')
    if not line.trim().is_empty() {
      @add(line, edit changed) catch refusal {
        may_be_recall = line.lower_ascii().contains("recall")
        skipped = Skipped { line: @line_breaks + 1, reason: refusal.reason, may_be_recall }
        if rest is none {
          @unfinished = skipped
          break
        }

        @skipped.push(skipped)
      }
    }

    @size += line.size
    if rest is not none { (@size, @line_breaks) = (@size + 1, @line_breaks + 1) }
  }

  @checksum = xxh.xxh64(contents[..@size])
  if is_continued { :added_to(changed) } else { :restarted }
}

// Returns whether every line that has been read is still as it was.
fn Feed.is_continued_by(self, contents: [u8]) -> Bool {
  if contents.size < @size or xxh.xxh64(contents[..@size]) != @checksum { return false }
  if @size == 0 or contents[@size - 1] == '\n' { return true }

  // The last one had no line break yet, so it may have grown.
  (more, _) = contents[@size..].cut('\n')
  more.is_empty() or more == "\r"
}

fn Feed.add(edit self, line: [u8], edit changed: Set<Text>) {
  claim every code: Text {
    changed.has(code)
      or not (old changed).has(code) and identical(@ledgers.get(code), (old @ledgers).get(code))
  }

  var parsed = event.parse(line) catch e { fail Refusal { reason: "{e}" } }
  edit ledger = @ledgers.get_or_insert(parsed.product, Ledger {})
  if ledger.total_units + parsed.units() > max_total_units {
    fail Refusal { reason: "it takes {parsed.product} past a trillion units" }
  }

  match edit parsed.change.value {
    :order(_) => @latest_order = max(parsed.date, @latest_order else parsed.date)
    :recall(recall) => recall.latest_order_above = @latest_order
    :product(_) | :purchase(_) | :receipt(_) => {}
  }

  changed.add(parsed.product)
  ledger.total_units += parsed.units()
  ledger.events.push(parsed)
}
