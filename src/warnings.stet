// What the feed says that the board couldn't take into account.
import ./calendar
import ./event { Event }
import ./feed { Feed, Skipped }
import ./stock { Day }

// Many recalls are of batches that were never stocked, so their warnings last only this long.
const unmatched_recall_days = 7

type Warnings {
  skipped_recalls: List<Text> = [],
  unmatched_recalls: List<Text> = [],
  others: List<Text> = [],
}

pub fn list(feed: Feed, today: Day, is_shown: fn(Str) -> Bool) -> List<Text> {
  var found = Warnings {}
  for skipped in feed.skipped { found.add_unread_line(skipped, "was skipped") }
  if feed.unfinished is some(last) { found.add_unread_line(last, "is unfinished or wrong") }
  for code, ledger in feed.ledgers {
    if not is_shown(code) {
      found.others.push("{code} isn't shown, since it has no product line")
    }

    found.check_recalls(code, ledger.events, today)
  }

  found.most_urgent_first()
}

// The screen quotes only the first warning. A recall that failed may have left its batch on sale,
// so those come before all the others.
fn Warnings.most_urgent_first(take self) -> List<Text> {
  @skipped_recalls.reverse()
  @skipped_recalls + @unmatched_recalls + @others
}

fn Warnings.add_unread_line(edit self, skipped: Skipped, fault: Str) {
  if skipped.may_be_recall {
    @skipped_recalls.push("Line {skipped.line} may be a recall, and was skipped: {skipped.reason}")
  } else {
    @others.push("Line {skipped.line} {fault}: {skipped.reason}")
  }
}

fn Warnings.check_recalls(edit self, code: Str, events: [Event], today: Day) {
  var recent = Set<Text>()
  for batch, recalls in recalls_by_batch(events) {
    if recalls.any(recall => is_recent_recall(recall, today)) { recent.add(batch) }
    if recalls.map(recall => recall.date).min() is some(first) and first.day_number() > today {
      @others.push(
        "{code}'s recall of batch {batch} is dated ahead, on {calendar.near(first, today)}. "
          + "The batch is held back, but the stock and demand may be wrong. "
          + "If its sales have stopped, add a recall that's dated the day they did."
      )
    }
  }

  if recent.is_empty() { return }
  supplied = Set.of(events.filter_map(event => event.supplied_batch()))
  for batch in recent.difference(supplied) {
    @unmatched_recalls.push("{code}'s recall of batch {batch} matches no receipt or purchase")
  }
}

fn recalls_by_batch(events: [Event]) -> Map<Text, List<Event>> {
  var recalls = Map<Text, List<Event>>()
  for event in events {
    if event.change.value is :recall(recall) { recalls.get_or_insert(recall.batch, []).push(event) }
  }

  recalls
}

// A recall can be entered long after the date of its notice, which the orders above it then show.
fn is_recent_recall(event: Event, today: Day) -> Bool {
  oldest = today - unmatched_recall_days
  if event.date.day_number() >= oldest { return true }
  event.change.value is :recall(recall)
    and recall.latest_order_above is some(ordered)
    and ordered.day_number() >= oldest
}
