// What the feed says that the board couldn't take into account.
import time { Date }
import ./calendar
import ./event { Event }
import ./feed { Feed, Skipped }
import ./stock { Day }

// Many recalls are of batches that were never stocked, so their warnings last only this long.
const unmatched_recall_days = 7

type Warnings {
  skipped_recalls: List<Text> = [],
  unmatched_recalls: List<Text> = [],
  others: List<Text> = [],
}

pub fn list(feed: Feed, today: Day, is_shown: fn(Str) -> Bool) -> List<Text> {
  var found = Warnings {}
  for skipped in feed.skipped { found.add_unread_line(skipped, "was skipped") }
  if feed.unfinished is some(last) { found.add_unread_line(last, "is unfinished or wrong") }
  for code, ledger in feed.ledgers {
    if not is_shown(code) {
      found.others.push("{code} isn't shown, since it has no product line")
    }

    found.check_recalls(code, ledger.events, today)
  }

  found.most_urgent_first()
}

// The screen quotes only the first warning. A recall that failed may have left its batch on sale,
// so those come before all the others.
fn Warnings.most_urgent_first(take self) -> List<Text> {
  @skipped_recalls.reverse()
  @skipped_recalls + @unmatched_recalls + @others
}

fn Warnings.add_unread_line(edit self, skipped: Skipped, fault: Str) {
  if skipped.may_be_recall {
    @skipped_recalls.push("Line {skipped.line} may be a recall, and was skipped: {skipped.reason}")
  } else {
    @others.push("Line {skipped.line} {fault}: {skipped.reason}")
  }
}

fn Warnings.check_recalls(edit self, code: Str, events: [Event], today: Day) {
  recalls = recall_dates(events)
  for batch, dates in recalls {
    if dates.first.day_number() <= today { continue }
    date = calendar.near(dates.first, today)
    @others.push(
      "{code}'s recall of batch {batch} is dated ahead, on {date}. "
        + "The batch is held back, but the stock and demand may be wrong. "
        + "If its sales have stopped, add a recall that's dated the day they did."
    )
  }

  for batch in unmatched_batches(recalls, events, today) {
    @unmatched_recalls.push("{code}'s recall of batch {batch} matches no receipt or purchase")
  }
}

// `first` is the earliest date that's written on a recall of one batch. `last` is the latest on one
// of them or on an order above it, since a recall can be entered long after the date of its notice.
data RecallDates { first: Date, last: Date }

fn recall_dates(events: [Event]) -> Map<Text, RecallDates> {
  var recalls = Map<Text, RecallDates>()
  for event in events {
    :recall(recall) = event.change.value else continue
    date = event.written_date()
    edit dates = recalls.get_or_insert(recall.batch, RecallDates { first: date, last: date })
    entered = max(date, recall.latest_order else date)
    dates = RecallDates { first: min(dates.first, date), last: max(dates.last, entered) }
  }

  recalls
}

// Returns the recently recalled batches that no receipt or purchase line names.
fn unmatched_batches(recalls: Map<Text, RecallDates>, events: [Event], today: Day) -> Set<Text> {
  var batches = Set<Text>()
  for batch, dates in recalls {
    if today <= dates.last.day_number() + unmatched_recall_days { batches.add(batch) }
  }

  if batches.is_empty() { return batches }
  batches.difference(Set.of(events.filter_map(event => event.supplied_batch())))
}
