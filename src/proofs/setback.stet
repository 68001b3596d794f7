// What the setbacks that are found mean for an acknowledgement.
part of setback

// A buyer acknowledged when the first `seen` events counted. There's now a setback that they didn't
// record just if one of the later events is a setback, even one that repeats an earlier line.
pub proof fn later_setbacks_are_new(
  recorded: Set<Setback>,
  found: Set<Setback>,
  events: [Event],
  seen: Size,
) {
  require seen <= events.size
  require are_setbacks_of(recorded, events[..seen]), are_setbacks_of(found, events)

  claim (any setback in found { not recorded.has(setback) })
    == any at in seen..events.size { is_setback(events, at) }

  prove every at in 0..seen { is_setback(events[..seen], at) == is_setback(events, at) }
  prove every setback in recorded {
    setback.occurrence <= events[..seen].count(event => says(event, setback.line))
  }

  prove every at in seen..events.size {
    every setback in found {
      if stands_for(setback, events, at) { not recorded.has(setback) }
    }
  }

  prove every at in 0..seen {
    every setback in found {
      if is_setback(events, at) and stands_for(setback, events, at) { recorded.has(setback) }
    }
  }
}
