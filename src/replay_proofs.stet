// The lemmas that carry the claims on each step of an estimate over to a whole history.
part of wither

proof fn has_same_history(changes: [Handling], readings: [Reading], events: [Event]) {
  require is_made_of(events, changes, readings)
  claim every change in changes { events.has(:change(change)) }
  claim every reading in readings { events.has(:reading(reading)) }
  claim every event in events {
    match event {
      :change(change) => changes.has(change)
      :reading(reading) => readings.has(reading)
    }
  }
}

proof fn remembers(start: Wither, events: [Event]) {
  require is_in_order(events), start.latest is none
  claim if played(start, events) is some(now) {
    (if now.latest is some(latest) { events.has(:reading(latest)) }) and every event in events {
      match event {
        :change(change) => now.is_handled(change.until)
        :reading(reading) => now.latest is some(newest) and reading.at <= newest.at
      }
    }
  }

  if events.size > 0 { remembers(start, events[..events.size - 1]) }
}

proof fn weighs_outside_changes(start: Wither, events: [Event]) {
  require is_in_order(events), start.latest is none, start.weighed_at is none
  claim if played(start, events)?.weighed_at is some(at) {
    (any event in events {
      event is :reading(reading) and reading.at == at and not reading.is_mistimed
    })
      and every event in events {
        if event is :change(change) { not change.from <= at <= change.until }
      }
  }

  if events.size > 0 {
    weighs_outside_changes(start, events[..events.size - 1])
    remembers(start, events[..events.size - 1])
  }
}
