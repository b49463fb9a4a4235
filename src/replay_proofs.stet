// The lemmas that carry the claims on each step of an estimate over to a whole history.
part of wither

proof fn has_same_history(changes: [Handling], readings: [Reading], events: [Event]) {
  require is_made_of(events, changes, readings)
  claim every change in changes { events.has(:change(change)) }
  claim every reading in readings { events.has(:reading(reading)) }
  claim every event in events {
    match event {
      :change(change) => changes.has(change)
      :reading(reading) => readings.has(reading)
    }
  }
}

proof fn remembers(start: Wither, events: [Event]) {
  require is_in_order(events), start.latest is none
  claim if played(start, events) is some(now) {
    (if now.latest is some(latest) { events.has(:reading(latest)) }) and every event in events {
      match event {
        :change(change) => now.is_handled(change.until)
        :reading(reading) => now.latest is some(newest) and reading.at <= newest.at
      }
    }
  }

  if events.size > 0 { remembers(start, events[..events.size - 1]) }
}

proof fn weighs_outside_changes(start: Wither, events: [Event]) {
  require is_in_order(events), start.latest is none, start.weighed_at is none
  claim if played(start, events)?.weighed_at is some(at) {
    (any event in events {
      event is :reading(reading) and reading.at == at and not reading.is_mistimed
    })
      and every event in events {
        if event is :change(change) { not change.from <= at <= change.until }
      }
  }

  if events.size > 0 {
    weighs_outside_changes(start, events[..events.size - 1])
    remembers(start, events[..events.size - 1])
  }
}

spec fn Event.grams_since(self, since: Moment) -> Int { @grams_within(since, @at()) }

spec fn Event.grams_within(self, from: Moment, to: Moment) -> Int {
  if self is :change(change) { grams_within(change, from, to) } else { 0 }
}

// What `recorded_leaf_is_not_moisture` supposes of an event, in terms of those before it.
spec fn Event.is_only_work(
  self,
  earlier: [Event],
  then: Leaf,
  since: Moment,
  driest: Moisture,
  wettest: Moisture,
) -> Bool {
  opaque

  @at() < since or match self {
    :change(change) => adds_between(change, driest, wettest)
    :reading(reading) => reading.is_mistimed
      or (any event in earlier { event is :change(change) and reading.at <= change.until })
      or reading.weight.units == then.weight.units + earlier.sum(event => event.grams_since(since))
  }
}

proof fn only_work_in_order(
  changes: [Handling],
  readings: [Reading],
  events: [Event],
  then: Leaf,
  since: Moment,
  driest: Moisture,
  wettest: Moisture,
) {
  require is_made_of(events, changes, readings), is_in_order(events)
  claim if (every reading in readings {
    reading.at < since or shows_only_work(reading, then, since, changes)
  })
      and (every change in changes {
        change.from < since or adds_between(change, driest, wettest)
      }) {
    every i in 0..events.size {
      events[i].is_only_work(events[..i], then, since, driest, wettest)
    }
  }

  has_same_history(changes, readings, events)
  prove every i in 0..events.size {
    if events[i] is :reading(reading) {
      changes.sum(change => grams_within(change, since, reading.at))
        == events[..i].sum(event => event.grams_since(since))
    }
  } by {
    earlier_changes_add_up(changes, readings, events, since, i)
  }
}

proof fn earlier_changes_add_up(
  changes: [Handling],
  readings: [Reading],
  events: [Event],
  since: Moment,
  index: Int,
) {
  require is_made_of(events, changes, readings), is_in_order(events), 0 <= index < events.size
  claim if events[index] is :reading(reading) {
    changes.sum(change => grams_within(change, since, reading.at))
      == events[..index].sum(event => event.grams_since(since))
  }

  if events[index] is :reading(reading) {
    total = events.sum(event => event.grams_within(since, reading.at))
    permutation_sum(
      events,
      changes.map(each => Event.change(each)) + readings.map(each => Event.reading(each)),
      event => event.grams_within(since, reading.at),
    )
    prove total == changes.sum(change => grams_within(change, since, reading.at))

    // Any change that comes later started after the reading.
    prove every event in events[index..] { event.grams_within(since, reading.at) == 0 }
    prove total == events[..index].sum(event => event.grams_within(since, reading.at))
  }
}

proof fn work_keeps_moisture(
  start: Wither,
  events: [Event],
  since: Moment,
  driest: Moisture,
  wettest: Moisture,
) {
  require is_in_order(events), start.latest is none
  claim if played(start, events) is some(now)
      and played(start, events.filter(event => event.at() < since)) is some(then)
      and driest <= then.leaf.moisture() <= wettest
      and (every i in 0..events.size {
        events[i].is_only_work(events[..i], then.leaf, since, driest, wettest)
      }) {
    driest <= now.leaf.moisture() <= wettest
      and now.leaf.weight.units
        == then.leaf.weight.units + events.sum(event => event.grams_since(since))
  }

  if events.last() is some(last) and last.at() >= since {
    earlier = events[..events.size - 1]
    prove identical(
      events.filter(event => event.at() < since),
      earlier.filter(event => event.at() < since),
    )
    work_keeps_moisture(start, earlier, since, driest, wettest)
    remembers(start, earlier)
  } else {
    filter_all(events, event => event.at() < since)
  }
}
