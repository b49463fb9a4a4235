// The proof that recorded leaf isn't mistaken for moisture, over a batch's whole history.
part of wither

// If all that the scale has shown since some time is the work that was recorded, then the moisture
// is what it was at that time, or between that and the moistures given for added leaf. That holds
// whatever came before, however the changes overlap, and in whatever order they were reported.
pub proof fn recorded_leaf_is_not_moisture(
  loaded: Leaf,
  loaded_at: Moment,
  changes: [Handling],
  readings: [Reading],
  since: Moment,
  driest: Moisture,
  wettest: Moisture,
) {
  claim if replay(loaded, loaded_at, changes, readings) is some(now)
      and played(
        Wither(loaded, loaded_at, readings),
        in_order(changes, readings).filter(event => event.at() < since),
      ) is some(then)
      and (every reading in readings {
        reading.at < since or shows_only_work(reading, then.leaf, since, changes)
      })
      and driest <= then.leaf.moisture() <= wettest
      and (every change in changes {
        change.from < since or adds_between(change, driest, wettest)
      }) {
    driest <= now.leaf.moisture() <= wettest
  }

  if replay(loaded, loaded_at, changes, readings) is not none {
    (start, events) = (Wither(loaded, loaded_at, readings), in_order(changes, readings))
    if played(start, events.filter(event => event.at() < since)) is some(then) {
      only_work_in_order(changes, readings, events, then.leaf, since, driest, wettest)
      work_keeps_moisture(start, events, since, driest, wettest)
    }
  }
}

// Whether the reading is mistimed or was taken during a change, or shows what the changes since
// then left.
spec fn shows_only_work(reading: Reading, then: Leaf, since: Moment, changes: [Handling]) -> Bool {
  reading.is_mistimed
    or (any change in changes { change.from <= reading.at <= change.until })
    or reading.weight.units
      == then.weight.units + changes.sum(change => grams_within(change, since, reading.at))
}

// What this adds to the trough, if it starts within these times.
spec fn grams_within(change: Handling, from: Moment, to: Moment) -> Int {
  if not from <= change.from <= to { return 0 }
  match change.movement {
    :added(weight, _) => weight.units
    :removed(weight) => -weight.units
  }
}

// Whether any moisture that the change gives for its leaf is between these.
spec fn adds_between(change: Handling, driest: Moisture, wettest: Moisture) -> Bool {
  if change.movement is :added(_, some(given)) { driest <= given <= wettest }
}

spec fn Event.grams_since(self, since: Moment) -> Int { @grams_within(since, @at()) }

spec fn Event.grams_within(self, from: Moment, to: Moment) -> Int {
  if self is :change(change) { grams_within(change, from, to) } else { 0 }
}

// What `recorded_leaf_is_not_moisture` supposes of an event, in terms of those before it.
spec fn Event.is_only_work(
  self,
  earlier: [Event],
  then: Leaf,
  since: Moment,
  driest: Moisture,
  wettest: Moisture,
) -> Bool {
  opaque

  @at() < since or match self {
    :change(change) => adds_between(change, driest, wettest)
    :reading(reading) => reading.is_mistimed
      or (any event in earlier { event is :change(change) and reading.at <= change.until })
      or reading.weight.units == then.weight.units + earlier.sum(event => event.grams_since(since))
  }
}

proof fn only_work_in_order(
  changes: [Handling],
  readings: [Reading],
  events: [Event],
  then: Leaf,
  since: Moment,
  driest: Moisture,
  wettest: Moisture,
) {
  require is_made_of(events, changes, readings), is_in_order(events)
  claim if (every reading in readings {
    reading.at < since or shows_only_work(reading, then, since, changes)
  })
      and (every change in changes {
        change.from < since or adds_between(change, driest, wettest)
      }) {
    every i in 0..events.size {
      events[i].is_only_work(events[..i], then, since, driest, wettest)
    }
  }

  has_same_history(changes, readings, events)
  prove every i in 0..events.size {
    if events[i] is :reading(reading) {
      changes.sum(change => grams_within(change, since, reading.at))
        == events[..i].sum(event => event.grams_since(since))
    }
  } by {
    earlier_changes_add_up(changes, readings, events, since, i)
  }
}

proof fn earlier_changes_add_up(
  changes: [Handling],
  readings: [Reading],
  events: [Event],
  since: Moment,
  index: Int,
) {
  require is_made_of(events, changes, readings), is_in_order(events), 0 <= index < events.size
  claim if events[index] is :reading(reading) {
    changes.sum(change => grams_within(change, since, reading.at))
      == events[..index].sum(event => event.grams_since(since))
  }

  if events[index] is :reading(reading) {
    total = events.sum(event => event.grams_within(since, reading.at))
    permutation_sum(
      events,
      changes.map(each => Event.change(each)) + readings.map(each => Event.reading(each)),
      event => event.grams_within(since, reading.at),
    )
    prove total == changes.sum(change => grams_within(change, since, reading.at))

    // Any change that comes later started after the reading.
    prove every event in events[index..] { event.grams_within(since, reading.at) == 0 }
    prove total == events[..index].sum(event => event.grams_within(since, reading.at))
  }
}

proof fn work_keeps_moisture(
  start: Wither,
  events: [Event],
  since: Moment,
  driest: Moisture,
  wettest: Moisture,
) {
  require is_in_order(events), start.latest is none
  claim if played(start, events) is some(now)
      and played(start, events.filter(event => event.at() < since)) is some(then)
      and driest <= then.leaf.moisture() <= wettest
      and (every i in 0..events.size {
        events[i].is_only_work(events[..i], then.leaf, since, driest, wettest)
      }) {
    driest <= now.leaf.moisture() <= wettest
      and now.leaf.weight.units
        == then.leaf.weight.units + events.sum(event => event.grams_since(since))
  }

  if events.last() is some(last) and last.at() >= since {
    earlier = events[..events.size - 1]
    prove identical(
      events.filter(event => event.at() < since),
      earlier.filter(event => event.at() < since),
    )
    work_keeps_moisture(start, earlier, since, driest, wettest)
    remembers(start, earlier)
  } else {
    filter_all(events, event => event.at() < since)
  }
}
