// What an estimate says of the scale and of the removals, in terms of the batch's whole history.
part of wither

// The last event, if it's a reading that was ignored neither for its time nor as impossible.
spec fn usable_ending(start: Wither, events: [Event]) -> Reading? {
  :reading(reading) = try events.last() else return none
  before = try played(start, events[..events.size - 1])
  after = try played(start, events)
  if before.ignores(reading) or after.has_impossible_weight { none } else { reading }
}

spec fn last_usable(start: Wither, events: [Event]) -> Reading? {
  if events.size == 0 { return none }
  usable_ending(start, events) else last_usable(start, events[..events.size - 1])
}

spec fn changes_since_usable(start: Wither, events: [Event]) -> [Handling] {
  if events.size == 0 or usable_ending(start, events) is not none { return [] }
  earlier = changes_since_usable(start, events[..events.size - 1])
  if events[events.size - 1] is :change(change) { earlier + [change] } else { earlier }
}

// The last usable weight, or else the loaded one, with every change since.
spec fn grams_on_record(start: Wither, events: [Event]) -> Int {
  (last_usable(start, events)?.weight.units else start.leaf.weight.units)
    + changes_since_usable(start, events).sum(change => match change.movement {
      :added(weight, _) => weight.units
      :removed(weight) => -weight.units
    })
}

// Whether this event is the first usable weight after a removal, and is over 5% above the records.
spec fn is_contradiction(start: Wither, events: [Event], index: Int) -> Bool {
  0 <= index < events.size
    and usable_ending(start, events[..index + 1]) is some(reading)
    and changes_since_usable(start, events[..index]).any(change => change.movement is :removed(_))
    and 100 * reading.weight.units > 105 * grams_on_record(start, events[..index])
}

// A removal is flagged just if the scale contradicted it, whatever came afterward. And the time of
// weighing, from which a failed scale is judged, is that of the last usable weight.
pub proof fn warnings_follow_history(
  loaded: Leaf,
  loaded_at: Moment,
  changes: [Handling],
  readings: [Reading],
) {
  claim if replay(loaded, loaded_at, changes, readings) is some(now) {
    (start, events) = (Wither(loaded, loaded_at, readings), in_order(changes, readings))
    now.has_contradicted_removal == (any i in 0..events.size { is_contradiction(start, events, i) })
      and now.weighed_at == last_usable(start, events)?.at
  }

  if replay(loaded, loaded_at, changes, readings) is not none {
    keeps_records(Wither(loaded, loaded_at, readings), in_order(changes, readings))
    finds_contradictions(Wither(loaded, loaded_at, readings), in_order(changes, readings))
  }
}

// A batch never goes unweighed unnoticed. Unless its newest reading is mistimed or was taken during
// a change, that reading is either flagged as impossible or is the batch's last weighing.
pub proof fn newest_weight_is_used_or_flagged(
  loaded: Leaf,
  loaded_at: Moment,
  changes: [Handling],
  readings: [Reading],
) {
  claim if replay(loaded, loaded_at, changes, readings) is some(now)
      and Wither(loaded, loaded_at, readings) returns _
      and now.latest is some(newest) {
    now.has_impossible_weight
      or now.weighed_at == newest.at
      or newest.is_mistimed
      or any change in changes { change.from <= newest.at <= change.until }
  }

  if replay(loaded, loaded_at, changes, readings) is not none {
    accounts_for_newest(Wither(loaded, loaded_at, readings), in_order(changes, readings))
  }
}

proof fn keeps_records(start: Wither, events: [Event]) {
  require start.weighed_at is none, start.gap.changes.is_empty()
  claim if played(start, events) is some(now) {
    now.weighed_at == last_usable(start, events)?.at
      and now.gap.changes == changes_since_usable(start, events)
      and now.leaf.weight.units == grams_on_record(start, events)
  }

  if events.size > 0 { keeps_records(start, events[..events.size - 1]) }
}

proof fn finds_contradictions(start: Wither, events: [Event]) {
  require start.weighed_at is none, start.gap.changes.is_empty(), not start.has_contradicted_removal
  claim if played(start, events) is some(now) {
    now.has_contradicted_removal == any i in 0..events.size { is_contradiction(start, events, i) }
  }

  if events.size > 0 {
    earlier = events[..events.size - 1]
    keeps_records(start, earlier)
    finds_contradictions(start, earlier)

    prove if played(start, events) is some(now) and played(start, earlier) is some(then) {
      now.has_contradicted_removal
        == (then.has_contradicted_removal or is_contradiction(start, events, earlier.size))
    }
  }
}

proof fn accounts_for_newest(start: Wither, events: [Event]) {
  require is_in_order(events), start.latest is none, start.handled_until is none
  claim if played(start, events) is some(now) and now.handled_until is some(until) {
    any event in events { event is :change(change) and change.until == until }
  }

  claim if played(start, events) is some(now) and now.latest is some(newest) {
    now.has_impossible_weight
      or now.weighed_at == newest.at
      or newest.is_mistimed
      or any event in events {
        event is :change(change) and change.from <= newest.at <= change.until
      }
  }

  if events.size > 0 { accounts_for_newest(start, events[..events.size - 1]) }
}
