// Estimates how far a batch has withered, from its readings and what workers did to its leaf.
//
// A worker usually records a change after the scale has already shown it. So an estimate is always
// worked out afresh from the whole history, in the order that things happened and not the order
// that they were reported.
part moisture_proofs, replay_proofs, warning_proofs

import ./drying { Curve, Dried }
import ./gap { as_recorded, Gap, same_dry_matter_closes }
import ./leaf { Leaf }
import ./leaf_change { Handling, states_moisture }
import ./orders { Orders }
import ./reading { Reading }
import ./spreading { Spreading }
import ./units { Moisture, ScaleWeight }

pub type Wither {
  pub readonly leaf: Leaf,
  pub readonly curve: Curve = Curve(),
  pub readonly latest: Reading? = none,
  // When the last reading that could be trusted was taken.
  pub readonly weighed_at: Moment? = none,
  // Whether the scale has since shown a weight that water can't explain.
  pub readonly has_impossible_weight: Bool = false,
  // Whether the first usable weight after any removal was well above what the records left.
  pub readonly has_contradicted_removal: Bool = false,
  // Until this time workers were moving leaf, so the scale could show any part of their work.
  handled_until: Moment? = none,
  gap: Gap,
  // The air that was ordered, from the latest reading on.
  orders: Orders,
  spreading: Spreading,
}
  claim as_recorded(@gap.leaf, @gap.changes) == @leaf

pub fn Wither.new(loaded: Leaf, loaded_at: Moment, readings: [Reading]) -> Wither {
  orders = Orders(readings.filter_map(reading => reading.last_command))
  Wither {
    leaf: loaded,
    gap: Gap { from: loaded_at, leaf: loaded },
    orders,
    spreading: Spreading(loaded.weight, loaded_at),
  }
}

// Returns none if a change would have emptied the trough or overloaded its scale. `readings` are in
// the order that they arrived.
pub fn replay(
  loaded: Leaf,
  loaded_at: Moment,
  changes: [Handling],
  readings: [Reading],
) -> Wither? {
  claim identical(result, played(Wither(loaded, loaded_at, readings), in_order(changes, readings)))

  // The air that a batch is paced by is the newest that was reported.
  claim if result is some(wither) {
    match wither.latest {
      some(latest) => readings.has(latest) and every reading in readings { reading.at <= latest.at }
      none => readings.is_empty()
    }
  }

  // Its last weighing is one of the readings, and was neither mistimed nor taken during a change.
  claim if result is some(wither) and wither.weighed_at is some(at) {
    (any reading in readings { reading.at == at and not reading.is_mistimed })
      and every change in changes { not change.from <= at <= change.until }
  }

  events = in_order(changes, readings)
  var wither = Wither(loaded, loaded_at, readings)
  for index, event in events {
    invariant identical(played(Wither(loaded, loaded_at, readings), events[..index]), some(wither))

    wither = try wither.after(event)
  }

  proof remembers(Wither(loaded, loaded_at, readings), events)
  proof has_same_history(changes, readings, events)
  proof weighs_outside_changes(Wither(loaded, loaded_at, readings), events)
  wither
}

type Event = change(Handling) | reading(Reading)

fn Event.at(self) -> Moment {
  match self {
    :change(change) => change.from
    :reading(reading) => reading.at
  }
}

// A change comes before a reading that was taken just as it started.
spec fn is_in_order(events: [Event]) -> Bool {
  every j in 0..events.size {
    every i in 0..j {
      if events[i] is :reading(_) and events[j] is :change(_) {
        events[i].at() < events[j].at()
      } else {
        events[i].at() <= events[j].at()
      }
    }
  }
}

spec fn is_made_of(events: [Event], changes: [Handling], readings: [Reading]) -> Bool {
  is_permutation(
    events,
    changes.map(each => Event.change(each)) + readings.map(each => Event.reading(each)),
  )
}

fn in_order(changes: [Handling], readings: [Reading]) -> List<Event> {
  claim is_made_of(result, changes, readings)
  claim is_in_order(result)

  var events = changes.map(each => Event.change(each)) + readings.map(each => Event.reading(each))
  events.sort_by_int(event => event.at().micros())
  events
}

spec fn played(start: Wither, events: [Event]) -> Wither? {
  last = events.last() else return start
  (try played(start, events[..events.size - 1])).after(last)
}

// A change waits for the next weighing, and says nothing of the scale.
spec fn Wither.has_noted(self, change: Handling, before: Wither) -> Bool {
  @gap.changes == before.gap.changes + [change]
    and (@handled_until == before.handled_until or @handled_until == change.until)
    and @weighed_at == before.weighed_at
    and @has_impossible_weight == before.has_impossible_weight
    and @has_contradicted_removal == before.has_contradicted_removal
}

// A usable weight is held against the records and then replaces them. Any other leaves them alone.
spec fn Wither.has_judged(self, reading: Reading, before: Wither) -> Bool {
  @handled_until == before.handled_until
    and if before.ignores(reading) or @has_impossible_weight {
      @leaf == before.leaf
        and @gap.changes == before.gap.changes
        and @weighed_at == before.weighed_at
        and @has_contradicted_removal == before.has_contradicted_removal
    } else {
      @leaf.weight == reading.weight
        and @gap.changes.is_empty()
        and @weighed_at == reading.at
        and @has_contradicted_removal
          == (before.has_contradicted_removal or before.contradicts_removal(reading.weight))
    }
}

fn Wither.after(take self, event: Event) -> Wither? {
  claim if result is some(next) {
    match event {
      :change(change) => next.latest == old @latest
        and next.is_handled(change.until)
        and change.movement.applied_to(old @leaf) == next.leaf
      :reading(reading) => next.latest == reading
        and if (old self).ignores(reading) or reading.weight == (old @leaf).weight {
          next.leaf == old @leaf
        }
    }
  }

  claim if result is some(next) and old @handled_until is some(until) { next.is_handled(until) }
  claim if result is some(next) {
    match event {
      :change(change) => next.has_noted(change, old self)
      :reading(reading) => next.has_judged(reading, old self)
    }
  }

  match event {
    :change(change) => if not @apply_change(change) { return none }
    :reading(reading) => @apply_reading(reading)
  }

  self
}

// Returns false if the change is impossible.
fn Wither.apply_change(edit self, change: Handling) -> Bool {
  // Only leaf that's said to have a moisture of its own can change the batch's.
  claim states_moisture(change) or @leaf.moisture() == (old @leaf).moisture()

  // The weight that the scale should show moves by just what was recorded.
  claim if result {
    match change.movement {
      :added(weight, _) => @leaf.weight == (old @leaf).weight + weight
      :removed(weight) => @leaf.weight == (old @leaf).weight - weight
    }
  }

  claim if result {
    every at: Moment {
      @is_handled(at) == (at <= change.until or (old self).is_handled(at))
    }
  }

  @leaf = change.movement.applied_to(@leaf) else return false
  @gap.changes.push(change)
  @spreading.end()
  if not @is_handled(change.until) { @handled_until = change.until }
  true
}

fn Wither.is_handled(self, at: Moment) -> Bool { @handled_until is some(until) and at <= until }

fn Wither.ignores(self, reading: Reading) -> Bool { reading.is_mistimed or @is_handled(reading.at) }

fn Wither.apply_reading(edit self, reading: Reading) {
  // Neither a weight from the middle of a change nor the weight that it left is taken for drying.
  claim if (old self).ignores(reading) or reading.weight == (old @leaf).weight {
    @leaf == old @leaf
  }

  claim if (old @gap).changes.is_empty() { @leaf.dry_micrograms == (old @leaf).dry_micrograms }
  claim @handled_until == old @handled_until
  claim @has_judged(reading, old self)
  claim (old @gap).may_close_as(@leaf, old @leaf)

  // Any other weight counts, unless water can't explain it.
  claim if not (old self).ignores(reading) and (old @leaf).weighed(reading.weight) is not none {
    @leaf.weight == reading.weight and @gap.changes.is_empty() and not @has_impossible_weight
  }

  // A weight that's ignored for its time neither condemns the scale nor clears it.
  claim if (old self).ignores(reading) { @has_impossible_weight == old @has_impossible_weight }

  // The air dries the leaf whether or not its weight can be trusted.
  @expose_until(reading)
  @latest = reading
  if @ignores(reading) { return }
  weighed = @weighed_by(reading)
  @has_impossible_weight = weighed is none
  (leaf, dried) = weighed else return
  if @contradicts_removal(reading.weight) { @has_contradicted_removal = true }
  if @spreading.note_weight(reading.weight, reading.at) { @curve = Curve() }
  @curve.add_weighing(reading.at, dried)
  @leaf = leaf
  @weighed_at = reading.at
  @gap = Gap { from: reading.at, leaf }
}

// Counts each part of the time up to this reading with the air that was ordered for it.
fn Wither.expose_until(edit self, reading: Reading) {
  // Time before the first command on record has the gentlest air, unless old data gives another.
  unknown_until = min(@orders.known_from else reading.at, reading.at)
  if @latest is some(previous) and previous.at < unknown_until {
    power = reading.air.drying_power(reading.legacy_setting)
    @curve.add_exposure(power, unknown_until - previous.at)
  }

  while @orders.take_before(reading.at) is some((setting, time)) {
    @curve.add_exposure(reading.air.drying_power(setting), time)
  }
}

// How far a weight may be above what a removal's record leaves.
const tolerance_percent = 5

// Whether leaf was removed since the last weighing, and this weight is too much for what's left.
fn Wither.contradicts_removal(self, shown: ScaleWeight) -> Bool {
  @gap.changes.any(change => change.movement is :removed(_))
    and shown.units * 100 > @leaf.weight.units * (100 + tolerance_percent)
}

// The leaf at this reading and how far it has dried, or none if water can't explain its weight.
fn Wither.weighed_by(self, reading: Reading) -> (Leaf, Dried)? {
  claim if result is some((leaf, _)) { @gap.may_close_as(leaf, @leaf) }

  // A long gap with a removal in it can explain almost any weight, so it's no excuse for a scale
  // that has already failed, or that shows next to nothing.
  as_it_stands = @leaf.weighed(reading.weight)
  is_suspect = @has_impossible_weight or reading.weight.units < @leaf.weight.units / 20
  if is_suspect and as_it_stands is none { return none }

  if reading.weight != @leaf.weight and not @gap.changes.is_empty() {
    if @gap.closed_by(reading, @leaf, @curve) is some(closed) { return closed }
  }

  // If steady work can't explain the loss, it all counts as having come after the changes.
  leaf = try as_it_stands
  proof same_dry_matter_closes(@gap, @leaf, leaf)
  (leaf, Dried().plus(@leaf, leaf))
}
