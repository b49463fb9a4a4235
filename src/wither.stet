// Estimates how far a batch has withered, from its readings and what workers did to its leaf.
//
// A worker usually records a change after the scale has already shown it. So an estimate is always
// worked out afresh from the whole history, in the order that things happened and not the order
// that they were reported.
import ./air { Air, Setting }
import ./drying { Curve }
import ./leaf { Leaf }
import ./units { Kilograms, LeafWeight, Moisture, ScaleWeight }

// What a controller measured, and the setting that it had been given.
pub data Reading { at: Moment, weight: ScaleWeight, air: Air, setting: Setting }

pub type Movement = added(weight: LeafWeight, moisture: Moisture?) | removed(LeafWeight)

fn Movement.applied_to(self, leaf: Leaf) -> Leaf? {
  match self {
    :added(weight, moisture) => leaf.mixed_with(weight, moisture)
    :removed(weight) => leaf.without(weight)
  }
}

fn Movement.gain(self) -> Kilograms {
  match self {
    :added(weight, _) => weight
    :removed(weight) => -weight
  }
}

pub data LeafChange { movement: Movement, started_at: Moment, finished_at: Moment }
  where started_at <= finished_at

pub type Wither {
  pub readonly leaf: Leaf,
  pub readonly curve: Curve = Curve(),
  pub readonly latest: Reading? = none,
  // When the last reading that could be trusted was taken.
  pub readonly weighed_at: Moment? = none,
  // Whether the scale has since shown a weight that water can't explain.
  pub readonly has_impossible_weight: Bool = false,
  // Until this time workers were moving leaf, so the scale could show any part of their work.
  handled_until: Moment? = none,
  gap: Gap,
}

pub fn Wither.new(loaded: Leaf, loaded_at: Moment) -> Wither {
  Wither { leaf: loaded, gap: Gap { from: loaded_at, leaf: loaded } }
}

// Returns none if a change would have emptied the trough or overloaded its scale.
pub fn replay(
  loaded: Leaf,
  loaded_at: Moment,
  changes: [LeafChange],
  readings: [Reading],
) -> Wither? {
  var wither = Wither(loaded, loaded_at)
  for event in in_order(changes, readings) {
    match event {
      :change(change) => if not wither.apply_change(change) { return none }
      :reading(reading) => wither.apply_reading(reading)
    }
  }

  wither
}

type Event = change(LeafChange) | reading(Reading)

// The sort is stable, so a change comes before a reading that was taken just as it started.
fn in_order(changes: [LeafChange], readings: [Reading]) -> List<Event> {
  var events = changes.map(each => Event.change(each)) + readings.map(each => Event.reading(each))
  events.sort_by_int(event => match event {
    :change(change) => change.started_at.micros()
    :reading(reading) => reading.at.micros()
  })

  events
}

// Returns false if the change is impossible.
fn Wither.apply_change(edit self, change: LeafChange) -> Bool {
  // Only leaf that's said to have a moisture of its own can change the batch's.
  claim change.movement is :added(_, some(_)) or @leaf.moisture() == (old @leaf).moisture()

  // The weight that the scale should show moves by just what was recorded.
  claim if result {
    match change.movement {
      :added(weight, _) => @leaf.weight == (old @leaf).weight + weight
      :removed(weight) => @leaf.weight == (old @leaf).weight - weight
    }
  }

  claim if result {
    every at: Moment {
      @is_handled(at) == (at <= change.finished_at or (old self).is_handled(at))
    }
  }

  @leaf = change.movement.applied_to(@leaf) else return false
  @gap.changes.push(change)
  if not @is_handled(change.finished_at) { @handled_until = change.finished_at }
  true
}

fn Wither.is_handled(self, at: Moment) -> Bool { @handled_until is some(until) and at <= until }

fn Wither.apply_reading(edit self, reading: Reading) {
  // Neither a weight from the middle of a change nor the weight that it left is taken for drying.
  claim if (old self).is_handled(reading.at) or reading.weight == (old @leaf).weight {
    @leaf == old @leaf
  }

  claim if (old @gap).changes.is_empty() { @leaf.dry_micrograms == (old @leaf).dry_micrograms }
  claim @handled_until == old @handled_until

  // The air dries the leaf whether or not its weight can be trusted.
  if @latest is some(previous) {
    @curve.add_exposure(reading.air.drying_power(reading.setting), reading.at - previous.at)
  }

  @latest = reading
  if @is_handled(reading.at) { return }
  weighed = @leaf.weighed(reading.weight)
  @has_impossible_weight = weighed is none
  var leaf = weighed else return

  // If the loss can't be spread over the gap, it all counts as having come after the changes.
  if reading.weight != @leaf.weight and not @gap.changes.is_empty() {
    if @gap.closed_by(reading, @leaf.weight - reading.weight) is some(spread) { leaf = spread }
  }

  @curve.add_weighing(reading.at, @leaf, leaf)
  @leaf = leaf
  @weighed_at = reading.at
  @gap = Gap { from: reading.at, leaf }
}

// The time since the leaf's weight was last known, the leaf as it was then, and the changes since.
data Gap { from: Moment, leaf: Leaf, changes: List<LeafChange> = [] }

// The leaf at `reading`, given that it has `lost` this much water over the gap. Some of that went
// before each change, so the leaf that was moved was drier than when it was last weighed. That
// matters if the controller was off for hours.
fn Gap.closed_by(self, reading: Reading, lost: Kilograms) -> Leaf? {
  // Each part of the gap loses water in proportion to its length and the leaf that lay there.
  var gram_seconds = List<Int>(), weight: Kilograms = @leaf.weight, from = @from
  for change in @changes {
    until = max(change.started_at, from)  // A worker's clock can put a change before the loading.
    gram_seconds.push(weight.units * (until - from).seconds())
    weight += change.movement.gain()
    from = until
  }

  gram_seconds.push(weight.units * (reading.at - from).seconds())
  losses = try lost.split_by_weights(gram_seconds)

  var leaf = @leaf
  for index, change in @changes {
    drier = try leaf.weighed(try ScaleWeight.of(leaf.weight - losses[index]))
    leaf = try change.movement.applied_to(drier)
  }

  leaf.weighed(reading.weight)
}
