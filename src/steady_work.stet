// How leaf dried between two weighings, while workers moved some of it.
//
// Each change moves its leaf at a steady pace, and whatever is in the trough loses a fixed share of
// its weight for each unit of exposure. That share is the *rate*, and only one rate ends at the
// second weight.
import ./drying { Blow, Dried, hours }
import ./leaf { Leaf }
import ./leaf_change { Handling, Movement }
import ./units { ScaleWeight }

// No leaf dries faster than this, which takes 63% of its weight for each unit of exposure. A weight
// that would need more is a fault of the scale, and mustn't decide how wet the moved leaf was.
const fastest_rate = 1.0

// Drying and mixing are worked out in turns, each of which dries away no more than this share.
const loss_per_turn = 0.0001

// The leaf that goes into a trough, less what comes out. The `mixed` part of it has a moisture of
// its own.
data Flow { grams: F64 = 0.0, mixed_grams: F64 = 0.0, mixed_dry_grams: F64 = 0.0 }

fn Flow.new(movement: Movement) -> Flow {
  grams = F64(movement.gain().units)
  :added(_, some(given)) = movement else return Flow { grams }
  Flow { grams, mixed_grams: grams, mixed_dry_grams: grams * (1.0 - F64(given.units) / 10_000.0) }
}

fn Flow.times(self, factor: F64) -> Flow {
  Flow {
    grams: @grams * factor,
    mixed_grams: @mixed_grams * factor,
    mixed_dry_grams: @mixed_dry_grams * factor,
  }
}

fn Flow.add(edit self, other: Flow) {
  @grams += other.grams
  @mixed_grams += other.mixed_grams
  @mixed_dry_grams += other.mixed_dry_grams
}

// A time in which the air and the work stay the same, and all that's moved in it.
pub type Spell { pub readonly exposure: F64, moved: Flow }

type Edge = starts(hourly: Flow) | finishes(hourly: Flow) | all_at_once(Flow) | blows(power: F64)

fn edges_of(changes: [Handling], air: [Blow], since: Moment, end: Moment) -> List<(Moment, Edge)> {
  var edges = List<(Moment, Edge)>(), blown_from = end - air.sum(blow => blow.time)
  for blow in air {
    edges.push((max(blown_from, since), :blows(blow.power)))
    blown_from += blow.time
  }

  for change in changes {
    // A worker's clock can put a change before the loading.
    (start, finish) = (max(change.started_at, since), max(change.finished_at, since))
    if start == finish {
      edges.push((start, :all_at_once(Flow(change.movement))))
    } else {
      hourly = Flow(change.movement).times(1.0 / hours(finish - start))
      edges.push((start, :starts(hourly)))
      edges.push((finish, :finishes(hourly)))
    }
  }

  edges.sort_by_int(((at, _)) => at.micros())
  edges
}

// The spells between the weighings at `since` and `end`. `air` is what blew until the second.
pub fn spells_of(changes: [Handling], air: [Blow], since: Moment, end: Moment) -> List<Spell> {
  require not air.is_empty()

  var spells = List<Spell>(), pace = Flow {}, power = air[0].power, from = since
  for (at, edge) in edges_of(changes, air, since, end) {
    spells.push(Spell { exposure: power * hours(at - from), moved: pace.times(hours(at - from)) })
    from = at
    match edge {
      :starts(hourly) => pace.add(hourly)
      :finishes(hourly) => pace.add(hourly.times(-1.0))
      :all_at_once(moved) => spells.push(Spell { exposure: 0.0, moved })
      :blows(next) => power = next
    }
  }

  spells.push(Spell { exposure: power * hours(end - from), moved: Flow {} })
  spells
}

// Leaf that's moved during a spell dries in the trough for only part of it.
fn Spell.grams_after(self, grams: F64, rate: F64) -> F64 {
  exponent = -rate * @exposure
  if exponent == 0.0 { return grams + @moved.grams }
  grams + (grams + @moved.grams / exponent) * exponent.expm1()
}

// The rate that would bring the leaf from `grams` to `shown`.
fn steady_rate(spells: [Spell], grams: F64, shown: F64) -> F64? {
  var low = -fastest_rate, high = fastest_rate
  if not grams_left(spells, grams, high) < shown < grams_left(spells, grams, low) { return none }
  for _ in 0..30 {
    rate = (low + high) / 2.0
    if grams_left(spells, grams, rate) > shown { low = rate } else { high = rate }
  }

  (low + high) / 2.0
}

fn grams_left(spells: [Spell], grams: F64, rate: F64) -> F64 {
  var left = grams
  for spell in spells { left = spell.grams_after(left, rate) }
  left
}

// What's in the trough partway through the spells, and how far it has dried so far.
pub data Contents { grams: F64, dry_percent: F64, dried: Dried = Dried() }

// What these spells make of `leaf`, or none if no rate of drying would bring it to `shown`.
pub fn contents_after(leaf: Leaf, spells: [Spell], shown: ScaleWeight) -> Contents? {
  var contents = Contents {
    grams: F64(leaf.weight.units),
    dry_percent: F64(leaf.dry_share()) / 10_000.0,
  }

  rate = try steady_rate(spells, contents.grams, F64(shown.units))
  for spell in spells {
    loss_while_mixing = if spell.moved.mixed_grams > 0.0 {
      (rate * spell.exposure).abs()
    } else {
      0.0
    }

    turns = 1 + try (loss_while_mixing / loss_per_turn).floor().to_int()
    turn = Spell {
      exposure: spell.exposure / F64(turns),
      moved: spell.moved.times(1.0 / F64(turns)),
    }

    for _ in 0..turns {
      contents = try contents.drier_by(rate * turn.exposure / 2.0)
      contents = try contents.mixed_with(turn.moved, turn.grams_after(contents.grams, rate))
      contents = try contents.drier_by(rate * turn.exposure / 2.0)
    }
  }

  contents
}

// Returns none if the moisture would be outside 1% to 99%.
fn Contents.drier_by(self, exponent: F64) -> Contents? {
  dry_percent = @dry_percent * exponent.exp()
  if not 1.0 <= dry_percent <= 99.0 { return none }
  dried = @dried.plus_fall(100.0 - @dry_percent, 100.0 - dry_percent)
  Contents { ..self, dry_percent, dried }
}

// The mixture once `moved` has brought it to `grams`, or none if that has emptied the trough.
fn Contents.mixed_with(self, moved: Flow, grams: F64) -> Contents? {
  if grams <= 0.0 { return none }
  if moved.mixed_grams <= 0.0 { return Contents { ..self, grams } }

  // Each gram that's mixed in counts against all that's in the trough at that moment.
  growth = grams / @grams - 1.0
  mean_grams = if growth == 0.0 { @grams } else { @grams * growth / growth.log1p() }
  new_share = -(-moved.mixed_grams / mean_grams).expm1()
  added_percent = 100.0 * moved.mixed_dry_grams / moved.mixed_grams
  Contents { ..self, grams, dry_percent: @dry_percent + new_share * (added_percent - @dry_percent) }
}
