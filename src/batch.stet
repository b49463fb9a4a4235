// A batch of leaf, from its loading until it leaves its trough.
import json { Json }
import ./command
import ./leaf { Leaf }
import ./leaf_change { Handling, LeafChange }
import ./reading { Reading }
import ./reported_time { max_skew }
import ./units { LeafWeight, Minutes, Moisture, Percent, Temperature }
import ./wither { Wither }

// How a batch is to be treated.
pub data Recipe {
  target_moisture_percent: Moisture,
  max_celsius: Temperature,
  rolling_minutes: Minutes = 30,
  turn_every_minutes: Minutes = 180,
}

pub Recipe is Json

pub fn Recipe.rolling_time(self) -> Duration { @rolling_minutes * 1m }

pub type Stage = withering | rolled | discarded

// What a batch's history came to when it last changed. It's saved so that a plan doesn't have to
// replay every batch's readings.
pub data Estimate {
  weight: LeafWeight,
  moisture: Moisture,
  drying_per_hour: Percent?,
  exposure_needed: F64,
  latest: Reading?,
  weighed_at: Moment?,
  has_impossible_weight: Bool,
  has_contradicted_removal: Bool = false,
  // This is none only in an estimate that an earlier release saved.
  weight_at_target: LeafWeight? = none,
}

fn Estimate.new(progress: Wither, recipe: Recipe) -> Estimate {
  Estimate {
    weight: progress.leaf.weight,
    moisture: progress.leaf.moisture(),
    drying_per_hour: progress.curve.percent_per_hour().map(rate => {
      Percent.from_float(rate, :half_even) else panic("a rate is at most 100% in five minutes")
    }),
    exposure_needed: progress.curve.exposure_needed(progress.leaf, recipe.target_moisture_percent),
    latest: progress.latest,
    weighed_at: progress.weighed_at,
    has_impossible_weight: progress.has_impossible_weight,
    has_contradicted_removal: progress.has_contradicted_removal,
    weight_at_target: progress.leaf.weight_at(recipe.target_moisture_percent),
  }
}

pub data Batch {
  trough: Text,
  loaded_at: Moment,
  loaded_weight: LeafWeight,
  loaded_moisture: Moisture,
  recipe: Recipe,
  estimate: Estimate,
  turned_at: Moment? = none,
  stage: Stage = :withering,
  unloaded_at: Moment? = none,
}

pub fn Batch.new(
  trough: Str,
  weight: LeafWeight,
  moisture: Moisture,
  recipe: Recipe,
  now: Moment,
) -> Batch {
  estimate = estimate_from(weight, moisture, now, recipe, [], [])
    else panic("only a leaf change can be impossible")
  Batch {
    trough,
    loaded_at: now,
    loaded_weight: weight,
    loaded_moisture: moisture,
    recipe,
    estimate,
  }
}

// The estimate that a batch's history gives, or none if a change in it is impossible.
pub fn estimate_from(
  weight: LeafWeight,
  moisture: Moisture,
  loaded_at: Moment,
  recipe: Recipe,
  changes: [LeafChange],
  readings: [Reading],
) -> Estimate? {
  claim match wither.replay(Leaf(weight, moisture), loaded_at, with_margins(changes), readings) {
    some(progress) => result is some(estimate)
      and estimate.moisture == progress.leaf.moisture()
      and estimate.weight == progress.leaf.weight
      and estimate.latest == progress.latest
      and estimate.weighed_at == progress.weighed_at
      and estimate.has_impossible_weight == progress.has_impossible_weight
      and estimate.has_contradicted_removal == progress.has_contradicted_removal
      and estimate.weight_at_target == progress.leaf.weight_at(recipe.target_moisture_percent)
    none => result is none
  }

  claim if result is some(estimate) and estimate.weighed_at is some(at) {
    (any reading in readings { reading.at == at and not reading.is_mistimed })
      and every change in changes { not change.started_at - 2m <= at <= change.finished_at + 2m }
  }

  replayed = try wither.replay(Leaf(weight, moisture), loaded_at, with_margins(changes), readings)
  Estimate(replayed, recipe)
}

// A worker's clock and a controller's can be out in opposite ways, so a reading from just outside a
// change may show part of it.
pub const margin = 2 * max_skew

fn with_margins(changes: [LeafChange]) -> List<Handling> {
  claim result.size == changes.size
  claim every i, change in changes {
    result.get(i) is some(wider)
      and wider.movement == change.movement
      and wider.from == change.started_at - 2m
      and wider.until == change.finished_at + 2m
  }

  changes.map(change => {
    LeafChange { movement, started_at, finished_at, .. } = change
    Handling {
      movement,
      started_at,
      finished_at,
      from: started_at - margin,
      until: finished_at + margin,
    }
  })
}

// A weight from before the loading is of an empty trough, or of the batch before. But once the
// batch has had a command, every report has to be kept for the one that it replaces.
pub fn Batch.keeps_reading_from(self, at: Moment) -> Bool {
  at >= @loaded_at or @estimate.latest is not none
}

// Whether its controller has gone without reporting for as long as a command lasts. If the clock
// has been set back to before its newest reading, nothing is known of that reading's age.
pub fn Batch.is_silent(self, now: Moment) -> Bool {
  not 0s <= now - (@estimate.latest?.at else @loaded_at) < command.lifetime
}

// How long a scale may go without a usable weight, once it has shown an impossible one.
const scale_grace = 10m

pub fn Batch.has_failed_scale(self, now: Moment) -> Bool {
  @estimate.has_impossible_weight and now - (@estimate.weighed_at else @loaded_at) >= scale_grace
}

pub fn Batch.next_turn_at(self) -> Moment? {
  if @stage is not :withering { return none }
  (@turned_at else @loaded_at) + @recipe.turn_every_minutes * 1m
}
