// A batch of leaf, from its loading until it leaves its trough.
import json { Json }
import ./units { LeafWeight, Minutes, Moisture, Temperature }

// How a batch is to be treated.
pub data Recipe {
  target_moisture_percent: Moisture,
  max_celsius: Temperature,
  rolling_minutes: Minutes = 30,
}

pub Recipe is Json

pub type Stage = withering | rolled | discarded

pub data Batch {
  trough: Text,
  loaded_at: Moment,
  loaded_weight: LeafWeight,
  loaded_moisture: Moisture,
  recipe: Recipe,
  stage: Stage = :withering,
  unloaded_at: Moment? = none,
}
