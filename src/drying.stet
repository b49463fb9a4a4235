// How fast a batch dries.
//
// In the model, leaf loses a fixed share of its remaining water for each unit of *exposure*, which
// is the air's drying power multiplied by the hours that it blows. That share is the batch's
// *response*, and is learned from its recent weighings. It doesn't depend on the fan or the
// weather, so it predicts what any other setting would do.
import ./leaf { Leaf }
import ./units { Moisture }

// Typical leaf goes from 78% to 58% in twelve hours of air whose drying power is 0.8.
const typical_response = 0.1

// The typical response counts for this much exposure, so it matters only until there's evidence.
const typical_exposure = 0.05

// The response is learned from this much of the latest exposure, which is a fifth of a wither.
const learning_exposure = 2.0

// Totals since the first weighing. `log_water_lost` is the fall in the logarithm of the water.
data Point { at: Moment, exposure: F64 = 0.0, log_water_lost: F64 = 0.0, percent_lost: F64 = 0.0 }

// How far leaf has dried, during leaf changes as well as between them. It adds up only what lost
// water did, so leaf that's mixed in neither shows as a step nor dilutes the drying before it.
pub type Dried { log_water: F64 = 0.0, percent: F64 = 0.0 }

pub fn Dried.new() -> Dried { Dried {} }

// Adds a spell in which water alone turned the leaf from `before` into `after`.
pub fn Dried.plus(self, before: Leaf, after: Leaf) -> Dried {
  proved require before.dry_micrograms == after.dry_micrograms

  @plus_fall(percent_water(before), percent_water(after))
}

// Adds a spell in which water alone took the moisture from one percentage to another.
pub fn Dried.plus_fall(self, was: F64, is_now: F64) -> Dried {
  Dried {
    log_water: @log_water + (log_water(was) - log_water(is_now)),
    percent: @percent + (was - is_now),
  }
}

// Air of one drying power, and how long it blew.
pub data Blow { power: F64, time: Duration }

// A batch's drying over time.
pub type Curve { points: List<Point> = [], pub readonly air_since_weighing: List<Blow> = [] }

pub fn Curve.new() -> Curve { Curve {} }

pub fn Curve.add_exposure(edit self, power: F64, time: Duration) {
  @air_since_weighing.push(Blow { power, time })
}

// Notes a weighing, and how far the leaf has dried since the one before.
pub fn Curve.add_weighing(edit self, at: Moment, dried: Dried) {
  exposure = @air_since_weighing.sum(blow => blow.power * hours(blow.time))
  @air_since_weighing.clear()

  // The first one only starts the curve, since the load may have been weighed on another scale.
  last = @points.last() else return @points.push(Point { at })
  @points.push(Point {
    at,
    exposure: last.exposure + exposure,
    log_water_lost: last.log_water_lost + dried.log_water,
    percent_lost: last.percent_lost + dried.percent,
  })
}

// The percentage points of moisture lost an hour, over the last hour of weighings. It's none until
// they span five minutes, since a scale's noise would swamp it.
pub fn Curve.percent_per_hour(self) -> F64? {
  last = try @points.last()
  first = @points.last_where(point => last.at - point.at >= 1h) else @points[0]
  if last.at - first.at < 5m { return none }
  (last.percent_lost - first.percent_lost) / hours(last.at - first.at)
}

// The exposure that would bring `leaf` down to `target`, which is 0 if it's already there.
pub fn Curve.exposure_needed(self, leaf: Leaf, target: Moisture) -> F64 {
  if leaf.moisture() <= target { return 0.0 }
  (log_water(percent_water(leaf)) - log_water(F64(target.units) / 100.0)) / @response()
}

// How far `dried` is from what this exposure should have done, as a share of that.
pub fn Curve.misfit(self, dried: Dried, exposure: F64) -> F64 {
  (dried.log_water / (@response() * exposure) - 1.0).abs()
}

// This is always above 0. Leaf that has gained water, as in a mist, counts as not having dried.
fn Curve.response(self) -> F64 {
  last = @points.last() else return typical_response
  old_enough = @points.partition_point(point => last.exposure - point.exposure >= learning_exposure)
  first = @points[..old_enough].last() else @points[0]
  lost = max(last.log_water_lost - first.log_water_lost, 0.0)
  (lost + typical_response * typical_exposure) / (last.exposure - first.exposure + typical_exposure)
}

pub fn hours(time: Duration) -> F64 { time.float_seconds() / 3_600.0 }

fn percent_water(leaf: Leaf) -> F64 { 100.0 - F64(leaf.dry_share()) / 10_000.0 }

// The logarithm of the water that goes with each unit of dry matter.
fn log_water(percent: F64) -> F64 { (percent / (100.0 - percent)).ln() }
