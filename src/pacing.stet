// Chooses the setting that gets one batch ready on time, out of a heater that all of them share.
import ./air { Air, gentlest, Setting }
import ./drying { hours }
import ./units { Airflow, Celsius, Heat, Temperature, Warming }

// No finishing time is forecast further ahead than this, since leaf doesn't keep for a week.
pub const horizon = 168h

// Warm air isn't used to finish sooner than this. Otherwise a batch that's seconds behind would
// take the whole heater, and overshoot its target before its next reading.
const shortest_warming = 5m

// The drying that a batch still needs, and what its trough has to do it with.
pub data Demand { exposure: F64, air: Air, limit: Temperature, airflow: Airflow }

pub spec fn Demand.is_safe(self, setting: Setting) -> Bool {
  setting.fan >= 20 and (setting.warming == 0 or @air.temperature + setting.warming <= @limit)
}

// This is infinite if the setting dries nothing.
pub fn Demand.hours_at(self, setting: Setting) -> F64 {
  if @exposure <= 0.0 { 0.0 } else { @exposure / @air.drying_power(setting) }
}

// The gentlest setting that finishes within `time`, or else the strongest that `heat` allows. Warm
// air costs fuel and quality, so it's used only once the fan is at full speed.
fn Demand.setting_for(self, time: Duration, heat: Heat) -> Setting {
  claim @is_safe(result) and result.heat(@airflow) <= heat

  for fan in gentlest.fan..=100 {
    if @is_met(Setting { fan }, time) { return Setting { fan } }
  }

  warming_time = max(time, shortest_warming)
  if @is_met(Setting { fan: 100 }, warming_time) { return Setting { fan: 100 } }

  var too_little: Warming = 0, enough: Warming = @air.strongest(@limit, @airflow, heat).warming
  while enough.units - too_little.units > 1 {
    warming = Celsius.units((too_little.units + enough.units) / 2)
    if @is_met(Setting { fan: 100, warming }, warming_time) {
      enough = warming
    } else {
      too_little = warming
    }
  }

  Setting { fan: 100, warming: enough }
}

fn Demand.is_met(self, setting: Setting, time: Duration) -> Bool {
  @exposure <= 0.0 or @hours_at(setting) <= hours(time)
}

// A batch's setting for now, and when it should reach its target, if that's within the horizon.
pub data Pace { setting: Setting, ready_at: Moment? }

// Heat that comes free later, when a batch has finished with it.
data Release { at: Moment, heat: Heat }

// The heat that the batches paced so far have left for the rest.
pub type Heater { pub readonly spare: Heat, releases: List<Release> = [] }

pub fn Heater.new(capacity: Heat) -> Heater { Heater { spare: capacity } }

// Paces a batch to be ready at `deadline`, and sets aside the heat that this takes.
pub fn Heater.pace(edit self, demand: Demand, now: Moment, deadline: Moment) -> Pace {
  claim demand.is_safe(result.setting)
  claim @spare == old @spare - result.setting.heat(demand.airflow)

  setting = demand.setting_for(deadline - now, @spare)
  @spare -= setting.heat(demand.airflow)
  first = Stretch { from: now, demand, setting }
  Pace { setting, ready_at: forecast(first, deadline, edit @releases) }
}

// A part of a forecast in which the setting stays the same. `demand` is what's left at its start.
data Stretch { from: Moment, demand: Demand, setting: Setting }

fn Stretch.ready_at(self) -> Moment? {
  seconds = try (@demand.hours_at(@setting) * 3_600.0).floor().to_int(0, horizon.seconds())
  @from + Duration.from_seconds(seconds)
}

fn Stretch.wants_heat_at(self, at: Moment, deadline: Moment) -> Bool {
  is_below_limit = @demand.air.temperature + @setting.warming < @demand.limit
  is_below_limit and not @demand.is_met(@setting, max(at, deadline) - @from)
}

// The stretch that follows if the batch may have `heat` from `at` on.
fn Stretch.repaced(self, at: Moment, deadline: Moment, heat: Heat) -> Stretch {
  done = @demand.air.drying_power(@setting) * hours(at - @from)
  demand = Demand { ..@demand, exposure: @demand.exposure - done }
  Stretch { from: at, demand, setting: demand.setting_for(deadline - at, heat) }
}

// When a batch should be ready. One that's behind takes over the heat that others release, and
// releases it in turn. Without that, a humid night's later batches would seem to need days.
fn forecast(first: Stretch, deadline: Moment, edit releases: List<Release>) -> Moment? {
  var stretch = first, held: Heat = first.setting.heat(first.demand.airflow)
  while releases.find_min_by(release => release.at) is some(next)
      and stretch.wants_heat_at(releases[next].at, deadline) {
    release = releases.swap_remove(next)
    held += release.heat
    stretch = stretch.repaced(release.at, deadline, held)
  }

  used = stretch.setting.heat(stretch.demand.airflow)
  if used < held {
    releases.push(Release { at: stretch.from, heat: held - used })
  }

  ready_at = try stretch.ready_at()
  if used > 0 { releases.push(Release { at: ready_at, heat: used }) }
  ready_at
}
